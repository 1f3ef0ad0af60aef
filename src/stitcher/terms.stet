// The terms that the claims in stitcher.stet are written in. None of this is built.

part of stitcher

// Each fragment that's open or settled has just one slot in the page, and nothing else has any.
spec fn Stitcher.is_linked(self) -> Bool {
  every source: SourceId {
    @assembly.slots(source) == Int(@needs_slot(source))
      and (@is_arriving(source) or not @assembly.drafts.has(source))
  }
}

// The same, while a fragment that has failed is neither open nor settled.
spec fn Stitcher.is_linked_without(self, failed: SourceId) -> Bool {
  every source: SourceId {
    @assembly.slots(source) == Int(source == failed or @needs_slot(source))
      and (source == failed or @is_arriving(source) or not @assembly.drafts.has(source))
  }
}

spec fn Stitcher.is_arriving(self, source: SourceId) -> Bool {
  source != shell and @open.has(source)
}

spec fn Stitcher.needs_slot(self, source: SourceId) -> Bool {
  @is_arriving(source) or @assembly.settled.has(source)
}

// No source is open, and nothing is held back.
spec fn Stitcher.is_over(self) -> Bool {
  @open.is_empty() and @assembly.queue.size == 0 and @assembly.total_weight() == 0
}

// The update's output is the front of what was left of the page, and the rest is still to come.
spec fn Stitcher.continues(self, before: Stitcher, update: Update, outcome: Outcome) -> Bool {
  update.output + @assembly.rest(outcome) == before.assembly.rest(outcome)
    and @assembly.fits(outcome)
}

// The page goes on with the source's backup or fallback in its place, whatever it had delivered.
spec fn Stitcher.gives_way(self, before: Stitcher, source: SourceId, update: Update) -> Bool {
  failed = before.open.get(source) else return false
  not @open.has(source) and @requests_backup(failed, update) and every outcome: Outcome {
    if before.assembly.fits(outcome)
        and (outcome.get(source) else []) == failed.substitute(update, outcome) {
      @continues(before, update, outcome)
    }
  }
}

// Just the failed fragment's backup is requested, unless it has none or that's refused. The backup
// inherits the fallback, and has no backup itself, so an `alt` is never requested twice.
spec fn Stitcher.requests_backup(self, failed: Source, update: Update) -> Bool {
  if failed.backup is some(backup)
      and admitted_url(backup.alt.utf8(), backup.parent, @options) is some(url) {
    update.fetch == [Request { source: SourceId(@last_id), url }]
      and @open.get(SourceId(@last_id)) is some(opened)
      and opened.lineage.is_child(backup.parent, url)
      and opened.backup is none
      and opened.fallback == failed.fallback
      and opened.is_unread(@options, is_shell: false)
  } else {
    update.fetch.is_empty()
  }
}

// What stands in for a fragment, given the update that failed it.
spec fn Source.substitute(self, update: Update, outcome: Outcome) -> [u8] {
  if update.fetch.first() is some(backup) { outcome.get(backup.source) else [] } else { @fallback }
}

// The shell has ended with `tail`, and the page keeps all that came before it.
spec fn Stitcher.ends_shell(self, before: Stitcher, tail: [u8], update: Update) -> Bool {
  not @open.has(shell) and every outcome: Outcome {
    if before.assembly.fits(outcome) {
      update.output + @assembly.rest(outcome) == before.assembly.rest(outcome) + tail
        and @assembly.fits(outcome)
    }
  }
}

// What a caller can rely on in the update from any call about a source.
spec fn Stitcher.gives_true_update(
  self,
  before: Stitcher,
  source: SourceId,
  update: Update,
) -> Bool {
  @is_told_by(update, before)
    and @spares_others(before, source, update)
    and @opens_only_requested(before, update)
    and update.requests_only_web_urls()
}

// Any other source that was open is either canceled, or just as it was, with all that it delivered.
spec fn Stitcher.spares_others(self, before: Stitcher, source: SourceId, update: Update) -> Bool {
  every other: SourceId {
    if other != source and before.open.has(other) {
      if update.cancel.has(other) { not @open.has(other) } else { @keeps(before, other) }
    }
  }
}

// The caller hears of each source that opens, which has a new id and nothing in it yet.
spec fn Stitcher.opens_only_requested(self, before: Stitcher, update: Update) -> Bool {
  @last_id == before.last_id + update.fetch.size and every source: SourceId {
    if @open.has(source) and not before.open.has(source) {
      update.fetch.get(Int(source) - before.last_id - 1) is some(request)
        and request.source == source
        and if before.is_linked() { @assembly.draft(source).is_empty() }
    }
  }
}

spec fn Update.requests_only_web_urls(self) -> Bool {
  every request in @fetch { address.is_web_url(request.url) }
}

spec fn Stitcher.keeps(self, before: Stitcher, source: SourceId) -> Bool {
  identical(@open.get(source), before.open.get(source))
    and @assembly.draft(source) == before.assembly.draft(source)
}

// The source that the output waits on is never paused. All the others are while the buffers are
// full, and none is once they're half empty.
spec fn Stitcher.is_regulated(self) -> Bool {
  (buffered, capacity) = (@buffered_bytes(), @options.buffer_bytes)
  every source: SourceId {
    if @status() == :waiting_on(source) or (buffered < capacity and buffered <= capacity / 2) {
      not @is_paused(source)
    } else if buffered >= capacity {
      @is_paused(source) == @open.has(source)
    }
  }
}

// The update pauses and resumes just the open sources that have changed.
spec fn Stitcher.is_told_by(self, update: Update, before: Stitcher) -> Bool {
  every source: SourceId {
    update.pause.has(source) == (@is_paused(source) and not before.is_paused(source))
      and update.resume.has(source)
        == (before.is_paused(source) and not @is_paused(source) and @open.has(source))
  }
}

// What a source counts for in the buffers, by "Buffered bytes" in NOTES.md.
spec fn Source.weight(self) -> Int {
  alt_size = if @backup is some(backup) { backup.alt.size } else { 0 }
  @lineage.url().size + alt_size + @fallback.size + @scanner.size()
}

// What's found in a source's next chunk.
spec fn Source.reading(self, chunk: [u8]) -> Reading { @scanner.reading([]).read(chunk) }

spec fn Source.includes_left(self) -> Size? { @scanner.reading([]).includes_left }

// At least `count` of its includes have been used up. The shell never comes to have a limit.
spec fn Source.has_spent(self, before: Source, count: Int) -> Bool {
  if before.includes_left() is some(limit) {
    @includes_left() is some(left) and count + left <= limit
  } else {
    @includes_left() is none
  }
}

spec fn Source.can_take(self, chunk: [u8]) -> Bool {
  chunk.size <= (@allowance else chunk.size) and not @reading(chunk).is_broken
}

// It's ready to go on from the end of the chunk.
spec fn Source.has_taken(self, before: Source, chunk: [u8]) -> Bool {
  @scanner.reading([]) == Reading { ..before.reading(chunk), marks: [] }
    and @lineage == before.lineage
    and @backup == before.backup
    and @fallback == before.fallback
    and @has_delivered == (before.has_delivered or chunk.size > 0)
    and if before.allowance is some(left) {
      @allowance is some(now) and now == left - chunk.size
    } else {
      @allowance is none
    }
}

// It's at its start. The shell has no limit on its bytes or its includes.
spec fn Source.is_unread(self, options: Options, is_shell: Bool) -> Bool {
  includes_left = if is_shell { none } else { some(options.max_fragment_includes) }
  @scanner.reading([]) == Reading { max_tag_bytes: options.max_tag_bytes, includes_left, marks: [] }
    and not @has_delivered
    and @allowance == if is_shell { none } else { some(options.max_fragment_bytes) }
}

// The URL that a `src` or an `alt` names, or none if it's to be refused.
spec fn admitted_url(attribute: Str?, parent: Lineage, options: Options) -> Text? {
  opaque

  url = try address.of_include(parent.url(), try attribute)
  is_within_limits =
    url.size <= options.max_url_bytes and parent.documents.size <= options.max_depth
  if is_within_limits and not parent.has(url) { url } else { none }
}

// The URL that a redirect moves a source to, or none if it fails the source.
spec fn redirected_url(location: Str, lineage: Lineage, options: Options) -> Text? {
  url = try address.of_location(lineage.url(), location)
  if url.size <= options.max_url_bytes and not lineage.is_inside(url) { url } else { none }
}

spec fn Reason.blames_redirect(self) -> Bool {
  self is :bad_location | :location_too_long | :circular_location
}

// The URL to request when a tag is read. It's only the `alt`'s if the `src` is refused.
spec fn url_to_request(include: Include, parent: Lineage, options: Options) -> Text? {
  if admitted_url(include.src, parent, options) is some(url) { return url }
  admitted_url((try include.alt).utf8(), parent, options)
}

// An `alt` is only kept for later if it's the `src` that's requested.
spec fn backup_to_keep(include: Include, parent: Lineage, options: Options) -> Backup? {
  if admitted_url(include.src, parent, options) is none { return none }
  Backup { alt: try include.alt, parent }
}

spec data Wanted { url: Text, backup: Backup?, fallback: List<u8> }

spec fn wanted_in(marks: [Mark], parent: Lineage, options: Options) -> [Wanted] {
  claim result.size <= include_count(marks)

  last = marks.last() else return []
  earlier = wanted_in(marks[..marks.size - 1], parent, options)
  if last is :include(include) and url_to_request(include, parent, options) is some(url) {
    backup = backup_to_keep(include, parent, options)
    earlier + [Wanted { url, backup, fallback: include.fallback }]
  } else {
    earlier
  }
}

// The bytes that marks stand for. A refused include stands for its fallback, and each of the others
// for its own request's fragment.
spec fn spelled(
  marks: [Mark],
  requests: [Request],
  parent: Lineage,
  options: Options,
  outcome: Outcome,
) -> [u8] {
  last = marks.last() else return []
  earlier = marks[..marks.size - 1]
  match last {
    :byte(byte) => spelled(earlier, requests, parent, options, outcome) + [byte]
    :include(include) => if url_to_request(include, parent, options) is not none
        and requests.last() is some(request) {
      spelled(earlier, requests[..requests.size - 1], parent, options, outcome)
        + (outcome.get(request.source) else [])
    } else {
      spelled(earlier, requests, parent, options, outcome) + include.fallback
    }
  }
}

// There's a request for each wanted include, in order, with a new id. Its source knows its own
// fallback, and all that it's inside.
spec fn Stitcher.has_requested(
  self,
  before: Stitcher,
  wanted: [Wanted],
  requests: [Request],
  parent: Lineage,
) -> Bool {
  requests.size == wanted.size
    and @last_id == before.last_id + requests.size
    and every at, request in requests {
      Int(request.source) == before.last_id + 1 + at
        and request.url == wanted[at].url
        and @open.get(request.source) is some(child)
        and child.backup == wanted[at].backup
        and child.fallback == wanted[at].fallback
        and child.lineage.is_child(parent, request.url)
        and child.is_unread(@options, is_shell: false)
    }
}

// What a source has delivered that hasn't been sent.
spec fn Stitcher.unsent(self, source: SourceId, outcome: Outcome) -> [u8] {
  if source == shell { @assembly.rest(outcome) } else { rendered(@assembly.draft(source), outcome) }
}

spec fn Stitcher.has_appended(self, before: Stitcher, source: SourceId, text: [u8]) -> Bool {
  every outcome: Outcome {
    @unsent(source, outcome) == before.unsent(source, outcome) + text
  }
}

// The include adds its fragment to the end of its parent, and a request to those that came earlier,
// or else just adds its fallback. The fragment knows all that it's inside, so a cycle through it
// will be seen.
spec fn Stitcher.has_included(
  self,
  before: Stitcher,
  parent: SourceId,
  include: Include,
  earlier: [Request],
  requests: [Request],
) -> Bool {
  outer = before.open.get(parent) else return false
  if url_to_request(include, outer.lineage, @options) is some(url) {
    requests == earlier + [Request { source: SourceId(@last_id), url }]
      and @last_id == before.last_id + 1
      and @open.get(SourceId(@last_id)) is some(child)
      and child.lineage.is_child(outer.lineage, url)
      and child.backup == backup_to_keep(include, outer.lineage, @options)
      and child.fallback == include.fallback
      and child.is_unread(@options, is_shell: false)
      and every outcome: Outcome {
        @unsent(parent, outcome)
          == before.unsent(parent, outcome) + (outcome.get(SourceId(@last_id)) else [])
      }
  } else {
    requests == earlier
      and @last_id == before.last_id
      and @has_appended(before, parent, include.fallback)
  }
}

// The marks are at the end of the source, and their includes have been requested.
spec fn Stitcher.has_added(
  self,
  before: Stitcher,
  source: SourceId,
  marks: [Mark],
  parent: Lineage,
  requests: [Request],
) -> Bool {
  @has_requested(before, wanted_in(marks, parent, @options), requests, parent)
    and every outcome: Outcome {
      @unsent(source, outcome)
        == before.unsent(source, outcome) + spelled(marks, requests, parent, @options, outcome)
    }
}

// Nothing has changed but what's in the source, and the new sources that it has opened.
spec fn Stitcher.only_extends(self, before: Stitcher, source: SourceId) -> Bool {
  @options == before.options
    and (if before.is_linked() { @is_linked() })
    and identical(@throttle.paused, before.throttle.paused)
    and identical(@assembly.settled, before.assembly.settled)
    and (source == shell or identical(@assembly.queue, before.assembly.queue))
    and every other: SourceId {
      (other == source or @assembly.draft(other) == before.assembly.draft(other))
        and (before.last_id < Int(other) <= @last_id
          or identical(@open.get(other), before.open.get(other)))
    }
}

// The same as `has_added`, once what was ready has been sent.
spec fn Stitcher.has_placed(
  self,
  before: Stitcher,
  source: SourceId,
  marks: [Mark],
  parent: Lineage,
  update: Update,
) -> Bool {
  @has_requested(before, wanted_in(marks, parent, @options), update.fetch, parent)
    and every outcome: Outcome {
      added = spelled(marks, update.fetch, parent, @options, outcome)
      if before.assembly.fits(outcome) {
        if source == shell {
          update.output + @unsent(shell, outcome) == before.unsent(shell, outcome) + added
            and @assembly.fits(outcome)
        } else {
          @unsent(source, outcome) == before.unsent(source, outcome) + added
            and @continues(before, update, outcome)
        }
      }
    }
}
