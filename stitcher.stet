// Assembles a page from a shell and the fragments that it includes, while they arrive in any order.
//
// The caller does all the fetching. It makes one Stitcher for each page, tells it what each source
// delivers, and does what the returned Update says.

pub module

part src/terms, proofs/stitcher

import ./src/address
import ./src/assembly { Assembly, Outcome, Piece, are_newer, rendered, slots_in }
import ./src/lineage { Lineage }
import ./src/scanner {
  BrokenTag, Include, Mark, Reading, Scanner, Token, as_text, include_count, includes_are_limited,
  marks_of,
}
import ./src/tally { Tally }
import ./src/throttle { Throttle }

// A panic would cost the caller the rest of its page.
must only panic explicitly

pub type SourceId = assembly.SourceId

// The source that's open from the start. Every other source is a fragment.
export const shell: SourceId = assembly.shell

// A limit that a page breaks gives the same output in whatever order its sources arrive.
pub data Options {
  // Once this much is held back, later sources are paused, until half of it has gone.
  buffer_bytes: Size = 1 << 20,
  // A longer fragment fails. The awaited fragment is held whole and never paused, so only this
  // bounds it. The shell may be any length.
  max_fragment_bytes: Size = 64 << 20,
  // A longer include tag, counting its fallback and end tag, fails the source that it's in. So does
  // a removed part's longer start tag.
  max_tag_bytes: Size = 1 << 20,
  // An include is refused if its absolute URL is longer. A short tag can name a long URL, since it
  // may be relative to one. A source fails if it's redirected to a longer URL.
  max_url_bytes: Size = 16 << 10,
  // An include that's deeper is refused, where the shell's own are at depth 1. This ends a chain
  // that never repeats a URL, such as one that counts up in its query.
  max_depth: Size = 32,
  // A fragment with more include tags of its own fails, whether or not they'd be requested. Each
  // takes far more memory than its bytes do. The shell may have any number.
  max_fragment_includes: Size = 1000,
}

// What the caller has to do after a call, in this order.
pub data Update {
  // The next bytes of the page.
  output: List<u8> = [],
  // Fragments to start fetching, in document order.
  fetch: List<Request> = [],
  // Sources that are no longer wanted.
  cancel: List<SourceId> = [],
  // Sources to stop reading, which may be among those in `fetch`. Bytes that are already on their
  // way can still be pushed.
  pause: List<SourceId> = [],
  // Paused sources to read again.
  resume: List<SourceId> = [],
  // What went wrong, for the log. It needs no action.
  failures: List<Failure> = [],
}

// A fragment to fetch. The URL is an absolute http or https one. It comes from the page, so it may
// name any host. Fail the source if it's one that you won't fetch.
pub data Request { source: SourceId, url: Text }

// A source that failed, by its current URL, or an include that was refused. If an include has no
// usable URL, `url` is that of the document that it's in.
pub data Failure { url: Text, reason: Reason }

pub table Reason    | description: Str {
  fetch_failed      | "the fetch failed"
  bad_src           | "an include's src or alt isn't usable"
  circular          | "the include is circular"
  unclosed_tag      | "an ESI tag is never closed"
  nested_tag        | "a fallback has an include in it, or a removed part has a tag of its own name"
  tag_too_long      | "an ESI tag is longer than max_tag_bytes"
  url_too_long      | "an include's URL is longer than max_url_bytes"
  too_deep          | "the include is deeper than max_depth"
  too_large         | "the fragment is longer than max_fragment_bytes"
  too_many_includes | "the fragment has more includes than max_fragment_includes"
  bad_location      | "a redirect's location isn't a valid http or https URL"
  location_too_long | "a redirect's location is longer than max_url_bytes"
  circular_location | "a redirect leads to a document that the fragment is inside"
}

Reason is Shown {
  fn text(self) -> Text { @description }
}

pub type Status =
  // No more of the page can be sent until this source delivers.
  | waiting_on(SourceId)
  // All of the page has been sent.
  | complete
  // The shell failed, and all that came before that point has been sent.
  | truncated(Reason)

// The page's URL isn't an absolute http or https one.
pub data BadPageUrl {}

BadPageUrl is Shown {
  fn text(self) -> Text { "the page's URL isn't an absolute http or https URL" }
}

// The source has ended, was canceled or was never requested, so the call did nothing. That's normal
// for bytes that were already on their way when their source was canceled.
pub data NotOpen { source: SourceId }

NotOpen is Shown {
  fn text(self) -> Text { "source {Int(@source)} isn't open" }
}

// The source has already delivered a byte, so the redirect did nothing.
pub data TooLate { source: SourceId }

TooLate is Shown {
  fn text(self) -> Text { "it's too late to redirect source {Int(@source)}" }
}

// An include's `alt`, as it was written. `parent` is the document that has the tag, which may have
// finished by the time that the backup is needed.
type Backup { alt: List<u8>, parent: Lineage }

// A source that's still arriving.
type Source {
  lineage: Lineage,
  scanner: Scanner,
  // What to try if it fails. A backup has none of its own.
  backup: Backup?,
  fallback: List<u8>,
  // How many more bytes it may deliver, or none for the shell.
  allowance: Size?,
  // Once it has delivered a byte, its URL can't change.
  has_delivered: Bool = false,
}

fn Source.size(self) -> Size {
  @lineage.url().size + @scanner.size() + (@backup?.alt.size else 0) + @fallback.size
}

// Adds the tokens that the chunk completes. Returns why the source has failed, if it has.
fn Source.read(edit self, chunk: [u8], edit tokens: List<Token>) -> Reason? {
  proved require tokens.is_empty()
  claim (result is none) == (old self).can_take(chunk)
  claim if result is none { @has_taken(old self, chunk) }
  claim if result is none or old @allowance is none {
    marks_of(tokens) == (old self).reading(chunk).marks
  }

  claim @lineage == old @lineage and @backup == old @backup and @fallback == old @fallback
  claim (@allowance is none) == (old @allowance is none)

  if not chunk.is_empty() { @has_delivered = true }
  if @allowance is some(left) {
    @allowance = Size.of(left - chunk.size) else return :too_large
  }

  @scanner.push(chunk, edit tokens) catch broken { return reason_for(broken) }
  none
}

// One page that's being assembled.
pub type Stitcher {
  options: Options,
  open: Map<SourceId, Source>,
  // The total size of the open sources.
  open_size: Tally = Tally(),
  assembly: Assembly,
  throttle: Throttle,
  last_id: Size = 0,
  shell_failure: Reason? = none,
}
  claim every source: SourceId { @open.has(source) == @throttle.has(source) }
  claim every source, _ in @open { 0 <= Int(source) <= @last_id }
  claim every fragment, _ in @assembly.settled {
    not @open.has(fragment) and 0 < Int(fragment) <= @last_id
  }
  claim @open_size.bytes == @open.values().sum(source => source.weight())
  claim @throttle.capacity == @options.buffer_bytes
  claim if @open.get(shell) is some(source) { source.allowance is none }
  claim every pub method { @options == old @options }
  claim every pub method {
    if (old self).is_regulated() { @is_regulated() }
  }
  claim every pub method {
    if (old self).is_linked() { @is_linked() }
  }
  // Nothing that's ready is kept back.
  claim every pub method {
    if (old @assembly).is_drained() { @assembly.is_drained() }
  }

// Begins the page at `page_url`, against which the shell's includes are resolved.
export fn Stitcher.new(page_url: Str, options: Options = Options {}) -> Stitcher fails BadPageUrl {
  claim if succeeds {
    result.is_regulated() and result.is_linked() and result.assembly.is_drained()
  }

  // It begins empty, with just the shell open.
  claim succeeds == (address.of_page(page_url) is not none)
  claim if succeeds {
    result.options == options
      and result.assembly.queue.size == 0
      and result.shell_failure is none
      and result.open.size == 1
      and result.open.get(shell) is some(source)
      and source.is_unread(options, is_shell: true)
      and address.is_web_url(source.lineage.url())
      and source.lineage.depth() == 0
      and source.lineage.has(source.lineage.url())
      and source.lineage.was_requested_by(source.lineage.url())
      and source.lineage.own().moved_to is none
      and address.of_page(page_url) == source.lineage.url()
      and result.status() == :waiting_on(shell)
  }

  url = address.of_page(page_url) else fail BadPageUrl {}
  var page = Stitcher {
    options,
    open: Map(),
    assembly: Assembly(),
    throttle: Throttle(options.buffer_bytes),
  }

  page.begin(shell, Lineage(url), none, [])

  // This step keeps the proof quick.
  prove page.open.get(shell) is some(source) and source.lineage.has(source.lineage.url())
  page
}

// Takes a source's next bytes. A chunk may end anywhere, even inside a tag.
export fn Stitcher.push(edit self, source: SourceId, chunk: [u8]) -> Update fails NotOpen {
  claim fails == not (old @open).has(source)
  claim if fails { identical(self, old self) } else { @is_told_by(result, old self) }
  claim if succeeds { @spares_others(old self, source, result) }
  claim if succeeds { @opens_only_requested(old self, result) }
  claim if succeeds { result.requests_only_web_urls() }

  claim if succeeds and (old @open).get(source) is some(before) {
    // It only fails if it's too long, or has a tag that's broken or one too many.
    if @open.get(source) is some(after) {
      before.can_take(chunk) and after.has_taken(before, chunk)
    } else {
      not before.can_take(chunk)
    }
  }

  // Just what was found in the chunk is requested, and added to the end of the source.
  claim if succeeds and (old @open).get(source) is some(before) {
    if source == shell or @open.has(source) {
      @has_placed(old self, source, before.reading(chunk).marks, before.lineage, result)
    }
  }

  // Each request uses up one of a fragment's includes, so all its pushes together can't request
  // more than it began with. The shell never comes to have a limit.
  claim if succeeds
      and (old @open).get(source) is some(before)
      and @open.get(source) is some(after) {
    if before.includes_left() is some(limit) {
      after.includes_left() is some(left) and result.fetch.size + left <= limit
    } else {
      after.includes_left() is none
    }
  }

  // Only a fragment that fails takes others with it.
  claim if succeeds and (source == shell or @open.has(source)) {
    result.cancel == if @open.has(source) { [] } else { [shell] }
  }

  // The caller is told to drop a source that has failed, or it would go on pushing to it.
  claim if succeeds { result.cancel.has(source) == not @open.has(source) }

  // A fragment sends nothing while it could still fail.
  claim if succeeds and source != shell {
    if @open.has(source) {
      if (old @assembly).is_drained() { result.output.is_empty() }
    } else {
      @gives_way(old self, source, result)
    }
  }

  // A fragment's new bytes come after all that it has delivered.
  claim if succeeds and source != shell and @open.has(source) {
    every outcome: Outcome {
      rendered((old @assembly).draft(source), outcome)
        .is_prefix_of(rendered(@assembly.draft(source), outcome))
    }
  }

  // The shell's new bytes come after all that the page already has.
  claim if succeeds and source == shell {
    every outcome: Outcome {
      if (old @assembly).fits(outcome) {
        (old @assembly).rest(outcome).is_prefix_of(result.output + @assembly.rest(outcome))
          and @assembly.fits(outcome)
      }
    }
  }

  // A push only ends the shell by failing it, and then the page can't count as complete.
  claim if succeeds and source == shell and not @open.has(shell) {
    @shell_failure is not none
  } else {
    @shell_failure == old @shell_failure
  }

  // Nothing is requested that the document with the tag is itself a part of.
  claim if succeeds and (old @open).get(source) is some(before) {
    every request in result.fetch {
      if source == shell or @open.has(source) {
        not before.lineage.has(request.url)
      } else {
        before.backup is some(backup) and not backup.parent.has(request.url)
      }
    }
  }

  edit reading = @open.get(source) else fail NotOpen { source }
  proof includes_are_limited(reading.scanner.reading([]), chunk)
  var tokens = List<Token>(), update = Update {}
  @open_size.subtract(reading.size())
  problem = reading.read(chunk, edit tokens)
  @open_size.add(reading.size())

  // A fragment that's about to fail has no use for its includes.
  if problem is none or source == shell { @place(source, tokens, edit update) }

  // The steps here and below keep the proof quick.
  prove update.cancel.is_empty() and @spares_others(old self, source, update)
  prove @opens_only_requested(old self, update)

  if problem is some(reason) {
    @close_failed(source, reason, edit update)
    update.cancel.push(source)
  }

  prove @spares_others(old self, source, update) and @opens_only_requested(old self, update)
  prove @open.has(source) == (problem is none)
  prove update.requests_only_web_urls()

  prove if (problem is none or source == shell) and (old @open).get(source) is some(before) {
    every request in update.fetch { not before.lineage.has(request.url) }
  }

  prove if (problem is none or source == shell) and (old @open).get(source) is some(before) {
    marks = before.reading(chunk).marks
    @has_requested(
      old self,
      wanted_in(marks, before.lineage, @options),
      update.fetch,
      before.lineage,
    )
      and every outcome: Outcome {
        @unsent(source, outcome)
          == (old self).unsent(source, outcome)
            + spelled(marks, update.fetch, before.lineage, @options, outcome)
      }
  }

  @conclude(update)
}

// Says that all of a source has been pushed.
export fn Stitcher.finish(edit self, source: SourceId) -> Update fails NotOpen {
  claim fails == not (old @open).has(source)
  claim if fails { identical(self, old self) } else { @is_told_by(result, old self) }
  claim if succeeds { @spares_others(old self, source, result) }
  claim if succeeds { @opens_only_requested(old self, result) }
  claim if succeeds { result.requests_only_web_urls() }

  // The page goes on with what the fragment delivered in its place, unless it ended inside a tag.
  claim if succeeds and source != shell and (old @open).get(source) is some(ended) {
    if ended.scanner.finish() returns tail {
      not @open.has(source)
        and result.cancel.is_empty()
        and result.fetch.is_empty()
        and every outcome: Outcome {
          if (old @assembly).fits(outcome)
              and (outcome.get(source) else [])
                == rendered((old @assembly).draft(source), outcome) + tail {
            @continues(old self, result, outcome)
          }
        }
    } else {
      @gives_way(old self, source, result)
    }
  }

  // The shell ends with the text that it held back, or else just before the tag that it's inside.
  claim if succeeds and source == shell and (old @open).get(shell) is some(ended) {
    if ended.scanner.finish() returns tail {
      @ends_shell(old self, tail, result) and @shell_failure == old @shell_failure
    } else {
      @ends_shell(old self, [], result) and @shell_failure == :unclosed_tag
    }
  }

  claim if succeeds and source == shell {
    result.cancel.is_empty() and result.fetch.is_empty()
  } else {
    @shell_failure == old @shell_failure
  }

  reading = @open.get(source) else fail NotOpen { source }
  var update = Update {}
  tail = reading.scanner.finish() catch broken {
    @close_failed(source, reason_for(broken), edit update)
    return @conclude(update)
  }

  @assembly.add(source, :text(tail))
  _ = @close(source)
  if source != shell { @assembly.accept(source) }
  prove if (old self).is_linked() { @is_linked() } by {
    prove every other: SourceId { @assembly.slots(other) == (old @assembly).slots(other) }
    prove every other: SourceId {
      @assembly.settled.has(other)
        == ((old @assembly).settled.has(other) or (other == source and source != shell))
    }

    prove every other: SourceId {
      @open.has(other) == ((old @open).has(other) and other != source)
    }

    prove every other: SourceId {
      if @assembly.drafts.has(other) {
        (old @assembly).drafts.has(other) and (other != source or source == shell)
      }
    }
  }

  @conclude(update)
}

// Says that a source couldn't be fetched, or broke off. A fragment is replaced by its backup, or
// else its fallback. The shell has neither, so the page ends where the shell did.
export fn Stitcher.abandon(edit self, source: SourceId) -> Update fails NotOpen {
  claim fails == not (old @open).has(source)
  claim if fails { identical(self, old self) } else { @is_told_by(result, old self) }
  claim if succeeds { @spares_others(old self, source, result) }
  claim if succeeds { @opens_only_requested(old self, result) }
  claim if succeeds { result.requests_only_web_urls() }

  claim if succeeds and source != shell { @gives_way(old self, source, result) }
  claim if succeeds and source == shell {
    @ends_shell(old self, [], result)
      and @shell_failure == :fetch_failed
      and result.cancel.is_empty()
      and result.fetch.is_empty()
  } else {
    @shell_failure == old @shell_failure
  }

  if not @open.has(source) { fail NotOpen { source } }
  var update = Update {}
  @close_failed(source, :fetch_failed, edit update)
  @conclude(update)
}

// Says that a source was redirected, before it delivered any bytes. `location` is the header's
// value. The caller follows the redirect itself, unless the update cancels the source.
export fn Stitcher.redirect(edit self, source: SourceId, location: Str) -> Update
    fails NotOpen | TooLate {
  claim if (old @open).get(source) is some(before) {
    if before.has_delivered { fails TooLate } else { succeeds }
  } else {
    fails NotOpen
  }

  claim if fails { identical(self, old self) } else { @is_told_by(result, old self) }
  claim if succeeds { @spares_others(old self, source, result) }
  claim if succeeds { @opens_only_requested(old self, result) }
  claim if succeeds { result.requests_only_web_urls() }

  // It moves to the location, and keeps all else that it had, unless the location is refused.
  claim if succeeds and (old @open).get(source) is some(before) {
    if redirected_url(location, before.lineage, @options) is some(url) {
      @open.get(source) is some(after)
        and after.lineage.has_moved(before.lineage, url)
        and after == Source { ..before, lineage: after.lineage }
    } else {
      not @open.has(source) and result.cancel.has(source)
    }
  }

  // A redirect that's accepted requests, cancels and sends nothing, and leaves the page as it was.
  claim if succeeds and @open.has(source) {
    result.fetch.is_empty()
      and result.cancel.is_empty()
      and identical(@assembly.drafts, old @assembly.drafts)
      and (if (old @assembly).is_drained() { result.output.is_empty() })
      and every outcome: Outcome {
        if (old @assembly).fits(outcome) { @continues(old self, result, outcome) }
      }
  }

  claim if succeeds and source != shell and not @open.has(source) {
    @gives_way(old self, source, result)
  }

  claim if succeeds and source == shell and not @open.has(shell) {
    @ends_shell(old self, [], result)
      and @shell_failure is not none
      and result.cancel == [shell]
      and result.fetch.is_empty()
  } else {
    @shell_failure == old @shell_failure
  }

  // A refusal is logged under the URL that the source had, and the redirect gets the blame.
  claim if succeeds and not @open.has(source) and (old @open).get(source) is some(before) {
    result.failures.first() is some(logged)
      and logged.url == before.lineage.url()
      and logged.reason.blames_redirect()
      and if source == shell { @shell_failure == logged.reason }
  }

  // The caller is never left to fetch a document for a place inside that same document.
  claim if succeeds and @open.get(source) is some(after) {
    not after.lineage.is_inside(after.lineage.url())
  }

  // Nor is it left to follow a redirect to a local file.
  claim if succeeds and @open.get(source) is some(after) { address.is_web_url(after.lineage.url()) }

  edit moving = @open.get(source) else fail NotOpen { source }
  if moving.has_delivered { fail TooLate { source } }

  var update = Update {}
  lineage = admit_redirect(moving.lineage, location, @options) catch reason {
    @close_failed(source, reason, edit update)
    update.cancel.push(source)
    return @conclude(update)
  }

  @open_size.subtract(moving.size())
  moving.lineage = lineage
  @open_size.add(moving.size())
  @conclude(update)
}

export fn Stitcher.status(self) -> Status {
  claim if @is_linked() and @assembly.is_drained() {
    match result {
      // The rest of the page begins with a source that's open, so the caller never waits in vain.
      :waiting_on(source) => @open.has(source)
        and if source == shell {
          @assembly.queue.size == 0
        } else {
          @assembly.queue.items().first() == :slot(source)
        }
      :complete => @is_over() and @shell_failure is none
      :truncated(reason) => @is_over() and @shell_failure == reason
    }
  }

  proof nothing_is_left(self)
  awaited = @assembly.awaited()
  if awaited != shell or @open.has(shell) { return :waiting_on(awaited) }
  if @shell_failure is some(reason) { :truncated(reason) } else { :complete }
}

export fn Stitcher.is_paused(self, source: SourceId) -> Bool { @throttle.paused.has(source) }

// How much is held back, which includes an allowance for keeping track of each fragment.
export fn Stitcher.buffered_bytes(self) -> Int {
  claim result == @assembly.total_weight() + @open.values().sum(source => source.weight())

  @assembly.size() + @open_size.bytes
}

table reason_for(broken: BrokenTag) -> Reason {
  :unclosed => :unclosed_tag
  :nested   => :nested_tag
  :too_long => :tag_too_long
  :too_many => :too_many_includes
}

fn Stitcher.place(edit self, source: SourceId, take tokens: List<Token>, edit update: Update) {
  proved require @open.has(source) and update.fetch.is_empty()
  spec parent = (old @open)[source].lineage
  claim if (old self).is_linked() { @is_linked() }
  claim @has_requested(
    old self,
    wanted_in(marks_of(tokens), parent, @options),
    update.fetch,
    parent,
  )
  claim every outcome: Outcome {
    @unsent(source, outcome)
      == (old self).unsent(source, outcome)
        + spelled(marks_of(tokens), update.fetch, parent, @options, outcome)
  }

  claim every request in update.fetch { not parent.has(request.url) }
  claim update.requests_only_web_urls()
  claim every other: SourceId {
    other == source or @assembly.draft(other) == (old @assembly).draft(other)
  }

  claim every other: SourceId {
    old @last_id < Int(other) <= @last_id or identical(@open.get(other), (old @open).get(other))
  }

  claim identical(@throttle.paused, old @throttle.paused)
  claim identical(@assembly.settled, old @assembly.settled)
  claim source == shell or identical(@assembly.queue, old @assembly.queue)
  claim update.cancel == old update.cancel and @options == old @options

  for at, token in take tokens {
    invariant if (old self).is_linked() { @is_linked() }
    invariant @options == old @options
    invariant every other: SourceId {
      other == source or @assembly.draft(other) == (old @assembly).draft(other)
    }

    invariant source == shell or identical(@assembly.queue, old @assembly.queue)
    invariant every other: SourceId {
      old @last_id < Int(other) <= @last_id or identical(@open.get(other), (old @open).get(other))
    }

    invariant @has_requested(
      old self,
      wanted_in(marks_of((old tokens)[..at]), parent, @options),
      update.fetch,
      parent,
    )
    invariant every outcome: Outcome {
      @unsent(source, outcome)
        == (old self).unsent(source, outcome)
          + spelled(marks_of((old tokens)[..at]), update.fetch, parent, @options, outcome)
    }

    proof one_more_token((old tokens)[..at], token, parent, @options)
    prove (old tokens)[..at + 1] == (old tokens)[..at] + [token]
    spec before = self
    match take token {
      :text(bytes) => {
        spec text = bytes
        @assembly.add(source, :text(bytes))

        // This step and the next keep the proof quick.
        prove every outcome: Outcome {
          @unsent(source, outcome) == before.unsent(source, outcome) + text
        }
      }
      :include(include) => {
        spec found = include
        spec earlier = update.fetch
        @place_include(source, include, edit update)
        proof one_more_include(
          marks_of((old tokens)[..at]),
          found,
          earlier,
          update.fetch,
          parent,
          @options,
        )
        prove every outcome: Outcome {
          @unsent(source, outcome)
            == (old self).unsent(source, outcome) + spelled(
              marks_of((old tokens)[..at]) + [Mark.include(found)],
              update.fetch,
              parent,
              @options,
              outcome,
            )
        }
      }
    }
  }
}

fn Stitcher.place_include(edit self, parent: SourceId, take include: Include, edit update: Update) {
  claim if (old self).is_linked() { @is_linked() }

  claim @options == old @options
  claim parent == shell or identical(@assembly.queue, old @assembly.queue)
  claim every other: SourceId {
    other == parent or @assembly.draft(other) == (old @assembly).draft(other)
  }

  claim every other: SourceId {
    old @last_id < Int(other) <= @last_id or identical(@open.get(other), (old @open).get(other))
  }

  // A fragment that's requested knows all that it's inside, so a cycle through it will be seen.
  claim if (old @open).get(parent) is some(outer) {
    if url_to_request(include, outer.lineage, @options) is some(url) {
      update.fetch == old update.fetch + [Request { source: SourceId(@last_id), url }]
        and @last_id == old @last_id + 1
        and @open.get(SourceId(@last_id)) is some(child)
        and child.lineage.is_child(outer.lineage, url)
        and child.backup == backup_to_keep(include, outer.lineage, @options)
        and child.fallback == include.fallback
        and child.is_unread(@options, is_shell: false)
        and every outcome: Outcome {
          @unsent(parent, outcome)
            == (old self).unsent(parent, outcome) + (outcome.get(SourceId(@last_id)) else [])
        }
    } else {
      update.fetch == old update.fetch and @last_id == old @last_id and every outcome: Outcome {
        @unsent(parent, outcome) == (old self).unsent(parent, outcome) + include.fallback
      }
    }
  }

  including = @open.get(parent) else panic("only an open source is read")
  choice = choose(including.lineage, include, @options, edit update.failures)
    else return @assembly.add(parent, :text(include.fallback))

  source = @new_id()
  update.fetch.push(Request { source, url: choice.lineage.url() })
  @begin(source, choice.lineage, choice.backup, include.fallback)
  @assembly.add(parent, :slot(source))
}

fn Stitcher.new_id(edit self) -> SourceId {
  @last_id = Size.of(@last_id + 1) else panic("a page makes fewer than 2^56 requests")
  SourceId(@last_id)
}

// The fragment to fetch for an include, and what's left to try if it fails.
type Choice { lineage: Lineage, backup: Backup? }

// Returns none if the include gets its fallback at once.
fn choose(
  parent: Lineage,
  include: Include,
  options: Options,
  edit failures: List<Failure>,
) -> Choice? {
  claim if url_to_request(include, parent, options) is some(url) {
    result is some(choice)
      and choice.lineage.is_child(parent, url)
      and choice.backup == backup_to_keep(include, parent, options)
  } else {
    result is none
  }

  backup = if include.alt is some(alt) { some(Backup { alt, parent }) } else { none }
  lineage = admit(parent, include.src, options) catch refusal {
    failures.push(refusal)
    return Choice { lineage: try admit_backup(backup, options, edit failures), backup: none }
  }

  Choice { lineage, backup }
}

fn admit_backup(backup: Backup?, options: Options, edit failures: List<Failure>) -> Lineage? {
  needed = try backup
  admit(needed.parent, needed.alt.utf8(), options) catch refusal {
    failures.push(refusal)
    return none
  }
}

// Decides whether a `src` or an `alt` is fetched.
fn admit(parent: Lineage, attribute: Str?, options: Options) -> Lineage fails Failure {
  claim succeeds == (admitted_url(attribute, parent, options) is not none)
  claim if succeeds {
    admitted_url(attribute, parent, options) is some(url) and result.is_child(parent, url)
  }

  written = attribute else fail Failure { url: parent.url(), reason: :bad_src }
  url = address.of_include(parent.url(), written)
    else fail Failure { url: parent.url(), reason: :bad_src }

  if url.size > options.max_url_bytes { fail Failure { url: parent.url(), reason: :url_too_long } }

  child = parent.child(url) else fail Failure { url, reason: :circular }
  if child.depth() > options.max_depth { fail Failure { url, reason: :too_deep } }
  child
}

// Decides whether a source may move to a redirect's location.
fn admit_redirect(lineage: Lineage, location: Str, options: Options) -> Lineage fails Reason {
  claim if redirected_url(location, lineage, options) is some(url) {
    succeeds and result.has_moved(lineage, url)
  } else {
    fails reason and reason.blames_redirect()
  }

  url = address.of_location(lineage.url(), location) else fail :bad_location
  if url.size > options.max_url_bytes { fail :location_too_long }
  lineage.redirected(url) else fail :circular_location
}

fn Stitcher.begin(
  edit self,
  source: SourceId,
  take lineage: Lineage,
  take backup: Backup?,
  take fallback: List<u8>,
) {
  proved require not @open.has(source)
    and not @assembly.settled.has(source)
    and 0 <= Int(source) <= @last_id

  allowance = if source == shell { none } else { some(@options.max_fragment_bytes) }
  max_includes = if source == shell { none } else { some(@options.max_fragment_includes) }
  scanner = Scanner(@options.max_tag_bytes, max_includes)
  opened = Source { lineage, scanner, backup, fallback, allowance }
  @open_size.add(opened.size())
  @open[source] = opened
  @throttle.add(source)
}

fn Stitcher.close(edit self, source: SourceId) -> Source {
  closed = @open.swap_remove(source) else panic("only an open source is closed")
  @open_size.subtract(closed.size())
  @throttle.remove(source)
  closed
}

fn Stitcher.close_failed(edit self, source: SourceId, reason: Reason, edit update: Update) {
  claim if (old self).is_linked() { @is_linked() }
  claim not @open.has(source) and @options == old @options
  claim if source == shell {
    update.fetch == old update.fetch
      and @last_id == old @last_id
      and every other, _ in @open { (old @open).has(other) }
  } else if (old update.fetch).is_empty() and (old @open).get(source) is some(failed) {
    @opens_only_requested(old self, update)
      and @requests_backup(failed, update)
      and every outcome: Outcome {
        if (old @assembly).fits(outcome)
            and (outcome.get(source) else []) == failed.substitute(update, outcome) {
          @assembly.fits(outcome)
        }
      }
  }

  claim identical(@assembly.queue, old @assembly.queue)
  claim source != shell
    or (identical(@assembly, old @assembly) and update.cancel == old update.cancel)
  claim @shell_failure == if source == shell { some(reason) } else { old @shell_failure }
  claim if (old update.failures).is_empty() and (old @open).get(source) is some(failed) {
    update.failures.first() == Failure { url: failed.lineage.url(), reason }
  }

  claim every other: SourceId {
    @is_paused(other) == ((old self).is_paused(other) and @open.has(other))
  }

  claim if (old update.cancel).is_empty() { @spares_others(old self, source, update) }

  failed = @close(source)
  update.failures.push(Failure { url: failed.lineage.url(), reason })
  if source == shell {
    @shell_failure = reason
    return
  }

  prove if (old self).is_linked() { @is_linked_without(source) }
  lineage = admit_backup(failed.backup, @options, edit update.failures)
    else return @discard(source, :text(failed.fallback), edit update.cancel)

  backup = @new_id()
  @discard(source, :backup(backup), edit update.cancel)
  update.fetch.push(Request { source: backup, url: lineage.url() })
  @begin(backup, lineage, none, failed.fallback)
}

// Puts a substitute in a failed fragment's place, and cancels whatever is still open inside it.
fn Stitcher.discard(
  edit self,
  fragment: SourceId,
  take substitute: Piece,
  edit cancel: List<SourceId>,
) {
  proved require not @open.has(fragment) and not @assembly.settled.has(fragment)
  proved require 0 < Int(fragment) <= @last_id and are_newer([substitute], fragment)
  claim if (old self).is_linked_without(fragment) {
    every source: SourceId {
      @assembly.slots(source) == Int(@needs_slot(source)) + slots_in([substitute], source)
        and (@is_arriving(source) or not @assembly.drafts.has(source))
    }
  }

  claim every outcome: Outcome {
    if (old @assembly).fits(outcome)
        and (outcome.get(fragment) else []) == rendered([substitute], outcome) {
      @assembly.fits(outcome)
    }
  }

  claim every other: SourceId {
    cancel.has(other)
        == ((old cancel).has(other) or ((old @open).has(other) and not @open.has(other)))
      and @is_paused(other) == ((old self).is_paused(other) and @open.has(other))
      and if @open.has(other) { @keeps(old self, other) }
  }

  claim every other, _ in @assembly.settled {
    other == fragment or (old @assembly).settled.has(other)
  }

  claim identical(@assembly.queue, old @assembly.queue)

  dropped = @assembly.reject(fragment, substitute)
  prove if (old self).is_linked_without(fragment) {
    every other: SourceId {
      @assembly.slots(other) - slots_in([old substitute], other)
        == if dropped.has(other) { 0 } else { (old @assembly).slots(other) }
    }
  }

  for at, inside in dropped {
    invariant every other: SourceId {
      @is_paused(other) == ((old self).is_paused(other) and @open.has(other))
    }

    invariant every other: SourceId {
      identical(
        @open.get(other),
        if dropped[..at].has(other) { none } else { (old @open).get(other) },
      )
    }

    invariant every other: SourceId {
      cancel.has(other)
        == ((old cancel).has(other) or ((old @open).has(other) and not @open.has(other)))
    }

    if not @open.has(inside) { continue }
    _ = @close(inside)
    cancel.push(inside)
  }
}

// Every call ends here.
fn Stitcher.conclude(edit self, take update: Update) -> Update {
  claim if (old self).is_linked() { @is_linked() }
  claim @is_regulated() and @is_told_by(result, old self)
  claim identical(result.fetch, update.fetch) and identical(result.cancel, update.cancel)
  claim identical(result.failures, update.failures)
  claim identical(@open, old @open) and identical(@assembly.drafts, old @assembly.drafts)
  claim @options == old @options
    and @last_id == old @last_id
    and @shell_failure == old @shell_failure
  claim @assembly.is_drained() and if (old @assembly).is_drained() { result.output.is_empty() }
  claim every outcome: Outcome {
    if (old @assembly).fits(outcome) { @continues(old self, result, outcome) }
  }

  output = @assembly.take_ready()
  changes = @throttle.regulate(@buffered_bytes(), @assembly.awaited())
  Update { ..update, output, pause: changes.pause, resume: changes.resume }
}
