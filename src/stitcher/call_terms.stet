// What `push`, `finish` and `redirect` claim, with a name for each rule. None of this is built.

part of stitcher

// ---- push

// A source only fails if it's too long, or has a tag that's broken or one too many.
spec fn Stitcher.takes_chunk_or_fails(
  self,
  before: Stitcher,
  source: SourceId,
  chunk: [u8],
) -> Bool {
  pushed = before.open.get(source) else return false
  if @open.get(source) is some(after) {
    pushed.can_take(chunk) and after.has_taken(pushed, chunk)
  } else {
    not pushed.can_take(chunk)
  }
}

// Just what was found in the chunk is requested, and added to the end of the source.
spec fn Stitcher.places_what_was_found(
  self,
  before: Stitcher,
  source: SourceId,
  chunk: [u8],
  update: Update,
) -> Bool {
  pushed = before.open.get(source) else return false
  if source == shell or @open.has(source) {
    @has_placed(before, source, pushed.reading(chunk).marks, pushed.lineage, update)
  }
}

// Each request uses up one of a fragment's includes, so all its pushes together can't request more
// than it began with.
spec fn Stitcher.counts_requests(self, before: Stitcher, source: SourceId, update: Update) -> Bool {
  pushed = before.open.get(source) else return false
  if @open.get(source) is some(after) { after.has_spent(pushed, update.fetch.size) }
}

// The caller is told to drop a source that has failed, or it would go on pushing to it. Only a
// fragment that fails takes others with it.
spec fn Stitcher.cancels_only_on_failure(self, source: SourceId, update: Update) -> Bool {
  if @open.has(source) { return update.cancel.is_empty() }
  if source == shell { update.cancel == [shell] } else { update.cancel.has(source) }
}

// A fragment sends nothing while it could still fail, and gives way if it does.
spec fn Stitcher.holds_fragment_back(
  self,
  before: Stitcher,
  source: SourceId,
  update: Update,
) -> Bool {
  if source == shell { return true }
  if not @open.has(source) { return @gives_way(before, source, update) }
  if before.assembly.is_drained() { update.output.is_empty() }
}

// The shell's new bytes come after all that the page already has, and a fragment's after all that
// it has delivered.
spec fn Stitcher.only_appends(self, before: Stitcher, source: SourceId, update: Update) -> Bool {
  every outcome: Outcome {
    if source == shell {
      if before.assembly.fits(outcome) {
        before.assembly.rest(outcome).is_prefix_of(update.output + @assembly.rest(outcome))
          and @assembly.fits(outcome)
      }
    } else if @open.has(source) {
      rendered(before.assembly.draft(source), outcome)
        .is_prefix_of(rendered(@assembly.draft(source), outcome))
    }
  }
}

// Nothing is requested that the document with the tag is itself a part of.
spec fn Stitcher.requests_no_cycle(
  self,
  before: Stitcher,
  source: SourceId,
  update: Update,
) -> Bool {
  pushed = before.open.get(source) else return false
  every request in update.fetch {
    if source == shell or @open.has(source) {
      not pushed.lineage.has(request.url)
    } else {
      pushed.backup is some(backup) and not backup.parent.has(request.url)
    }
  }
}

// ---- finish

// The page goes on with what the fragment delivered in its place, unless it ended inside a tag.
spec fn Stitcher.finishes_fragment(
  self,
  before: Stitcher,
  source: SourceId,
  update: Update,
) -> Bool {
  ended = before.open.get(source) else return false
  if ended.scanner.finish() returns tail {
    not @open.has(source)
      and update.cancel.is_empty()
      and update.fetch.is_empty()
      and every outcome: Outcome {
        if before.assembly.fits(outcome)
            and (outcome.get(source) else [])
              == rendered(before.assembly.draft(source), outcome) + tail {
          @continues(before, update, outcome)
        }
      }
  } else {
    @gives_way(before, source, update)
  }
}

// The shell ends with the text that it held back, or else just before the tag that it's inside.
spec fn Stitcher.finishes_shell(self, before: Stitcher, update: Update) -> Bool {
  ended = before.open.get(shell) else return false
  update.cancel.is_empty()
    and update.fetch.is_empty()
    and if ended.scanner.finish() returns tail {
      @ends_shell(before, tail, update) and @shell_failure == before.shell_failure
    } else {
      @ends_shell(before, [], update) and @shell_failure == :unclosed_tag
    }
}

// ---- redirect

// The source moves to the location, and keeps all else that it had, unless the location is refused.
spec fn Stitcher.moves_or_fails(
  self,
  before: Stitcher,
  source: SourceId,
  location: Str,
  update: Update,
) -> Bool {
  moving = before.open.get(source) else return false
  if redirected_url(location, moving.lineage, @options) is some(url) {
    @open.get(source) is some(after)
      and after.lineage.has_moved(moving.lineage, url)
      and after == Source { ..moving, lineage: after.lineage }
  } else {
    not @open.has(source) and update.cancel.has(source)
  }
}

// Nothing is requested, canceled or sent, and the page is as it was.
spec fn Stitcher.leaves_page_alone(self, before: Stitcher, update: Update) -> Bool {
  update.fetch.is_empty()
    and update.cancel.is_empty()
    and identical(@assembly.drafts, before.assembly.drafts)
    and (if before.assembly.is_drained() { update.output.is_empty() })
    and every outcome: Outcome {
      if before.assembly.fits(outcome) { @continues(before, update, outcome) }
    }
}

// A refusal is logged under the URL that the source had, and the redirect gets the blame.
spec fn Stitcher.logs_refused_redirect(
  self,
  before: Stitcher,
  source: SourceId,
  update: Update,
) -> Bool {
  refused = before.open.get(source) else return false
  update.failures.first() is some(logged)
    and logged.url == refused.lineage.url()
    and logged.reason.blames_redirect()
    and if source == shell { @shell_failure == logged.reason }
}
