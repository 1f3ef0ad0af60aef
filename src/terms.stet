// The terms that the claims in stitcher.stet are written in. None of this is built.

part of stitcher

// Each fragment that's open or settled has just one slot in the page, and nothing else has any.
spec fn Stitcher.is_linked(self) -> Bool {
  every source: SourceId {
    is_arriving = source != shell and @open.has(source)
    @assembly.slots(source) == Int(is_arriving or @assembly.settled.has(source))
      and (is_arriving or not @assembly.drafts.has(source))
  }
}

// No source is open, and nothing is held back.
spec fn Stitcher.is_over(self) -> Bool {
  @open.is_empty() and @assembly.queue.size == 0 and @assembly.total_weight() == 0
}

// The update's output is the front of what was left of the page, and the rest is still to come.
spec fn Stitcher.continues(self, before: Stitcher, update: Update, outcome: Outcome) -> Bool {
  update.output + @assembly.rest(outcome) == before.assembly.rest(outcome)
    and @assembly.fits(outcome)
}

// The page goes on with the source's fallback in its place, whatever the source had delivered.
spec fn Stitcher.falls_back(self, before: Stitcher, source: SourceId, update: Update) -> Bool {
  before.open.get(source) is some(failed) and not @open.has(source) and every outcome: Outcome {
    if before.assembly.fits(outcome) and (outcome.get(source) else []) == failed.fallback {
      @continues(before, update, outcome)
    }
  }
}

// The shell has ended with `tail`, and the page keeps all that came before it.
spec fn Stitcher.ends_shell(self, before: Stitcher, tail: [u8], update: Update) -> Bool {
  not @open.has(shell) and every outcome: Outcome {
    if before.assembly.fits(outcome) {
      update.output + @assembly.rest(outcome) == before.assembly.rest(outcome) + tail
        and @assembly.fits(outcome)
    }
  }
}

// Any other source that was open is either canceled, or just as it was, with all that it delivered.
spec fn Stitcher.spares_others(self, before: Stitcher, source: SourceId, update: Update) -> Bool {
  every other: SourceId {
    if other != source and before.open.has(other) {
      if update.cancel.has(other) { not @open.has(other) } else { @keeps(before, other) }
    }
  }
}

spec fn Stitcher.keeps(self, before: Stitcher, source: SourceId) -> Bool {
  identical(@open.get(source), before.open.get(source))
    and @assembly.draft(source) == before.assembly.draft(source)
}

// The source that the output waits on is never paused. All the others are while the buffers are
// full, and none is once they're half empty.
spec fn Stitcher.is_regulated(self) -> Bool {
  (buffered, capacity) = (@buffered_bytes(), @options.buffer_bytes)
  every source: SourceId {
    if @status() == :waiting_on(source) or (buffered < capacity and buffered <= capacity / 2) {
      not @is_paused(source)
    } else if buffered >= capacity {
      @is_paused(source) == @open.has(source)
    }
  }
}

// The update pauses and resumes just the open sources that have changed.
spec fn Stitcher.is_told_by(self, update: Update, before: Stitcher) -> Bool {
  every source: SourceId {
    update.pause.has(source) == (@is_paused(source) and not before.is_paused(source))
      and update.resume.has(source)
        == (before.is_paused(source) and not @is_paused(source) and @open.has(source))
  }
}
