// Gives a failed fragment's place to its backup or its fallback, or ends the page with its shell.

part of stitcher

fn Stitcher.close_failed(edit self, source: SourceId, reason: Reason, edit update: Update) {
  claim if (old self).is_linked() { @is_linked() }
  claim not @open.has(source) and @options == old @options
  claim if source == shell {
    update.fetch == old update.fetch
      and @last_id == old @last_id
      and every other, _ in @open { (old @open).has(other) }
  } else if (old update.fetch).is_empty() and (old @open).get(source) is some(failed) {
    @opens_only_requested(old self, update)
      and @requests_backup(failed, update)
      and every outcome: Outcome {
        if (old @assembly).fits(outcome)
            and (outcome.get(source) else []) == failed.substitute(update, outcome) {
          @assembly.fits(outcome)
        }
      }
  }

  claim identical(@assembly.queue, old @assembly.queue)
  claim source != shell
    or (identical(@assembly, old @assembly) and update.cancel == old update.cancel)
  claim @shell_failure == if source == shell { some(reason) } else { old @shell_failure }
  claim if (old update.failures).is_empty() and (old @open).get(source) is some(failed) {
    update.failures.first() == Failure { url: failed.lineage.url(), reason }
  }

  claim every other: SourceId {
    @is_paused(other) == ((old self).is_paused(other) and @open.has(other))
  }

  claim if (old update.cancel).is_empty() { @spares_others(old self, source, update) }

  failed = @close(source)
  update.failures.push(Failure { url: failed.lineage.url(), reason })
  if source == shell {
    @shell_failure = reason
    return
  }

  prove if (old self).is_linked() { @is_linked_without(source) }
  lineage = admit_backup(failed.backup, @options, edit update.failures)
    else return @discard(source, :text(failed.fallback), edit update.cancel)

  backup = @new_id()
  @discard(source, :backup(backup), edit update.cancel)
  update.fetch.push(Request { source: backup, url: lineage.url() })
  @begin(backup, lineage, none, failed.fallback)
}

// Puts a substitute in a failed fragment's place, and cancels whatever is still open inside it.
fn Stitcher.discard(
  edit self,
  fragment: SourceId,
  take substitute: Piece,
  edit cancel: List<SourceId>,
) {
  proved require not @open.has(fragment) and not @assembly.settled.has(fragment)
  proved require 0 < Int(fragment) <= @last_id and are_newer([substitute], fragment)
  claim if (old self).is_linked_without(fragment) {
    every source: SourceId {
      @assembly.slots(source) == Int(@needs_slot(source)) + slots_in([substitute], source)
        and (@is_arriving(source) or not @assembly.drafts.has(source))
    }
  }

  claim every outcome: Outcome {
    if (old @assembly).fits(outcome)
        and (outcome.get(fragment) else []) == rendered([substitute], outcome) {
      @assembly.fits(outcome)
    }
  }

  claim every other: SourceId {
    cancel.has(other)
        == ((old cancel).has(other) or ((old @open).has(other) and not @open.has(other)))
      and @is_paused(other) == ((old self).is_paused(other) and @open.has(other))
      and if @open.has(other) { @keeps(old self, other) }
  }

  claim every other, _ in @assembly.settled {
    other == fragment or (old @assembly).settled.has(other)
  }

  claim identical(@assembly.queue, old @assembly.queue)

  dropped = @assembly.reject(fragment, substitute)
  prove if (old self).is_linked_without(fragment) {
    every other: SourceId {
      @assembly.slots(other) - slots_in([old substitute], other)
        == if dropped.has(other) { 0 } else { (old @assembly).slots(other) }
    }
  }

  for at, inside in dropped {
    invariant every other: SourceId {
      @is_paused(other) == ((old self).is_paused(other) and @open.has(other))
    }

    invariant every other: SourceId {
      identical(
        @open.get(other),
        if dropped[..at].has(other) { none } else { (old @open).get(other) },
      )
    }

    invariant every other: SourceId {
      cancel.has(other)
        == ((old cancel).has(other) or ((old @open).has(other) and not @open.has(other)))
    }

    if not @open.has(inside) { continue }
    _ = @close(inside)
    cancel.push(inside)
  }
}
