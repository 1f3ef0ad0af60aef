// Adds what a push found to its source, and requests the fragments that it includes.

part of stitcher

// Ends a source with the text that its scanner held back. A fragment can be sent from then on.
fn Stitcher.close_finished(edit self, source: SourceId, take tail: List<u8>) {
  proved require @open.has(source)
  claim if (old self).is_linked() { @is_linked() }
  claim not @open.has(source)
  claim every outcome: Outcome {
    if source == shell {
      @assembly.rest(outcome) == (old @assembly).rest(outcome) + tail
        and @assembly.fits(outcome) == (old @assembly).fits(outcome)
    } else if (old @assembly).fits(outcome)
        and (outcome.get(source) else []) == (old self).unsent(source, outcome) + tail {
      @assembly.rest(outcome) == (old @assembly).rest(outcome) and @assembly.fits(outcome)
    }
  }

  @assembly.add(source, :text(tail))
  _ = @close(source)
  if source != shell { @assembly.accept(source) }
}

fn Stitcher.place(edit self, source: SourceId, take tokens: List<Token>, edit update: Update) {
  proved require @open.has(source) and update.fetch.is_empty()
  spec parent = (old @open)[source].lineage
  claim if (old self).is_linked() { @is_linked() }
  claim @has_requested(
    old self,
    wanted_in(marks_of(tokens), parent, @options),
    update.fetch,
    parent,
  )
  claim every outcome: Outcome {
    @unsent(source, outcome)
      == (old self).unsent(source, outcome)
        + spelled(marks_of(tokens), update.fetch, parent, @options, outcome)
  }

  claim every request in update.fetch { not parent.has(request.url) }
  claim update.requests_only_web_urls()
  claim every other: SourceId {
    other == source or @assembly.draft(other) == (old @assembly).draft(other)
  }

  claim every other: SourceId {
    old @last_id < Int(other) <= @last_id or identical(@open.get(other), (old @open).get(other))
  }

  claim identical(@throttle.paused, old @throttle.paused)
  claim identical(@assembly.settled, old @assembly.settled)
  claim source == shell or identical(@assembly.queue, old @assembly.queue)
  claim update.cancel == old update.cancel and @options == old @options

  for at, token in take tokens {
    invariant if (old self).is_linked() { @is_linked() }
    invariant @options == old @options
    invariant every other: SourceId {
      other == source or @assembly.draft(other) == (old @assembly).draft(other)
    }

    invariant source == shell or identical(@assembly.queue, old @assembly.queue)
    invariant every other: SourceId {
      old @last_id < Int(other) <= @last_id or identical(@open.get(other), (old @open).get(other))
    }

    invariant @has_requested(
      old self,
      wanted_in(marks_of((old tokens)[..at]), parent, @options),
      update.fetch,
      parent,
    )
    invariant every outcome: Outcome {
      @unsent(source, outcome)
        == (old self).unsent(source, outcome)
          + spelled(marks_of((old tokens)[..at]), update.fetch, parent, @options, outcome)
    }

    proof one_more_token((old tokens)[..at], token, parent, @options)
    prove (old tokens)[..at + 1] == (old tokens)[..at] + [token]
    spec before = self
    match take token {
      :text(bytes) => {
        spec text = bytes
        @assembly.add(source, :text(bytes))

        // This step and the next keep the proof quick.
        prove every outcome: Outcome {
          @unsent(source, outcome) == before.unsent(source, outcome) + text
        }
      }
      :include(include) => {
        spec found = include
        spec earlier = update.fetch
        @place_include(source, include, edit update)
        proof one_more_include(
          marks_of((old tokens)[..at]),
          found,
          earlier,
          update.fetch,
          parent,
          @options,
        )
        prove every outcome: Outcome {
          @unsent(source, outcome)
            == (old self).unsent(source, outcome) + spelled(
              marks_of((old tokens)[..at]) + [Mark.include(found)],
              update.fetch,
              parent,
              @options,
              outcome,
            )
        }
      }
    }
  }
}

fn Stitcher.place_include(edit self, parent: SourceId, take include: Include, edit update: Update) {
  claim if (old self).is_linked() { @is_linked() }

  claim @options == old @options
  claim parent == shell or identical(@assembly.queue, old @assembly.queue)
  claim every other: SourceId {
    other == parent or @assembly.draft(other) == (old @assembly).draft(other)
  }

  claim every other: SourceId {
    old @last_id < Int(other) <= @last_id or identical(@open.get(other), (old @open).get(other))
  }

  // A fragment that's requested knows all that it's inside, so a cycle through it will be seen.
  claim if (old @open).get(parent) is some(outer) {
    if url_to_request(include, outer.lineage, @options) is some(url) {
      update.fetch == old update.fetch + [Request { source: SourceId(@last_id), url }]
        and @last_id == old @last_id + 1
        and @open.get(SourceId(@last_id)) is some(child)
        and child.lineage.is_child(outer.lineage, url)
        and child.backup == backup_to_keep(include, outer.lineage, @options)
        and child.fallback == include.fallback
        and child.is_unread(@options, is_shell: false)
        and every outcome: Outcome {
          @unsent(parent, outcome)
            == (old self).unsent(parent, outcome) + (outcome.get(SourceId(@last_id)) else [])
        }
    } else {
      update.fetch == old update.fetch and @last_id == old @last_id and every outcome: Outcome {
        @unsent(parent, outcome) == (old self).unsent(parent, outcome) + include.fallback
      }
    }
  }

  including = @open.get(parent) else panic("only an open source is read")
  choice = choose(including.lineage, include, @options, edit update.failures)
    else return @assembly.add(parent, :text(include.fallback))

  source = @new_id()
  update.fetch.push(Request { source, url: choice.lineage.url() })
  @begin(source, choice.lineage, choice.backup, include.fallback)
  @assembly.add(parent, :slot(source))
}
