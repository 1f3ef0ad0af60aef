// Adds what a source delivers to the page, and requests the fragments that it includes.

part of stitcher

// Adds the tokens to the end of the source.
fn Stitcher.place(edit self, source: SourceId, take tokens: List<Token>, edit update: Update) {
  proved require @open.has(source) and update.fetch.is_empty()
  spec parent = (old @open)[source].lineage
  claim @has_added(old self, source, marks_of(tokens), parent, update.fetch)
  claim @only_extends(old self, source)
  claim every request in update.fetch { not parent.has(request.url) }
  claim update.requests_only_web_urls() and update.cancel == old update.cancel

  for at, token in take tokens {
    invariant @has_added(old self, source, marks_of((old tokens)[..at]), parent, update.fetch)
    invariant @only_extends(old self, source)

    spec (before, earlier, done, next) = (self, update.fetch, (old tokens)[..at], token)

    match take token {
      :text(bytes) => @place_text(source, bytes)
      :include(include) => @place_include(source, include, edit update)
    }

    proof adds_token(old self, before, self, source, parent, done, next, earlier, update.fetch)
  }
}

fn Stitcher.place_text(edit self, source: SourceId, take text: List<u8>) {
  proved require @open.has(source)
  claim @has_appended(old self, source, text)
  claim @only_extends(old self, source) and @last_id == old @last_id

  @assembly.add(source, :text(text))
}

// Adds a slot and requests the fragment that will fill it, or adds the fallback if there's none to
// request.
fn Stitcher.place_include(edit self, parent: SourceId, take include: Include, edit update: Update) {
  claim @has_included(old self, parent, include, old update.fetch, update.fetch)
  claim @only_extends(old self, parent)

  including = @open.get(parent) else panic("only an open source is read")
  choice = choose(including.lineage, include, @options, edit update.failures)
    else return @place_text(parent, include.fallback)

  source = @new_id()
  update.fetch.push(Request { source, url: choice.lineage.url() })
  @begin(source, choice.lineage, choice.backup, include.fallback)
  @assembly.add(parent, :slot(source))
}

// Ends a source with the text that its scanner held back. A fragment can be sent from then on.
fn Stitcher.close_finished(edit self, source: SourceId, take tail: List<u8>) {
  proved require @open.has(source)
  claim if (old self).is_linked() { @is_linked() }
  claim not @open.has(source)
  claim every outcome: Outcome {
    if source == shell {
      @assembly.rest(outcome) == (old @assembly).rest(outcome) + tail
        and @assembly.fits(outcome) == (old @assembly).fits(outcome)
    } else if (old @assembly).fits(outcome)
        and (outcome.get(source) else []) == (old self).unsent(source, outcome) + tail {
      @assembly.rest(outcome) == (old @assembly).rest(outcome) and @assembly.fits(outcome)
    }
  }

  @assembly.add(source, :text(tail))
  _ = @close(source)
  if source != shell { @assembly.accept(source) }
}
