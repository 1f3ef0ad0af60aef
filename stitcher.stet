// Assembles a page from a shell and the fragments that it includes, while they arrive in any order.
//
// The caller does all the fetching. It makes one Stitcher for each page, tells it what each source
// delivers, and does what the returned Update says.

pub module

part src/stitcher/source, src/stitcher/admission, src/stitcher/placing, src/stitcher/failing
part src/stitcher/terms, src/stitcher/call_terms, proofs/stitcher

import ./src/address
import ./src/assembly { Assembly, Outcome, Piece, are_newer, rendered, slots_in }
import ./src/lineage { Lineage }
import ./src/scanner {
  BrokenTag, Include, Mark, Reading, Scanner, Token, as_text, include_count, includes_are_limited,
  marks_of,
}
import ./src/tally { Tally }
import ./src/throttle { Throttle }

// A panic would cost the caller the rest of its page.
must only panic explicitly

pub type SourceId = assembly.SourceId

// The source that's open from the start. Every other source is a fragment.
export const shell: SourceId = assembly.shell

// A limit that a page breaks gives the same output in whatever order its sources arrive.
pub data Options {
  // Once this much is held back, later sources are paused, until half of it has gone.
  buffer_bytes: Size = 1 << 20,
  // A longer fragment fails. The awaited fragment is held whole and never paused, so only this
  // bounds it. The shell may be any length.
  max_fragment_bytes: Size = 64 << 20,
  // A longer include tag, counting its fallback and end tag, fails the source that it's in. So does
  // a removed part's longer start tag.
  max_tag_bytes: Size = 1 << 20,
  // An include is refused if its absolute URL is longer. A short tag can name a long URL, since it
  // may be relative to one. A source fails if it's redirected to a longer URL.
  max_url_bytes: Size = 16 << 10,
  // An include that's deeper is refused, where the shell's own are at depth 1. This ends a chain
  // that never repeats a URL, such as one that counts up in its query.
  max_depth: Size = 32,
  // A fragment with more include tags of its own fails, whether or not they'd be requested. Each
  // takes far more memory than its bytes do. The shell may have any number.
  max_fragment_includes: Size = 1000,
}

// What the caller has to do after a call, in this order.
pub data Update {
  // The next bytes of the page.
  output: List<u8> = [],
  // Fragments to start fetching, in document order.
  fetch: List<Request> = [],
  // Sources that are no longer wanted.
  cancel: List<SourceId> = [],
  // Sources to stop reading, which may be among those in `fetch`. Bytes that are already on their
  // way can still be pushed.
  pause: List<SourceId> = [],
  // Paused sources to read again.
  resume: List<SourceId> = [],
  // What went wrong, for the log. It needs no action.
  failures: List<Failure> = [],
}

// A fragment to fetch. The URL is an absolute http or https one. It comes from the page, so it may
// name any host. Fail the source if it's one that you won't fetch.
pub data Request { source: SourceId, url: Text }

// A source that failed, by its current URL, or an include that was refused. If an include has no
// usable URL, `url` is that of the document that it's in.
pub data Failure { url: Text, reason: Reason }

pub table Reason    | description: Str {
  fetch_failed      | "the fetch failed"
  bad_src           | "an include's src or alt isn't usable"
  circular          | "the include is circular"
  unclosed_tag      | "an ESI tag is never closed"
  nested_tag        | "a fallback has an include in it, or a removed part has a tag of its own name"
  tag_too_long      | "an ESI tag is longer than max_tag_bytes"
  url_too_long      | "an include's URL is longer than max_url_bytes"
  too_deep          | "the include is deeper than max_depth"
  too_large         | "the fragment is longer than max_fragment_bytes"
  too_many_includes | "the fragment has more includes than max_fragment_includes"
  bad_location      | "a redirect's location isn't a valid http or https URL"
  location_too_long | "a redirect's location is longer than max_url_bytes"
  circular_location | "a redirect leads to a document that the fragment is inside"
}

Reason is Shown {
  fn text(self) -> Text { @description }
}

pub type Status =
  // No more of the page can be sent until this source delivers.
  | waiting_on(SourceId)
  // All of the page has been sent.
  | complete
  // The shell failed, and all that came before that point has been sent.
  | truncated(Reason)

// The page's URL isn't an absolute http or https one.
pub data BadPageUrl {}

BadPageUrl is Shown {
  fn text(self) -> Text { "the page's URL isn't an absolute http or https URL" }
}

// The source has ended, was canceled or was never requested, so the call did nothing. That's normal
// for bytes that were already on their way when their source was canceled.
pub data NotOpen { source: SourceId }

NotOpen is Shown {
  fn text(self) -> Text { "source {Int(@source)} isn't open" }
}

// The source has already delivered a byte, so the redirect did nothing.
pub data TooLate { source: SourceId }

TooLate is Shown {
  fn text(self) -> Text { "it's too late to redirect source {Int(@source)}" }
}

// One page that's being assembled.
pub type Stitcher {
  options: Options,
  open: Map<SourceId, Source>,
  // The total size of the open sources.
  open_size: Tally = Tally(),
  assembly: Assembly,
  throttle: Throttle,
  last_id: Size = 0,
  shell_failure: Reason? = none,
}
  claim every source: SourceId { @open.has(source) == @throttle.has(source) }
  claim every source, _ in @open { 0 <= Int(source) <= @last_id }
  claim every fragment, _ in @assembly.settled {
    not @open.has(fragment) and 0 < Int(fragment) <= @last_id
  }
  claim @open_size.bytes == @open.values().sum(source => source.weight())
  claim @throttle.capacity == @options.buffer_bytes
  claim if @open.get(shell) is some(source) { source.allowance is none }
  claim every pub method { @options == old @options }
  // A call that fails does nothing.
  claim every pub method {
    if fails { identical(self, old self) }
  }
  claim every pub method {
    if (old self).is_regulated() { @is_regulated() }
  }
  claim every pub method {
    if (old self).is_linked() { @is_linked() }
  }
  // Nothing that's ready is kept back.
  claim every pub method {
    if (old @assembly).is_drained() { @assembly.is_drained() }
  }

// Begins the page at `page_url`, against which the shell's includes are resolved.
export fn Stitcher.new(page_url: Str, options: Options = Options {}) -> Stitcher fails BadPageUrl {
  claim if succeeds {
    result.is_regulated() and result.is_linked() and result.assembly.is_drained()
  }

  // It begins empty, with just the shell open.
  claim succeeds == (address.of_page(page_url) is not none)
  claim if succeeds {
    result.options == options
      and result.assembly.queue.size == 0
      and result.shell_failure is none
      and result.open.size == 1
      and result.open.get(shell) is some(source)
      and source.is_unread(options, is_shell: true)
      and address.is_web_url(source.lineage.url())
      and source.lineage.depth() == 0
      and source.lineage.has(source.lineage.url())
      and source.lineage.was_requested_by(source.lineage.url())
      and source.lineage.own().moved_to is none
      and address.of_page(page_url) == source.lineage.url()
      and result.status() == :waiting_on(shell)
  }

  url = address.of_page(page_url) else fail BadPageUrl {}
  var page = Stitcher {
    options,
    open: Map(),
    assembly: Assembly(),
    throttle: Throttle(options.buffer_bytes),
  }

  page.begin(shell, Lineage(url), none, [])

  // This step keeps the proof quick.
  prove page.open.get(shell) is some(source) and source.lineage.has(source.lineage.url())
  page
}

// Takes a source's next bytes. A chunk may end anywhere, even inside a tag.
export fn Stitcher.push(edit self, source: SourceId, chunk: [u8]) -> Update fails NotOpen {
  claim fails == not (old @open).has(source)
  claim if succeeds { @gives_true_update(old self, source, result) }
  claim if succeeds { @takes_chunk_or_fails(old self, source, chunk) }
  claim if succeeds { @places_what_was_found(old self, source, chunk, result) }
  claim if succeeds { @counts_requests(old self, source, result) }
  claim if succeeds { @cancels_only_on_failure(source, result) }
  claim if succeeds { @holds_fragment_back(old self, source, result) }
  claim if succeeds { @only_appends(old self, source, result) }
  claim if succeeds { @requests_no_cycle(old self, source, result) }

  // A push only ends the shell by failing it, and then the page can't count as complete.
  claim if succeeds and source == shell and not @open.has(shell) {
    @shell_failure is not none
  } else {
    @shell_failure == old @shell_failure
  }

  edit arriving = @open.get(source) else fail NotOpen { source }
  var tokens = List<Token>(), update = Update {}
  @open_size.subtract(arriving.size())
  problem = arriving.read(chunk, edit tokens)
  @open_size.add(arriving.size())

  // A fragment that's about to fail has no use for its includes.
  if problem is none or source == shell { @place(source, tokens, edit update) }
  if problem is some(reason) {
    @close_failed(source, reason, edit update)
    update.cancel.push(source)
  }

  @conclude(update)
}

// Says that all of a source has been pushed.
export fn Stitcher.finish(edit self, source: SourceId) -> Update fails NotOpen {
  claim fails == not (old @open).has(source)
  claim if succeeds { @gives_true_update(old self, source, result) }
  claim if succeeds and source != shell { @finishes_fragment(old self, source, result) }
  claim if succeeds and source == shell {
    @finishes_shell(old self, result)
  } else {
    @shell_failure == old @shell_failure
  }

  ended = @open.get(source) else fail NotOpen { source }
  var update = Update {}
  tail = ended.scanner.finish() catch broken {
    @close_failed(source, reason_for(broken), edit update)
    return @conclude(update)
  }

  @close_finished(source, tail)
  @conclude(update)
}

// Says that a source couldn't be fetched, or broke off. A fragment is replaced by its backup, or
// else its fallback. The shell has neither, so the page ends where the shell did.
export fn Stitcher.abandon(edit self, source: SourceId) -> Update fails NotOpen {
  claim fails == not (old @open).has(source)
  claim if succeeds { @gives_true_update(old self, source, result) }

  claim if succeeds and source != shell { @gives_way(old self, source, result) }
  claim if succeeds and source == shell {
    @ends_shell(old self, [], result)
      and @shell_failure == :fetch_failed
      and result.cancel.is_empty()
      and result.fetch.is_empty()
  } else {
    @shell_failure == old @shell_failure
  }

  if not @open.has(source) { fail NotOpen { source } }
  var update = Update {}
  @close_failed(source, :fetch_failed, edit update)
  @conclude(update)
}

// Says that a source was redirected, before it delivered any bytes. `location` is the header's
// value. The caller follows the redirect itself, unless the update cancels the source.
export fn Stitcher.redirect(edit self, source: SourceId, location: Str) -> Update
    fails NotOpen | TooLate {
  claim if (old @open).get(source) is some(before) {
    if before.has_delivered { fails TooLate } else { succeeds }
  } else {
    fails NotOpen
  }

  claim if succeeds { @gives_true_update(old self, source, result) }
  claim if succeeds { @moves_or_fails(old self, source, location, result) }
  claim if succeeds and @open.has(source) { @leaves_page_alone(old self, result) }
  claim if succeeds and not @open.has(source) { @logs_refused_redirect(old self, source, result) }
  claim if succeeds and source != shell and not @open.has(source) {
    @gives_way(old self, source, result)
  }

  claim if succeeds and source == shell and not @open.has(shell) {
    @ends_shell(old self, [], result)
      and @shell_failure is not none
      and result.cancel == [shell]
      and result.fetch.is_empty()
  } else {
    @shell_failure == old @shell_failure
  }

  // The caller is never left to fetch a document for a place inside that same document.
  claim if succeeds and @open.get(source) is some(after) {
    not after.lineage.is_inside(after.lineage.url())
  }

  // Nor is it left to follow a redirect to a local file.
  claim if succeeds and @open.get(source) is some(after) { address.is_web_url(after.lineage.url()) }

  edit moving = @open.get(source) else fail NotOpen { source }
  if moving.has_delivered { fail TooLate { source } }

  var update = Update {}
  lineage = admit_redirect(moving.lineage, location, @options) catch reason {
    @close_failed(source, reason, edit update)
    update.cancel.push(source)
    return @conclude(update)
  }

  @open_size.subtract(moving.size())
  moving.lineage = lineage
  @open_size.add(moving.size())
  @conclude(update)
}

export fn Stitcher.status(self) -> Status {
  claim if @is_linked() and @assembly.is_drained() {
    match result {
      // The rest of the page begins with a source that's open, so the caller never waits in vain.
      :waiting_on(source) => @open.has(source)
        and if source == shell {
          @assembly.queue.size == 0
        } else {
          @assembly.queue.items().first() == :slot(source)
        }
      :complete => @is_over() and @shell_failure is none
      :truncated(reason) => @is_over() and @shell_failure == reason
    }
  }

  proof nothing_is_left(self)
  awaited = @assembly.awaited()
  if awaited != shell or @open.has(shell) { return :waiting_on(awaited) }
  if @shell_failure is some(reason) { :truncated(reason) } else { :complete }
}

export fn Stitcher.is_paused(self, source: SourceId) -> Bool { @throttle.paused.has(source) }

// How much is held back, which includes an allowance for keeping track of each fragment.
export fn Stitcher.buffered_bytes(self) -> Int {
  claim result == @assembly.total_weight() + @open.values().sum(source => source.weight())

  @assembly.size() + @open_size.bytes
}

// Every call ends here.
fn Stitcher.conclude(edit self, take update: Update) -> Update {
  claim if (old self).is_linked() { @is_linked() }
  claim @is_regulated() and @is_told_by(result, old self)
  claim identical(result.fetch, update.fetch) and identical(result.cancel, update.cancel)
  claim identical(result.failures, update.failures)
  claim identical(@open, old @open) and identical(@assembly.drafts, old @assembly.drafts)
  claim @options == old @options
    and @last_id == old @last_id
    and @shell_failure == old @shell_failure
  claim @assembly.is_drained() and if (old @assembly).is_drained() { result.output.is_empty() }
  claim every outcome: Outcome {
    if (old @assembly).fits(outcome) { @continues(old self, result, outcome) }
  }

  output = @assembly.take_ready()
  changes = @throttle.regulate(@buffered_bytes(), @assembly.awaited())
  Update { ..update, output, pause: changes.pause, resume: changes.resume }
}
