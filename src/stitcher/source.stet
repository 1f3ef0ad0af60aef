// What a page knows of each source that's open, and how one is opened and closed.

part of stitcher

// An include's `alt`, as it was written. `parent` is the document that has the tag, which may have
// finished by the time that the backup is needed.
type Backup { alt: List<u8>, parent: Lineage }

// A source that's still arriving.
type Source {
  lineage: Lineage,
  scanner: Scanner,
  // What to try if it fails. A backup has none of its own.
  backup: Backup?,
  fallback: List<u8>,
  // How many more bytes it may deliver, or none for the shell.
  allowance: Size?,
  // Once it has delivered a byte, its URL can't change.
  has_delivered: Bool = false,
}

fn Source.size(self) -> Size {
  @lineage.url().size + @scanner.size() + (@backup?.alt.size else 0) + @fallback.size
}

// Adds the tokens that the chunk completes. Returns why the source has failed, if it has.
fn Source.read(edit self, chunk: [u8], edit tokens: List<Token>) -> Reason? {
  proved require tokens.is_empty()
  claim (result is none) == (old self).can_take(chunk)
  claim if result is none { @has_taken(old self, chunk) }
  claim if result is none or old @allowance is none {
    marks_of(tokens) == (old self).reading(chunk).marks
  }

  claim if result is none { @has_spent(old self, include_count(marks_of(tokens))) }
  claim @lineage == old @lineage and @backup == old @backup and @fallback == old @fallback
  claim (@allowance is none) == (old @allowance is none)

  proof includes_are_limited(@scanner.reading([]), chunk)
  if not chunk.is_empty() { @has_delivered = true }
  if @allowance is some(left) {
    @allowance = Size.of(left - chunk.size) else return :too_large
  }

  @scanner.push(chunk, edit tokens) catch broken { return reason_for(broken) }
  none
}

table reason_for(broken: BrokenTag) -> Reason {
  :unclosed => :unclosed_tag
  :nested   => :nested_tag
  :too_long => :tag_too_long
  :too_many => :too_many_includes
}

fn Stitcher.new_id(edit self) -> SourceId {
  @last_id = Size.of(@last_id + 1) else panic("a page makes fewer than 2^56 requests")
  SourceId(@last_id)
}

fn Stitcher.begin(
  edit self,
  source: SourceId,
  take lineage: Lineage,
  take backup: Backup?,
  take fallback: List<u8>,
) {
  proved require not @open.has(source)
    and not @assembly.settled.has(source)
    and 0 <= Int(source) <= @last_id

  allowance = if source == shell { none } else { some(@options.max_fragment_bytes) }
  max_includes = if source == shell { none } else { some(@options.max_fragment_includes) }
  scanner = Scanner(@options.max_tag_bytes, max_includes)
  opened = Source { lineage, scanner, backup, fallback, allowance }
  @open_size.add(opened.size())
  @open[source] = opened
  @throttle.add(source)
}

fn Stitcher.close(edit self, source: SourceId) -> Source {
  closed = @open.swap_remove(source) else panic("only an open source is closed")
  @open_size.subtract(closed.size())
  @throttle.remove(source)
  closed
}
