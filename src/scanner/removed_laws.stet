// A removed part gives no text and no include, wherever its source ends. These follow one from its
// first byte to its last. A source can only finish in text, so any other state holds nothing to
// send.

part of scanner

// The quote that some attributes leave open.
spec fn open_quote(attributes: [u8]) -> u8? {
  last = attributes.last() else return none
  if open_quote(attributes[..attributes.size - 1]) is some(quote) {
    return if last == quote { none } else { some(quote) }
  }

  if last is '"' | '\'' { last } else { none }
}

// Whether these could be all that has come of a start tag after its name.
spec fn is_in_start_tag(attributes: [u8]) -> Bool {
  (attributes.size == 0 or attributes[0].is_space() or attributes[0] == '/')
    and every at, byte in attributes { byte != '>' or open_quote(attributes[..at]) is not none }
}

spec fn ends_in(bytes: [u8], last: [u8]) -> Bool { appears_at(bytes, last, bytes.size - last.size) }

// Whether a `>` after these bytes would complete an end tag.
spec fn ends_with_closer(bytes: [u8], removal: Removal) -> Bool {
  last = bytes.last() else return false
  ends_in(bytes, removal.closer)
    or (last.is_space() and ends_with_closer(bytes[..bytes.size - 1], removal))
}

// Whether the byte at `at` completes the start of a tag of the part's own name.
spec fn begins_own_tag(bytes: [u8], at: Int, removal: Removal) -> Bool {
  appears_at(bytes, removal.opener, at - removal.opener.size)
    and bytes.get(at) is some(byte)
    and (byte.is_space() or byte is '/' | '>')
}

// The `<` settles whatever was held before it. From there on, all of the name is held back.
pub proof fn name_gives_nothing(start: Reading, removal: Removal, size: Int) {
  require start.state is :text and start.could_begin_markup(start.held) and not start.is_broken
  require 1 <= size <= removal.opener.size

  name = removal.opener.bytes[..size]
  claim start.read(name)
    == Reading { ..start.step('<'), state: :text, held: name, is_broken: false }
  claim start.step('<').marks
    == start.marks + as_text(if start.held == "<!--esi" { [] } else { start.held })

  decreases size

  if size > 1 { name_gives_nothing(start, removal, size - 1) }
  reads_one_more(start, name)
}

// `start` has just read the tag's name, which it's holding back.
pub proof fn start_tag_gives_nothing(start: Reading, removal: Removal, attributes: [u8]) {
  require start.state is :text and start.held == removal.opener and not start.is_broken
  require is_in_start_tag(attributes)

  (partial, whole) = (start.read(attributes), start.read(attributes).read(">"))
  claim partial.marks == start.marks and whole.marks == start.marks
  claim partial.includes_left == start.includes_left and whole.includes_left == start.includes_left
  claim if attributes.size > 0 and not partial.is_broken {
    partial.held == start.held + attributes
      and partial.state
        == if open_quote(attributes) is some(quote) { State.quoted(quote) } else { :start_tag }
  }

  claim if open_quote(attributes) is none and not whole.is_broken {
    whole.held.size == 0
      and whole.state
        == if attributes.last() == '/' { State.text } else { :removed(RemovedPart { removal }) }
  }

  decreases attributes.size

  if attributes.size > 0 {
    start_tag_gives_nothing(start, removal, attributes[..attributes.size - 1])
    reads_one_more(start, attributes)
  }
}

// Until the end tag, or a start tag of the part's own name, all that changes is how much of either
// the last bytes make.
pub proof fn inside_gives_nothing(start: Reading, removal: Removal, inside: [u8]) {
  require start.state == :removed(RemovedPart { removal }) and not start.is_broken
  require every at, byte in inside { byte != '>' or not ends_with_closer(inside[..at], removal) }
  require every at in 0..inside.size { not begins_own_tag(inside, at, removal) }

  end = start.read(inside)
  claim end == Reading { ..start, state: end.state }
  claim end.state is :removed(removed)
    and removed.removal == removal
    and removed.opener_read <= removal.opener.size
    and ends_in(inside, removal.opener.bytes[..removed.opener_read])
    and if removed.closer_read < removal.closer.size {
      ends_in(inside, removal.closer.bytes[..removed.closer_read])
    } else {
      ends_with_closer(inside, removal)
    }

  decreases inside.size

  if inside.size > 0 {
    inside_gives_nothing(start, removal, inside[..inside.size - 1])
    reads_one_more(start, inside)
  }
}

// No end tag is missed, whatever came just before it.
pub proof fn end_tag_gives_nothing(start: Reading, removal: Removal, spaces: [u8]) {
  require start.state is :removed(removed) and removed.removal == removal and not start.is_broken
  require every byte in spaces { byte.is_space() }
  claim start.read(removal.closer).read(spaces).read(">") == Reading { ..start, state: :text }

  matches_closer(start, removal, removal.closer.size)
  skips_spaces(start.read(removal.closer), spaces)
}

// No start tag of the part's own name is missed either. It breaks the source, and gives nothing.
pub proof fn own_start_tag_breaks(start: Reading, removal: Removal, byte: u8) {
  require start.state is :removed(removed) and removed.removal == removal and not start.is_broken
  require byte.is_space() or byte is '/' | '>'

  end = start.read(removal.opener).read([byte])
  claim end.is_broken and end.marks == start.marks

  matches_opener(start, removal, removal.opener.size)
}
