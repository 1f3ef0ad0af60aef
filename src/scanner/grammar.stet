// What the scanner is proved to find. This reads one byte at a time, and knows nothing of chunks.

part of scanner

pub spec type Mark = byte(u8) | include(Include)

// A source that has been read up to some byte.
pub spec data Reading {
  max_tag_bytes: Int,
  includes_left: Size?,
  marks: List<Mark>,
  state: State = :text,
  is_in_block: Bool = false,
  held: List<u8> = [],
  body: List<u8> = [],
  is_broken: Bool = false,
}

pub spec fn Scanner.reading(self, tokens: [Token]) -> Reading {
  Reading {
    max_tag_bytes: @max_tag_bytes,
    includes_left: @includes_left,
    marks: marks_of(tokens),
    state: @state,
    is_in_block: @is_in_block,
    held: @held,
    body: @body,
  }
}

// Marks say the same as tokens, but not where text was cut.
pub spec fn marks_of(tokens: [Token]) -> [Mark] {
  tokens.flat_map(token => match token {
    :text(bytes) => as_text(bytes)
    :include(include) => [Mark.include(include)]
  })
}

pub spec fn as_text(bytes: [u8]) -> [Mark] { bytes.map(byte => Mark.byte(byte)) }

pub spec fn include_count(marks: [Mark]) -> Int { marks.count(mark => mark is :include(_)) }

pub spec fn Reading.read(self, bytes: [u8]) -> Reading {
  decreases bytes.size

  if bytes.size == 0 or @is_broken { self } else { @step(bytes[0]).read(bytes[1..]) }
}

spec fn Reading.step(self, byte: u8) -> Reading {
  opaque

  ends_name = byte.is_space() or byte is '/' | '>'
  if @state is :removed(removed) {
    if ends_name and removed.opener_read == removed.removal.opener.size {
      return Reading { ..self, is_broken: true }
    }

    return Reading {
      ..self,
      state: if removed.after(byte) is some(next) { :removed(next) } else { :text },
    }
  }

  if @state is :text and not (ends_name and is_tag_name(@held)) { return @step_in_text(byte) }

  if @held.size + @body.size >= @max_tag_bytes { return Reading { ..self, is_broken: true } }
  longer = Reading { ..self, held: @held + [byte] }
  match @state {
    :text | :start_tag => match byte {
      '>' if "<esi:remove".bytes.is_prefix_of(@held) => @with_removed_part(:remove)
      '>' if "<esi:comment".bytes.is_prefix_of(@held) => @with_removed_part(:comment)
      '>' if @held.ends_with("/") => @with_include([])
      '>' => Reading { ..longer, state: :fallback }
      '"' | '\'' => Reading { ..longer, state: :quoted(byte) }
      else => Reading { ..longer, state: :start_tag }
    }
    :quoted(quote) => if byte == quote { Reading { ..longer, state: :start_tag } } else { longer }
    :fallback if ends_name and @body.ends_with("<esi:include") => Reading {
      ..self,
      is_broken: true,
    }
    else => if byte == '>'
        and @body.size <= Size.max_items()
        and @body.trim_end().strip_suffix("</esi:include") is some(fallback) {
      @with_include(fallback)
    } else {
      Reading { ..self, body: @body + [byte] }
    }
  }
}

spec fn Reading.step_in_text(self, byte: u8) -> Reading {
  if @is_in_block and @held == "--" and byte == '>' {
    return Reading { ..self, is_in_block: false, held: [] }
  }

  if @held == "<!--esi" and (byte.is_space() or byte == '<') {
    return Reading { ..self, is_in_block: true }.starting_at(byte)
  }

  if @held == "--" and byte == '-' { return @with_text("-") }
  if @could_begin_markup(@held + [byte]) { return Reading { ..self, held: @held + [byte] } }
  @with_text(@held).starting_at(byte)
}

// Reads a byte of text as if nothing were held.
spec fn Reading.starting_at(self, byte: u8) -> Reading {
  if byte == '<' or (byte == '-' and @is_in_block) { return Reading { ..self, held: [byte] } }
  Reading { ..@with_text([byte]), held: [] }
}

spec fn is_tag_name(bytes: [u8]) -> Bool {
  bytes == "<esi:include" or bytes == "<esi:remove" or bytes == "<esi:comment"
}

spec fn Reading.could_begin_markup(self, bytes: [u8]) -> Bool {
  bytes.is_prefix_of("<esi:include")
    or bytes.is_prefix_of("<esi:remove")
    or bytes.is_prefix_of("<esi:comment")
    or if @is_in_block { bytes.is_prefix_of("-->") } else { bytes.is_prefix_of("<!--esi") }
}

spec fn Reading.with_text(self, bytes: [u8]) -> Reading {
  Reading { ..self, marks: @marks + as_text(bytes) }
}

// The start tag is held with a last `/` or `>`. If it has taken in another include, or any other
// tag in place of a readable `src`, it was never closed.
spec fn Reading.with_include(self, fallback: [u8]) -> Reading {
  require fallback.size <= Size.max_items()

  opener = "<esi:include"
  is_whole = opener.size < @held.size <= Size.max_items()
  attributes = if is_whole { @held[opener.size..@held.size - 1] } else { [] }
  (src, alt) = find_urls(attributes)
  if attributes.contains(if src is none { "<" } else { opener }) {
    return Reading { ..self, is_broken: true }
  }

  if @includes_left == 0 { return Reading { ..self, is_broken: true } }
  Reading {
    max_tag_bytes: @max_tag_bytes,
    includes_left: if @includes_left is some(left) { Size.of(left - 1) } else { none },
    marks: @marks + [Mark.include(Include { src, alt, fallback })],
    is_in_block: @is_in_block,
  }
}

// The start tag is held without its `>`.
spec fn Reading.with_removed_part(self, removal: Removal) -> Reading {
  closes_itself = @held.last() == '/'
  (start, end) = (removal.opener.size, @held.size - Int(closes_itself))
  attributes = if start <= end <= Size.max_items() { @held[start..end] } else { [] }
  if read_attributes(attributes) is none and attributes.has('<') {
    return Reading { ..self, is_broken: true }
  }

  Reading {
    ..self,
    state: if closes_itself { :text } else { :removed(RemovedPart { removal }) },
    held: [],
  }
}

// Two chunks give the same marks as one, and leave the same behind, wherever they were cut.
pub proof fn cuts_make_no_difference(start: Reading, first: [u8], second: [u8]) {
  halfway = start.read(first)
  end = Reading { ..halfway, marks: [] }.read(second)
  claim start.read(first + second) == Reading { ..end, marks: halfway.marks + end.marks }

  reads_in_turn(start, first, second)
  keeps_earlier_marks(halfway.marks, Reading { ..halfway, marks: [] }, second)
}

// A limit on includes only breaks a source that has more than that. Any other reads just as it
// would with no limit, and each of its includes is counted.
pub proof fn includes_are_limited(start: Reading, bytes: [u8]) {
  end = start.read(bytes)
  unlimited = Reading { ..start, includes_left: none }.read(bytes)
  found = include_count(unlimited.marks) - include_count(start.marks)
  claim found >= 0 and unlimited.includes_left is none
  claim if start.includes_left is some(limit) {
    if found > limit {
      end.is_broken
    } else {
      Reading { ..end, includes_left: none } == unlimited
        and end.includes_left is some(left)
        and left == limit - found
    }
  }

  decreases bytes.size

  if bytes.size > 0 and not start.is_broken {
    includes_are_limited(start.step(bytes[0]), bytes[1..])
    includes_are_limited(Reading { ..start, includes_left: none }.step(bytes[0]), bytes[1..])
  }
}

spec fn has_opener_at(bytes: [u8], at: Int) -> Bool {
  appears_at(bytes, "<esi:include", at)
    or appears_at(bytes, "<esi:remove", at)
    or appears_at(bytes, "<esi:comment", at)
    or appears_at(bytes, "<!--esi", at)
}

// Text with no markup is never lost, changed or refused. At most an opener's worth is held back.
pub proof fn text_passes_through(start: Reading, text: [u8]) {
  require start.state is :text and start.could_begin_markup(start.held)
  require not start.is_in_block and not start.is_broken
  require every at in 0..start.held.size + text.size { not has_opener_at(start.held + text, at) }

  end = start.read(text)
  claim end.marks + as_text(end.held) == start.marks + as_text(start.held + text)
  claim end.state is :text and end.could_begin_markup(end.held)
  claim not end.is_in_block and not end.is_broken

  decreases text.size

  if text.size > 0 {
    (all, next) = (start.held + text, start.step(text[0]))
    cut = start.held.size + 1 - next.held.size
    prove 0 <= cut <= all.size and next.held + text[1..] == all[cut..]

    text_passes_through(next, text[1..])
  }
}
