part of scanner

// Text that can't begin any markup may be taken all at once.
proof fn skips_text(reading: Reading, bytes: [u8], count: Int) {
  require reading.state is :text and reading.held.size == 0 and not reading.is_broken
  require 0 <= count <= bytes.size
  require every at in 0..count { is_plain_at(bytes, at, reading.is_in_block) }
  claim reading.read(bytes) == reading.with_text(bytes[..count]).read(bytes[count..])
  decreases count

  if count > 0 {
    skips_text(reading, bytes, count - 1)
    (before, rest) = (reading.with_text(bytes[..count - 1]), bytes[count - 1..])
    skips_byte(before, rest)
  }
}

proof fn skips_byte(reading: Reading, bytes: [u8]) {
  require reading.state is :text and reading.held.size == 0 and not reading.is_broken
  require is_plain_at(bytes, 0, reading.is_in_block)
  claim reading.read(bytes) == reading.with_text([bytes[0]]).read(bytes[1..])

  if bytes[0] == '<' { false_start_is_text(reading.step(bytes[0]), bytes[1..]) }
  if bytes[0] == '-' and reading.is_in_block { dashes_are_text(reading.step(bytes[0]), bytes[1..]) }
}

// If the bytes that are held will turn out not to be markup, they may as well be text already.
proof fn false_start_is_text(reading: Reading, bytes: [u8]) {
  require reading.state is :text and not reading.is_broken
  require 0 < reading.held.size < 5 and reading.held[0] == '<'
  require is_plain_at(reading.held + bytes, 0, reading.is_in_block)
  claim reading.read(bytes) == Reading { ..reading.with_text(reading.held), held: [] }.read(bytes)
  decreases bytes.size

  (byte, flushed) = (bytes[0], Reading { ..reading.with_text(reading.held), held: [] })
  prove as_text(reading.held + [byte]) == as_text(reading.held) + as_text([byte])
  prove flushed.step(byte) == flushed.starting_at(byte)
  if reading.could_begin_markup(reading.held + [byte]) {
    next = reading.step(byte)
    prove next == Reading { ..reading, held: reading.held + [byte] }
    false_start_is_text(next, bytes[1..])
  }
}

// The same goes for a dash that doesn't begin a block's end, though the next one may.
proof fn dashes_are_text(reading: Reading, bytes: [u8]) {
  require reading.state is :text and reading.is_in_block and not reading.is_broken
  require reading.held == "-" and bytes.size >= 2 and bytes[1] != '>'
  claim reading.read(bytes) == Reading { ..reading.with_text(reading.held), held: [] }.read(bytes)

  flushed = Reading { ..reading.with_text(reading.held), held: [] }
  (next, flushed_next) = (reading.step(bytes[0]), flushed.step(bytes[0]))
  prove flushed.read(bytes) == flushed_next.read(bytes[1..])
  if bytes[0] == '-' {
    prove next == Reading { ..reading, held: "--" }
    prove flushed_next == Reading { ..flushed, held: "-" }
    prove next.step(bytes[1]) == flushed_next.step(bytes[1])
    prove next.read(bytes[1..]) == flushed_next.read(bytes[1..])
  } else {
    prove next == flushed_next
  }
}

proof fn skips_removed(reading: Reading, bytes: [u8], count: Int) {
  require reading.state is :removed(removed) and not removed.may_be_in_tag()
  require 0 <= count <= bytes.size and every at in 0..count { bytes[at] != '<' }
  claim reading.read(bytes) == reading.read(bytes[count..])
  decreases count

  if count > 0 { skips_removed(reading, bytes[1..], count - 1) }
}

proof fn matches_closer(start: Reading, removal: Removal, size: Size) {
  require start.state is :removed(removed) and removed.removal == removal and not start.is_broken
  require 1 <= size <= removal.closer.size

  next = RemovedPart { removal, closer_read: size, opener_read: if size == 1 { 1 } else { 0 } }
  claim start.read(removal.closer.bytes[..size]) == Reading { ..start, state: :removed(next) }

  decreases size

  if size > 1 { matches_closer(start, removal, size - 1) }
  reads_one_more(start, removal.closer.bytes[..size])
}

proof fn matches_opener(start: Reading, removal: Removal, size: Size) {
  require start.state is :removed(removed) and removed.removal == removal and not start.is_broken
  require 1 <= size <= removal.opener.size

  next = RemovedPart { removal, closer_read: if size == 1 { 1 } else { 0 }, opener_read: size }
  claim start.read(removal.opener.bytes[..size]) == Reading { ..start, state: :removed(next) }

  decreases size

  if size > 1 { matches_opener(start, removal, size - 1) }
  reads_one_more(start, removal.opener.bytes[..size])
}

proof fn skips_spaces(reading: Reading, spaces: [u8]) {
  require reading.state is :removed(removed)
    and removed.closer_read == removed.removal.closer.size
    and removed.opener_read == 0
  require every byte in spaces { byte.is_space() }
  claim reading.read(spaces) == reading
  decreases spaces.size

  if spaces.size > 0 { skips_spaces(reading, spaces[1..]) }
}

proof fn reads_one_more(start: Reading, bytes: [u8]) {
  require bytes.size > 0

  before = start.read(bytes[..bytes.size - 1])
  claim start.read(bytes)
    == if before.is_broken { before } else { before.step(bytes[bytes.size - 1]) }
}

proof fn reads_in_turn(start: Reading, first: [u8], second: [u8]) {
  claim start.read(first + second) == start.read(first).read(second)
  decreases first.size

  if first.size > 0 { reads_in_turn(start.step(first[0]), first[1..], second) }
}

proof fn keeps_earlier_marks(earlier: [Mark], start: Reading, bytes: [u8]) {
  end = start.read(bytes)
  claim Reading { ..start, marks: earlier + start.marks }.read(bytes)
    == Reading { ..end, marks: earlier + end.marks }

  decreases bytes.size

  if bytes.size > 0 {
    next = start.step(bytes[0])
    prove Reading { ..start, marks: earlier + start.marks }.step(bytes[0])
      == Reading { ..next, marks: earlier + next.marks }
    keeps_earlier_marks(earlier, next, bytes[1..])
  }
}
