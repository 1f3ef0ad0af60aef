part of scanner

// Text that can't begin a tag may be taken all at once.
proof fn skips_text(reading: Reading, bytes: [u8], count: Int) {
  require reading.state is :text and reading.held.size == 0 and not reading.is_broken
  require 0 <= count and (count == 0 or count + opener.size <= bytes.size)
  require every at in 0..count { not appears_at(bytes, opener, at) }
  claim reading.read(bytes) == reading.with_text(bytes[..count]).read(bytes[count..])
  decreases count

  if count > 0 {
    skips_text(reading, bytes, count - 1)
    (before, rest) = (reading.with_text(bytes[..count - 1]), bytes[count - 1..])
    prove not appears_at(bytes, opener, count - 1)
    if rest[0] == '<' { false_start_is_text(before.step(rest[0]), rest[1..]) }
  }
}

// If the bytes that are held will turn out not to be an opener, they may as well be text already.
proof fn false_start_is_text(reading: Reading, bytes: [u8]) {
  require reading.state is :text and not reading.is_broken
  require 0 < reading.held.size <= opener.size and reading.held == opener.bytes[..reading.held.size]
  require reading.held.size + bytes.size >= opener.size
  require (reading.held + bytes)[..opener.size] != opener.bytes
  claim reading.read(bytes) == Reading { ..reading.with_text(reading.held), held: [] }.read(bytes)
  decreases bytes.size

  (byte, flushed) = (bytes[0], Reading { ..reading.with_text(reading.held), held: [] })
  prove as_text(reading.held + [byte]) == as_text(reading.held) + as_text([byte])
  prove flushed.read(bytes) == flushed.step(byte).read(bytes[1..])
  if byte == opener[reading.held.size] {
    next = reading.step(byte)
    false_start_is_text(next, bytes[1..])
  }
}

proof fn reads_in_turn(start: Reading, first: [u8], second: [u8]) {
  claim start.read(first + second) == start.read(first).read(second)
  decreases first.size

  if first.size > 0 { reads_in_turn(start.step(first[0]), first[1..], second) }
}

proof fn keeps_earlier_marks(earlier: [Mark], start: Reading, bytes: [u8]) {
  end = start.read(bytes)
  claim Reading { ..start, marks: earlier + start.marks }.read(bytes)
    == Reading { ..end, marks: earlier + end.marks }

  decreases bytes.size

  if bytes.size > 0 {
    next = start.step(bytes[0])
    prove Reading { ..start, marks: earlier + start.marks }.step(bytes[0])
      == Reading { ..next, marks: earlier + next.marks }
    keeps_earlier_marks(earlier, next, bytes[1..])
  }
}
