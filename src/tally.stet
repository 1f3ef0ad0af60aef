must only panic explicitly

// A running total of bytes that are in memory.
pub type Tally { pub readonly bytes: Size = 0 }

pub fn Tally.new() -> Tally { Tally {} }

pub fn Tally.add(edit self, bytes: Size) {
  @bytes = Size.of(@bytes + bytes) else panic("what's counted fits in memory")
}

pub fn Tally.subtract(edit self, bytes: Size) {
  proved require bytes <= @bytes

  @bytes -= bytes
}
