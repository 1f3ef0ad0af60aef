// Finds where a removed part ends or is broken, without holding any of it.

part of scanner

// Any tag but an include is dropped, with all that's in it.
type Removal = Tag where it is not :include

// Returns none for an include's start tag.
fn removal_of(start_tag: [u8]) -> Removal? {
  claim (result is some(:remove)) == start_tag.starts_with("<esi:remove")
  claim (result is some(:comment)) == start_tag.starts_with("<esi:comment")

  Removal.of(try Tag.all.first_where(tag => start_tag.starts_with(tag.opener)))
}

// A removed part whose start tag has been read.
data RemovedPart {
  removal: Removal,
  // How much of its closer has just been read. Any amount of white space may follow a whole one.
  closer_read: Size = 0,
  // How much of another opener like its own has just been read.
  opener_read: Size = 0,
}

fn RemovedPart.may_be_in_tag(self) -> Bool { @closer_read > 0 or @opener_read > 0 }

// Whether the byte shows that another part of the same name has begun. Either the two are nested or
// an end tag was mistyped, so there's no telling which of the bytes that follow are to be removed.
fn RemovedPart.is_broken_by(self, byte: u8) -> Bool {
  @opener_read == @removal.opener.size and is_after_name(byte)
}

// Returns none if the byte ends the part.
fn RemovedPart.after(self, byte: u8) -> RemovedPart? {
  if @closer_read == @removal.closer.size {
    if byte == '>' { return none }
    if byte.is_space() { return self }
  }

  RemovedPart {
    ..self,
    closer_read: read_of(@removal.closer, @closer_read, byte),
    opener_read: read_of(@removal.opener, @opener_read, byte),
  }
}

// How much of the markup has been read after one more byte. Its only `<` is its first byte.
fn read_of(markup: Str, so_far: Size, byte: u8) -> Size {
  if markup.get(so_far) == byte { so_far + 1 } else if byte == '<' { 1 } else { 0 }
}
