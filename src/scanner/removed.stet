// Finds where a removed part ends, without holding any of it.

part of scanner

table Removal | opener: Str    | closer: Str {
  remove      | "<esi:remove"  | "</esi:remove"
  comment     | "<esi:comment" | "</esi:comment"
}

// Returns none for an include's start tag.
fn removal_of(start_tag: [u8]) -> Removal? {
  if start_tag.starts_with(Removal.remove.opener) { return :remove }
  if start_tag.starts_with(Removal.comment.opener) { :comment } else { none }
}

// A removed part whose start tag has been read.
data RemovedPart {
  removal: Removal,
  // How much of its closer has just been read. Any amount of white space may follow a whole one.
  matched: Size = 0,
}

// Returns none if the byte ends the part.
fn RemovedPart.after(self, byte: u8) -> RemovedPart? {
  if @removal.closer.get(@matched) is some(wanted) {
    if byte == wanted { return RemovedPart { ..self, matched: @matched + 1 } }
  } else {
    if byte == '>' { return none }
    if byte.is_space() { return self }
  }

  RemovedPart { ..self, matched: if byte == '<' { 1 } else { 0 } }
}
