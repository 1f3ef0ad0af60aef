// Skips ordinary HTML many bytes at a time, so that only what may be markup is read byte by byte.
//
// To compare all of a tag's name at each place would be slow. So this compares just two bytes of
// each kind of markup, which ordinary HTML seldom has at that distance. A false alarm only costs
// time.
//
//     <esi:include    <!--esi    -->
//     ^   ^            ^  ^      ^ ^

must only panic explicitly

// No tag or marker begins at this byte, whatever the next chunk brings.
pub spec fn is_plain_at(bytes: [u8], at: Int, is_in_block: Bool) -> Bool {
  0 <= at <= bytes.size - 5
    and not (bytes[at] == '<' and bytes[at + 4] == ':')
    and if is_in_block {
      not (bytes[at] == '-' and bytes[at + 2] == '>')
    } else {
      not (bytes[at + 1] == '!' and bytes[at + 4] == 'e')
    }
}

// How many bytes it takes to tell ordinary HTML, including its comments, from a tag or a marker.
const lookahead = "<esi:".size

// Returns how many of the first bytes are surely just text. The last few never are, since they
// could be markup that's cut off.
pub simd fn plain_size(bytes: [u8], is_in_block: Bool) -> Int {
  claim 0 <= result <= bytes.size and every at in 0..result { is_plain_at(bytes, at, is_in_block) }

  end = max(bytes.size - lookahead, 0)

  // With a loop for each, ordinary HTML doesn't pay for the search for a block's end.
  if is_in_block {
    for at in 0..end {
      if may_be_tag(bytes, at) or may_end_block(bytes, at) { return at }
    }
  } else {
    for at in 0..end {
      if may_be_tag(bytes, at) or may_start_block(bytes, at) { return at }
    }
  }

  end
}

inline fn may_be_tag(bytes: [u8], at: Int) -> Bool {
  bytes[at] == '<' and bytes[at + "<esi".size] == ':'
}

inline fn may_start_block(bytes: [u8], at: Int) -> Bool {
  bytes[at + "<".size] == '!' and bytes[at + "<!--".size] == 'e'
}

inline fn may_end_block(bytes: [u8], at: Int) -> Bool {
  bytes[at] == '-' and bytes[at + "--".size] == '>'
}
