// Finds the include tags in a stream of bytes, wherever its chunks are cut. It drops removed parts,
// and the markers of hidden blocks.

part scanner/removed, scanner/grammar, scanner/lemmas, scanner/removed_laws

import ./scanner/attributes { find_urls, read_attributes }
import ./scanner/plain { is_plain_at, plain_size }

must only panic explicitly

// `src` is as it was written, or none if the tag has no `src` that can be read. `alt` is as it
// was written too, and needn't be UTF-8. Only a tag with just one of each has an `alt`.
pub data Include { src: Text?, alt: List<u8>? = none, fallback: List<u8> }
pub type Token = text(List<u8>) | include(Include)

// Why a source can't be read past a tag: there's no telling where it ends, or it's one too many.
pub type BrokenTag = unclosed | nested | too_long | too_many

// Every tag that's read. A start tag begins with its opener, and an end tag with its closer.
table Tag | opener: Str    | closer: Str {
  include | "<esi:include" | "</esi:include"
  remove  | "<esi:remove"  | "</esi:remove"
  comment | "<esi:comment" | "</esi:comment"
}

const block_start = "<!--esi"
const block_end = "-->"

type State = text | start_tag | quoted(u8) | fallback | removed(RemovedPart)

pub type Scanner {
  max_tag_bytes: Size,
  // How many more tags the source may have, or none for any number. They're counted here, so that
  // a huge chunk of them is never turned into tokens.
  includes_left: Size?,
  state: State = :text,
  is_in_block: Bool = false,
  // The start tag so far. In text, it's the last few bytes if they could begin a tag or a marker.
  held: List<u8> = [],
  // What has come after the start tag.
  body: List<u8> = [],
}

pub fn Scanner.new(max_tag_bytes: Size, max_includes: Size? = none) -> Scanner {
  Scanner { max_tag_bytes, includes_left: max_includes }
}

// How many bytes are waiting for the rest of their tag.
pub fn Scanner.size(self) -> Size { @held.size + @body.size }

// Adds the tokens that the chunk completes. If it fails, it has added those before the broken tag.
pub fn Scanner.push(edit self, chunk: [u8], edit tokens: List<Token>) fails BrokenTag {
  spec whole = (old self).reading(old tokens).read(chunk)
  claim whole == Reading { ..@reading(tokens), is_broken: fails }

  var rest = chunk
  while not rest.is_empty() {
    invariant @reading(tokens).read(rest) == whole

    if @state is :text and @held.is_empty() {
      text_size = plain_size(rest, @is_in_block)
      proof skips_text(@reading(tokens), rest, text_size)
      add_text(edit tokens, rest[..text_size])
      rest = rest[text_size..]
    } else if @state is :removed(removed) and not removed.may_be_in_tag() {
      dropped = rest.find_or_end('<')
      proof skips_removed(@reading(tokens), rest, dropped)
      rest = rest[dropped..]
    }

    byte = rest.first() else return
    @read_byte(byte, edit tokens)
    rest = rest[1..]
  }
}

// Returns the text that was held back, now that no more bytes will come.
pub fn Scanner.finish(self) -> List<u8> fails BrokenTag {
  claim if @reading([]).state is :text { succeeds and result == @reading([]).held } else { fails }

  if @state is not :text { fail :unclosed }
  @held
}

fn Scanner.read_byte(edit self, byte: u8, edit tokens: List<Token>) fails BrokenTag {
  claim (old self).reading(old tokens).step(byte)
    == Reading { ..@reading(tokens), is_broken: fails }

  match @state {
    :text if not (is_after_name(byte) and is_opener(@held)) => @read_text_byte(byte, edit tokens)
    :removed(removed) if removed.is_broken_by(byte) => fail :nested
    :removed(removed) => @state = if removed.after(byte) is some(next) {
      :removed(next)
    } else {
      :text
    }
    _ if @size() >= @max_tag_bytes => fail :too_long
    :text | :start_tag => @read_start_tag_byte(byte, edit tokens)
    :quoted(quote) => {
      @held.push(byte)
      if byte == quote { @state = :start_tag }
    }
    :fallback => @read_fallback_byte(byte, edit tokens)
  }
}

fn Scanner.read_text_byte(edit self, byte: u8, edit tokens: List<Token>) {
  if @is_in_block and @held == "--" and byte == '>' {
    @is_in_block = false
    return @held.clear()
  }

  // In a run of dashes, it's the last two that could begin the block's end.
  if @held == "--" and byte == '-' { return add_text(edit tokens, "-") }
  if @could_be_markup(byte) { return @held.push(byte) }

  // In a run of `<`, the last one stays held. The general case below would do that more slowly.
  if @held == "<" and byte == '<' { return add_text(edit tokens, "<") }

  if @held == block_start and (byte.is_space() or byte == '<') {
    @is_in_block = true
  } else {
    add_text(edit tokens, @held)
  }

  // No other markup can have begun among the bytes that were held.
  @held.clear()
  if @could_be_markup(byte) { @held.push(byte) } else { add_text(edit tokens, [byte]) }
}

// Whether what's held, and then the byte, could begin a tag or a marker.
fn Scanner.could_be_markup(self, byte: u8) -> Bool {
  Tag.all.any(tag => continues(tag.opener, @held, byte))
    or continues(if @is_in_block { block_end } else { block_start }, @held, byte)
}

// This and `read_fallback_byte` are inline, since a call for each byte would slow a long tag.
inline fn Scanner.read_start_tag_byte(edit self, byte: u8, edit tokens: List<Token>)
    fails BrokenTag {
  if byte == '>' and removal_of(@held) is some(removal) { return @begin_removed_part(removal) }
  if byte == '>' and @held.strip_suffix("/") is some(start_tag) {
    return @complete_tag(read_include(start_tag, []), edit tokens)
  }

  @held.push(byte)
  @state = match byte {
    '"' | '\'' => :quoted(byte)
    '>' => :fallback
    else => :start_tag
  }
}

fn Scanner.begin_removed_part(edit self, removal: Removal) fails BrokenTag {
  closes_itself = @held.ends_with("/")
  after_name = @held.strip_prefix(removal.opener) else panic("a start tag begins with its name")
  attributes = after_name.strip_suffix("/") else after_name
  if read_attributes(attributes) is none and attributes.has('<') { fail :unclosed }
  @state = if closes_itself { :text } else { :removed(RemovedPart { removal }) }
  @held = []
}

inline fn Scanner.read_fallback_byte(edit self, byte: u8, edit tokens: List<Token>)
    fails BrokenTag {
  if is_after_name(byte) and @body.ends_with(Tag.include.opener) { fail :nested }
  if byte == '>' and @body.trim_end().strip_suffix(Tag.include.closer) is some(fallback) {
    start_tag = @held.strip_suffix(">") else panic("a fallback follows a whole start tag")
    return @complete_tag(read_include(start_tag, fallback), edit tokens)
  }

  @body.push(byte)
}

fn Scanner.complete_tag(edit self, take include: Include, edit tokens: List<Token>)
    fails BrokenTag {
  if @includes_left is some(left) { @includes_left = Size.of(left - 1) else fail :too_many }
  tokens.push(:include(include))

  // Starting afresh also frees the memory that a long tag took.
  self = Scanner { ..self, state: :text, held: [], body: [] }
}

// Whether the byte ends a tag's name, as the `d` doesn't in `<esi:included>`.
fn is_after_name(byte: u8) -> Bool { byte.is_space() or byte is '/' | '>' }

fn is_opener(held: [u8]) -> Bool { Tag.all.any(tag => held == tag.opener) }

// Whether the markup begins with `held` and then the byte.
fn continues(markup: [u8], held: [u8], byte: u8) -> Bool {
  markup.get(held.size) == byte and markup.starts_with(held)
}

fn add_text(edit tokens: List<Token>, bytes: [u8]) {
  claim marks_of(tokens) == marks_of(old tokens) + as_text(bytes)

  if bytes.is_empty() { return }
  if edit tokens.last() is some(:text(text)) { return text.extend(bytes) }
  tokens.push(:text(bytes))
}

// A start tag that lacks a quote or its `>` runs on until some other tag seems to end it. To
// replace all of that with a fallback would quietly lose a part of the page.
fn read_include(start_tag: [u8], fallback: [u8]) -> Include fails BrokenTag {
  opener = Tag.include.opener
  attributes = start_tag.strip_prefix(opener) else panic("a start tag begins with its name")
  (src, alt) = find_urls(attributes)
  if attributes.contains(opener) or (src is none and attributes.has('<')) { fail :unclosed }
  Include { src, alt, fallback }
}
