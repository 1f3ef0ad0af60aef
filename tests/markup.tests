// Pushes jumbles of markup in random chunks, and after every call compares the library with a
// reader that looks ahead through all that has been pushed.

import random
import stitcher { Options, Reason, Status, Stitcher, shell }

const tag_names = ["esi:include", "esi:remove", "esi:comment"]
const markup_starts = ascii_set("<-")

const scraps = [
  "<",
  "<!",
  "<!--",
  "<!--esi",
  "<!--esi ",
  "<!--esi ",
  "-",
  "--",
  "-->",
  "-->",
  ">",
  "/>",
  " ",
  "\n",
  "'",
  "\"",
  " a='<'",
  "esi",
  "<esi:",
  "</esi:",
  "remove",
  "<esi:remove",
  "<esi:remove>",
  "</esi:remove",
  "</esi:remove>",
  "</esi:remove>",
  "<esi:comment",
  "<esi:comment>",
  "<esi:comment/>",
  "</esi:comment",
  "</esi:comment>",
  "</esi:comment >",
  "<esi:include",
  "<esi:include src='x'/>",
  "<esi:include src='x'>",
  "</esi:include>",
  "</esi:include>",
  "<p>Enough words to be searched many at a time, which takes over 64 bytes.",
]

// What the first bytes of a shell amount to, if every include gets its fallback.
data Reading {
  sent: Text = "",
  includes: Int = 0,
  // The last bytes, if they could begin markup, or are part of a tag.
  held: Text = "",
  is_in_tag: Bool = false,
  broken: Reason? = none,
}

fn read(source: Str, max_tag_bytes: Int) -> Reading {
  var reading = Reading {}, rest = source, is_hidden = false
  while not rest.is_empty() {
    marker = if is_hidden { "-->" } else { "<!--esi" }
    plain = rest.find_in_or_end(markup_starts)
    if plain > 0 {
      reading.sent.add(rest[..plain])
      rest = rest[plain..]
    } else if tag_names.first_where(name => begins_tag(rest, name)) is some(name) {
      (fallback, after) = read_tag(rest, name, max_tag_bytes) catch stop {
        return match stop {
          :incomplete(held) => Reading { ..reading, held, is_in_tag: true }
          :broken(broken) => Reading { ..reading, broken }
        }
      }

      reading.sent.add(fallback)
      reading.includes += Int(name == "esi:include")
      rest = after
    } else if rest.strip_prefix(marker) is some(after)
        and (is_hidden or after.get(0) is some(' ' | '\n' | '<')) {
      is_hidden = not is_hidden
      rest = after
    } else if marker.starts_with(rest) or tag_names.any(name => "<{name}".starts_with(rest)) {
      return Reading { ..reading, held: rest }
    } else {
      reading.sent.add(rest[..1])
      rest = rest[1..]
    }
  }

  reading
}

fn begins_tag(text: Str, name: Str) -> Bool {
  text.get(0) == '<'
    and text[1..].strip_prefix(name) is some(after)
    and after.get(0) is some(' ' | '\n' | '/' | '>')
}

type Stop = incomplete(Text) | broken(Reason)

// Returns the fallback of the tag that the text begins with, and what follows the tag.
fn read_tag(text: Str, name: Str, limit: Int) -> (Str, Str) fails Stop {
  allowed = text.first_bytes(limit)
  cut_off = if text.size > limit { Stop.broken(:tag_too_long) } else { :incomplete(text) }
  end = start_tag_size(allowed) else fail cut_off
  closes_itself = text[..end].ends_with("/>")
  attributes = text[1 + name.size..end - 1].trim_suffix("/")

  if name != "esi:include" {
    if attribute_names(attributes) is none and attributes.has('<') { fail :broken(:unclosed_tag) }
    if closes_itself { return ("", text[end..]) }
    for at in end..text.size {
      if begins_tag(text[at..], name) { fail :broken(:nested_tag) }
      if end_tag_size(text[at..], name) is some(size) { return ("", text[at + size..]) }
    }

    fail :incomplete("")
  }

  (fallback, rest_size) = if closes_itself {
    ("", 0)
  } else {
    read_fallback(allowed[end..]) else fail cut_off
  }

  has_src = (attribute_names(attributes) else []).count(each => each == "src") == 1
  if attributes.contains(if has_src { "<esi:include" } else { "<" }) { fail :broken(:unclosed_tag) }
  (fallback, text[end + rest_size..])
}

// Returns the fallback, and its size with its end tag.
fn read_fallback(text: Str) -> (Str, Int)? fails Stop {
  for at in 0..text.size {
    if begins_tag(text[at..], "esi:include") { fail :broken(:nested_tag) }
    if end_tag_size(text[at..], "esi:include") is some(size) { return (text[..at], at + size) }
  }

  none
}

fn start_tag_size(text: Str) -> Int? {
  var at = 0
  loop {
    byte = try text.get(at)
    at += 1
    if byte == '>' { return at }
    if byte is '"' | '\'' { at += (try text[at..].bytes.find(byte)) + 1 }
  }
}

fn end_tag_size(text: Str, name: Str) -> Int? {
  after_name = try (try text.strip_prefix("</")).strip_prefix(name)
  text.size - (try after_name.trim_start().strip_prefix(">")).size
}

// Returns none if the attributes can't be read.
fn attribute_names(attributes: Str) -> List<Text>? {
  if attributes.trim().is_empty() { return [] }
  (before, after) = attributes.cut('=')
  [name] = before.words().list() else return none
  value = (try after).trim_start()
  if value.get(0) is not some('"' | '\'') { return none }
  var names = try attribute_names(try value[1..].cut_text(value[..1]).1)
  names.push(name)
  names
}

fn serve_jumble(seed: u64) {
  var rng = random.new(seed)
  whole = List.filled_by(rng.below(16), _ => scraps[rng.below(scraps.size)]).join("")
  source = whole.first_bytes(whole.size - rng.below(min(whole.size, 12) + 1))
  limit = if rng.below(4) == 0 { rng.below(40) } else { 1000 }
  var page = Stitcher("https://site.example/", Options { max_tag_bytes: limit })
  idle_size = page.buffered_bytes()

  var pushed = 0, sent = List<u8>(), includes = 0, expected = Reading {}
  while pushed < source.size {
    chunk = source[pushed..].first_bytes(1 + rng.below([1, 20, 500][seed % 3]))
    pushed += chunk.size
    update = page.push(shell, chunk)
    sent += update.output
    includes += update.fetch.size + update.failures.count(logged => logged.reason is :bad_src)
    for request in update.fetch { sent += page.abandon(request.source).output }

    expected = read(source[..pushed], limit)
    expect sent == expected.sent and includes == expected.includes
    if expected.broken is some(reason) {
      expect page.status() == :truncated(reason)
      return
    }

    expect page.buffered_bytes() == idle_size + expected.held.size
  }

  if rng.below(4) == 0 {
    expect page.abandon(shell).output == ""
  } else if expected.is_in_tag {
    expect page.finish(shell).output == "" and page.status() == :truncated(:unclosed_tag)
  } else {
    expect page.finish(shell).output == expected.held and page.status() == :complete
  }
}

test "a jumble of markup agrees with the model, however it's cut and wherever it ends" {
  set_time_limit(120s)
  for seed in 0..30_000 { serve_jumble(u64(seed)) }
}

test "so do the other jumbles that a longer search tries" (seed: u64) { serve_jumble(seed) }
