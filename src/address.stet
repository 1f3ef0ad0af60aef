// Works out which URL an include or a redirect names. A cycle is found by comparing URLs, so the
// usual ways to spell one are brought to a single form.

import html
import url

must only panic explicitly

pub spec fn is_web_url(full_url: [u8]) -> Bool {
  opaque

  "http://".bytes.is_prefix_of(full_url) or "https://".bytes.is_prefix_of(full_url)
}

// Returns the URL that a tag's `src` names in the document at `base`, or none if it names none.
pub fn of_include(base: Str, src: Str) -> Text? {
  claim if result is some(found) { is_web_url(found) }

  resolve(base, decode_references(src).trim())
}

// The same for a redirect's `Location`. That's a header, so it has no character references.
pub fn of_location(base: Str, location: Str) -> Text? {
  claim if result is some(found) { is_web_url(found) }

  resolve(base, location.trim())
}

fn decode_references(src: Str) -> Text {
  var decoded = "", rest = src
  while rest.cut('&') is (before, some(after)) {
    decoded.add(before)
    (text, size) = reference_at(after) else ("&", 0)
    decoded.add(text)
    rest = after[size..]
  }

  decoded + rest
}

// Reads what follows an `&`, and returns the reference's text and its size. HTML also takes some
// names without their `;`, which would make `®_id` of a query's `&reg_id`.
fn reference_at(after: Str) -> (Text, Int)? {
  (text, size) = try html.parse_reference(after, in_attribute: true)
  if after.starts_with("#") or after[size - 1] == ';' { (text, size) } else { none }
}

// Returns none unless it's an absolute http or https URL, with no white space around it.
pub fn of_page(page_url: Str) -> Text? {
  claim if result is some(found) { is_web_url(found) }

  if page_url == page_url.trim() { resolve(page_url, page_url) } else { none }
}

// What a URL names, whichever of its characters are escaped. It's only for comparing. A request
// keeps its escapes, since an origin may check a signature over them.
pub type Identity { decoded: List<u8> }

// These mean something else when they're escaped.
const delimiters = ascii_set(":/?#@!$&'()*+,;=%")

// Decodes each escape, but leaves the `%` in front of a delimiter.
pub fn identity_of(full_url: Str) -> Identity {
  var decoded = List<u8>(), rest = full_url.bytes
  while rest.find('%') is some(at) {
    decoded.extend(rest[..at])

    // In a query, a `%` may stand for itself.
    (byte, size) = if escaped_byte(rest[at..]) is some(escaped) {
      (escaped, 3)
    } else {
      (rest[at], 1)
    }

    if delimiters.has(byte) { decoded.push('%') }
    decoded.push(byte)
    rest = rest[at + size..]
  }

  decoded.extend(rest)
  Identity { decoded }
}

fn escaped_byte(escape: [u8]) -> u8? { u8.of(try (try escape.slice(1, 3)).parse_digits(16)) }

// These stay as they're written, since an origin may check a signature over them.
const kept = ascii_set(`|^{}`)

// If a reference holds anything that a URL can't, `url.resolve` escapes that, and all of `kept`
// with it. So one that has any of `kept` is escaped beforehand. That would give the same URL for
// the others too, which only skip it to save a copy.
fn resolve(base: Str, reference: Str) -> Text? {
  if reference.bytes.find_in(kept) is none { return normalize(try url.resolve(base, reference)) }
  normalize(try url.resolve(base, try escape(reference)))
}

type Part = path | query | fragment

const hex_digits = "0123456789ABCDEF"

// Escapes just what a URL can't hold after its host. What mustn't be mended, such as a tab or a
// space in the user's name, is left for `url.resolve` to refuse.
fn escape(reference: [u8]) -> Text? {
  start = path_start(reference)
  var escaped = copy reference[..start], part = Part.path
  for at in start..reference.size {
    byte = reference[at]
    if byte == '?' and part is :path { part = :query }
    if byte == '#' { part = :fragment }
    if needs_escape(reference, at, part) {
      escaped.extend(['%', hex_digits[byte / 16], hex_digits[byte % 16]])
    } else {
      escaped.push(byte)
    }
  }

  escaped.into_text()
}

fn needs_escape(reference: [u8], at: Size, part: Part) -> Bool {
  require at < reference.size

  match reference[at] {
    ' ' | '"' | '<' | '>' | '`' | 0x80..=0xff => true
    // In a query, a `%` may stand for itself.
    '%' => part is not :query and escaped_byte(reference[at..]) is none
    // A browser would read one in a path as a slash, so there it's refused.
    '\\' => part is not :path
    else => false
  }
}

const host_ends = ascii_set("/?#")

// Returns where the path begins, if that's after a host, and otherwise 0.
fn path_start(reference: [u8]) -> Int {
  slash = reference.find_in_or_end(host_ends)
  has_host = reference[slash..].starts_with("//") and (slash == 0 or reference[slash - 1] == ':')
  if has_host { slash + 2 + reference[slash + 2..].find_in_or_end(host_ends) } else { 0 }
}

// Resolving has already removed dot segments and put the scheme and the host in lowercase.
fn normalize(resolved: Str) -> Text? {
  claim if result is some(found) { is_web_url(found) }

  parts = try url.parse(resolved)
  scheme = try Scheme.from_name(try parts.raw_scheme)
  url.Parts {
    ..parts,
    port: if parts.port == scheme.default_port { none } else { parts.port },
    path: if parts.path.is_empty() { "/" } else { parts.path },
    fragment: none,
  }.text()
}

// No other scheme is valid, or an origin could have the proxy fetch its own files.
table Scheme | default_port: u16 {
  http       | 80
  https      | 443
}
