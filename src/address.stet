// Works out which URL an include or a redirect names. A cycle is found by comparing URLs, so the
// usual ways to spell one are brought to a single form.

import html
import url

must only panic explicitly

pub spec fn is_web_url(full_url: [u8]) -> Bool {
  opaque

  "http://".bytes.is_prefix_of(full_url) or "https://".bytes.is_prefix_of(full_url)
}

// Returns the URL that a tag's `src` names in the document at `base`, or none if it names none.
pub fn of_include(base: Str, src: Str) -> Text? {
  claim if result is some(found) { is_web_url(found) }

  normalize(try url.resolve(base, decode_references(src).trim()))
}

// The same for a redirect's `Location`. That's a header, so it has no character references.
pub fn of_location(base: Str, location: Str) -> Text? {
  claim if result is some(found) { is_web_url(found) }

  normalize(try url.resolve(base, location.trim()))
}

fn decode_references(src: Str) -> Text {
  var decoded = "", rest = src
  while rest.cut('&') is (before, some(after)) {
    decoded.add(before)
    (text, size) = reference_at(after) else ("&", 0)
    decoded.add(text)
    rest = after[size..]
  }

  decoded + rest
}

// Reads what follows an `&`, and returns the reference's text and its size. HTML also takes some
// names without their `;`, which would make `®_id` of a query's `&reg_id`.
fn reference_at(after: Str) -> (Text, Int)? {
  (text, size) = try html.parse_reference(after, in_attribute: true)
  if after.starts_with("#") or after[size - 1] == ';' { (text, size) } else { none }
}

// Returns none unless it's an absolute http or https URL.
pub fn of_page(page_url: Str) -> Text? {
  claim if result is some(found) { is_web_url(found) }

  normalize(try url.resolve(page_url, page_url))
}

// What a URL names, whichever of its characters are escaped. It's only for comparing. A request
// keeps its escapes, since an origin may check a signature over them.
pub type Identity { decoded: List<u8> }

// These mean something else when they're escaped.
const delimiters = ascii_set(":/?#@!$&'()*+,;=%")

// Decodes each escape, but leaves the `%` in front of a delimiter.
pub fn identity_of(full_url: Str) -> Identity {
  var decoded = List<u8>(), rest = full_url.bytes
  while rest.find('%') is some(at) {
    decoded.extend(rest[..at])

    // In a query, a `%` may stand for itself.
    (byte, size) = if escaped_byte(rest[at..]) is some(escaped) {
      (escaped, 3)
    } else {
      (rest[at], 1)
    }

    if delimiters.has(byte) { decoded.push('%') }
    decoded.push(byte)
    rest = rest[at + size..]
  }

  decoded.extend(rest)
  Identity { decoded }
}

fn escaped_byte(escape: [u8]) -> u8? { u8.of(try (try escape.slice(1, 3)).parse_digits(16)) }

// Resolving has already removed dot segments and put the host in lowercase.
fn normalize(resolved: Str) -> Text? {
  claim if result is some(found) { is_web_url(found) }

  parts = try url.parse(resolved)
  scheme = try parts.normalized_scheme()
  usual_port = try default_port(scheme)
  url.Parts {
    ..parts,
    raw_scheme: scheme,
    port: if parts.port == usual_port { none } else { parts.port },
    path: if parts.path.is_empty() { "/" } else { parts.path },
    fragment: none,
  }.text()
}

// No other scheme is valid, or an origin could have the proxy fetch its own files.
table default_port(scheme: Str) -> u16? {
  "http"  => 80
  "https" => 443
  else    => none
}
