// Works out which URL an include or a redirect names. A cycle is found by comparing URLs, so the
// usual ways to spell one are brought to a single form.

import html
import url

must only panic explicitly

pub spec fn is_web_url(full_url: [u8]) -> Bool {
  opaque

  "http://".bytes.is_prefix_of(full_url) or "https://".bytes.is_prefix_of(full_url)
}

// Returns the URL that a tag's `src` names in the document at `base`, or none if it names none.
pub fn of_include(base: Str, src: Str) -> Text? {
  claim if result is some(found) { is_web_url(found) }

  resolve(base, decode_references(src).trim())
}

// The same for a redirect's `Location`. That's a header, so it has no character references.
pub fn of_location(base: Str, location: Str) -> Text? {
  claim if result is some(found) { is_web_url(found) }

  resolve(base, location.trim())
}

fn decode_references(src: Str) -> Text {
  var decoded = "", rest = src
  while rest.cut('&') is (before, some(after)) {
    decoded.add(before)
    (text, size) = reference_at(after) else ("&", 0)
    decoded.add(text)
    rest = after[size..]
  }

  decoded + rest
}

// Reads what follows an `&`, and returns the reference's text and its size. HTML also takes some
// names without their `;`, which would make `®_id` of a query's `&reg_id`.
fn reference_at(after: Str) -> (Text, Int)? {
  (text, size) = try html.parse_reference(after, in_attribute: true)
  if after.starts_with("#") or after[size - 1] == ';' { (text, size) } else { none }
}

// Returns none unless it's an absolute http or https URL, with no white space around it.
pub fn of_page(page_url: Str) -> Text? {
  claim if result is some(found) { is_web_url(found) }

  if page_url == page_url.trim() { resolve(page_url, page_url) } else { none }
}

// What a URL names, whichever of its characters are escaped. It's only for comparing. A request
// keeps its escapes, since an origin may check a signature over them.
pub type Identity { decoded: List<u8> }

// These mean something else when they're escaped.
const delimiters = ascii_set(":/?#@!$&'()*+,;=%")

// Decodes each escape, but leaves the `%` in front of a delimiter.
pub fn identity_of(full_url: Str) -> Identity {
  var decoded = List<u8>(), rest = full_url.bytes
  while rest.find('%') is some(at) {
    decoded.extend(rest[..at])

    // In a query, a `%` may stand for itself.
    (byte, size) = if escaped_byte(rest[at..]) is some(escaped) {
      (escaped, 3)
    } else {
      (rest[at], 1)
    }

    if delimiters.has(byte) { decoded.push('%') }
    decoded.push(byte)
    rest = rest[at + size..]
  }

  decoded.extend(rest)
  Identity { decoded }
}

fn escaped_byte(escape: [u8]) -> u8? { u8.of(try (try escape.slice(1, 3)).parse_digits(16)) }

fn resolve(base: Str, reference: Str) -> Text? {
  // Left to itself, `url.resolve` would use `url.repair` if anything needed escaping.
  if reference.bytes.find_in(kept) is none { return normalize(try url.resolve(base, reference)) }
  normalize(try url.resolve(base, try repair(reference)))
}

// These stay as they're written, since an origin may check a signature over them.
const kept = ascii_set(`|^{}~`)

// Escapes what a URL can't hold. `url.repair` would also escape all of `kept` but the tilde, so a
// tilde stands in for each of them.
fn repair(reference: Str) -> Text? {
  var repaired = (try url.repair(reference.split_in(kept).join("~"))).into_bytes()
  var originals = reference.bytes.filter(byte => kept.has(byte))
  for at in reverse 0..repaired.size {
    if repaired[at] == '~' {
      repaired[at] = originals.pop() else panic("a repair adds no tilde")
    }
  }

  repaired.into_text()
}

// Resolving has already removed dot segments and put the host in lowercase.
fn normalize(resolved: Str) -> Text? {
  claim if result is some(found) { is_web_url(found) }

  parts = try url.parse(resolved)
  scheme = try parts.normalized_scheme()
  usual_port = try default_port(scheme)
  url.Parts {
    ..parts,
    raw_scheme: scheme,
    port: if parts.port == usual_port { none } else { parts.port },
    path: if parts.path.is_empty() { "/" } else { parts.path },
    fragment: none,
  }.text()
}

// No other scheme is valid, or an origin could have the proxy fetch its own files.
table default_port(scheme: Str) -> u16? {
  "http"  => 80
  "https" => 443
  else    => none
}
