// Works out which URL an include names. A cycle is found by comparing URLs, so the usual ways to
// spell one are brought to a single form.

import html
import url

must only panic explicitly

// Returns the URL that a tag's `src` names in the document at `base`, or none if it names none.
pub fn of_include(base: Str, src: Str) -> Text? {
  normalize(try url.resolve(base, html.unescape_attribute(src).trim()))
}

// Returns none unless the URL is absolute.
pub fn of_page(page_url: Str) -> Text? { normalize(try url.resolve(page_url, page_url)) }

// Resolving has already removed dot segments and put the host in lowercase.
fn normalize(resolved: Str) -> Text? {
  parts = try url.parse(resolved)
  scheme = try parts.normalized_scheme()
  url.Parts {
    ..parts,
    raw_scheme: scheme,
    port: if parts.port == default_port(scheme) { none } else { parts.port },
    path: if parts.path.is_empty() and parts.raw_host is not none { "/" } else { parts.path },
    fragment: none,
  }.text()
}

table default_port(scheme: Str) -> u16? {
  "http"  => 80
  "https" => 443
  else    => none
}
