import random

const base = "https://shop.example/parts/nav?lang=en"

expect of_include(base, "menu") == "https://shop.example/parts/menu"
expect of_include(base, "//cdn.example:8443/ad") == "https://cdn.example:8443/ad"
expect of_include(base, "/cart?a=1&amp;b=2&copy=3") == "https://shop.example/cart?a=1&b=2&copy=3"
expect of_include(base, " /Zürich ") == "https://shop.example/Z%C3%BCrich"
expect of_include(base, "/a&#13;&#10;Cookie: b") is none
expect of_include(base, "https://bad host/") is none

expect of_location(base, "?a=1&amp;b=&#50;") == "https://shop.example/parts/nav?a=1&amp;b=&"
expect of_location(base, " /Zürich\t") == "https://shop.example/Z%C3%BCrich"
expect of_location(base, "") == base
expect of_location(base, "/a\r\nCookie: b") is none

expect of_page("HTTP://Shop.Example:80") == "http://shop.example/"
expect of_page("http://shop.example:443/a/../b") == "http://shop.example:443/b"
expect of_page("/index.html") is none
expect of_page(" https://shop.example/a|b") is none

// A bar is only valid after the host.
expect of_include(base, "//a|b/é") is none and of_include(base, "//a|b@cdn.example/é") is none
expect of_include(base, "//a~b/^/../|é") == "https://a~b/|%C3%A9"

// A `%` that begins no escape is itself, and what's decoded isn't decoded again.
expect identity_of("x:?off=5%") == identity_of("x:?off=5%25")
expect identity_of("x:?%%32F") != identity_of("x:?%2F")

test "a numeric reference is decoded as in HTML" {
  number = each("", "0", "38", "0038", "128", "x", "x26", "XE9", "xD800", "x1F600", "99999999999")
  src = "é&#{number}{each("", ";", ";;", "=", "z", "é", "&", "&#38")}"
  expect decode_references(src) == html.unescape_attribute(src)
}

test "the spellings of one URL come out the same" {
  src = each(
    "",
    "#top",
    "?lang=en",
    "./nav?lang=en",
    "../parts/x/../nav?lang=en#top",
    "HTTPS://SHOP.example:443/parts/nav?lang=en",
  )

  expect of_include(base, src) == base
}

test "a URL that's included by its full name stays the same" (src: Text) {
  full = of_include(base, src) else return
  expect of_include(base, full.replace("&", "&amp;")) == full
}

test "just http and https are valid, in any letter case and wherever the URL is given" {
  scheme = each("http", "https", "HTTP", "hTtpS", "htt", "httpx", "https+x", "ws", "ftp", "FILE")
  rest = each("://shop.example/a", "://shop.example/é", ":///a", ":/a", ":a", ":8080/a")
  is_valid = scheme.lower_ascii() is "http" | "https" and rest.starts_with("://shop")
  written = scheme + rest
  found = each(of_page(written), of_include(base, written), of_location(base, written))
  expect (found is not none) == is_valid
}

expect of_include(base, "&#102;ile&colon;///etc/passwd") is none

const scraps = [
  "/",
  "/",
  "//",
  "https://",
  "a",
  "é",
  " ",
  "\t",
  `\`,
  "<",
  "|",
  "^",
  "~",
  "%",
  "%7",
  "%41",
  ":",
  "@",
  "?",
  "#",
  "..",
]

// This is what lets `resolve` take either of its paths.
test "escaping beforehand changes nothing but how the kept characters are spelled" {
  var rng = random.new(1)
  for _ in 0..50_000 {
    reference = List.filled_by(rng.below(7), _ => scraps[rng.below(scraps.size)]).join("")
    if reference != reference.trim() { continue }
    ours = resolved_by_library(escape(reference) else panic("what's escaped is UTF-8"))
    theirs = resolved_by_library(reference)
    expect ours.map(found => identity_of(found)) == theirs.map(found => identity_of(found))
    if reference.bytes.find_in(kept) is none { expect ours == theirs }
  }
}

fn resolved_by_library(reference: Str) -> Text? { normalize(try url.resolve(base, reference)) }
