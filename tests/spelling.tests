// A cycle has to be found however its URLs are escaped, and only where they really are the same.
// A request has to keep each character that a URL can hold.

import random
import stitcher { Stitcher, shell }

// Each row has the ways to write one thing. An escaped delimiter isn't that delimiter.
const letters: List<List<Text>> = [
  ["a", "%61"],
  ["A", "%41"],
  ["~", "%7E", "%7e"],
  ["é", "%C3%A9", "%c3%a9"],
  [" ", "%20"],
  ["|", "%7C", "%7c"],
  ["[", "%5B", "%5b"],
  ["%25"],
  ["2F", "%32F", "2%46"],
  ["/"],
  ["%2F", "%2f"],
  ["?"],
  ["%3F", "%3f"],
  ["="],
  ["%3D", "%3d"],
  ["+"],
  ["%2B", "%2b"],
]

fn spell(name: [Int], edit rng: random.Rng) -> Text {
  var url = "https://site.example/"
  for letter in name { url.add(letters[letter][rng.below(letters[letter].size)]) }
  url + "z"
}

fn random_name(edit rng: random.Rng) -> List<Int> {
  List.filled_by(rng.below(4), _ => rng.below(letters.size))
}

fn tag(src: Str) -> Text { "<esi:include src='{src}'/>" }

test "an include is refused just when it names a document that it's inside" {
  var rng = random.new(1)
  for _ in 0..20_000 {
    (outer, inner) = (random_name(edit rng), random_name(edit rng))
    if outer == inner { continue }
    var page = Stitcher(spell(outer, edit rng))
    [fragment] = page.push(shell, tag(spell(inner, edit rng))).fetch else panic("it isn't circular")

    included = [outer, inner, random_name(edit rng)][rng.below(3)]
    update = page.push(fragment.source, tag(spell(included, edit rng)))
    expect update.fetch.is_empty() == (included == outer or included == inner)
  }
}

// An origin may check a signature over the URL's exact bytes.
test "a URL is requested with its escapes as they were written" {
  url = "https://site.example/%7eann/~bo?sig=a%2fb%3D"
  var page = Stitcher("https://site.example/")
  expect page.push(shell, tag(url)).fetch.map(request => request.url) == [url]
}

// A character or an escape, as it's written, and as it has to be requested.
data Unit { written: Text, in_path: Text, in_query: Text }

fn always(written: Str, requested: Str) -> Unit {
  Unit { written, in_path: requested, in_query: requested }
}

fn random_unit(edit rng: random.Rng) -> Unit {
  kept = `| ^ { } ~ %7C %7c %5E %7B %7D %7E %25 [ ] ! $ ( ) * + , ; = : @ - _ / 7C`.words().list()
  escaped = [
    always("é", "%C3%A9"),
    always("🧵", "%F0%9F%A7%B5"),
    always(" ", "%20"),
    always("\"", "%22"),
    always("<", "%3C"),
    always(">", "%3E"),
    always("`", "%60"),
    Unit { written: "%z", in_path: "%25z", in_query: "%z" },
    Unit { written: "%|", in_path: "%25|", in_query: "%|" },
    Unit { written: "%7^", in_path: "%257^", in_query: "%7^" },
  ]

  if rng.below(4) == 0 { return escaped[rng.below(escaped.size)] }
  written = kept[rng.below(kept.size)]
  always(written, written)
}

type Place = page | src | alt | location

// The URL that the library makes of one that's given in that place.
fn spelled_in(place: Place, written: Str) -> Text {
  var page = Stitcher(if place is :page { written } else { "https://site.example/" })
  match place {
    :src => return page.push(shell, tag(written)).fetch[0].url
    :alt => return page.push(shell, "<esi:include src='/' alt='{written}'/>").fetch[0].url
    :location => _ = page.redirect(shell, written)
    :page => {}
  }

  page.abandon(shell).failures[0].url
}

test "each character is requested in one way, whatever else its URL holds" {
  place = each(Place.all)
  var rng = random.new(1)
  for _ in 0..5000 {
    var written = "https://site.example/a", expected = "https://site.example/a"
    for delimiter in ["/", "?", "#"] {
      if rng.below(4) == 0 { continue }
      units = List.filled_by(rng.below(5), _ => random_unit(edit rng))
      written.add("{delimiter}{units.map(unit => unit.written).join("")}z")
      requested = units.map(unit => if delimiter == "/" { unit.in_path } else { unit.in_query })
      if delimiter != "#" { expected.add("{delimiter}{requested.join("")}z") }
    }

    expect spelled_in(place, written) == expected
  }
}
