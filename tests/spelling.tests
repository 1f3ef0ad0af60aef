// A cycle has to be found however its URLs are escaped, and only where they really are the same.

import random
import stitcher { Stitcher, shell }

// Each row has the ways to write one thing. An escaped delimiter isn't that delimiter.
const letters: List<List<Text>> = [
  ["a", "%61"],
  ["A", "%41"],
  ["~", "%7E", "%7e"],
  ["é", "%C3%A9", "%c3%a9"],
  [" ", "%20"],
  ["|", "%7C", "%7c"],
  ["[", "%5B", "%5b"],
  ["%25"],
  ["2F", "%32F", "2%46"],
  ["/"],
  ["%2F", "%2f"],
  ["?"],
  ["%3F", "%3f"],
  ["="],
  ["%3D", "%3d"],
  ["+"],
  ["%2B", "%2b"],
]

fn spell(name: [Int], edit rng: random.Rng) -> Text {
  var url = "https://site.example/"
  for letter in name { url.add(letters[letter][rng.below(letters[letter].size)]) }
  url + "z"
}

fn random_name(edit rng: random.Rng) -> List<Int> {
  List.filled_by(rng.below(4), _ => rng.below(letters.size))
}

fn tag(src: Str) -> Text { "<esi:include src='{src}'/>" }

test "an include is refused just when it names a document that it's inside" {
  var rng = random.new(1)
  for _ in 0..20_000 {
    (outer, inner) = (random_name(edit rng), random_name(edit rng))
    if outer == inner { continue }
    var page = Stitcher(spell(outer, edit rng))
    [fragment] = page.push(shell, tag(spell(inner, edit rng))).fetch else panic("it isn't circular")

    included = [outer, inner, random_name(edit rng)][rng.below(3)]
    update = page.push(fragment.source, tag(spell(included, edit rng)))
    expect update.fetch.is_empty() == (included == outer or included == inner)
  }
}

// An origin may check a signature over the URL's exact bytes.
test "a URL is requested with its escapes as they were written" {
  url = "https://site.example/%7eann/~bo?sig=a%2fb%3D"
  var page = Stitcher("https://site.example/")
  expect page.push(shell, tag(url)).fetch.map(request => request.url) == [url]
}
