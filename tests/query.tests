// A query's parameters have to reach the origin as the template wrote them.

import random
import stitcher { Stitcher, shell }

// A part of a query, as it's written in a src, and as it has to be requested.
data Part { written: Text, requested: Text }

const references: List<(Text, Text)> = [
  ("&amp;", "&"),
  ("&AMP;", "&"),
  ("&reg;", "%C2%AE"),
  ("&not;", "%C2%AC"),
  ("&notin;", "%E2%88%89"),
  ("&frac12;", "%C2%BD"),
  ("&fjlig;", "fj"),
  ("&CounterClockwiseContourIntegral;", "%E2%88%B3"),
  ("&#38;", "&"),
  ("&#xE9;", "%C3%A9"),
  // A number needs no semicolon.
  ("&#38z", "&z"),
  ("&#X26=", "&="),
  // What's decoded doesn't go to make another reference.
  ("&amp;lt;", "&lt;"),
  ("&#38lt;", "&lt;"),
  ("&l&#116;;", "&lt;"),
  ("&lt&semi;", "&lt;"),
]

// HTML decodes most of these even without a semicolon.
const names = [
  "amp", "AMP", "lt", "gt", "quot", "reg", "copy", "not", "notin", "times", "sup2", "id", "",
]

// What may follow one of those names in a parameter. None of these completes a reference.
const endings = [
  "", "=1", "_id=2", "_id;", "[]=3", "-a", ".b", "%3B", "+", "/", ",", "~", "9;", "qq;",
]

fn random_part(edit rng: random.Rng) -> Part {
  if rng.below(3) == 0 {
    (written, requested) = references[rng.below(references.size)]
    return Part { written, requested }
  }

  name = names[rng.below(names.size)]
  if rng.below(8) == 0 {
    return Part { written: "&{name}é;", requested: "&{name}%C3%A9;" }
  }

  parameter = "&{name}{endings[rng.below(endings.size)]}"
  Part { written: parameter, requested: parameter }
}

test "a query is requested as it was written, apart from its whole references" {
  start = "https://site.example/s?a=1"
  var rng = random.new(1)
  for _ in 0..20_000 {
    parts = List.filled_by(rng.below(5), _ => random_part(edit rng))
    src = start + parts.map(part => part.written).join("")
    var page = Stitcher("https://site.example/")
    expect page.push(shell, "<esi:include src='{src}'/>").fetch.map(request => request.url)
      == [start + parts.map(part => part.requested).join("")]
  }
}
