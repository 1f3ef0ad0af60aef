import random

data Scan { tokens: List<Token>, problem: BrokenTag? = none }

fn scan_chunks(chunks: [[u8]], max_tag_bytes: Size = 1000) -> Scan {
  var scanner = Scanner(max_tag_bytes), tokens = List<Token>()
  {
    for chunk in chunks { scanner.push(chunk, edit tokens) }
    add_text(edit tokens, scanner.finish())
  } catch problem {
    return Scan { tokens, problem }
  }

  Scan { tokens }
}

// Also checks that every size of chunk gives the same answer.
fn scan(source: [u8], max_tag_bytes: Size = 1000) -> Scan {
  whole = scan_chunks([source], max_tag_bytes)
  for size in 1..source.size {
    expect scan_chunks(source.chunks(size).list(), max_tag_bytes) == whole
  }

  whole
}

fn text(bytes: [u8]) -> Token { :text(bytes) }

fn include(src: Text?, fallback: [u8] = "") -> Token { :include(Include { src, fallback }) }

test "tags are found between the text" {
  found = scan(`a<esi:include src="/x"/>b<esi:include src='/y'><i>no y</i></esi:include>c`)
  expect found == Scan {
    tokens: [text("a"), include("/x"), text("b"), include("/y", "<i>no y</i>"), text("c")],
  }
}

test "a tag may have spaces and other attributes, and a quoted > doesn't end it" {
  tag = each(
    `<esi:include src="/x" />`,
    "<esi:include\n\tsrc = '/x'\r\n/>",
    `<esi:include title="a/> 'src'=b" data-src="/y" src="/x"/>`,
    `<esi:include title="<b>" src="/x"/>`,
    `<esi:include src="/x"></esi:include >`,
  )

  expect scan(tag) == Scan { tokens: [include("/x")] }
}

test "a tag whose src can't be read still has its fallback" {
  attributes = each(
    "",
    ` alt="/x"`,
    " src=/x",
    " src",
    ` src="/x" src="/y"`,
    ` src="/x" defer`,
    ` a b="c" src="/x"`,
    ` ="c" src="/x"`,
    ` src="/x" alt="/z" src="/y"`,
    ` src="/x" alt="/z" defer`,
  )

  expect scan("<esi:include{attributes}>f</esi:include>") == Scan { tokens: [include(none, "f")] }
}

test "text needn't be UTF-8, but a src must" {
  source = concat([[0xff], "<esi:include src='", [0xff], "'>", [0xfe], "</esi:include>"])
  expect scan(source) == Scan { tokens: [text([0xff]), include(none, [0xfe])] }
}

test "an alt is kept as it was written, even if it isn't UTF-8" {
  alt: List<u8> = each(copy "/y?a&amp;b".bytes, [], [0xff])
  (before, after) = each((" src='/x'", ""), ("", " src='/x'"))
  expect scan(concat(["<esi:include{before} alt='", alt, "'{after}/>"]))
    == Scan { tokens: [:include(Include { src: "/x", alt, fallback: [] })] }
}

test "an alt that's given more than once is ignored" {
  alts = " alt='/y'".repeat(each(2, 3))
  expect scan("<esi:include src='/x'{alts}/>") == Scan { tokens: [include("/x")] }
}

test "what only looks like a tag is text" {
  source = each("<", "<<esi:inc", "<esi:include", "<esi:included src='/x'/>", "a</esi:include>")
  expect scan(source) == Scan { tokens: [text(source)] }
}

test "a tag is found straight after a false start" {
  start = each("<", "<esi:", "<esi:include")
  expect scan("{start}<esi:include src='/x'/>") == Scan { tokens: [text(start), include("/x")] }
}

test "only what could start a tag is held back" {
  var scanner = Scanner(1000), tokens = List<Token>()
  scanner.push("<p>one <esi:", edit tokens)
  expect tokens == [text("<p>one ")]
  scanner.push("x", edit tokens)
  expect tokens == [text("<p>one <esi:x")]
}

test "a tag that never ends is broken" {
  tag = each("<esi:include ", "<esi:include src='/x/>", "<esi:include src='/x'>b</esi:include")
  expect scan("a{tag}") == Scan { tokens: [text("a")], problem: :unclosed }
}

test "a fallback can't hold an include" {
  found = scan("a<esi:include src='/x'><esi:include src='/y'/></esi:include>")
  expect found == Scan { tokens: [text("a")], problem: :nested }
}

test "a tag may be as long as the limit, and no longer" {
  tag = each("<esi:include src='/x'/>", "<esi:include src='/x'></esi:include>")
  expect scan(tag, tag.size) == Scan { tokens: [include("/x")] }
  expect scan(tag, tag.size - 1) == Scan { tokens: [], problem: :too_long }
}

test "a removed part closes itself, or runs through the first end tag of its own name" {
  (name, other) = each(("esi:remove", "esi:comment"), ("esi:comment", "esi:remove"))
  removed = each(
    "<{name}/>",
    "<{name} unreadable />",
    "<{name} src='1' src='2' text=\"<esi:include src='/x'/></{name}>\"/>",
    "<{name}></{name}>",
    "<{name}\n><{other}><{name}d><{name}<esi:include src='/x'>it's </{other}></{name}d><</{name}\t\r\n >",
    "<{name}></{name} x></{name}/></{name} </{name}>",
  )

  expect scan("a{removed}b</{name}>") == Scan { tokens: [text("ab</{name}>")] }
}

test "a removed part can't hold the start of a tag of its own name" {
  name = each("esi:remove", "esi:comment")
  before = each("", "b", "<", "<{name}", "</{name}", "</{name} ")
  source = "a<{name}>{before}<{name}{each(" ", "\t", "\r", "\n", "/", ">")}"
  expect scan(source) == Scan { tokens: [text("a")], problem: :nested }
}

test "a removed part that never ends is broken" {
  removed = each(
    "<esi:remove ",
    "<esi:remove>b",
    "<esi:remove>b</esi:remove ",
    "<esi:remove>b<esi:remove",
    "<esi:comment>b</esi:remove>",
    "<esi:comment text='oops' Hello<br/>b",
    "<esi:remove <p>b</esi:remove>",
  )

  expect scan("a{removed}") == Scan { tokens: [text("a")], problem: :unclosed }
}

test "only a removed part's start tag counts toward the limit" {
  start_tag = "<esi:remove>"
  source = "{start_tag}{"x".repeat(20)}</esi:remove{" ".repeat(20)}>"
  expect scan(source, start_tag.size) == Scan { tokens: [] }
  expect scan(source, start_tag.size - 1) == Scan { tokens: [], problem: :too_long }
}

test "what only looks like a removed part is text" {
  source = each("<esi:remove", "<esi:removed>", "<esi:comments/>", "<esi:rnclude src='/x'/>")
  expect scan(source) == Scan { tokens: [text(source)] }
}

test "just the two markers of a hidden block are dropped" {
  (source, left) = each(
    ("a<!--esi b-->c-->", "a bc-->"),
    ("<!--esi<b>--><!--esi\n-->", "<b>\n"),
    ("<!--esi a-b--c->----->", " a-b--c->---"),
    ("<!--esi <!--esi a--> b-->", " <!--esi a b-->"),
    ("<!--esi <!-->-->", " <!-->"),
    ("<!--esi -<esi:comment text='-->'/>->a-->", " -->a"),
    ("<!--esi <esi:inc-->lude src='/x'/>", " <esi:include src='/x'/>"),
    ("<esi:remove><!--esi </esi:remove>a-->", "a-->"),
  )

  expect scan(source) == Scan { tokens: [text(left)] }
}

test "what only looks like a hidden block is text" {
  source = each("<!--esi", "<!--esi-->", "<!--esi/>-->", "<!-- esi -->", "<!--ESI -->")
  expect scan(source) == Scan { tokens: [text(source)] }
}

test "markup in a fallback stays as it is, and doesn't end the block that it's in" {
  fallback = "<!--esi a--><esi:remove>b</esi:remove><esi:comment>"
  expect scan("<!--esi<esi:include src='-->'>{fallback}</esi:include>c-->")
    == Scan { tokens: [include("-->", fallback), text("c")] }
}

table Scrap     | text: Str {
  angle         | "<"
  half_name     | "<esi:"
  attribute     | " src='/x'"
  quote         | "'"
  slash         | "/"
  end           | ">"
  words         | "some words of text"
  include_name  | "<esi:include"
  include_start | "<esi:include src='/z'>"
  include_end   | "</esi:include>"
  whole_include | "<esi:include src='/y'/>"
  remove_name   | "<esi:remove"
  remove_start  | "<esi:remove>"
  remove_end    | "</esi:remove>"
  comment_name  | "<esi:comment"
  comment_end   | "</esi:comment>"
  whole_comment | "<esi:comment text='c'/>"
  block_start   | "<!--esi"
  dash          | "-"
  block_end     | "-->"
}

test "any jumble of tags and markers reads the same in chunks of any size" (
  scraps: List<Scrap>,
  limit: u8,
) {
  _ = scan(scraps.map(scrap => scrap.text).join(""), limit)
}

const markup_starts = ["<esi:include", "<esi:remove", "<esi:comment", "<!--esi"]

test "bytes without a tag or a hidden block come through unchanged" (bytes: List<u8>) {
  if bytes.is_empty() or markup_starts.any(start => bytes.contains(start)) { return }
  expect scan(bytes) == Scan { tokens: [text(bytes)] }
}

const passages = [
  "<p>Sale</p>",
  "<p>Don't wait<br/>",
  `<p>5" nails</p>`,
  `<img alt="" src="a.png"/>`,
  "<img alt='' src='a.png'/>",
  `<a href="/?a=1">it's here</a>`,
]

// Returns an include tag. A typo loses one byte from somewhere after its name.
fn random_tag(edit rng: random.Rng, has_typo: Bool) -> Text {
  quote = ["'", "\""][rng.below(2)]
  rest = "src={quote}/x{quote}" + ["/>", " />", ">none</esi:include>"][rng.below(3)]
  if not has_typo { return "<esi:include {rest}" }
  lost = rng.below(rest.size)
  "<esi:include {rest[..lost]}{rest[lost + 1..]}"
}

// Returns the text of a source with a `|` for each include.
fn outline(tokens: [Token]) -> List<u8> {
  tokens.flat_map(token => if token is :text(bytes) { bytes } else { copy "|".bytes })
}

test "whatever typos its tags have, a source is broken or keeps all that's between them" {
  var rng = random.new(1)
  for _ in 0..20_000 {
    var source = "", expected = "", typos = 0
    for _ in 0..1 + rng.below(4) {
      passage = passages[rng.below(passages.size)]
      has_typo = rng.below(2) == 0
      typos += Int(has_typo)
      source.add(random_tag(edit rng, has_typo) + passage)
      expected.add("|{passage}")
    }

    found = scan_chunks([source])
    if found.problem is none {
      expect outline(found.tokens) == expected
    } else {
      expect typos > 0 and expected.starts_with(outline(found.tokens))
    }
  }
}

data Written { text: Text, is_sound: Bool }

// Returns a removed part, which may have others in it. It's sound if its end tag hasn't lost a
// byte, and none of those others has its name.
fn random_removed_part(edit rng: random.Rng) -> Written {
  name = ["esi:remove", "esi:comment"][rng.below(2)]
  var inside = "secret"
  while rng.below(4) == 0 { inside.add(random_removed_part(edit rng).text + "secret") }

  var end_tag = "</{name}>"
  has_typo = rng.below(4) == 0
  if has_typo {
    lost = rng.below(end_tag.size)
    end_tag = end_tag[..lost] + end_tag[lost + 1..]
  }

  start_tag = "<{name}{[">", " >", "\n>", " text='a'>"][rng.below(4)]}"
  Written {
    text: start_tag + inside + end_tag,
    is_sound: not has_typo and not inside.contains("<{name}"),
  }
}

test "however removed parts nest or their ends are mistyped, nothing is quietly lost or leaked" {
  var rng = random.new(1)
  for _ in 0..10_000 {
    var source = "", expected = "", is_sound = true
    for _ in 0..1 + rng.below(4) {
      removed = random_removed_part(edit rng)
      passage = passages[rng.below(passages.size)]
      source.add(removed.text + passage)
      is_sound = is_sound and removed.is_sound
      if is_sound { expected.add(passage) }
    }

    found = scan_chunks(source.bytes.chunks(1 + rng.below(100)).list())
    expect outline(found.tokens) == expected and (found.problem is none) == is_sound
  }
}
