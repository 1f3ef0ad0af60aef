const site = "https://shop.example"

// Ids are given out in the order of the requests.
const first = SourceId(1)
const second = SourceId(2)
const third = SourceId(3)

const small_buffers = Options { buffer_bytes: 10_000 }

// These sizes push a source whole, and a byte at a time.
const chunk_sizes = [1000, 1]

const two_includes = `x<esi:include src="/a"/><esi:include src="/b"/>`

fn new_page(options: Options = Options {}) -> Stitcher { Stitcher("{site}/", options) }

// The shell has finished, and the output is waiting on its only include, as the source `first`.
// The include's fallback is "no", and a `]` follows it.
fn page_awaiting(src: Str, alt: Str? = none, options: Options = Options {}) -> Stitcher {
  var page = new_page(options)
  expect page.push(shell, "[{tag(src, "no", alt)}]")
    == Update { output: "[", fetch: [request(first, src)] }
  expect page.finish(shell) == Update {}
  page
}

fn tag(src: Str, fallback: Str = "", alt: Str? = none) -> Text {
  backup = if alt is some(url) { " alt='{url}'" } else { "" }
  "<esi:include src='{src}'{backup}>{fallback}</esi:include>"
}

fn request(source: SourceId, path: Str) -> Request { Request { source, url: "{site}{path}" } }

fn failure(path: Str, reason: Reason) -> Failure { Failure { url: "{site}{path}", reason } }

// Pushes all of a source, finishes it, and returns the output.
fn Stitcher.deliver(edit self, source: SourceId, body: Str) -> List<u8> {
  start = @push(source, body).output
  start + @finish(source).output
}

// Pushes all of a source, or as much as it takes to fail it, and returns the updates as one.
fn Stitcher.push_in_chunks(edit self, source: SourceId, body: Str, chunk_size: Int) -> Update {
  var updates = List<Update>()
  for chunk in body.bytes.chunks(chunk_size) {
    if @open.has(source) { updates.push(@push(source, chunk)) }
  }

  Update {
    output: updates.flat_map(update => update.output),
    fetch: updates.flat_map(update => update.fetch),
    cancel: updates.flat_map(update => update.cancel),
    pause: updates.flat_map(update => update.pause),
    resume: updates.flat_map(update => update.resume),
    failures: updates.flat_map(update => update.failures),
  }
}

// ---- Assembling a page

test "a shell without includes streams straight through" {
  var page = new_page()
  expect page.push(shell, "<p>one") == Update { output: "<p>one" }
  expect page.push(shell, " two <") == Update { output: " two " }
  expect page.status() == :waiting_on(shell)
  expect page.finish(shell) == Update { output: "<" }
  expect page.status() == :complete
}

test "fragments are requested at once, and sent in document order" {
  var page = new_page()
  update = page.push(shell, "1{tag("/a")}2{tag("b")}3")
  expect update == Update { output: "1", fetch: [request(first, "/a"), request(second, "/b")] }
  expect page.finish(shell) == Update {}
  expect page.deliver(second, "B") == "" and page.status() == :waiting_on(first)
  expect page.deliver(first, "A") == "A2B3" and page.status() == :complete
}

test "a fragment's includes are requested before it ends, relative to its own URL" {
  var page = new_page()
  _ = page.deliver(shell, tag("/parts/nav"))
  expect page.push(first, "({tag("menu")})") == Update { fetch: [request(second, "/parts/menu")] }
  expect page.finish(first).output == "(" and page.status() == :waiting_on(second)
  expect page.deliver(second, "menu") == "menu)"
}

test "the same fragment may be included twice" {
  var page = new_page()
  expect page.push(shell, tag("/a") + tag("/a")).fetch
    == [request(first, "/a"), request(second, "/a")]
}

test "a call about a source that isn't open changes nothing" {
  var page = new_page()
  _ = page.deliver(shell, tag("/a") + tag("/b"))
  _ = page.abandon(second)
  before = page
  source = each(shell, second, third, SourceId(-1))
  expect page.push(source, "late") fails NotOpen { .. }
  expect page.finish(source) fails NotOpen { .. }
  expect page.abandon(source) fails NotOpen { .. }
  expect page.redirect(source, "/c") fails NotOpen { .. }
  expect page == before
}

// ---- Failures

test "a fragment that breaks off leaves only its fallback, and its includes are canceled" {
  var page = new_page()
  _ = page.deliver(shell, "{tag("/a", "no a")}.")
  _ = page.push(first, "half{tag("/b")}")
  _ = page.deliver(second, "done{tag("/c")}")
  expect page.abandon(first)
    == Update { output: "no a.", cancel: [third], failures: [failure("/a", :fetch_failed)] }

  expect page.status() == :complete
}

test "a failed include doesn't fail the fragment that it's in" {
  var page = new_page()
  _ = page.deliver(shell, tag("/a", "no a"))
  _ = page.push(first, "({tag("/b", "no b")})")
  expect page.abandon(second).output == ""
  expect page.finish(first).output == "(no b)"
}

test "an include without a usable src gets its fallback" {
  include = each("<esi:include>none</esi:include>", tag("https://bad host/", "none"))
  var page = new_page()
  expect page.push(shell, include) == Update { output: "none", failures: [failure("/", :bad_src)] }
}

test "when the shell fails, what came before is still assembled" {
  var page = new_page()
  _ = page.push(shell, "{tag("/a")}rest<esi:include src='/secret")
  expect page.abandon(shell) == Update { failures: [failure("/", :fetch_failed)] }
  expect page.deliver(first, "A") == "Arest"
  expect page.status() == :truncated(:fetch_failed)
}

// ---- Backups

test "an alt that isn't needed is never requested or logged" {
  var page = page_awaiting("/a", alt: each("/b", "/", "https://bad host/"))
  expect page.push(first, "A") == Update {}
  expect page.finish(first) == Update { output: "A]" } and page.status() == :complete
}

test "a failed src gives way to its alt, which may name the same URL" {
  alt = each("/b", "/a")
  var page = page_awaiting("/a", alt)
  _ = page.push(first, "A")
  expect page.abandon(first)
    == Update { fetch: [request(second, alt)], failures: [failure("/a", :fetch_failed)] }

  expect page.deliver(second, "B") == "B]" and page.status() == :complete
}

test "a failed alt gives way to the fallback" {
  alt = each("/b", "/a")
  var page = page_awaiting("/a", alt)
  _ = page.push(first, "A")
  _ = page.abandon(first)
  expect page.abandon(second) == Update { output: "no]", failures: [failure(alt, :fetch_failed)] }
  expect page.status() == :complete
}

test "a fragment that finishes inside a tag gives way to its alt" {
  var page = page_awaiting("/a", alt: "/b")
  _ = page.push(first, "A<esi:include ")
  expect page.finish(first)
    == Update { fetch: [request(second, "/b")], failures: [failure("/a", :unclosed_tag)] }
}

test "a refused src gives way at once, and its alt is decoded as a src is" {
  var page = page_awaiting("/d/f")
  expect page.push(first, tag("f", "no", alt: "g?x=1&amp;y=2&reg_id=3")) == Update {
    fetch: [request(second, "/d/g?x=1&y=2&reg_id=3")],
    failures: [failure("/d/f", :circular)],
  }
}

test "an alt is refused as a src is, and then the fallback is sent" {
  var page = page_awaiting("/d/f")
  expect page.push(first, tag("f", "no", alt: "/"))
    == Update { failures: [failure("/d/f", :circular), failure("/", :circular)] }

  expect page.finish(first).output == "no]"
}

test "a src or an alt that names no URL is refused" {
  bad: List<u8> = each(copy "https://bad host/".bytes, [0xff])
  refusal = failure("/", :bad_src)
  var page = new_page()
  expect page.push(shell, concat(["<esi:include src='/a' alt='", bad, "'>no</esi:include>"]))
    == Update { fetch: [request(first, "/a")] }

  expect page.abandon(first)
    == Update { output: "no", failures: [failure("/a", :fetch_failed), refusal] }
  expect page.push(shell, concat(["<esi:include src='", bad, "' alt='/b'/>"]))
    == Update { fetch: [request(second, "/b")], failures: [refusal] }
}

test "a tag without just one src that can be read gets no backup" {
  attributes = each("", "src='/a' src='/a'", "src=/a")
  var page = new_page()
  expect page.push(shell, "<esi:include alt='/b' {attributes}>no</esi:include>")
    == Update { output: "no", failures: [failure("/", :bad_src)] }
}

test "a backup is inside the document that has its tag, even once that has finished" {
  var page = new_page(Options { max_depth: 2 })
  _ = page.deliver(shell, `[<esi:include src="/d/f"/>]`)
  _ = page.deliver(first, `<esi:include src="/x/a" alt="b"/>`)
  expect page.abandon(second).fetch == [request(third, "/d/b")]
  expect page.push(third, `B<esi:include src="/x/a" alt="/c">deep</esi:include>`)
    == Update { failures: [failure("/x/a", :too_deep), failure("/c", :too_deep)] }

  expect page.finish(third).output == "Bdeep]"
}

test "a canceled fragment gets no backup, and a tag with an alt counts once" {
  inner = `<esi:include src="/a" alt="/b"/>`
  var page = page_awaiting("/f", alt: "/g", options: Options { max_fragment_includes: 1 })
  _ = page.push(first, "x{inner}")
  expect page.push(first, `<esi:include src="/c"/>`) == Update {
    fetch: [request(third, "/g")],
    cancel: [second, first],
    failures: [failure("/f", :too_many_includes)],
  }

  expect page.deliver(third, inner + `<esi:remove><esi:include src="/c"/></esi:remove>`) == ""
  expect page.abandon(SourceId(4)).fetch == [request(SourceId(5), "/b")]
  expect page.deliver(SourceId(5), "B") == "B]" and page.status() == :complete
}

// ---- Markup

test "a template with every kind of markup reads the same a byte at a time" {
  body = `a<esi:comment text="the <nav>"/>b`
    + `<esi:remove><a href="/n">n</a><esi:include src="/x"></esi:remove >c`
    + `<!--esi <esi:include src="/n"/><esi:remove>--></esi:remove> -->d<!--esimate-->e`

  var page = new_page()
  expect page.push_in_chunks(shell, body, each(chunk_sizes))
    == Update { output: "abc ", fetch: [request(first, "/n")] }

  expect page.finish(shell) == Update {} and page.push(first, "N-->") == Update {}
  expect page.finish(first) == Update { output: "N--> d<!--esimate-->e" }
  expect page.status() == :complete
}

test "other ESI passes through as text, and the includes in every branch are sent" {
  body = `<esi:choose><esi:when test="x"><esi:include src="/a"/></esi:when><esi:otherwise>`
    + `<esi:include src="/b" onerror="continue">no</esi:include>`
    + `</esi:otherwise></esi:choose>$(HTTP_HOST)`

  var page = new_page()
  expect page.push_in_chunks(shell, body, each(chunk_sizes)) == Update {
    output: `<esi:choose><esi:when test="x">`,
    fetch: [request(first, "/a"), request(second, "/b")],
  }

  expect page.finish(shell) == Update {} and page.push(first, "A") == Update {}
  expect page.finish(first) == Update { output: "A</esi:when><esi:otherwise>" }
  expect page.abandon(second) == Update {
    output: `no</esi:otherwise></esi:choose>$(HTTP_HOST)`,
    failures: [failure("/b", :fetch_failed)],
  }

  expect page.status() == :complete
}

test "a tag counts in a script or a comment" {
  body = `<script>"<esi:include src="/a"/>"</script><!-- use <esi:include> here -->Z`
  var page = new_page()
  expect page.push_in_chunks(shell, body, each(chunk_sizes))
    == Update { output: `<script>"`, fetch: [request(first, "/a")] }

  expect page.finish(shell) == Update { failures: [failure("/", :unclosed_tag)] }
  expect page.deliver(first, "A") == `A"</script><!-- use `
  expect page.status() == :truncated(:unclosed_tag)
}

test "what's left can join into new markup, which is sent and not read" {
  body = `<scr<esi:comment/>ipt><esi:include src="/a"/>lude src="/secret"/>`
  var page = new_page()
  size = each(chunk_sizes)
  expect page.push_in_chunks(shell, body, size)
    == Update { output: "<script>", fetch: [request(first, "/a")] }

  expect page.finish(shell) == Update {}
  expect page.push_in_chunks(first, "<esi:inc", size) == Update {}
  expect page.finish(first) == Update { output: `<esi:include src="/secret"/>` }
  expect page.status() == :complete
}

test "the typos that README.md lists go unnoticed" {
  (body, sent) = each(
    ("<esi:remov>secret</esi:remove>", "<esi:remov>secret</esi:remove>"),
    ("<esi:remove/>secret</esi:remove>", "secret</esi:remove>"),
    ("<esi:remove><esi:remov>a</esi:remove>secret</esi:remove>", "secret</esi:remove>"),
    ("<esi:remove>a</esi:remov>Price<esi:remov>b</esi:remove>", ""),
    (`<esi:comment text="a/>Price<img alt="/>`, ""),
    ("<!--esi a -><!-- b -->Price", " a -><!-- b Price"),
  )

  var page = new_page()
  expect page.push(shell, body) == Update { output: sent.bytes }
  expect page.finish(shell) == Update {} and page.status() == :complete
}

// ---- Broken tags

test "a fragment with a broken tag fails" {
  var page = new_page()
  _ = page.deliver(shell, tag("/a", "no a") + tag("/b", "no b"))
  expect page.push(first, "A" + tag("/c") + tag("/d", tag("/e")))
    == Update { output: "no a", cancel: [first], failures: [failure("/a", :nested_tag)] }

  _ = page.push(second, "B<esi:include src=")
  expect page.finish(second) == Update { output: "no b", failures: [failure("/b", :unclosed_tag)] }
}

test "a broken tag ends the shell there" {
  var page = new_page()
  update = page.push(shell, "1{tag("/a")}2{tag("/b", tag("/c"))}3")
  expect update.fetch == [request(first, "/a")] and update.cancel == [shell]
  expect page.deliver(first, "A") == "A2" and page.status() == :truncated(:nested_tag)
}

test "a tag that runs on into the page doesn't pass for a whole one" {
  body = each(
    "a<esi:include src='/x/><p>Sale ends today. Don't wait<br/>b",
    `a<esi:include src="/1/><p>Terms</p><esi:include src="/2/>b`,
    `a<esi:include src="/1/><p>Terms</p><esi:include src=/2"/>b`,
    `a<esi:include src="/x" <esi:include src="/y"/>b`,
  )

  var page = new_page()
  expect page.push(shell, body)
    == Update { output: "a", cancel: [shell], failures: [failure("/", :unclosed_tag)] }

  expect page.status() == :truncated(:unclosed_tag)
}

// ---- Removed parts

test "a removed part isn't buffered, however long it is" {
  var page = new_page()
  expect page.push(shell, "a<esi:remove>") == Update { output: "a" }
  chunk = "x".repeat(16 << 10)
  for _ in 0..(100 << 20) / chunk.size {
    expect page.push(shell, chunk) == Update {} and page.buffered_bytes() < 1000
  }

  expect page.deliver(shell, "</esi:remove>b") == "b" and page.status() == :complete
}

test "a removed part that's never closed truncates the shell, however long it is" {
  var page = new_page()
  expect page.push_in_chunks(shell, "a<esi:remove>" + "x".repeat(100 << 20), 16 << 10)
    == Update { output: "a" }
  expect page.finish(shell).output == "" and page.status() == :truncated(:unclosed_tag)
}

test "a comment that runs on into the page fails its fragment" {
  var page = page_awaiting("/f")
  expect page.push(first, `x<esi:comment text="oops" Hello<br/>y`)
    == Update { output: "no]", cancel: [first], failures: [failure("/f", :unclosed_tag)] }
}

test "a removed part counts toward a fragment's size" {
  body = "<esi:remove>x</esi:remove>"
  var page = page_awaiting("/f", options: Options { max_fragment_bytes: body.size })
  expect page.push(first, body) == Update {}
  expect page.push(first, "y").failures == [failure("/f", :too_large)]
}

test "a removed part that holds a start tag of its own name truncates the shell" {
  body = each(
    `A<esi:remove>x</esi:remov><p>Price</p><esi:include src="/cart"/><esi:remove>y</esi:remove>Z`,
    "A<esi:remove>a<esi:remove>b</esi:remove>secret</esi:remove>Z",
  )

  var page = new_page()
  expect page.push_in_chunks(shell, body, each(chunk_sizes))
    == Update { output: "A", cancel: [shell], failures: [failure("/", :nested_tag)] }

  expect page.status() == :truncated(:nested_tag)
}

test "a removed part may hold a tag of any other name, and anything in its attributes" {
  body = `A<esi:comment text="see <esi:comment>"/>B`
    + "<esi:remove>a<esi:comment>c</esi:comment><esi:removed></esi:remove>Z"

  var page = new_page()
  expect page.push_in_chunks(shell, body, each(chunk_sizes)) == Update { output: "ABZ" }
  expect page.finish(shell) == Update {} and page.status() == :complete
}

test "it's the byte after the inner tag's name that fails a fragment" {
  var page = page_awaiting("/nav", alt: "/old")
  expect page.push(first, "A<esi:remove>a<esi:remove") == Update {}
  expect page.push(first, ">b</esi:remove>secret</esi:remove>Z") == Update {
    fetch: [request(second, "/old")],
    cancel: [first],
    failures: [failure("/nav", :nested_tag)],
  }

  expect page.push(second, `<esi:comment text="x">Price<esi:comment text="y"/>`)
    == Update { output: "no]", cancel: [second], failures: [failure("/old", :nested_tag)] }

  expect page.status() == :complete
}

// ---- Hidden blocks

test "a hidden block ends with its source" {
  var page = page_awaiting("/f")
  expect page.push(first, "x<!--esi y--") == Update {}
  expect page.finish(first) == Update { output: "x y--]" }
}

test "a hidden block is sent as it comes, short of what could begin its end" {
  var page = new_page()
  expect page.push(shell, "<!--esi a---") == Update { output: " a-" }
  expect page.abandon(shell).output == ""
}

test "a hidden block ends where an ordinary comment in it does" {
  body = `[<!--esi <!-- cart --><esi:include src="/a"/> -->]`
  var page = new_page()
  expect page.push_in_chunks(shell, body, each(chunk_sizes))
    == Update { output: "[ <!-- cart ", fetch: [request(first, "/a")] }

  expect page.finish(shell) == Update {} and page.push(first, "A") == Update {}
  expect page.finish(first) == Update { output: "A -->]" } and page.status() == :complete
}

// ---- URLs

expect Stitcher("/no/host") fails BadPageUrl {}

test "a page's URL has to be http or https" {
  expect Stitcher(each("localhost:8080/shop", "file:///a/b")) fails BadPageUrl {}
  expect Stitcher("http://localhost:8080/shop").status() == :waiting_on(shell)
  expect "{BadPageUrl {}}".contains("http or https")
}

test "a src that isn't http or https gives way to its alt" {
  src = each("file:///etc/passwd", "ftp://shop.example/a", "mailto:a@b")
  var page = new_page()
  expect page.push(shell, "<esi:include src=\"{src}\" alt=\"HTTP://CDN.Example:80/a\"/>")
    == Update {
      fetch: [Request { source: first, url: "http://cdn.example/a" }],
      failures: [failure("/", :bad_src)],
    }
}

test "some URLs that a browser takes are refused" {
  src = each("https://münchen.example/", `/a\b`, "12:30.html", "/a\tb")
  var page = new_page()
  expect page.push_in_chunks(shell, tag(src, "no", alt: "/b"), each(chunk_sizes))
    == Update { fetch: [request(first, "/b")], failures: [failure("/", :bad_src)] }
}

test "a colon is valid after a path's first slash, and a backslash in a query" {
  (src, path) = each(("./12:30.html", "/12:30.html"), (`/a?q=x\y`, "/a?q=x%5Cy"))
  var page = new_page()
  expect page.push_in_chunks(shell, tag(src, "no", alt: "/b"), each(chunk_sizes))
    == Update { fetch: [request(first, path)] }
}

test "only a numeric reference, or a whole name and its semicolon, is decoded in a src" {
  plain = "/s?a=1&reg_id=2&lt_price=5&times[]=3&amp_id=4&copy"
  (src, path) = each(
    (plain, plain),
    (
      "/caf&eacute;?a=1&amp;b=2&#38;c=3&amp;amp;d&reg_id;e",
      "/caf%C3%A9?a=1&b=2&c=3&amp;d&reg_id;e",
    ),
  )

  var page = new_page()
  expect page.push(shell, tag(src)) == Update { fetch: [request(first, path)] }
}

test "bars, carets and braces are requested as written, whatever else needs escaping" {
  (src, path) = each(
    ("/Zürich?f=a|b", "/Z%C3%BCrich?f=a|b"),
    ("/p?f=a|b#é", "/p?f=a|b"),
    (`/{a}^?f=a%7Cb|c&q=é`, `/{a}^?f=a%7Cb|c&q=%C3%A9`),
  )

  var page = new_page()
  expect page.push(shell, tag(src)) == Update { fetch: [request(first, path)] }
}

test "a bar stays as written in the page's URL" {
  var page = Stitcher("{site}/a|b/é/")
  expect page.push(shell, tag("x")).fetch == [request(first, "/a|b/%C3%A9/x")]
}

test "a bar stays as written in a location" {
  var page = page_awaiting("/nav", alt: "old")
  expect page.redirect(first, "/ü/a|b/") == Update {}
  expect page.push(first, `<esi:include src="menu"/>`).fetch
    == [request(second, "/%C3%BC/a|b/menu")]
}

test "a password in the page's URL is requested and logged with its relative includes" {
  (near, far) = ("https://u:pw@shop.example/a", "https://cdn.example/b")
  body = `<esi:include src="/a">no</esi:include><esi:include src="//cdn.example/b">no</esi:include>`
  var page = Stitcher("https://u:pw@shop.example/")
  expect page.push_in_chunks(shell, body, each(chunk_sizes)) == Update {
    fetch: [Request { source: first, url: near }, Request { source: second, url: far }],
  }

  expect page.finish(shell) == Update {}
  for (source, url) in [(first, near), (second, far)] {
    expect page.abandon(source)
      == Update { output: "no", failures: [Failure { url, reason: :fetch_failed }] }
  }

  expect page.status() == :complete
}

// ---- Cycles

test "a circular include is refused, however it's spelled" {
  (src, path) = each(("/", "/"), ("a", "/a"), ("#top", "/b"), ("//SHOP.example:443/x/../a", "/a"))
  var page = new_page()
  _ = page.deliver(shell, tag("/a"))
  _ = page.deliver(first, tag("/b"))
  expect page.push(second, tag(src, "loop")) == Update { failures: [failure(path, :circular)] }
  expect page.finish(second).output == "loop" and page.status() == :complete
}

test "a page that includes itself is refused, however its URL is escaped" {
  (path, src) = each(("/caf%c3%a9", "/café"), ("/%7Eann", "/~ann"), ("/?a[]=1", "?a%5B%5D=1"))
  var page = Stitcher("{site}{path}")
  update = page.push(shell, tag(src, "loop"))
  expect update.fetch.is_empty() and update.output == "loop"
  expect update.failures.map(logged => logged.reason) == [Reason.circular]
}

test "a page that includes itself is refused, though its query looks like a reference" {
  path = "/s?a=1&reg_id=2"
  var page = Stitcher("{site}{path}")
  expect page.push(shell, tag(path, "no"))
    == Update { output: "no", failures: [failure(path, :circular)] }
}

test "a bar is the same as its escape in a cycle" {
  var page = new_page()
  _ = page.deliver(shell, tag("/a|b"))
  expect page.push(first, tag("/a%7Cb")) == Update { failures: [failure("/a%7Cb", :circular)] }
}

// ---- Redirects

test "a redirected shell's includes are resolved against its new URL" {
  var page = new_page()
  expect page.redirect(shell, "https://www.shop.example/en/") == Update {}
  expect page.push(shell, `<esi:include src="cart"/>`)
    == Update { fetch: [Request { source: first, url: "https://www.shop.example/en/cart" }] }
}

test "a redirected fragment's srcs and alts are resolved against its new URL" {
  var page = page_awaiting("/nav", alt: "old")
  expect page.buffered_bytes() == 542
  expect page.redirect(first, "/v2/nav/") == Update {} and page.buffered_bytes() == 546
  expect page.push(first, `<esi:include src="menu" alt="../plain"/>`)
    == Update { fetch: [request(second, "/v2/nav/menu")] }

  expect page.finish(first) == Update {}
  expect page.abandon(second).fetch == [request(third, "/v2/plain")]
  expect page.deliver(third, "M") == "M]" and page.status() == :complete
}

test "a redirected fragment fails under its new URL, and keeps its backup and its fallback" {
  var page = page_awaiting("/nav", alt: "old")
  expect page.redirect(first, "HTTPS://CDN.Example:443/a/b/") == Update {}
  expect page.redirect(first, "../list?x=1&amp;y=2#top") == Update {}
  expect page.abandon(first) == Update {
    fetch: [request(second, "/old")],
    failures: [Failure { url: "https://cdn.example/a/list?x=1&amp;y=2", reason: :fetch_failed }],
  }

  expect page.redirect(second, "/cache/old") == Update {}
  expect page.abandon(second)
    == Update { output: "no]", failures: [failure("/cache/old", :fetch_failed)] }

  expect page.status() == :complete
}

test "a fragment may be redirected to a URL that it had before, and gets no deeper" {
  var page = page_awaiting("/nav", alt: "old", options: Options { max_depth: 2 })
  for location in ["/set-cookie", "/nav", "/v2/nav/"] {
    expect page.redirect(first, location) == Update {}
  }

  expect page.push(first, `<esi:include src="menu"/>`)
    == Update { fetch: [request(second, "/v2/nav/menu")] }

  expect page.finish(first) == Update {}
  expect page.deliver(second, "M") == "M]" and page.status() == :complete
}

test "a page and its fragment may both pass through one URL" {
  var page = new_page()
  for location in ["/set-cookie", "/"] { expect page.redirect(shell, location) == Update {} }
  _ = page.deliver(shell, tag("/nav"))
  for location in ["/set-cookie", "/nav"] { expect page.redirect(first, location) == Update {} }
  expect page.deliver(first, "N") == "N" and page.status() == :complete
}

test "a redirect can fill the buffers, or empty them" {
  var page = new_page(Options { buffer_bytes: 1100 })
  _ = page.deliver(shell, `<esi:include src="/a"/><esi:include src="/b"/>`)
  expect page.buffered_bytes() == 1068
  expect page.redirect(second, "/" + "x".repeat(40)) == Update { pause: [second] }
  expect page.buffered_bytes() == 1107
  expect page.redirect(first, "/c") == Update {}
  expect page.push(first, "A") == Update {}
  expect page.finish(first) == Update { output: "A", resume: [second] }

  page = new_page(small_buffers)
  _ = page.push(shell, tag("/a"))
  expect page.redirect(first, "x".repeat(10_000)) == Update { pause: [shell] }
  expect page.redirect(first, "/a") == Update { resume: [shell] }
}

test "a location that's invalid or too long fails its fragment" {
  (location, reason) =
    each(("https://b d/", Reason.bad_location), ("/1234567890", Reason.location_too_long))
  var page = page_awaiting("/nav", alt: "old", options: Options { max_url_bytes: 30 })
  expect page.redirect(first, location) == Update {
    fetch: [request(second, "/old")],
    cancel: [first],
    failures: [failure("/nav", reason)],
  }

  expect page.redirect(second, "/123456789") == Update {}
  expect page.redirect(second, "/1234567890") == Update {
    output: "no]",
    cancel: [second],
    failures: [failure("/123456789", :location_too_long)],
  }

  expect page.status() == :complete
}

test "a location that's invalid or too long truncates the shell" {
  (location, reason) =
    each(("https://b d/", Reason.bad_location), ("/1234567890", Reason.location_too_long))
  var page = new_page(Options { max_url_bytes: 30 })
  expect page.redirect(shell, location)
    == Update { cancel: [shell], failures: [failure("/", reason)] }

  expect page.status() == :truncated(reason) and page.buffered_bytes() == 0
}

test "a fragment can't be redirected to a local file, nor its backup to the page" {
  var page = page_awaiting("/nav", alt: "old")
  expect page.redirect(first, "file:///etc/passwd") == Update {
    fetch: [request(second, "/old")],
    cancel: [first],
    failures: [failure("/nav", :bad_location)],
  }

  expect page.redirect(second, "/")
    == Update { output: "no]", cancel: [second], failures: [failure("/old", :circular_location)] }
}

test "the log says that it was a redirect that was refused" {
  var page = page_awaiting("/nav", alt: "old", options: Options { max_url_bytes: 30 })
  update = page.redirect(first, each("https://b d/", "/1234567890", "/"))
  words = "{update.failures[0].reason}"
  expect words.contains("redirect") and not words.contains("include")
}

test "a redirect is too late after the first byte, but not after an empty chunk" {
  var page = page_awaiting("/nav", alt: "old")
  expect page.push(first, "") == Update {}
  expect page.redirect(first, "/v2/nav/") == Update {}
  expect page.push(first, "<esi:inc") == Update {}
  expect page.redirect(first, "/v3/nav/") fails TooLate { .. }
  expect page.push(first, `lude src="menu"/>`).fetch == [request(second, "/v2/nav/menu")]
  _ = page.finish(first)
  expect page.redirect(first, "/v3/nav/") fails NotOpen { .. }
}

test "a late redirect changes nothing, even if the bytes were sent or dropped" {
  (start, source) = each((new_page(), shell), (page_awaiting("/nav", alt: "old"), first))
  var page = start
  _ = page.push(source, each("x", "<esi:comment/>"))
  _ = page.push(source, "")
  before = page
  expect page.redirect(source, each("/new", "https://b d/")) fails TooLate { .. }
  expect page == before
}

test "a fragment that's redirected to a document that it's inside fails as circular" {
  var page = new_page()
  _ = page.redirect(shell, "/en/")
  _ = page.deliver(shell, tag("/a"))
  _ = page.deliver(first, tag("/b", "no", alt: "/old"))
  expect page.redirect(second, "/c") == Update {}
  expect page.redirect(second, each("/", "/en/", "a", "//SHOP.example:443/%61#top")) == Update {
    fetch: [request(third, "/old")],
    cancel: [second],
    failures: [failure("/c", :circular_location)],
  }
}

test "a redirected fragment can't include itself, by its old URL or its new one" {
  var page = page_awaiting("/nav", alt: "old")
  _ = page.redirect(first, "/v2/nav/")
  path = each("/nav", "/v2/nav/")
  expect page.push(first, tag(path, "loop")) == Update { failures: [failure(path, :circular)] }
  expect page.finish(first).output == "loop]"
}

test "a cycle through a URL that a fragment only passed through ends at the next redirect" {
  var page = page_awaiting("/nav", alt: "old")
  _ = page.redirect(first, "/v1/nav/")
  _ = page.redirect(first, "/v2/nav/")
  expect page.deliver(first, tag("/v1/nav/", "loop")) == ""
  expect page.redirect(second, "/v2/nav/") == Update {
    output: "loop]",
    cancel: [second],
    failures: [failure("/v1/nav/", :circular_location)],
  }
}

// ---- Buffers and pausing

test "full buffers pause the later sources, until the output has moved on" {
  var page = new_page(small_buffers)
  _ = page.push(shell, tag("/a") + tag("/b"))
  expect page.push(second, "b".repeat(5000)) == Update {}
  expect page.push(second, "b".repeat(5000)).pause.sorted() == [shell, second]
  expect page.push(second, "already on its way") == Update {}

  // The second fragment is still held whole, so only it resumes.
  expect page.finish(first) == Update { resume: [second] }
  expect page.is_paused(shell) and not page.is_paused(second)
  expect page.finish(second).resume == [shell]
  _ = page.finish(shell)
  expect page.buffered_bytes() == 0
}

test "the awaited fragment may outgrow the buffers, and its includes wait for it" {
  var page = new_page(small_buffers)
  _ = page.push(shell, tag("/a"))
  expect page.push(first, "a".repeat(20_000)) == Update { pause: [shell] }
  expect page.push(first, tag("/b") + "a".repeat(20_000))
    == Update { fetch: [request(second, "/b")], pause: [second] }

  expect page.finish(first).resume == [second]
}

test "the shell isn't paused while the output waits for the rest of its tag" {
  var page = new_page(small_buffers)
  expect page.push(shell, "<esi:include src='/a'>" + "f".repeat(20_000)) == Update {}
  expect page.buffered_bytes() > 20_000
  expect page.push(shell, "</esi:include>")
    == Update { fetch: [request(first, "/a")], pause: [shell] }
}

test "a shell of nothing but tags fills the buffers too" {
  var page = new_page(small_buffers)
  expect page.push(shell, tag("/a").repeat(20)).pause.size == 20
  expect not page.is_paused(first)
}

test "a backup is paused unless the output is waiting on it" {
  var page = new_page(Options { buffer_bytes: 1 })
  _ = page.deliver(shell, `<esi:include src="/a" alt="/b"/><esi:include src="/c" alt="/d"/>`)
  later = page.abandon(second)
  expect later.fetch == [request(third, "/d")] and later.pause == [third]
  awaited = page.abandon(first)
  expect awaited.fetch == [request(SourceId(4), "/b")] and awaited.pause.is_empty()
  _ = page.push(SourceId(4), "B")
  expect page.finish(SourceId(4)) == Update { output: "B", resume: [third] }
}

test "an alt counts as it was written while its src is arriving" {
  var page = page_awaiting("/a", alt: "b?c&amp;d")
  expect page.buffered_bytes() == 512 + "{site}/a".size + "b?c&amp;d".size + "no]".size
  _ = page.abandon(first)
  expect page.buffered_bytes() == 512 + "{site}/b?c&d".size + "no]".size
}

// ---- Limits

test "a fragment may be as long as the limit, and the shell longer" {
  var page = new_page(Options { max_fragment_bytes: 4 })
  _ = page.deliver(shell, tag("/a") + tag("/b", "no b"))
  expect page.deliver(first, "1234") == "1234"
  _ = page.push(second, "123")
  expect page.push(second, "45")
    == Update { output: "no b", cancel: [second], failures: [failure("/b", :too_large)] }
}

test "by default, a fragment may have 1,000 includes" {
  var page = page_awaiting("/f")
  requests = page.push(first, `<esi:include src="/b"/>`.repeat(1000)).fetch
  var output = page.finish(first).output
  for inner in requests { output += page.deliver(inner.source, "B") }
  expect output == "B".repeat(1000) + "]" and page.status() == :complete
}

test "by default, a fragment with 1,001 includes gets its fallback" {
  var page = page_awaiting("/f")
  update = page.push(first, `<esi:include src="/b"/>`.repeat(1001))
  expect update.fetch.size == 0
  expect update.output == "no]" and page.status() == :complete
}

test "a fragment's includes count only toward that fragment" {
  var page = page_awaiting("/f", options: Options { max_fragment_includes: 2 })
  var updates: List<Update> = [page.push(first, two_includes), page.finish(first)]
  updates += [
    page.push(second, `A<esi:include src="/b"/><esi:include src="/b"/>`),
    page.finish(second),
  ]
  for id in 3..=5 {
    updates += [page.push(SourceId(id), "B"), page.finish(SourceId(id))]
  }

  expect updates.flat_map(update => update.output) == "xABBB]" and page.status() == :complete
  expect updates.all(update => update.failures.is_empty())
}

test "one include too many fails a fragment, even if it wouldn't be requested" {
  var page = page_awaiting("/f", options: Options { max_fragment_includes: 2 })
  _ = page.push(first, two_includes)
  expect page.deliver(second, "A") == ""
  expect page.push(first, each("<esi:include/>", tag("/f"), tag("/c"))) == Update {
    output: "no]",
    cancel: [third, first],
    failures: [failure("/f", :too_many_includes)],
  }

  expect page.status() == :complete
}

test "a push with too many includes requests none of them" {
  var page = page_awaiting("/f", options: Options { max_fragment_includes: 2 })
  expect page.push(first, "{two_includes}<esi:include/>")
    == Update { output: "no]", cancel: [first], failures: [failure("/f", :too_many_includes)] }

  expect page.status() == :complete
}

test "an include only counts once its tag is complete" {
  var page = page_awaiting("/f", options: Options { max_fragment_includes: 0 })
  expect page.push(first, tag("/a").trim_suffix(">")) == Update {}
  expect page.push(first, ">").failures == [failure("/f", :too_many_includes)]
}

test "the shell may have any number of includes" {
  var page = new_page(Options { max_fragment_includes: 0 })
  fragments = [first, second, third]
  expect page.push(shell, `<esi:include src="/b"/>`.repeat(3))
    == Update { fetch: fragments.map(source => request(source, "/b")) }

  _ = page.finish(shell)
  for source in fragments { expect page.deliver(source, "B") == "B" }
  expect page.status() == :complete
}

test "a chain that never repeats a URL ends at the depth limit" {
  var page = new_page(Options { max_depth: 2 })
  _ = page.deliver(shell, tag("?n=1"))
  _ = page.deliver(first, tag("?n=2"))
  expect page.push(second, tag("?n=3", "enough"))
    == Update { failures: [failure("/?n=3", :too_deep)] }
  expect page.finish(second).output == "enough"
}

test "a URL may be as long as the limit, and no longer" {
  var page = new_page(Options { max_url_bytes: site.size + 2 })
  expect page.push(shell, tag("/ab", "no") + tag("/a")) == Update {
    output: "no",
    fetch: [request(first, "/a")],
    failures: [failure("/", :url_too_long)],
  }
}

test "a tag that goes on and on ends the shell" {
  var page = new_page(Options { max_tag_bytes: 100 })
  expect page.push(shell, "a<esi:include src='" + "x".repeat(100))
    == Update { output: "a", cancel: [shell], failures: [failure("/", :tag_too_long)] }

  expect page.status() == :truncated(:tag_too_long) and page.buffered_bytes() == 0
}
