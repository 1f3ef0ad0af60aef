# Edge Page Stitcher

This library lets a Rust proxy build a page from a shared shell and separately fetched fragments. The shell
is HTML with an include tag wherever a fragment goes, and a fragment may include others.

Your proxy does all the fetching and caching, and hands the library bytes as they arrive. The library tells
it which fragments to fetch as soon as it sees their tags, and gives back the page in document order,
whichever fragment finishes first. If a fragment fails, the visitor gets its fallback instead.

- [Assembling a page](#assembling-a-page)
- [Writing templates](#writing-templates)
- [Writing a proxy](#writing-a-proxy)
- [Limits to know about](#limits-to-know-about)
- [What's proved](#whats-proved), and [what's only tested](#whats-only-tested)

## Assembling a page
Build the crate with this command, and add `stet_stitcher = { path = "dist/rust" }` to your dependencies,
with the path as it's seen from your own crate.

```sh
stet release --lib rust stitcher.stet -o dist/rust
```

Make a `Stitcher` for each page. The shell and each fragment are called *sources*. Call `push` with a source's
bytes, and then call `finish`, or `abandon` if its fetch failed. This program prints `Hi guest, 2 items.`

```rust
use stet_stitcher::{Options, Status, Stitcher, SHELL};

fn main() -> Result<(), Box<dyn std::error::Error>> {
    let mut page = Stitcher::new("https://shop.example/", &Options::with_defaults())?;
    let mut sent = Vec::new();

    // The shell's first words are ready at once, and both of its fragments are requested.
    let shell = "Hi <esi:include src='/name'>guest</esi:include>, <esi:include src='/cart'/>.";
    let update = page.push(SHELL, shell.as_bytes())?;
    assert_eq!(update.fetch[0].url, "https://shop.example/name");
    let (name, cart) = (update.fetch[0].source, update.fetch[1].source);
    sent.extend(update.output);
    sent.extend(page.finish(SHELL)?.output);

    // The cart arrives first, so it's held until the name is settled.
    sent.extend(page.push(cart, b"2 items")?.output);
    sent.extend(page.finish(cart)?.output);
    assert_eq!(sent, b"Hi ");

    // The name breaks off, so its fallback takes its place.
    sent.extend(page.push(name, b"An")?.output);
    sent.extend(page.abandon(name)?.output);
    assert_eq!(sent, b"Hi guest, 2 items.");
    assert_eq!(page.status()?, Status::Complete);

    println!("{}", String::from_utf8(sent)?);
    Ok(())
}
```

Each of those calls returns an `Update`. Any of them may request a fragment, so act on every field each time.

| Field | What to do |
|-|-|
| `output` | Send these bytes to the visitor. |
| `fetch` | Start fetching these fragments. |
| `cancel` | Drop these sources, which are no longer wanted. |
| `pause` | Stop reading these sources, because the buffers are full. |
| `resume` | Read these sources again. |
| `failures` | Write these to your log. |

The shell streams straight through, but none of a fragment is sent until it has finished, since it could
still fail. Meanwhile `status()` is `WaitingOn` the source that holds up the output, which is called the
*awaited* source. Go on until the status is `Complete` or `Truncated`. A page is truncated if its shell fails,
since the shell has no fallback, and all that came before that point is still sent. A call about a source that
has ended or was canceled fails with `NotOpen`, and does nothing.

### The sample proxy
[hosts/rust](hosts/rust/src/lib.rs) is a small threaded proxy to start from. Once you've built the crate, its
command assembles a page from the files in a folder.

```sh
cargo run --quiet --manifest-path hosts/rust/Cargo.toml -- hosts/rust/site index.html
```

An optional third argument [limits the page's connections](#limiting-connections) to any number from 1 up, as
`serve_limited` does for your own code. The sample has [limits of its own](#in-the-sample-proxy).

## Writing templates
The library reads these parts of Edge Side Includes (ESI).

```html
<esi:include src="/parts/nav"/>
<esi:include src="offers?user=7"><p>The fallback, for when this fragment fails.</p></esi:include>
<esi:include src="/prices" alt="/cached/prices">Sent only if both fail.</esi:include>
<esi:remove><a href="/cart">Dropped, with all that's in it.</a></esi:remove>
<esi:comment text="Dropped too."/>
<!--esi <p>Read as usual, without the two markers: <esi:include src="/cart"/></p> -->
```

An include's `alt` names a *backup*. It's requested, as a new source, by the call in which the `src` fails or
is refused. An `<esi:remove>` or an `<esi:comment>` is called a *removed part*, and the last line above is a
*hidden block*.

A URL is resolved against the document that has the tag. Only `http` and `https` URLs are valid, whether for
the page, a `src`, an `alt` or a redirect. An include is refused if it names its own document, or one that its
document is inside.

A query is requested as it's written, so `?a=1&reg_id=2` needs no escaping. Only a numeric character reference,
or a named one that ends in `;`, such as `&amp;`, is decoded. A character that a URL can't hold, such as a
space or `é`, is escaped, but `|`, `^`, `{` and `}` never are.

Read the [limits in markup](#in-markup) too, especially if your templates were written for another ESI cache.

## Writing a proxy
These jobs are left to you.

- Decide which hosts to fetch, even after a redirect. Refuse a fetch by calling `abandon`.
- Limit how many fetches a page may make in all, how many redirects it follows, and how many pages are served
  at once.
- Time out slow fetches, not counting the time that they're paused or waiting for a connection.
- Push large bodies in chunks, even from a cache. The shell may have any number of includes, and all those in
  a chunk are requested before it can be paused.
- Stop reading a paused source, since what's pushed to it is still held. If the visitor is slow, stop pushing
  altogether.

### Options

| Option | Default | What happens beyond it |
|-|-|-|
| `buffer_bytes` | 1 MiB | All but the awaited source are paused, until the buffers are half empty. |
| `max_fragment_bytes` | 64 MiB | The fragment fails. |
| `max_fragment_includes` | 1,000 | The fragment fails. All of its own include tags count, even those that aren't requested. The shell has no limit. |
| `max_tag_bytes` | 1 MiB | The source that the tag is in fails. An include's size includes its fallback. Of a removed part, only the start tag counts. |
| `max_url_bytes` | 16 KiB | The `src` or `alt` is refused. A source that's redirected there fails. |
| `max_depth` | 32 | The include gets its fallback. |

### Redirects
**You have to report each redirect,** or the document's relative includes are resolved against the URL that was
first requested. Before you follow one, of the shell or a fragment, pass its `Location` to `redirect`. Act on
the update as usual, and don't follow the redirect if the update cancels the source. Don't push the redirect's
own body.

```rust
use stet_stitcher::{Options, Stitcher, SHELL};

fn main() -> Result<(), Box<dyn std::error::Error>> {
    let mut page = Stitcher::new("https://shop.example/", &Options::with_defaults())?;
    let nav = page.push(SHELL, b"<esi:include src='/nav'/>")?.fetch[0].source;
    assert!(page.redirect(nav, "/v2/nav/")?.cancel.is_empty());
    let update = page.push(nav, b"<esi:include src='menu'/>")?;
    assert_eq!(update.fetch[0].url, "https://shop.example/v2/nav/menu");
    Ok(())
}
```

A source fails if its location is invalid, is longer than `max_url_bytes`, or names a document that the source
is inside. That's logged as `BadLocation`, `LocationTooLong` or `CircularLocation`, under the URL that the source
had until then. A document counts toward a cycle by the URL that it was requested by, and by its current one.
Those in between don't count, since a page and its fragments may all pass through one, such as `/set-cookie`.

Once a source has delivered a byte, `redirect` fails with `TooLate`, and does nothing. Its error is a
`StitcherRedirectFailure`, which holds either that or `NotOpen`.

### Limiting connections
**A limit on connections can hang a page, unless it makes an exception for the awaited source.** Paused
sources keep their connections until the output moves on, and it can't while the awaited source has none. So
every proxy that has a limit should do as the sample does:

- Let a fetch beyond the limit wait its turn. Don't fail it.
- After every update, look at `status()`. Open the source in `WaitingOn` at once, even if it was already in
  line, and even if that takes one connection beyond the limit.
- If a fetch is canceled while it's in line, never open it.

That goes for a limit in an HTTP client's pool or at an origin too. Keep yours below it, so that each page
has room for its extra connection. For an origin that allows 8, one page's limit can be at most 7.

## Limits to know about

### In markup
- **No other ESI is read.** `<esi:try>`, `<esi:choose>`, variables and the rest pass through to the visitor as
  text, and the includes in every branch are requested and sent. `onerror` has no effect.
- **Tags count in comments and scripts too.** So `<!-- use <esi:include> here -->` truncates a shell, and a
  visitor's words that an origin doesn't escape can cause a fetch.
- **A fallback can't hold an include.** One that does fails the source that it's in, even if the fallback
  would never be needed. A fragment then gets its own backup or fallback, and a shell is truncated.
- **A fallback is sent exactly as it's written.** So an `<esi:remove>`, `<esi:comment>` or `<!--esi` in one
  reaches the visitor.
- **A removed part can't hold a start tag of its own name.** One that does fails its source, as `NestedTag`.
  That catches two that are nested, and a mistyped end tag before another such part.
- **A hidden block ends at an ordinary comment's `-->` too.** So `<!--esi <!-- cart -->Price -->` is sent as
  ` <!-- cart Price -->`, and the browser hides the price.
- **What's left can join into new markup,** where markup is dropped or where sources meet.
  `<scr<esi:comment/>ipt>` is sent as `<script>`, which a filter at the origin wouldn't have seen. A fragment that
  ends in `<esi:inc`, before the shell's `lude src="/secret"/>`, makes a whole include. This library doesn't read
  it, but an ESI cache downstream would.

### Typos that go unnoticed
A typo in a removed part's end tag fails its source, as `NestedTag` or `UnclosedTag`, if it's the only one.
The typos below don't, and nothing is logged.

| Typo | Example | Result |
|-|-|-|
| In a start tag's name | `<esi:remov>secret</esi:remove>` | All of it is sent. |
| A start tag that closes itself | `<esi:remove/>secret</esi:remove>` | `secret</esi:remove>` is sent. |
| In an inner start tag's name | `<esi:remove><esi:remov>a</esi:remove>secret</esi:remove>` | `secret</esi:remove>` is sent. |
| In an end tag, and the next start tag too | `<esi:remove>a</esi:remov>Price<esi:remov>b</esi:remove>` | `Price` is lost. |
| A lost quote, if the page happens to close it | `<esi:comment text="a/>Price<img alt="/>` | `Price` is lost. |
| In a hidden block's end | `<!--esi a -><!-- b -->Price` | The block takes the next `-->`, so the browser hides `Price`. |

### In URLs
- **Some URLs that a browser takes are refused.** They include one whose host isn't ASCII, such as
  `https://münchen.example/`, one with a backslash in its path, such as `/a\b`, and one with a tab inside it.
  `12:30.html` is refused too, so write `./12:30.html`. Such a `src` or `alt` is logged as `BadSrc`.
- **A password in a URL reaches `failures`.** On the page `https://u:pw@shop.example/`, an include of `/a` is
  requested and logged as `https://u:pw@shop.example/a`. Take the password out before you write your log.

### In memory
**A page can hold far more than `buffer_bytes`,** because a fragment is held until it has finished, and the
awaited one is never paused. On top of the buffers, a page may hold one whole fragment for each level of
includes that it's waiting in, up to `max_depth`. Each has at most `max_fragment_bytes` of its own, and
`max_fragment_includes` open includes.

An open include takes under 1 KB and two copies of its URL, which `max_url_bytes` limits. It also holds its
fallback and its `alt`, as they were written. If it has been redirected, however often, it holds the URL that it
was requested by too. Nothing inside a removed part is held.

**The call that sends what's held peaks at about twice that.** With 256 MiB held, a process peaked at 515 MiB.

**The limits are for each fragment, so they multiply.** Lower them to what your pages need. With the default
options, 32 levels of the largest fragments would hold 2 GiB. These are a whole process's peaks, for fragments
that were nothing but `<esi:include src="a"/>`, pushed in 16 KiB chunks. The long folder's name was 16,000 bytes.

| Fragments | Memory | Result |
|-|-|-|
| One of 64 MiB | 3 MB | It made 744 requests, and got its fallback on the second push. |
| One of 1 MiB, in the long folder | 50 MB | It did the same. |
| 32 nested ones with 1,000 includes each | 23 MB | All were accepted. |
| The same, in the long folder | 1 GB | All were accepted. |

### In the sample proxy
- It has no timeouts, and follows no redirects.
- It makes only a page's first 1,000 fetches, counting the shell's, backups and any that it cancels. The rest
  are logged as failed fetches. Which fragments then get their fallbacks depends on which tags arrive first.
- **Its command follows a symbolic link out of its folder,** so only give it a folder that you trust.

## What's proved
Stet's prover has checked that the following hold for any input, and any order of calls. The exact claims are in
[stitcher.stet](stitcher.stet), and the terms that they use are in [src/stitcher](src/stitcher).

- **The page comes out in order.** Each fragment is sent in its include's place, whichever finishes first. If
  the shell fails, the page keeps all that came before, apart from a tag that was begun.
- **The same text and tags are found wherever a source is cut into chunks.** They're those that
  [a reader of one byte at a time](src/scanner/grammar.stet) finds. A source with no `<esi:include`,
  `<esi:remove`, `<esi:comment` or `<!--esi` in it is read as unchanged text.
- **A failed fragment sends none of its own bytes.** Its backup takes its place, or else its fallback. A backup is
  requested at most once, and only when its `src` has failed or been refused.
- **A push only fails a source for a reason.** The source has a broken tag, or is a fragment with too many
  bytes or includes. You're then told to cancel it, and no other source is canceled unless a fragment fails.
- **Nothing waits without need.** An include is requested by the push that completes its tag, unless it's
  refused or that push fails the fragment that it's in. The output only stops at a source that's still arriving.
- **Nothing in a removed part is sent or requested,** unless the part is in a fallback. That's so even if the
  source ends inside it, once it's past the tag's name. Nothing after its start tag is held, and a start tag of
  its own name inside it fails the source.
- **No fragment has more of its own includes requested than `max_fragment_includes`.**
- **Cycles are refused.** No include is requested if it names its own document, or one that its document is
  inside. No source is redirected to a document that it's inside.
- **Only `http` and `https` URLs are requested,** or accepted for the page or a redirect.
- **Includes follow a redirect.** They're resolved against the last location that was accepted. A location
  that's refused fails the source, and is logged as the redirect's fault.
- **The awaited source is never paused.** Every other open source is paused while the buffers are full, and none is
  once they're half empty. Each update tells you just which ones changed.
- **The status can be trusted.** `WaitingOn` names a source that's still open. Any other status means that nothing
  is open or held, and it's only `Complete` if the shell finished outside any tag or removed part.
- **`buffered_bytes()` is the total of what's held,** counted as [NOTES.md](NOTES.md#buffered-bytes) says.
- **A call that fails changes nothing.**

The proofs say nothing of real memory or time, and are only about calls that return. A few assumptions, such as
that the count of buffered bytes fits in memory, are checked on every call, and would panic if they were false.

## What's only tested
- Working out a URL is only tested. That covers reading a `src` or an `alt`, decoding it and resolving it, keeping
  its query as written, and deciding whether it's valid or the same as another. Apart from the rule on `http` and
  `https`, the proofs only cover what the library does with those answers.
- Tests show that the reader of one byte at a time knows every form of tag and marker, and where a hidden block
  begins and ends.
- Tests show that one lost byte doesn't quietly swallow the text that follows, if it's lost after an include's
  name or from a removed part's end tag.
- Which other sources a failed fragment cancels is only tested. So is most of what's logged in `failures`,
  including which reason a refused redirect gets, and which one a push gives for truncating the page.
- Who is paused while the buffers are between half full and full is only tested. So is how much an unfinished
  tag adds to `buffered_bytes()`, and that an include with a backup is counted just once.
- That every call returns is only tested.
- The Rust crate and the sample proxy are only tested. That includes a page completing under any limit on its
  connections.

The tests serve generated sites in random orders and chunks, with every limit in play, and with sources that are
redirected or end at any byte. After each call, [a model](tests/model.tests) that shares no code with the library
says what the answer has to be. [Jumbles of tags and markers](tests/markup.tests) are checked against a second
model. The first command below checks the proofs, the second runs all the tests, and the third tries more sites.

```sh
stet prove --thorough
stet test --thorough --scripts
stet test tests/model.tests --for 5m
```

The built crate is also given the largest inputs that the defaults allow. On one core, it streamed a shell at
about 4 GB/s, or about 100 MB/s if that was nothing but false starts of tags. It took about 3 µs for each
include, and dropped removed HTML at about 1 GB/s.
