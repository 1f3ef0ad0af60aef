# Edge Page Stitcher

A library for a Rust proxy that builds pages from a shell and separately fetched fragments. It finds
include tags as the bytes stream in, asks for each fragment at once, and emits the page in document
order while the fragments arrive in any order. The proxy does all the fetching and caching.

```html
<esi:include src="/parts/nav"/>
<esi:include src="offers?user=7"><p>The fallback, for when this fragment fails.</p></esi:include>
<esi:include src="/prices" alt="/cached/prices">Sent only if both fail.</esi:include>
<esi:remove><a href="/cart">Dropped, with all that's in it.</a></esi:remove>
<esi:comment text="Dropped too."/>
<!--esi <p>Read as usual, without the two markers: <esi:include src="/cart"/></p> -->
```

- **No other ESI is read.** `<esi:try>`, `<esi:choose>`, variables and the rest pass through to the
  visitor as text, and the includes in every branch are requested and sent. `onerror` has no effect.
- **An `alt` is a backup.** It's requested, as a new source, only once the `src` has failed or been refused.
- **Only `http` and `https` URLs are valid,** for the page, a `src`, an `alt` or a redirect.
- **A query is requested as it's written,** so `?a=1&reg_id=2` needs no escaping. Only a numeric character
  reference, or a named one that ends in `;`, such as `&amp;`, is decoded. A character that a URL can't hold,
  such as a space or `é`, is escaped, but `|`, `^`, `{` and `}` never are.
- **Tags count in comments and scripts too.** So `<!-- use <esi:include> here -->` truncates a shell,
  and a visitor's words that an origin doesn't escape can cause a fetch.
- **A fallback can't hold an include.** One that does fails the source that it's in, even if the fallback
  would never be needed: a fragment gets its own backup or fallback, and a shell is truncated.
- **A fallback is sent exactly as written,** so an `<esi:remove>`, `<esi:comment>` or `<!--esi` in one
  reaches the visitor.
- **A removed part can't hold a start tag of its own name.** One that does fails its source, as `NestedTag`.
  That catches two that are nested, and a mistyped end tag before another such part.
  [Some typos still go unnoticed](#typos-that-go-unnoticed).
- **The proxy has to [report each redirect](#redirects).** If it doesn't, the document's relative includes
  are resolved against the URL that was first requested.

## Using it
Build the crate, and add `stet_stitcher = { path = "dist/rust" }` to your dependencies.

```sh
stet release --lib rust stitcher.stet -o dist/rust
```

Make a `Stitcher` for each page. For the shell and each fragment, call `push` with its bytes, and then
`finish`, or `abandon` if its fetch failed.

```rust
use stet_stitcher::{Options, Status, Stitcher, SHELL};

fn main() -> Result<(), Box<dyn std::error::Error>> {
    let mut page = Stitcher::new("https://shop.example/", &Options::with_defaults())?;
    let update = page.push(SHELL, b"Hi <esi:include src='/name'>guest</esi:include>, <esi:include src='/cart'/>.")?;
    page.finish(SHELL)?;
    assert_eq!(update.output, b"Hi ");
    assert_eq!(update.fetch[0].url, "https://shop.example/name");

    let (name, cart) = (update.fetch[0].source, update.fetch[1].source);
    page.push(cart, b"2 items")?;
    assert_eq!(page.finish(cart)?.output, b""); // It waits for the name.
    page.push(name, b"An")?;
    assert_eq!(page.abandon(name)?.output, b"guest, 2 items.");
    assert_eq!(page.status()?, Status::Complete);
    Ok(())
}
```

Each of those calls returns an `Update`: send its `output`, start the fetches in `fetch`, drop those in
`cancel`, stop reading those in `pause`, and read those in `resume` again. Its `failures` are for your
log. Go on until `status()` is `Complete`, or `Truncated` if the shell failed. A call about a source
that has ended or was canceled fails with `NotOpen`, and does nothing. Any call that returns an update may
request a backup, so look at `fetch` after each one.

| Option | Default | Beyond it |
|-|-|-|
| `buffer_bytes` | 1 MiB | Later sources are paused, until the buffers are half empty |
| `max_fragment_bytes` | 64 MiB | The fragment fails |
| `max_fragment_includes` | 1,000 | The fragment fails. All of its own tags count, even those that aren't requested. The shell has no limit |
| `max_tag_bytes` | 1 MiB | The source that the tag is in fails. An include's size includes its fallback. Of a removed part, only the start tag counts |
| `max_url_bytes` | 16 KiB | The `src` or `alt` is refused. A source that's redirected there fails |
| `max_depth` | 32 | The include gets its fallback |

[hosts/rust](hosts/rust/src/lib.rs) is a small threaded proxy to start from. It has no timeouts, follows
no redirects, and makes a page's first 1,000 fetches, counting the shell's, backups and any that it
cancels. Beyond that, which fragments get their fallbacks depends on which tags arrive first. Its
`serve_limited` also [limits a page's connections](#limiting-connections), to any number from 1 up. Its
command assembles a page from a folder, and takes that limit as an optional third argument:

```sh
cargo run --quiet --manifest-path hosts/rust/Cargo.toml -- hosts/rust/site index.html
```

## Redirects
Before you follow a redirect, of the shell or a fragment, pass its `Location` to `redirect`. The result is
that source's URL from then on. Act on the update as usual, and don't follow the redirect if it cancels
the source. Don't push the redirect's own body.

```rust
use stet_stitcher::{Options, Stitcher, SHELL};

fn main() -> Result<(), Box<dyn std::error::Error>> {
    let mut page = Stitcher::new("https://shop.example/", &Options::with_defaults())?;
    let nav = page.push(SHELL, b"<esi:include src='/nav'/>")?.fetch[0].source;
    assert!(page.redirect(nav, "/v2/nav/")?.cancel.is_empty());
    let update = page.push(nav, b"<esi:include src='menu'/>")?;
    assert_eq!(update.fetch[0].url, "https://shop.example/v2/nav/menu");
    Ok(())
}
```

- A location that's invalid, beyond `max_url_bytes` or that of a document that the source is inside fails
  the source, as `BadLocation`, `LocationTooLong` or `CircularLocation`. That's logged under the URL that it
  had until then, in words that name the redirect.
- A document counts toward a cycle by the URL that it was requested by, and by its current one.
- Once the source has delivered a byte, the call fails with `TooLate`, and does nothing. Its error is a
  `StitcherRedirectFailure`, which holds either that or `NotOpen`.

## Limiting connections
**A limit on connections can hang a page, unless it makes an exception for the awaited source.** Paused
sources keep their connections until the output moves on, and it can't while the source that it's waiting on
has none. So every proxy that has a limit should do as the sample does:

- Let a fetch beyond the limit wait its turn. Don't fail it.
- After every update, look at `status()`. Open the source in `WaitingOn` at once, even if it was already in
  line, and even if that takes one connection beyond the limit.
- If a fetch is canceled while it's in line, never open it.

That goes for a limit in an HTTP client's pool or at an origin too. Keep yours below it, so that each page
has room for its extra connection. For an origin that allows 8, one page's limit can be at most 7.

## Typos that go unnoticed
A typo in a removed part's end tag fails its source, as `NestedTag` or `UnclosedTag`, if it's the only one.
These don't, and nothing is logged.

| Typo | Example | Result |
|-|-|-|
| In a start tag's name | `<esi:remov>secret</esi:remove>` | All of it is sent |
| A start tag that closes itself | `<esi:remove/>secret</esi:remove>` | `secret</esi:remove>` is sent |
| In an inner start tag's name | `<esi:remove><esi:remov>a</esi:remove>secret</esi:remove>` | `secret</esi:remove>` is sent |
| In an end tag, and the next start tag too | `<esi:remove>a</esi:remov>Price<esi:remov>b</esi:remove>` | `Price` is lost |
| A lost quote, if the page happens to close it | `<esi:comment text="a/>Price<img alt="/>` | `Price` is lost |
| In a hidden block's end | `<!--esi a -><!-- b -->Price` | The block takes the next `-->`, so the browser hides `Price` |

## What bounds memory
A fragment is held until it has finished, and the awaited one is never paused. So on top of
`buffer_bytes`, a page may hold one whole fragment for each level of includes that it's waiting in, up to
`max_depth`. Each has at most `max_fragment_bytes` of its own, and `max_fragment_includes` open includes.
An open include takes under 1 KB and two copies of its URL, which `max_url_bytes` limits. It also holds
its fallback and its `alt`, as they were written, and the URL that it was requested by if it has been
redirected, however often. Nothing inside a removed part is held.

These are a whole process's peaks, with the default options. The awaited fragment was nothing but
`<esi:include src="a"/>`, pushed in 16 KiB chunks.

| Fragment | Requests | Memory | Result |
|-|-|-|-|
| 64 MiB | 744 | 3 MB | Its fallback, on the second push |
| 1 MiB, in a folder whose name is 16,000 bytes | 744 | 50 MB | Its fallback, on the second push |

The limits are for each fragment, so they multiply. In that long folder, 32 nested fragments with 1,000
includes each were all accepted, and took 1 GB. With short URLs they took 23 MB. As many
levels of the largest fragments would hold 2 GiB. So lower the limits to what your pages need.

## What's left to the proxy
- Limit how many fetches a page may make in all, and how many pages are served at once. Refuse a fetch
  by `abandon`. Limit how many redirects it follows too.
- Push large bodies in chunks, even from a cache. The shell may have any number of includes, and all
  those in a chunk are requested before it can be paused.
- Stop reading a paused source, since what's pushed to it is still held. If the client is slow, stop
  pushing altogether.
- Decide which hosts to fetch, even after a redirect, and time out slow fetches, not counting the time that
  they're paused or in line.
- If you limit connections, [make an exception for the awaited source](#limiting-connections).

## What's proved
These hold for a new page, and for every call on it, in any order. The claims are in
[stitcher.stet](stitcher.stet), and their terms in [src/stitcher/terms.stet](src/stitcher/terms.stet).

The rules about URLs share one gap. Which URL a `src`, an `alt` or a location names, whether it's valid, and
whether two URLs are the same are only tested, apart from the rule on schemes. What's proved is what the
library does with those answers.

- **Chunks.** The same text and tags are found wherever a source is cut: those that
  [a reader of one byte at a time](src/scanner/grammar.stet) finds. A source with no `<esi:include`,
  `<esi:remove`, `<esi:comment` or `<!--esi` in it is read as unchanged text. That this reader knows every
  form of tag and marker is only tested.
- **Removed parts.** Outside a fallback, an `<esi:remove>` or `<esi:comment>`
  [gives no text and no include](src/scanner/removed_laws.stet), even if its source ends inside it. Unless it
  closes itself, it ends at the first end tag of its name. If the start of a tag of its name comes first, that
  breaks the source, and no other tag inside it does. Nothing after its start tag is held. If a source
  finishes with just the name, such as a bare `<esi:remove`, that's text.
- **Order.** The page is sent from front to back, with each finished fragment in its include's place,
  whichever finishes first. A push adds just what it found to the end of its own source. Every other source
  keeps all that it had, unless it's canceled. However the shell ends, the page keeps all that came before,
  apart from a tag that was begun.
- **No needless waits.** An include is requested by the push that completes its tag, unless that push
  fails the fragment that it's in. A `src` is refused if it's unusable, circular or beyond `max_url_bytes` or
  `max_depth`. It then gives way at once to the `alt`, or to the fallback if the `alt` is missing or refused
  too. The output only stops at a fragment that's still arriving, or at the end of the shell so far.
- **Backups.** An `alt` is requested at most once, and only by the call in which its `src` is refused or
  fails. A call that fails a fragment requests nothing else. The `alt` is resolved against the document
  that has the tag, and if it fails too, the include gets its fallback.
- **Failure.** None of a fragment is sent while it could still fail. If it does fail, its backup or else its
  fallback takes its place, whatever it had delivered. A push fails its source just when the source has a
  broken tag, or is a fragment that's beyond `max_fragment_bytes` or `max_fragment_includes`. The update
  then cancels that source. No other source is canceled unless a fragment fails.
- **Includes.** No fragment has more of its own includes requested than `max_fragment_includes`, however
  it's cut. A tag counts once, even if both its URLs are requested. The push that completes one tag too many
  fails the fragment. The limit changes nothing for a fragment that's within it, or for the shell.
- **Redirects.** A source's includes are resolved against the last location that was accepted for it. A
  redirect that's accepted changes only that source's URL, and so the count and who is paused. One that's
  invalid, too long or circular cancels the source: a fragment gets its backup or its fallback, and the
  shell is truncated. That's logged under the URL that it had, by one of the redirect's own three reasons, which
  a truncated status gives too. The call fails, and does nothing, just when the source has delivered a byte or
  isn't open.
- **Schemes.** Every URL that's requested begins with `http://` or `https://`. So does the page's own, and that
  of each redirect that's accepted.
- **Cycles.** No include is requested if it names its own document, or one that its document is inside. No
  source is redirected to a document that it's inside. A document is known by its first URL and its current
  one, and not by any that it was redirected through.
- **Status.** `WaitingOn` names the source that the output has stopped at, which is open, and is the
  shell or was requested. Any other status means that no source is open and nothing is held back. It's
  `Complete` if the shell finished outside any tag or removed part, and `Truncated` if it failed.
- **Pausing.** The source that the output waits on is never paused. While `buffered_bytes()` is at
  `buffer_bytes` or over it, every other open source is paused. Once it's below that, and no more than half
  of it, none is. Each update's `pause` and `resume` name exactly the open sources that changed.
- **The count.** `buffered_bytes()` is the total of what's held, by the rule in [NOTES.md](NOTES.md#buffered-bytes).
  The share of a tag that's still arriving is only tested, and nothing is proved about real memory.

The proofs are about calls that return. That each call does return is only tested. A few assumptions
are checked on every call, such as that the count fits in memory, and would panic if they were false.

## What's only tested
- Reading a tag's `src` and `alt`, decoding their references, and resolving and comparing URLs. That
  includes requesting a query as it's written.
- That an include which has lost one byte after its name doesn't quietly swallow the text that follows.
  The same goes for a removed part whose end tag has lost one.
- Where a hidden block begins and ends.
- Which other sources a failed fragment cancels.
- Which of its three reasons a refused redirect gets, the rest of an update's `failures`, and which reason a
  push gives for truncating the page.
- That an include with a backup counts its 512 bytes just once.
- Who is paused while the buffers are between half full and full.
- That a page with no redirects gets the updates that it always did.
- The Rust proxy, and the crate that it calls. That includes a page completing under any limit on its
  connections.

Generated sites are served in random orders and chunks, with every limit in play, and with sources that
are redirected, or end at any byte. After each call, a model that shares no code with the library says
what the update, the status, the count and the paused sources have to be.
`stet test tests/model.tests --for 5m` tries more sites.
[Jumbles of tags and markers](tests/markup.tests) are checked against a second model.

The built crate also gets the largest inputs that the defaults allow. On one core, it streamed a shell
at about 4 GB/s, or about 100 MB/s if it was nothing but false starts of tags, and took about 3 µs for
each include. It dropped removed HTML at about 1 GB/s.
