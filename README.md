# Edge Page Stitcher

A library for a Rust proxy that builds pages from a shell and separately fetched fragments. It finds
include tags as the bytes stream in, asks for each fragment at once, and emits the page in document
order while the fragments arrive in any order. The proxy does all the fetching and caching.

```html
<esi:include src="/parts/nav"/>
<esi:include src="offers?user=7"><p>The fallback, for when this fragment fails.</p></esi:include>
```

## Using it
Build the crate, and add `stet_stitcher = { path = "dist/rust" }` to your dependencies.

```sh
stet release --lib rust stitcher.stet -o dist/rust
```

Make a `Stitcher` for each page. For the shell and each fragment, call `push` with its bytes, and then
`finish`, or `abandon` if its fetch failed.

```rust
use stet_stitcher::{Options, Status, Stitcher, SHELL};

fn main() -> Result<(), Box<dyn std::error::Error>> {
    let mut page = Stitcher::new("https://shop.example/", &Options::with_defaults())?;
    let update = page.push(SHELL, b"Hi <esi:include src='/name'>guest</esi:include>, <esi:include src='/cart'/>.")?;
    page.finish(SHELL)?;
    assert_eq!(update.output, b"Hi ");
    assert_eq!(update.fetch[0].url, "https://shop.example/name");

    let (name, cart) = (update.fetch[0].source, update.fetch[1].source);
    page.push(cart, b"2 items")?;
    assert_eq!(page.finish(cart)?.output, b""); // It waits for the name.
    page.push(name, b"An")?;
    assert_eq!(page.abandon(name)?.output, b"guest, 2 items.");
    assert_eq!(page.status()?, Status::Complete);
    Ok(())
}
```

Each of those calls returns an `Update`: send its `output`, start the fetches in `fetch`, drop those in
`cancel`, stop reading those in `pause`, and read those in `resume` again. Its `failures` are for your
log. Go on until `status()` is `Complete`, or `Truncated` if the shell failed. A call about a source
that has ended or was canceled fails with `NotOpen`, and does nothing.

| Option | Default | Beyond it |
|-|-|-|
| `buffer_bytes` | 1 MiB | Later sources are paused, until the buffers are half empty |
| `max_fragment_bytes` | 64 MiB | The fragment fails |
| `max_tag_bytes` | 1 MiB | The source that the tag is in fails. A tag's size includes its fallback |
| `max_url_bytes` | 16 KiB | The include gets its fallback |
| `max_depth` | 32 | The include gets its fallback |

A fragment is held until it has finished, and the awaited one is never paused. So on top of
`buffer_bytes`, a page may hold one whole fragment for each level of includes that it's waiting in.

The proxy has to decide which hosts and schemes it will fetch, time out slow fetches, and limit how many
fetches a page may make. It refuses one by `abandon`. If its client is slow, it stops pushing.

[hosts/rust](hosts/rust/src/lib.rs) is a small threaded proxy to start from. Its command assembles a
page from a folder:

```sh
cargo run --quiet --manifest-path hosts/rust/Cargo.toml -- hosts/rust/site index.html
```

## What's proved
- **Order.** Once a source's text and includes have been found, they keep their order. What's emitted is
  always the front of the page, with each finished fragment in its include's place, whichever finishes
  first. The output only stops at an include that has no content yet, or at the end of the shell so far.
- **Failure.** Pushing to a fragment emits nothing while it could still fail. When it does fail, the
  page goes on with its tag's fallback in its place, whatever it had delivered.
- **Cycles.** No request is for the URL of the document that has the tag, or of one that it's inside.
- **Pausing.** The source that the output waits on is never paused. Every other open source is while
  `buffered_bytes()` is at the limit or over it, and none is once it's down to half. Each update's
  `pause` and `resume` name exactly the open sources that changed.

## What's only tested
Finding the tags in chunks that are cut anywhere, and passing each one and the text around it on to be
ordered. Resolving URLs, so that two spellings of one match. That every acceptable include is requested
and that a page always ends. Canceling a failed fragment's includes, the count of buffered bytes, the
other four limits, and the Rust proxy. That the count never goes below zero is checked on every call.

Generated sites are served in random orders and compared with a model after every call. The built crate
also gets the largest inputs that the defaults allow. On one core, it streamed a shell at about 4 GB/s,
or over 100 MB/s if it was nothing but false starts of tags, and took about 3 µs for each include.
