# Notes

## Open questions about the spec
- In the sample proxy, what if the awaited source took the extra connection, and is canceled by one of its
  own pushes? The ticket says that the next awaited source never waits, but also that only one connection
  goes beyond the limit. So it's opened as soon as the canceled body has been dropped. That waits for no
  read, but it would be slow if an origin's connections were slow to close.

## Rules that must always hold
1. The page comes out in document order, whichever fragment finishes first and however the bytes are
   cut into chunks.
2. A failed fragment gives way to its backup or its fallback, and contributes none of its own bytes or
   those of what it includes.
3. A fragment that would include itself, directly or through others, is never requested again.
4. The source that the output is waiting on is never paused.
5. When the buffers are full, every other source is paused.
6. Nothing waits without need: a fragment is requested as soon as its tag has been read, and bytes are
   sent as soon as all before them have been.
7. The page never waits on a source that can't deliver, and is only complete once the shell has finished
   and all of the page has been sent.
8. A query's parameters reach the origin as the template wrote them. Only a numeric reference, or a
   named one that ends in `;`, is decoded.
9. No fragment has more of its own includes requested than `max_fragment_includes`. One with too many
   fails, however it's cut into chunks and whichever source finishes first. A tag counts once, even if
   both its URLs are requested.
10. An include gives exactly one of its `src`'s fragment, its `alt`'s fragment and its fallback: the first
    that doesn't fail. Its `alt` is requested at most once, and only after its `src` has failed or been
    refused.
11. No byte of a removed part is sent, and nothing in it is requested, however the source is cut into
    chunks and wherever it ends.
12. A source's includes are resolved against the last location that was accepted for it.
13. A removed part that holds the start of another of its name fails its source, however it's cut into
    chunks, and none of it is sent.
14. If its origins answer, a page completes under any limit on the sample proxy's connections.
15. Only `http` and `https` URLs are ever requested.

## Other rules
- An include tag is ESI's `<esi:include src="…"/>`, and its fallback is what stands between
  `<esi:include src="…">` and `</esi:include>`. Its `alt` names its backup.
- A backup is requested as a new source, by the very call in which the `src` fails or is refused. If it
  fails too, both are logged, the `src` first. A fragment that's canceled gets no backup.
- An `alt` is decoded, resolved and refused as a `src` in the same tag would be, but only once it's needed.
  It may name the URL that failed. One that's given twice is ignored.
- A removed part is an `<esi:remove>` or an `<esi:comment>`. It closes itself, or runs through the first
  end tag of its own name. Its attributes are ignored, and a tag of any other name in it is dropped unread.
- A removed part can't hold `<` and its own name, followed by white space, `/` or `>`. The push that
  delivers that last byte fails the source, by `nested_tag`.
- All of a removed part counts toward `max_fragment_bytes`. Only its start tag counts toward
  `max_tag_bytes`, or as buffered bytes, and only until that tag has been read.
- `<!--esi` begins a hidden block if white space or `<` follows it. The block ends at the first `-->` in
  the same source that's outside any include or removed part, or else with the source. Just those two
  markers are dropped. Inside a block `<!--esi` is text, and outside one `-->` is.
- None of a fragment is sent until it has ended, since it could still fail. Only the shell streams
  straight through.
- The awaited source can't be paused, so the proxy sets limits on a fragment's size and its number of
  includes, a tag's size, a URL's size and the depth of includes.
- `max_fragment_includes` counts the complete tags in one fragment's own bytes, whether they're requested
  or get their fallbacks at once. It may be 0, and doesn't apply to the shell.
- The push that takes a fragment beyond a limit requests nothing but its backup, and cancels the fragment
  and whatever is still open inside it. If it fails the fragment for several reasons, `failures` gives
  just one.
- The shell has no fallback. If it fails, what came before is still assembled, and the page then ends as
  truncated.
- A tag's name is in lowercase, and its attributes are quoted. It counts wherever it stands, even in an
  HTML comment or a script. Anything else passes through unchanged, including a stray end tag.
- Only an `http` or `https` URL is valid, in any letter case, whether it's the page's, a `src`, an `alt` or a
  location. Hosts are left to the proxy.
- A `src` that isn't UTF-8 is refused, like any other that names no valid URL, so its `alt` is tried.
- An include gets its fallback at once if it has no `src`, has two, or has attributes that can't be read,
  whatever its `alt`. A tag that closes itself has an empty fallback.
- A fallback is sent as it's written, with any markup in it, even an `<esi:remove>`, which isn't a removed
  part there. It can't hold an include, even if it would never be needed.
- A tag is broken if it's never closed, is too long, has an include in its fallback or is a removed part
  with another of its name in it. That fails its source: a fragment gets its own backup or fallback, and the
  shell ends just before the tag.
- A tag that lacks a quote or its `>` runs on into the page. So an include also counts as never closed
  if there's an `<esi:include` among its attributes, or any `<` when it has no `src` that can be read. A
  removed part's start tag does only if its attributes can't be read and have a `<` among them.
- If a source's last bytes could be the start of a tag or a marker, they're text if it finishes there, and
  are dropped if it breaks off. That's from `<` up to a bare name such as `<esi:remove`, or up to
  `<!--esi` outside a hidden block, and `-` or `--` inside one.
- A named reference in a `src` is one of HTML's names, whole, with its `;`. A numeric one is read as in
  HTML, so it needs no `;`. Any other `&` stays as written, and nothing is decoded twice. A character
  that a URL can't hold, such as a space, is percent-encoded.
- `|`, `^`, `{` and `}` stay as written in a path or a query, whatever else the URL holds, and whether it's the
  page's, a `src`, an `alt` or a location. Each is still the same as its escape in a cycle.
- A source's URL is the one that it was requested by, until a redirect is accepted. Its `src`s and `alt`s
  are resolved against that URL, its failure is logged under it, and it alone counts as buffered bytes.
- A redirect's location is resolved against the source's current URL, and spelled as a requested URL is.
  White space around it is ignored, and no character reference in it is decoded.
- A source may be redirected any number of times, even to a URL that it had before. It keeps its id, its
  place, its depth, its backup and its fallback, and nothing is requested.
- A location is circular if it names a document that the source is inside.
- A source's first URL and its current one count toward a cycle. Those in between don't, since a page and
  its fragments may all pass through one, such as `/set-cookie`.
- A location that names no valid URL, one beyond `max_url_bytes` or a circular one fails its source as a
  push can, even if that's the shell. The reason, in the log and in a truncated status, is the first that
  applies of `bad_location`, `location_too_long` and `circular_location`.
- Once a source has delivered a byte, even one that's held or dropped, a redirect of it does nothing and
  fails as too late, whatever its location. An empty chunk delivers none.
- URLs are requested and compared with the scheme and host in lowercase, and without dot segments, a
  default port or a `#` part. They're requested with their escapes as written, but compared with them
  decoded, apart from delimiters such as `%2F`. A cycle through any other spelling, such as a second
  name for the host, is refused when that spelling repeats, or at the depth limit.
- A fragment that's included twice is requested twice.
- Bytes that are pushed to a paused source are accepted, and it may be redirected, finish or fail while
  it's paused.
- A requested include counts as 512 buffered bytes, besides its content, until it has ended and the
  output has reached it, and a backup adds no second 512. While a source is arriving, its URL, its
  fallback and any tag that it's in the middle of count too. So does the `alt` of a `src` that's arriving,
  at its written length.
- In the sample proxy, the shell's connection counts toward the limit, and so does a paused or canceled
  source's, until it's closed. Fetches get their turns in the order of their requests, even if they're paused.
