# Notes

## Open questions about the spec
None.

## Rules that must always hold
1. The page comes out in document order, whichever fragment finishes first and however the bytes are
   cut into chunks.
2. A failed fragment contributes its fallback, and none of its own bytes or those of what it includes.
3. A fragment that would include itself, directly or through others, is never requested again.
4. The source that the output is waiting on is never paused.
5. When the buffers are full, every other source is paused.
6. Nothing waits without need: a fragment is requested as soon as its tag has been read, and bytes are
   sent as soon as all before them have been.
7. The page never waits on a source that can't deliver, and is only complete once the shell has finished
   and all of the page has been sent.
8. A query's parameters reach the origin as the template wrote them. Only a numeric reference, or a
   named one that ends in `;`, is decoded.
9. No fragment has more of its own includes requested than `max_fragment_includes`. One with too many
   gives its fallback and none of its bytes, however it's cut into chunks and whichever source finishes
   first.

## Other rules
- An include tag is ESI's `<esi:include src="…"/>`, and its fallback is what stands between
  `<esi:include src="…">` and `</esi:include>`. No other part of ESI is read, so `alt` and `onerror` have
  no effect.
- None of a fragment is sent until it has ended, since it could still fail. Only the shell streams
  straight through.
- The awaited source can't be paused, so the proxy sets limits on a fragment's size and its number of
  includes, a tag's size, a URL's size and the depth of includes.
- `max_fragment_includes` counts the complete tags in one fragment's own bytes, whether they're requested
  or get their fallbacks at once. It may be 0, and doesn't apply to the shell.
- The push that takes a fragment beyond a limit requests nothing, and cancels the fragment and whatever
  is still open inside it. If it fails the fragment for several reasons, `failures` gives just one.
- The shell has no fallback. If it fails, what came before is still assembled, and the page then ends as
  truncated.
- A tag's name is in lowercase, and its attributes are quoted. It counts wherever it stands, even in an
  HTML comment or a script. Anything else passes through unchanged, including a stray `</esi:include>`.
- An include gets its fallback at once if it has no `src`, has two, has attributes that can't be read,
  or names no valid URL. A tag that closes itself has an empty fallback.
- A fallback is sent as it's written, and can't hold an include, even if it would never be needed.
- A tag is broken if it's never closed, is too long or has an include in its fallback. That fails its
  source: a fragment gets its own fallback, and the shell ends just before the tag.
- A tag that lacks a quote or its `>` runs on into the page. So a tag also counts as never closed if
  there's an `<esi:include` among its attributes, or any `<` when it has no `src` that can be read.
- If a source's last bytes could be the start of a tag, from `<` up to a bare `<esi:include`, they're
  text if it finishes there, and are dropped if it breaks off.
- A named reference in a `src` is one of HTML's names, whole, with its `;`. A numeric one is read as in
  HTML, so it needs no `;`. Any other `&` stays as written, and nothing is decoded twice. A character
  that a URL can't hold, such as a space, is percent-encoded.
- A `src` is resolved against the URL that its document was requested by. The library knows nothing of
  redirects.
- URLs are requested and compared with the scheme and host in lowercase, and without dot segments, a
  default port or a `#` part. They're requested with their escapes as written, but compared with them
  decoded, apart from delimiters such as `%2F`. A cycle through any other spelling, such as a second
  name for the host, is refused when that spelling repeats, or at the depth limit.
- A fragment that's included twice is requested twice.
- Bytes that are pushed to a paused source are accepted, and it may finish or fail while it's paused.
- A requested include counts as 512 buffered bytes, besides its content, until it has ended and the
  output has reached it. While a source is arriving, its URL, its fallback and any tag that it's in the
  middle of count too.
