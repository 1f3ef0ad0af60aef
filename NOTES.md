# Notes

## Rules that must always hold
1. **Order.** The page comes out in document order, whichever fragment finishes first and however the bytes
   are cut into chunks.
2. **Failure.** An include gives exactly one of its `src`'s fragment, its `alt`'s fragment and its fallback:
   the first that doesn't fail. A failed fragment contributes none of its own bytes, or those of what it
   includes. An `alt` is requested at most once, and only after its `src` has failed or been refused.
3. **Cycles.** A fragment that would include itself, directly or through others, is never requested again.
4. **Pausing.** The source that the output is waiting on is never paused. When the buffers are full, every
   other source is.
5. **No needless waits.** A fragment is requested as soon as its tag has been read, and bytes are sent as
   soon as all before them have been.
6. **Completion.** The page never waits on a source that can't deliver, and is only complete once the shell
   has finished and all of the page has been sent.
7. **Queries.** A query's parameters reach the origin as the template wrote them. Only a numeric reference,
   or a named one that ends in `;`, is decoded.
8. **Includes.** No fragment has more of its own includes requested than `max_fragment_includes`. One with
   too many fails, however it's cut into chunks and whichever source finishes first. A tag counts once, even
   if both its URLs are requested.
9. **Removed parts.** No byte of a removed part is sent, and nothing in it is requested. One that holds the
   start of another of its name fails its source. That's so however the source is cut into chunks, and
   wherever it ends.
10. **Redirects.** A source's includes are resolved against the last location that was accepted for it.
11. **Schemes.** Only `http` and `https` URLs are ever requested.
12. **Connections.** If its origins answer, a page completes under any limit on the sample proxy's
    connections.

## Other rules
These are the ones that neither SPEC.md nor README.md gives.

### Markup
- A tag's name is in lowercase, and its attributes are quoted. Anything else passes through unchanged,
  including a stray end tag.
- An include gets its fallback at once if it has no `src`, has two, or has attributes that can't be read,
  whatever its `alt`. An `alt` that's given twice is ignored. A tag that closes itself has an empty fallback.
- A removed part closes itself, or runs through the first end tag of its own name. Its attributes are
  ignored, and a tag of any other name in it is dropped unread. Another of its own name starts with `<`, the
  name, and then white space, `/` or `>`, and it's the push of that last byte that fails the source.
- `<!--esi` begins a hidden block if white space or `<` follows it. The block ends at the first `-->` in the
  same source that's outside any include or removed part, or else with the source. Inside a block `<!--esi`
  is text, and outside one `-->` is.
- A tag that's never closed fails its source, and a shell ends just before any tag that fails it. Since a
  tag that lacks a quote or its `>` runs on into the page, an include also counts as never closed if there's
  an `<esi:include` among its attributes, or any `<` when it has no `src` that can be read. A removed part's
  start tag does only if its attributes can't be read and have a `<` among them.
- If a source's last bytes could be the start of a tag or a marker, they're text if it finishes there, and
  are dropped if it breaks off. That's from `<` up to a bare name such as `<esi:remove`, or up to `<!--esi`
  outside a hidden block, and `-` or `--` inside one.

### URLs
- A named reference in a `src` is one of HTML's names, whole, with its `;`. A numeric one is read as in HTML,
  so it needs no `;`. Any other `&` stays as written, and nothing is decoded twice. A `src` that isn't UTF-8
  names no valid URL.
- An `alt` is decoded, resolved and refused as a `src` in the same tag would be, but only once it's needed.
  It may name the URL that failed.
- A redirect's location is resolved against the source's current URL. White space around it is ignored, and
  no character reference in it is decoded.
- The page's URL, a `src`, an `alt` and a location are all spelled in one way. The scheme and the host may be
  written in any letter case, and are put in lowercase. Dot segments, a default port and a `#` part are
  dropped, and escapes stay as they're written.
- To find a cycle, URLs are compared with their escapes decoded, apart from delimiters such as `%2F`. A cycle
  through any other spelling, such as a second name for the host, is refused when that spelling repeats, or
  at the depth limit.
- A fragment that's included twice is requested twice.

### Failures and redirects
- If a backup fails too, both are logged, the `src` first. A fragment that's canceled gets no backup.
- The push that takes a fragment beyond a limit requests nothing but its backup, and cancels the fragment and
  whatever is still open inside it. If it fails the fragment for several reasons, `failures` gives just one.
- All of a removed part counts toward `max_fragment_bytes`. A tag only counts toward `max_fragment_includes`
  once it's complete, and that limit may be 0.
- A source may be redirected any number of times, even to a URL that it had before. It keeps its id, its
  place, its depth, its backup and its fallback, and nothing is requested. A failure is logged under its
  current URL.
- A location that's refused, even the shell's, gets the first reason that applies of `bad_location`,
  `location_too_long` and `circular_location`, in the log and in a truncated status.
- A byte that's held or dropped makes a redirect too late as any other does, whatever its location. An empty
  chunk doesn't.

### Buffered bytes
- Text counts until it's sent. A requested include counts as 512 bytes, besides its content, until it has
  ended and the output has reached it, and a backup adds no second 512.
- While a source is arriving, its current URL, its fallback and any tag that it's in the middle of count too.
  So does the `alt` of a `src` that's arriving, at its written length. Of a removed part, only the start tag
  counts, and only until that has been read.
- A paused source may still be pushed to, be redirected, finish or fail.

### The sample proxy
- The shell's connection counts toward the limit, and so does a paused or canceled source's, until it's
  closed. Fetches get their turns in the order of their requests, even if they're paused.
- Only one connection ever goes beyond the limit. So if the awaited source has that one and is canceled, the
  next awaited source opens once the canceled body has been dropped.
