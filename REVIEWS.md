# Reviews

## 2027-01-07, of a82773c
**No bug found.** One sentence of README.md promised too much, which is the first item for the owner below.

### What was tried
All of it went through the built crate, or the sample command.
- The redirect ticket's seven cases, which came out as written.
- 20,000 sites built from a known answer, with redirects, backups, removed parts, hidden blocks and failures,
  in random orders and chunks, at five buffer sizes. Each page was right, and the awaited source was never
  paused.
- About 80 odd URLs, each as a `src` and as a location, beside Node's URL parser.
- Every one-byte deletion in seven kinds of tag, and a stray quote, `/` or `>` at every place, with ordinary
  HTML and a second tag after it.
- Hostile tags and URLs of 1 MB, with the tags whole and a byte at a time, and 400,000 includes ending in
  either order. Nothing panicked, and nothing took over 3 s.
- 1.2 million pages made on six threads, and used or dropped on another. Memory stayed under 7 MB.
- The command, with links, a link loop, a folder, an escaped `..`, a missing page and 1,000 includes.

### For the owner to decide
These follow the tickets, NOTES.md or README.md, but could hurt a user. Each was seen, and the worst come
first. The page is `https://shop.example/`.

1. **A typo in a removed part's end tag loses content without warning,** if another such part follows.
   `A<esi:remove>x</esi:remov><p>Price</p><esi:include src="/cart"/><esi:remove>y</esi:remove>Z` gives `AZ`,
   as `Complete`, with no request and nothing logged. So does a lost `>` there, and `<esi:comment>` is the
   same. It's the rule that you asked for, but README.md said that a typo can't quietly swallow text, which
   is only tested for includes. Should a second start tag inside one fail the source, or be logged?
2. **What's meant to be removed can reach the visitor,** with nothing logged about it.
   `A<esi:remove>a<esi:remove>b</esi:remove>secret</esi:remove>Z` gives `Asecret</esi:remove>Z`. An
   `<esi:remove>` in a fallback is sent too, which you've settled.
3. **Every branch of an `<esi:choose>` is fetched and sent,** with nothing logged. So a visitor gets a
   fragment that the template meant for others.
4. **Any scheme is accepted.** `/nav` can be redirected to `file:///etc/passwd`, and its include of `shadow`
   then requests `file:///etc/shadow`. The proxy's own check is the only one.
5. **A mention of a tag truncates the shell.** `A<!-- use <esi:include> here -->Z` gives `A<!-- use `.
6. **One page can take 1 GB with the default limits.** 31 nested fragments of 1,000 includes each did, in a
   folder whose name is 16,000 bytes.
7. **Redirects and cycles,** which are the open questions in NOTES.md.
   - Once the page has moved to `/en/`, an include of `/` is refused as `circular`. So is a fragment's
     redirect to `/`, even if that would have sent it on somewhere else.
   - If the page went through `/b` to `/c`, its include of `/b` is requested. It's only refused when it's
     redirected to `/c`.
8. **Some URLs that a browser takes are refused** as `bad_src`: `https://münchen.example/`, `/a\b`,
   `12:30.html`, and one with a tab or a line break inside. NOTES.md says only that a character that a URL
   can't hold is percent-encoded. As the shell's location, one truncates the page. As the page's own URL,
   `https://shop.example/a\b` fails with "the page's URL isn't an absolute URL".
9. **The sample command** follows a link out of its folder. A page of 1,000 includes gets the fallback for
   one, which is logged as "the fetch failed", and the command exits with 0.
