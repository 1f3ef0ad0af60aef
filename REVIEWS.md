# Reviews

## 2027-01-07, of a82773c
**No bug found.** One sentence of README.md promised too much, which is the first item for the owner below.

### What was tried
All of it went through the built crate, or the sample command.
- The redirect ticket's seven cases, which came out as written.
- 20,000 sites built from a known answer, with redirects, backups, removed parts, hidden blocks and failures,
  in random orders and chunks, at five buffer sizes. Each page was right, and the awaited source was never
  paused.
- About 80 odd URLs, each as a `src` and as a location, beside Node's URL parser.
- Every one-byte deletion in seven kinds of tag, and a stray quote, `/` or `>` at every place, with ordinary
  HTML and a second tag after it.
- Hostile tags and URLs of 1 MB, with the tags whole and a byte at a time, and 400,000 includes ending in
  either order. Nothing panicked, and nothing took over 3 s.
- 1.2 million pages made on six threads, and used or dropped on another. Memory stayed under 7 MB.
- The command, with links, a link loop, a folder, an escaped `..`, a missing page and 1,000 includes.

### For the owner to decide
These follow the tickets, NOTES.md or README.md, but could hurt a user. Each was seen, and the worst come
first. The page is `https://shop.example/`.

1. **A typo in a removed part's end tag loses content without warning,** if another such part follows.
   `A<esi:remove>x</esi:remov><p>Price</p><esi:include src="/cart"/><esi:remove>y</esi:remove>Z` gives `AZ`,
   as `Complete`, with no request and nothing logged. So does a lost `>` there, and `<esi:comment>` is the
   same. It's the rule that you asked for, but README.md said that a typo can't quietly swallow text, which
   is only tested for includes. Should a second start tag inside one fail the source, or be logged?
2. **What's meant to be removed can reach the visitor,** with nothing logged about it.
   `A<esi:remove>a<esi:remove>b</esi:remove>secret</esi:remove>Z` gives `Asecret</esi:remove>Z`. An
   `<esi:remove>` in a fallback is sent too, which you've settled.
3. **Every branch of an `<esi:choose>` is fetched and sent,** with nothing logged. So a visitor gets a
   fragment that the template meant for others.
4. **Any scheme is accepted.** `/nav` can be redirected to `file:///etc/passwd`, and its include of `shadow`
   then requests `file:///etc/shadow`. The proxy's own check is the only one.
5. **A mention of a tag truncates the shell.** `A<!-- use <esi:include> here -->Z` gives `A<!-- use `.
6. **One page can take 1 GB with the default limits.** 31 nested fragments of 1,000 includes each did, in a
   folder whose name is 16,000 bytes.
7. **Redirects and cycles,** which are the open questions in NOTES.md.
   - Once the page has moved to `/en/`, an include of `/` is refused as `circular`. So is a fragment's
     redirect to `/`, even if that would have sent it on somewhere else.
   - If the page went through `/b` to `/c`, its include of `/b` is requested. It's only refused when it's
     redirected to `/c`.
8. **Some URLs that a browser takes are refused** as `bad_src`: `https://münchen.example/`, `/a\b`,
   `12:30.html`, and one with a tab or a line break inside. NOTES.md says only that a character that a URL
   can't hold is percent-encoded. As the shell's location, one truncates the page. As the page's own URL,
   `https://shop.example/a\b` fails with "the page's URL isn't an absolute URL".
9. **The sample command** follows a link out of its folder. A page of 1,000 includes gets the fallback for
   one, which is logged as "the fetch failed", and the command exits with 0.

## 2027-01-07, second review, of ebec830
**No bug found.** This one looked where the first didn't. The first review's nine gaps still stand.

### What was tried
All of it went through a release of the crate, built from a clean checkout as README.md says.
- The threaded proxy on 4,000 sites built from a known answer, four pages at a time, with origins that stall,
  break off or panic, and again with a client that has gone. Each page was right, and no thread was left.
- 77,000 random calls under tiny limits, checking what's only tested: which sources are canceled, which URL a
  failure is logged under, and who is paused between half full and full.
- Each option at 0, 2^56 and `usize::MAX`, which is refused with an error, and ids that were never given out.
- Each printable ASCII character in a path, a query and a `#` part, alone and beside one that needs escaping.
  Odd URLs for the page itself.
- Hidden blocks around comments, scripts, fallbacks and removed parts, whole and a byte at a time.
- An update of 2 GiB, a chunk of over 4 GiB, 200,000 live pages, 2,000 threads, and 2 million includes one after
  another on one page, which stayed at 2 MB.
- Times, with one thing changed: the size of a fallback, a held tag, the page's URL, the buffers or the depth.
  Only depth grew faster than its input. With `max_depth` raised, 20,000 levels took 6 s.
- The command, with a binary file included twice, its own output, and few file descriptors.

### For the owner to decide
Each was seen, and the worst come first. The page is `https://shop.example/`, unless it says otherwise.

1. **A proxy that limits its connections can hang.** Paused sources keep theirs, so the awaited one isn't
   paused, but may never get one. The sample proxy was given an origin with a pool of 8, and a shell with a
   `nav` that includes a `menu`, and then 30 fragments of 100 KB. It hung in 5 runs of 5, and in none with a pool
   of 64 or with buffers that never filled. README.md doesn't warn of it. Should it tell the proxy to let the
   source in `WaitingOn` go beyond its limit?
2. **A hidden block can take an ordinary comment's `-->`,** so that a browser hides what follows. Both of these
   follow NOTES.md, and end `Complete` with nothing logged. README.md warns of neither.
   - `<!--esi <!-- cart --><esi:include src="/a"/> -->` gives ` <!-- cart A -->`, with the fragment commented out.
   - With a mistyped end, `<!--esi <esi:include src="/a"/> -><!-- main --><p>Price</p>` gives
     ` A -><!-- main <p>Price</p>`, whose comment is never closed.
3. **Memory peaks at twice what's held,** in the call that sends it. README.md gives 2 GiB for 32 levels of the
   largest fragments. That much was counted, but the process peaked at 4 GiB, and all of it came in one `output`.
   Four levels held 256 MiB, and peaked at 516 MiB.
4. **Whether `|`, `^`, `{` and `}` are escaped depends on the rest of the URL.** `/p?f=a|b` is requested as it's
   written. But `/Zürich?f=a|b` has its query requested as `f=a%7Cb`, and so does `/p?f=a|b#é`, whose `#` part is
   dropped. Rule 8 supports the one, and the rule on characters that a URL can't hold supports the other. It only
   matters to an origin that signs or caches by the exact bytes.
5. **A page URL with a port and no scheme is accepted.** `localhost:8080/shop` isn't a `BadPageUrl`, since
   `localhost` is read as its scheme. Its include of `/nav` then requests `localhost:/nav`.
6. **A password in a URL reaches the log.** On `https://u:pw@shop.example/`, a failed `/a` is in `failures` as
   `https://u:pw@shop.example/a`.
7. **Dropping markup can join what's left into new markup.** `<scr<esi:comment/>ipt>` gives `<script>`, which a
   filter at the origin wouldn't have seen. A fragment that ends with `<esi:inc`, before the shell's
   `lude src="/secret"/>`, sends a whole include on to any ESI cache downstream.
