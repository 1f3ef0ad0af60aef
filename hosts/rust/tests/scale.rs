//! Runs the largest inputs that the default limits allow, and some hostile ones. Work that grew
//! faster than its input would make these hang. Pass --nocapture to see the speeds.

use std::time::Instant;
use stet_stitcher::{Options, Reason, SourceId, Status, Stitcher, Update, SHELL};

const CHUNK_BYTES: usize = 16 << 10;
const HTML: &str = "<li class=\"item\"><a href=\"/p/1\"><em>An item</em> on the list</a></li>\n";

/// A page, with a count of all that its calls have requested and sent.
struct Run {
    page: Stitcher,
    requested: Vec<SourceId>,
    pushed: usize,
    sent: usize,
    start: Instant,
}

impl Run {
    fn new() -> Run {
        Run::with_options(&Options::with_defaults())
    }

    fn with_options(options: &Options) -> Run {
        let page = Stitcher::new("https://site.example/", options).unwrap();
        Run { page, requested: Vec::new(), pushed: 0, sent: 0, start: Instant::now() }
    }

    fn record(&mut self, update: Update) -> Update {
        self.requested.extend(update.fetch.iter().map(|request| request.source));
        self.sent += update.output.len();
        update
    }

    fn push(&mut self, source: SourceId, chunk: impl AsRef<[u8]>) -> Update {
        self.pushed += chunk.as_ref().len();
        let update = self.page.push(source, chunk.as_ref()).unwrap();
        self.record(update)
    }

    fn finish(&mut self, source: SourceId) -> Update {
        let update = self.page.finish(source).unwrap();
        self.record(update)
    }

    fn abandon(&mut self, source: SourceId) -> Update {
        let update = self.page.abandon(source).unwrap();
        self.record(update)
    }

    fn redirect(&mut self, source: SourceId, location: &str) -> Update {
        let update = self.page.redirect(source, location).unwrap();
        self.record(update)
    }

    fn push_in_chunks(&mut self, source: SourceId, bytes: &str, chunk_size: usize) {
        for chunk in bytes.as_bytes().chunks(chunk_size) {
            self.push(source, chunk);
        }
    }

    fn deliver(&mut self, source: SourceId, bytes: &str) {
        self.push_in_chunks(source, bytes, CHUNK_BYTES);
        self.finish(source);
    }

    fn buffered_bytes(&self) -> i64 {
        self.page.buffered_bytes().unwrap()
    }

    fn expect_complete(self, name: &str, size: usize) {
        println!("{name}: {} bytes in {:?}", self.pushed, self.start.elapsed());
        assert_eq!(self.page.status().unwrap(), Status::Complete);
        assert_eq!((self.sent, self.buffered_bytes()), (size, 0));
    }
}

fn repeat_to(pattern: &str, size: usize) -> String {
    let mut text = pattern.repeat(size.div_ceil(pattern.len()));
    text.truncate(size);
    text
}

#[test]
fn a_long_shell_streams_without_being_held() {
    for (pattern, megabytes) in
        [(HTML, 1024), ("<", 32), ("<esi:includ", 32), ("<esi:includex", 32)]
    {
        let megabyte = repeat_to(pattern, 1 << 20);
        let mut run = Run::new();
        for _ in 0..megabytes {
            run.push_in_chunks(SHELL, &megabyte, CHUNK_BYTES);
            assert!(run.buffered_bytes() < 100);
        }
        run.finish(SHELL);
        run.expect_complete(&format!("shell of {pattern:.13}"), megabytes << 20);
    }
}

#[test]
fn long_or_countless_removed_parts_and_hidden_blocks_are_not_held() {
    let commented = format!("<!-- a well-made design -->{HTML}");
    for (start, pattern, end, kept) in [
        ("", commented.as_str(), "", commented.len()),
        ("<!--esi", HTML, "-->", HTML.len()),
        ("<!--esi<esi:comment/>", "-", "-->", 1),
        ("<esi:remove>", HTML, "</esi:remove>", 0),
        ("<esi:remove>", "</esi:remov", "</esi:remove>", 0),
        ("<esi:remove>", "<esi:remove", "</esi:remove>", 0),
        ("<esi:remove></esi:remove", " ", ">", 0),
        ("", "<!--esi -->", "", 1),
        ("", "<esi:comment text='a'/>", "", 0),
    ] {
        let count = (1 << 20) / pattern.len();
        let megabyte = pattern.repeat(count);
        let mut run = Run::new();
        run.push_in_chunks(SHELL, start, CHUNK_BYTES);
        for chunk_size in [CHUNK_BYTES, megabyte.len()].repeat(32) {
            run.push_in_chunks(SHELL, &megabyte, chunk_size);
            assert!(run.buffered_bytes() < 100);
        }
        run.deliver(SHELL, end);
        run.expect_complete(&format!("shell of {start}{pattern:.13}"), 64 * count * kept);
    }
}

#[test]
fn the_largest_fragment_is_sent_and_one_byte_more_is_not() {
    let largest = repeat_to(HTML, Options::with_defaults().max_fragment_bytes);
    let mut run = Run::new();
    run.deliver(SHELL, "<esi:include src='a'/><esi:include src='b'/>");
    run.deliver(run.requested[0], &largest);
    run.push_in_chunks(run.requested[1], &largest, CHUNK_BYTES);
    assert_eq!(run.push(run.requested[1], "!").failures[0].reason, Reason::TooLarge);
    run.expect_complete("largest fragments", largest.len());
}

#[test]
fn the_longest_tag_is_read_a_byte_at_a_time() {
    let (start, end) = ("<esi:include src='a'>", "</esi:include>");
    let size = Options::with_defaults().max_tag_bytes - start.len() - end.len();
    let fallback = repeat_to(" ", size / 2) + &repeat_to(">", size - size / 2);
    let mut run = Run::new();
    run.push_in_chunks(SHELL, &format!("{start}{fallback}{end}"), 1);
    run.finish(SHELL);
    run.abandon(run.requested[0]);
    run.expect_complete("longest tag", size);
}

#[test]
fn many_fragments_finish_in_either_order() {
    const COUNT: usize = 200_000;
    let options = Options { max_fragment_includes: COUNT, ..Options::with_defaults() };
    for last_first in [false, true] {
        let mut run = Run::with_options(&options);
        run.deliver(SHELL, "<esi:include src='list'/>");
        run.deliver(run.requested[0], &"<esi:include src='item'/>".repeat(COUNT));
        let mut items = run.requested.split_off(1);
        if last_first {
            items.reverse();
        }
        for item in items {
            run.deliver(item, HTML);
        }
        run.expect_complete("many fragments", COUNT * HTML.len());
    }
}

#[test]
fn many_fragments_give_way_to_their_backups() {
    const COUNT: usize = 200_000;
    let mut run = Run::new();
    run.deliver(SHELL, &"<esi:include src='a' alt='b'/>".repeat(COUNT));
    for source in run.requested.split_off(0).into_iter().rev() {
        let backup = run.abandon(source).fetch[0].source;
        run.deliver(backup, HTML);
    }
    run.expect_complete("many backups", COUNT * HTML.len());
}

#[test]
fn the_longest_alt_and_comment_are_read() {
    let size = Options::with_defaults().max_tag_bytes;
    let mut run = Run::new();
    for start in ["<esi:comment text='", "<esi:include src='a' alt='"] {
        let value = repeat_to("<", size - start.len() - "'/>".len());
        run.push_in_chunks(SHELL, &format!("{start}{value}'/>"), CHUNK_BYTES);
    }
    run.finish(SHELL);
    assert_eq!(run.abandon(run.requested[0]).failures[1].reason, Reason::UrlTooLong);
    run.expect_complete("longest alt and comment", 0);
}

#[test]
fn a_fragment_of_nothing_but_tags_gets_its_fallback() {
    let options = Options::with_defaults();
    let tags = repeat_to("<esi:include src=\"a\"/>", options.max_fragment_bytes);
    for folder_size in [1, 16_000] {
        for chunk_size in [1, CHUNK_BYTES, tags.len()] {
            let mut run = Run::new();
            let folder = "f".repeat(folder_size);
            run.deliver(SHELL, &format!("<esi:include src='{folder}/'>no</esi:include>"));
            let fragment = run.requested.pop().unwrap();
            let mut chunks = tags.as_bytes().chunks(chunk_size);
            let last = loop {
                let update = run.push(fragment, chunks.next().unwrap());
                assert!(run.requested.len() <= options.max_fragment_includes);
                if update.cancel.contains(&fragment) {
                    break update;
                }
            };
            assert_eq!(last.failures[0].reason, Reason::TooManyIncludes);
            assert_eq!((last.output, last.cancel.len()), (b"no".to_vec(), run.requested.len() + 1));
            run.expect_complete("nothing but tags", "no".len());
        }
    }
}

#[test]
fn the_deepest_chain_is_assembled() {
    let max_depth = Options::with_defaults().max_depth;
    let mut run = Run::new();
    run.deliver(SHELL, "<esi:include src='a/'/>");
    for depth in 0..max_depth {
        run.deliver(run.requested[depth], "(<esi:include src='a/'/>)");
    }
    run.expect_complete("deepest chain", 2 * max_depth);
}

#[test]
fn the_deepest_fragment_is_redirected_again_and_again() {
    let options = Options::with_defaults();
    let mut run = Run::new();
    run.deliver(SHELL, "<esi:include src='a/'/>");
    for depth in 1..options.max_depth {
        run.deliver(run.requested[depth - 1], "<esi:include src='a/'>no</esi:include>");
    }

    let deepest = run.requested[options.max_depth - 1];
    let longest = options.max_url_bytes - "https://site.example/".len();
    for (count, size) in [(200_000, 6), (1000, longest)] {
        for hop in 0..count {
            let update = run.redirect(deepest, &format!("/{hop:0size$}"));
            assert!(update.failures.is_empty());
        }
    }

    let update = run.redirect(deepest, &"é/".repeat(1 << 20));
    assert_eq!(
        (update.failures[0].reason, update.cancel),
        (Reason::LocationTooLong, vec![deepest])
    );
    run.expect_complete("many redirects", "no".len());
}

#[test]
fn many_fragments_are_redirected() {
    const COUNT: usize = 200_000;
    let mut run = Run::new();
    run.deliver(SHELL, &"<esi:include src='a'/>".repeat(COUNT));
    for source in run.requested.split_off(0).into_iter().rev() {
        run.redirect(source, "b");
        run.deliver(source, HTML);
    }
    run.expect_complete("many redirected fragments", COUNT * HTML.len());
}

#[test]
fn the_longest_urls_keep_their_bars() {
    let options = Options::with_defaults();
    let mut run = Run::new();
    let bars = "|".repeat(options.max_url_bytes - "https://site.example/%C3%A9".len());
    for _ in 0..1000 {
        let update = run.push(SHELL, format!("<esi:include src='é{bars}'/>"));
        assert!(update.fetch[0].url == format!("https://site.example/%C3%A9{bars}"));
        run.finish(update.fetch[0].source);
    }

    let tag = format!("<esi:include src='{}'/>", "|é".repeat(options.max_tag_bytes / 3 - 10));
    assert_eq!(run.push(SHELL, tag).failures[0].reason, Reason::UrlTooLong);
    run.finish(SHELL);
    run.expect_complete("longest URLs", 0);
}

#[test]
fn a_nested_part_is_found_at_the_end_of_the_largest_fragment() {
    let start_tag = "<esi:remove>";
    let size = Options::with_defaults().max_fragment_bytes - 2 * start_tag.len();
    let mut run = Run::new();
    run.deliver(SHELL, "<esi:include src='a'>no</esi:include>");
    run.push_in_chunks(
        run.requested[0],
        &format!("{start_tag}{}", repeat_to(HTML, size)),
        CHUNK_BYTES,
    );
    let update = run.push(run.requested[0], start_tag);
    assert_eq!((update.failures[0].reason, update.output), (Reason::NestedTag, b"no".to_vec()));
    run.expect_complete("nested part", "no".len());
}
