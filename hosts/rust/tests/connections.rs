//! Serves pages from an origin that only has the connections that the page's limit allows.

mod common;

use common::{body, breaks_off_after, page_with, Body};
use std::collections::HashMap;
use std::io::{self, Read};
use std::sync::{Arc, Barrier, Condvar, Mutex};
use std::thread::sleep;
use std::time::Duration;
use stet_stitcher::Options;

#[derive(Clone, Default)]
struct Usage {
    open: usize,
    waiting: usize,
    /// The most connections that were ever open or waited for at once.
    peak: usize,
    /// The paths that were opened, in order.
    opened: Vec<String>,
}

/// Beyond `size` connections, it makes further fetches wait.
#[derive(Default)]
struct Pool {
    size: usize,
    usage: Mutex<Usage>,
    freed: Condvar,
}

impl Pool {
    fn connect(self: &Arc<Pool>, path: &str, site: impl Fn(&str) -> Body) -> Body {
        let mut usage = self.usage.lock().unwrap();
        usage.waiting += 1;
        usage.peak = usage.peak.max(usage.open + usage.waiting);
        usage = self.freed.wait_while(usage, |usage| usage.open == self.size).unwrap();
        usage.waiting -= 1;
        usage.open += 1;
        usage.opened.push(path.into());
        drop(usage);
        Box::new(Connection { body: site(path), pool: self.clone() })
    }
}

struct Connection {
    body: Body,
    pool: Arc<Pool>,
}

impl Read for Connection {
    fn read(&mut self, into: &mut [u8]) -> io::Result<usize> {
        self.body.read(into)
    }
}

impl Drop for Connection {
    fn drop(&mut self) {
        sleep(Duration::from_micros(200)); // It's still open while it's being closed.
        self.pool.usage.lock().unwrap().open -= 1;
        self.pool.freed.notify_all();
    }
}

fn tag(path: &str) -> String {
    format!("<esi:include src='/{path}'/>")
}

/// Checks that the page completes, with at most one connection beyond the limit.
fn pooled_page(
    limit: usize,
    options: Options,
    site: impl Fn(&str) -> Body + Send + Sync + 'static,
) -> (String, Usage) {
    let pool = Arc::new(Pool { size: limit + 1, ..Pool::default() });
    let origin = pool.clone();
    let (sent, is_whole) = page_with(Some(limit), options, move |path| origin.connect(path, &site));
    assert!(is_whole);

    let usage = pool.usage.lock().unwrap().clone();
    assert!(usage.peak <= limit + 1, "{} connections with a limit of {limit}", usage.peak);
    (sent, usage)
}

#[test]
fn a_slow_fragment_gets_its_include_though_paused_ones_hold_the_connections() {
    for limit in [8, 1].repeat(5) {
        let (sent, _) = pooled_page(limit, Options::with_defaults(), |path| match path {
            "" => body((0..30).fold(tag("nav"), |shell, n| shell + &tag(&format!("f{n}")))),
            "nav" => {
                sleep(Duration::from_millis(100));
                body(tag("menu"))
            }
            "menu" => body("M"),
            _ => body("x".repeat(100_000)),
        });
        assert!(sent == format!("M{}", "x".repeat(3_000_000)));
    }
}

#[test]
fn fetches_take_their_turns_in_order_while_the_awaited_one_is_slow() {
    // The first fragment only answers once the last has had its turn at the other connection.
    let last_is_open = Barrier::new(2);
    let (sent, usage) = pooled_page(2, Options::with_defaults(), move |path| {
        if path == "a" || path == "e" {
            last_is_open.wait();
        }
        body(if path.is_empty() {
            ["a", "b", "c", "d", "e"].map(tag).concat()
        } else {
            path.into()
        })
    });
    assert_eq!((sent.as_str(), usage.peak), ("abcde", 2));
    assert_eq!(usage.opened.concat().replace('a', ""), "bcde");
}

#[test]
fn the_awaited_source_leaves_the_line_to_go_beyond_the_limit() {
    // The shell is paused, so it keeps the only connection while each of these gets its turn.
    let options = Options { buffer_bytes: 0, ..Options::with_defaults() };
    let (sent, usage) = pooled_page(1, options, |path| match path {
        "" => body(tag("a") + &tag("z")),
        "a" => body(tag("b") + &tag("c")),
        _ => body(path),
    });
    assert_eq!((sent.as_str(), usage.peak), ("bcz", 2));
    assert_eq!(usage.opened, ["", "a", "b", "c", "z"]);
}

#[test]
fn a_fetch_that_is_canceled_in_line_is_never_opened() {
    for breaks_off in [true, false] {
        let (sent, usage) = pooled_page(1, Options::with_defaults(), move |path| match path {
            "" => body("<esi:include src='/a'>no</esi:include>".to_owned() + &tag("z")),
            "a" => {
                let end = if breaks_off {
                    breaks_off_after("")
                } else {
                    body("<esi:remove><esi:remove>")
                };
                Box::new(body(tag("b") + &tag("c")).chain(end))
            }
            _ => body(path),
        });
        assert_eq!(sent, "noz");
        assert_eq!(usage.opened, ["", "a", "z"]);
    }
}

struct Rng(u64);

impl Rng {
    fn below(&mut self, end: usize) -> usize {
        self.0 = self.0.wrapping_mul(6364136223846793005).wrapping_add(1442695040888963407);
        (self.0 >> 33) as usize % end
    }
}

struct Document {
    delay: Duration,
    chunks: Vec<String>,
    breaks_off: bool,
}

impl Document {
    fn answer(&self) -> Body {
        sleep(self.delay);
        let end = if self.breaks_off { breaks_off_after("") } else { body("") };
        self.chunks.iter().rfold(end, |rest, chunk| Box::new(body(chunk).chain(rest)))
    }
}

/// Adds a document and all that it includes. Returns what it gives the page, unless it fails.
fn add_document(site: &mut HashMap<String, Document>, path: &str, rng: &mut Rng) -> Option<String> {
    let (mut chunks, mut sent) = (Vec::new(), String::new());
    for at in 0..rng.below(7 - path.len()) {
        let text = format!("{path}.{at}{}", "_".repeat(rng.below(1000)));
        let (src, alt) = (format!("{path}s{at}"), format!("{path}a{at}"));
        let (first, backup) = (add_document(site, &src, rng), add_document(site, &alt, rng));
        chunks.push(format!("{text}<esi:include src='/{src}' alt='/{alt}'>no</esi:include>"));
        sent += &(text + &first.or(backup).unwrap_or("no".into()));
    }

    // A broken tag has the fragment canceled while its connection is still open.
    let luck = if path.is_empty() { None } else { Some(rng.below(6)) };
    let (breaks_off, has_broken_tag) = (luck == Some(0), luck == Some(1));
    if has_broken_tag {
        chunks.push("<esi:remove><esi:remove>".into());
    }

    let delay = Duration::from_micros([0, 0, 300, 2000][rng.below(4)]);
    site.insert(path.into(), Document { delay, chunks, breaks_off });
    (!breaks_off && !has_broken_tag).then_some(sent)
}

#[test]
fn any_page_completes_under_any_limit() {
    for seed in 0..200 {
        let (mut rng, mut site) = (Rng(seed), HashMap::new());
        let expected = add_document(&mut site, "", &mut rng).unwrap();
        let limit = [1, 1, 2, 3, 8][rng.below(5)];
        let buffer_bytes = [0, 3000, 1 << 20][rng.below(3)];
        let options = Options { buffer_bytes, ..Options::with_defaults() };
        let (sent, _) = pooled_page(limit, options, move |path| site[path].answer());
        assert!(sent == expected, "seed {seed}");
    }
}
