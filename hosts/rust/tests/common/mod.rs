//! Serves pages from a site that's just a function of the path.

#![allow(dead_code)] // Each file of tests uses only some of this.

use proxy::{serve, serve_limited, Origin};
use std::io::{self, Cursor, ErrorKind, Read};
use std::sync::mpsc::channel;
use std::sync::Arc;
use std::thread;
use std::time::Duration;
use stet_stitcher::Options;

pub const SITE: &str = "https://site.example/";

pub type Body = Box<dyn Read>;

pub fn body(text: impl Into<String>) -> Body {
    Box::new(Cursor::new(text.into()))
}

/// Returns a body that runs a function for each read.
pub fn reader(read: impl FnMut(&mut [u8]) -> io::Result<usize> + 'static) -> Body {
    Box::new(Reader(read))
}

struct Reader<F>(F);

impl<F: FnMut(&mut [u8]) -> io::Result<usize>> Read for Reader<F> {
    fn read(&mut self, into: &mut [u8]) -> io::Result<usize> {
        self.0(into)
    }
}

pub fn breaks_off_after(text: &str) -> Body {
    Box::new(body(text).chain(reader(|_| Err(ErrorKind::ConnectionReset.into()))))
}

struct Site<F>(F);

impl<F: Fn(&str) -> Body + Send + Sync> Origin for Site<F> {
    fn open(&self, url: &str) -> io::Result<Body> {
        Ok(self.0(url.strip_prefix(SITE).ok_or(ErrorKind::NotFound)?))
    }
}

/// Returns what was sent, and whether that's the whole page.
pub fn page(site: impl Fn(&str) -> Body + Send + Sync + 'static) -> (String, bool) {
    page_with(None, Options::with_defaults(), site)
}

/// The same, with any options and limit on connections. A page that hangs fails its test.
pub fn page_with(
    limit: Option<usize>,
    options: Options,
    site: impl Fn(&str) -> Body + Send + Sync + 'static,
) -> (String, bool) {
    let (done, outcome) = channel();
    thread::spawn(move || {
        let (origin, mut sent) = (Arc::new(Site(site)), Vec::new());
        let result = match limit {
            Some(limit) => {
                serve_limited(SITE, &options, limit.try_into().unwrap(), origin, &mut sent)
            }
            None => serve(SITE, &options, origin, &mut sent),
        };
        done.send((String::from_utf8(sent).unwrap(), result.is_ok()))
    });
    outcome.recv_timeout(Duration::from_secs(30)).expect("the page ends")
}
