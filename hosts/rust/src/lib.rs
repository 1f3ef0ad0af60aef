//! A small proxy around the stitcher. It reads each source on a thread of its own.

use std::collections::HashMap;
use std::error::Error;
use std::io::{self, ErrorKind, Read, Write};
use std::panic::{catch_unwind, AssertUnwindSafe};
use std::sync::mpsc::{channel, Receiver, Sender};
use std::sync::Arc;
use std::thread;
use stet_stitcher::{Options, SourceId, Status, Stitcher, Update, SHELL};

pub const CHUNK_BYTES: usize = 16 << 10;

/// Fragments that each include several more can multiply without ever being circular, so a proxy
/// has to limit how many fetches a page may make. The rest get their fallbacks.
pub const MAX_FETCHES: usize = 1000;

/// Where documents come from. It decides which URLs it will fetch, and when a fetch has timed out.
pub trait Origin: Send + Sync {
    fn open(&self, url: &str) -> io::Result<Box<dyn Read>>;
}

/// Writes the assembled page to `client`. If that fails, or the shell does, the page is incomplete.
pub fn serve(
    page_url: &str,
    options: &Options,
    origin: Arc<dyn Origin>,
    client: &mut impl Write,
) -> Result<(), Box<dyn Error>> {
    let mut page = Stitcher::new(page_url, options)?;
    let (events, inbox) = channel();
    let mut fetches = Fetches { origin, events, open: HashMap::new(), started: 0 };
    fetches.start(SHELL, page_url.to_owned());
    fetches.read_next(SHELL);

    loop {
        match page.status()? {
            Status::WaitingOn(_) => {}
            Status::Complete => return Ok(()),
            Status::Truncated(reason) => return Err(format!("truncated: {reason}").into()),
        }

        let (source, event) = inbox.recv()?;
        if !fetches.receive(source, &event) {
            continue;
        }

        let update = match event {
            Event::Chunk(bytes) => page.push(source, &bytes)?,
            Event::Finished => page.finish(source)?,
            Event::Failed => page.abandon(source)?,
        };

        // A slow client holds up this loop, and so every source.
        if !update.output.is_empty() {
            client.write_all(&update.output)?;
            client.flush()?;
        }

        for failure in &update.failures {
            eprintln!("{}: {}", failure.url, failure.reason);
        }

        fetches.apply(&update);
        fetches.read_next(source);
    }
}

enum Event {
    Chunk(Vec<u8>),
    Finished,
    Failed,
}

struct Fetch {
    /// Each permit lets the thread read one chunk. Dropping this ends the thread.
    permits: Sender<()>,
    is_reading: bool,
    is_paused: bool,
}

struct Fetches {
    origin: Arc<dyn Origin>,
    events: Sender<(SourceId, Event)>,
    open: HashMap<SourceId, Fetch>,
    started: usize,
}

impl Fetches {
    fn start(&mut self, source: SourceId, url: String) {
        let (permits, granted) = channel();
        self.open.insert(source, Fetch { permits, is_reading: false, is_paused: false });
        let (origin, events) = (self.origin.clone(), self.events.clone());

        // A send only fails once the page is over, when nobody needs the event.
        let report = move |event| drop(events.send((source, event)));
        if self.started == MAX_FETCHES {
            return report(Event::Failed);
        }

        self.started += 1;
        thread::spawn(move || {
            // A panic has to be reported too, or the page would wait for this source forever.
            let read = AssertUnwindSafe(|| read_source(&*origin, &url, granted, &report));
            if !matches!(catch_unwind(read), Ok(Ok(()))) {
                report(Event::Failed);
            }
        });
    }

    /// Returns false if the source was canceled while the event was on its way.
    fn receive(&mut self, source: SourceId, event: &Event) -> bool {
        let Some(fetch) = self.open.get_mut(&source) else { return false };
        fetch.is_reading = false;
        if !matches!(event, Event::Chunk(_)) {
            self.open.remove(&source);
        }
        true
    }

    fn apply(&mut self, update: &Update) {
        for request in &update.fetch {
            self.start(request.source, request.url.clone());
        }
        for source in &update.cancel {
            self.open.remove(source);
        }
        for (sources, is_paused) in [(&update.pause, true), (&update.resume, false)] {
            for source in sources {
                self.open.get_mut(source).expect("it's open").is_paused = is_paused;
            }
        }
        for source in update.fetch.iter().map(|request| &request.source).chain(&update.resume) {
            self.read_next(*source);
        }
    }

    fn read_next(&mut self, source: SourceId) {
        let Some(fetch) = self.open.get_mut(&source) else { return };
        if !fetch.is_paused && !fetch.is_reading {
            fetch.is_reading = true;
            let _ = fetch.permits.send(()); // If its thread has gone, its failure is on its way.
        }
    }
}

fn read_source(
    origin: &dyn Origin,
    url: &str,
    permits: Receiver<()>,
    report: &impl Fn(Event),
) -> io::Result<()> {
    let mut body = origin.open(url)?;
    for () in permits {
        let mut chunk = vec![0; CHUNK_BYTES];
        let size = loop {
            match body.read(&mut chunk) {
                Err(error) if error.kind() == ErrorKind::Interrupted => {}
                result => break result?,
            }
        };
        if size == 0 {
            report(Event::Finished);
            break;
        }
        chunk.truncate(size);
        report(Event::Chunk(chunk));
    }
    Ok(())
}

#[cfg(doctest)]
#[doc = include_str!("../../../README.md")]
struct ReadmeExample;
