//! A small proxy around the stitcher. It reads each source on a thread of its own.

use std::collections::{HashMap, HashSet, VecDeque};
use std::error::Error;
use std::io::{self, ErrorKind, Read, Write};
use std::num::NonZeroUsize;
use std::panic::{catch_unwind, AssertUnwindSafe};
use std::sync::mpsc::{channel, Receiver, Sender};
use std::sync::Arc;
use std::thread;
use stet_stitcher::{Options, Request, SourceId, Status, Stitcher, Update, SHELL};

pub const CHUNK_BYTES: usize = 16 << 10;

/// Fragments that each include several more can multiply without ever being circular, so a proxy
/// has to limit how many fetches a page may make. The rest get their fallbacks.
pub const MAX_FETCHES: usize = 1000;

/// Where documents come from. It decides which URLs it will fetch, and when a fetch has timed out.
/// A connection is open from the call of `open` until that fails, or its body has been dropped.
pub trait Origin: Send + Sync {
    fn open(&self, url: &str) -> io::Result<Box<dyn Read>>;
}

/// Writes the assembled page to `client`. If that fails, or the shell does, the page is incomplete.
pub fn serve(
    page_url: &str,
    options: &Options,
    origin: Arc<dyn Origin>,
    client: &mut impl Write,
) -> Result<(), Box<dyn Error>> {
    serve_limited(page_url, options, NonZeroUsize::MAX, origin, client)
}

/// The same, but a fetch waits its turn while the page has `max_connections` open. The source that
/// the output is waiting on may take one more, so the origin has to allow that many.
pub fn serve_limited(
    page_url: &str,
    options: &Options,
    max_connections: NonZeroUsize,
    origin: Arc<dyn Origin>,
    client: &mut impl Write,
) -> Result<(), Box<dyn Error>> {
    let mut page = Stitcher::new(page_url, options)?;
    let (events, inbox) = channel();
    let mut fetches = Fetches {
        origin,
        events,
        open: HashMap::new(),
        requested: 0,
        line: VecDeque::new(),
        connected: HashSet::new(),
        max_connections: max_connections.get(),
    };
    fetches.request(Request { source: SHELL, url: page_url.to_owned() });

    loop {
        match page.status()? {
            Status::WaitingOn(awaited) => fetches.give_turns(awaited),
            Status::Complete => return Ok(()),
            Status::Truncated(reason) => return Err(format!("truncated: {reason}").into()),
        }

        let (source, event) = inbox.recv()?;
        if !fetches.receive(source, &event) {
            continue;
        }

        let update = match event {
            Event::Chunk(bytes) => page.push(source, &bytes)?,
            Event::Finished => page.finish(source)?,
            Event::Failed => page.abandon(source)?,
        };

        // A slow client holds up this loop, and so every source.
        if !update.output.is_empty() {
            client.write_all(&update.output)?;
            client.flush()?;
        }

        for failure in &update.failures {
            eprintln!("{}: {}", failure.url, failure.reason);
        }

        fetches.apply(&update);
        fetches.read_next(source);
    }
}

/// A source reports `Finished` or `Failed` last, once its connection is closed.
enum Event {
    Chunk(Vec<u8>),
    Finished,
    Failed,
}

#[derive(Default)]
struct Fetch {
    /// Each permit lets the thread read one chunk. Dropping this ends the thread. It's `None` until
    /// the fetch has had its turn.
    permits: Option<Sender<()>>,
    is_reading: bool,
    is_paused: bool,
}

struct Fetches {
    origin: Arc<dyn Origin>,
    events: Sender<(SourceId, Event)>,
    open: HashMap<SourceId, Fetch>,
    requested: usize,
    /// The fetches that are waiting for a connection, oldest first.
    line: VecDeque<Request>,
    /// The sources that have a connection. One that's canceled keeps it until its thread reports.
    connected: HashSet<SourceId>,
    max_connections: usize,
}

impl Fetches {
    fn request(&mut self, request: Request) {
        self.open.insert(request.source, Fetch::default());
        if self.requested == MAX_FETCHES {
            return self.reporter(request.source)(Event::Failed);
        }

        self.requested += 1;
        self.line.push_back(request);
    }

    fn give_turns(&mut self, awaited: SourceId) {
        // Paused sources keep their connections until the awaited one has ended, so it can't wait
        // for those. The extra one is free, unless the last awaited source is just closing it.
        if self.connected.len() <= self.max_connections {
            let place = self.line.iter().position(|request| request.source == awaited);
            if let Some(request) = place.and_then(|place| self.line.remove(place)) {
                self.connect(request);
            }
        }

        while self.connected.len() < self.max_connections {
            let Some(request) = self.line.pop_front() else { break };
            self.connect(request);
        }
    }

    fn connect(&mut self, Request { source, url }: Request) {
        let (permits, granted) = channel();
        self.open.get_mut(&source).expect("it's open").permits = Some(permits);
        self.connected.insert(source);
        self.read_next(source);

        let (origin, report) = (self.origin.clone(), self.reporter(source));
        thread::spawn(move || {
            // A panic has to be reported too, or the page would wait for this source forever.
            let read = AssertUnwindSafe(|| read_source(&*origin, &url, granted, &report));
            report(if let Ok(Ok(())) = catch_unwind(read) {
                Event::Finished
            } else {
                Event::Failed
            });
        });
    }

    fn reporter(&self, source: SourceId) -> impl Fn(Event) {
        // A send only fails once the page is over, when nobody needs the event.
        let events = self.events.clone();
        move |event| drop(events.send((source, event)))
    }

    /// Returns false if the source was canceled while the event was on its way.
    fn receive(&mut self, source: SourceId, event: &Event) -> bool {
        if !matches!(event, Event::Chunk(_)) {
            self.connected.remove(&source);
            return self.open.remove(&source).is_some();
        }
        let Some(fetch) = self.open.get_mut(&source) else { return false };
        fetch.is_reading = false;
        true
    }

    fn apply(&mut self, update: &Update) {
        for request in &update.fetch {
            self.request(request.clone());
        }
        for source in &update.cancel {
            self.open.remove(source);
            self.line.retain(|request| request.source != *source);
        }
        for (sources, is_paused) in [(&update.pause, true), (&update.resume, false)] {
            for source in sources {
                self.open.get_mut(source).expect("it's open").is_paused = is_paused;
            }
        }
        for source in &update.resume {
            self.read_next(*source);
        }
    }

    fn read_next(&mut self, source: SourceId) {
        let Some(fetch) = self.open.get_mut(&source) else { return };
        let Some(permits) = &fetch.permits else { return };
        if !fetch.is_paused && !fetch.is_reading {
            fetch.is_reading = true;
            let _ = permits.send(()); // If its thread has gone, its failure is on its way.
        }
    }
}

/// Succeeds once all of the body has been reported.
fn read_source(
    origin: &dyn Origin,
    url: &str,
    permits: Receiver<()>,
    report: &impl Fn(Event),
) -> io::Result<()> {
    let mut body = origin.open(url)?;
    for () in permits {
        let mut chunk = vec![0; CHUNK_BYTES];
        let size = loop {
            match body.read(&mut chunk) {
                Err(error) if error.kind() == ErrorKind::Interrupted => {}
                result => break result?,
            }
        };
        if size == 0 {
            return Ok(());
        }
        chunk.truncate(size);
        report(Event::Chunk(chunk));
    }
    Err(io::Error::other("canceled"))
}

#[cfg(doctest)]
#[doc = include_str!("../../../README.md")]
struct ReadmeExample;
