//! A small proxy around the stitcher. It reads each source on a thread of its own.

use std::collections::{HashMap, VecDeque};
use std::error::Error;
use std::io::{self, ErrorKind, Read, Write};
use std::mem;
use std::num::NonZeroUsize;
use std::panic::{catch_unwind, AssertUnwindSafe};
use std::sync::mpsc::{channel, Receiver, Sender};
use std::sync::Arc;
use std::thread;
use stet_stitcher::{Options, Request, SourceId, Status, Stitcher, Update, SHELL};

pub const CHUNK_BYTES: usize = 16 << 10;

/// Fragments that each include several more can multiply without ever being circular, so a proxy
/// has to limit how many fetches a page may make. The rest get their fallbacks.
pub const MAX_FETCHES: usize = 1000;

/// Where documents come from. It decides which URLs it will fetch, and when a fetch has timed out.
/// A connection is open from the call of `open` until that fails, or its body has been dropped.
pub trait Origin: Send + Sync {
    fn open(&self, url: &str) -> io::Result<Box<dyn Read>>;
}

/// Writes the assembled page to `client`. If that fails, or the shell does, the page is incomplete.
pub fn serve(
    page_url: &str,
    options: &Options,
    origin: Arc<dyn Origin>,
    client: &mut impl Write,
) -> Result<(), Box<dyn Error>> {
    serve_limited(page_url, options, NonZeroUsize::MAX, origin, client)
}

/// The same, but a fetch waits its turn while the page has `max_connections` open. The source that
/// the output is waiting on may take one more, so the origin has to allow that many.
pub fn serve_limited(
    page_url: &str,
    options: &Options,
    max_connections: NonZeroUsize,
    origin: Arc<dyn Origin>,
    client: &mut impl Write,
) -> Result<(), Box<dyn Error>> {
    let mut page = Stitcher::new(page_url, options)?;
    let (events, inbox) = channel();
    let mut fetches = Fetches::new(origin, events, max_connections);
    fetches.request(Request { source: SHELL, url: page_url.to_owned() });

    loop {
        match page.status()? {
            Status::WaitingOn(awaited) => fetches.give_turns(awaited),
            Status::Complete => return Ok(()),
            Status::Truncated(reason) => return Err(format!("truncated: {reason}").into()),
        }

        let (source, event) = inbox.recv()?;
        if !fetches.receive(source, &event) {
            continue;
        }

        let update = match event {
            Event::Chunk(bytes) => page.push(source, &bytes)?,
            Event::Finished => page.finish(source)?,
            Event::Failed => page.abandon(source)?,
        };

        // A slow client holds up this loop, and so every source.
        if !update.output.is_empty() {
            client.write_all(&update.output)?;
            client.flush()?;
        }

        for failure in &update.failures {
            eprintln!("{}: {}", failure.url, failure.reason);
        }

        fetches.apply(&update);
        fetches.read_next(source);
    }
}

/// A source reports `Finished` or `Failed` last, once its connection is closed.
enum Event {
    Chunk(Vec<u8>),
    Finished,
    Failed,
}

struct Fetch {
    state: State,
    /// The page may pause a source before it has a connection.
    is_paused: bool,
}

enum State {
    /// It's beyond `MAX_FETCHES`, so it never gets a connection. Its failure is on its way.
    Refused,
    /// It has no connection until its turn comes.
    Waiting { url: String },
    /// Its thread has a connection, and reads one chunk for each permit.
    Connected { permits: Sender<()>, is_reading: bool },
    /// It was canceled, but its connection counts until its thread reports that it's closed.
    Closing,
}

struct Fetches {
    origin: Arc<dyn Origin>,
    events: Sender<(SourceId, Event)>,
    /// Every fetch that isn't over yet.
    by_source: HashMap<SourceId, Fetch>,
    /// The order of the turns. A fetch that's no longer `Waiting` when its turn comes is skipped.
    turns: VecDeque<SourceId>,
    /// How many more fetches the page may make.
    fetches_left: usize,
    /// How many fetches are `Connected` or `Closing`.
    connections: usize,
    max_connections: usize,
}

impl Fetches {
    fn new(
        origin: Arc<dyn Origin>,
        events: Sender<(SourceId, Event)>,
        max_connections: NonZeroUsize,
    ) -> Fetches {
        Fetches {
            origin,
            events,
            by_source: HashMap::new(),
            turns: VecDeque::new(),
            fetches_left: MAX_FETCHES,
            connections: 0,
            max_connections: max_connections.get(),
        }
    }

    fn apply(&mut self, update: &Update) {
        for request in &update.fetch {
            self.request(request.clone());
        }
        for source in &update.cancel {
            self.cancel(*source);
        }
        for source in &update.pause {
            self.fetch(*source).is_paused = true;
        }
        for source in &update.resume {
            self.fetch(*source).is_paused = false;
            self.read_next(*source);
        }
    }

    fn fetch(&mut self, source: SourceId) -> &mut Fetch {
        self.by_source.get_mut(&source).expect("a source that the page wants has a fetch")
    }

    fn request(&mut self, Request { source, url }: Request) {
        let state = if self.fetches_left > 0 {
            self.fetches_left -= 1;
            self.turns.push_back(source);
            State::Waiting { url }
        } else {
            // To abandon it here would give a second update in the middle of applying this one. So
            // its failure is queued, and the main loop abandons it like any other that fails.
            self.reporter(source)(Event::Failed);
            State::Refused
        };
        self.by_source.insert(source, Fetch { state, is_paused: false });
    }

    fn cancel(&mut self, source: SourceId) {
        let fetch = self.fetch(source);
        match fetch.state {
            // This drops its permits, which ends its thread.
            State::Connected { .. } | State::Closing => fetch.state = State::Closing,
            State::Refused | State::Waiting { .. } => _ = self.by_source.remove(&source),
        }
    }

    fn give_turns(&mut self, awaited: SourceId) {
        // Paused sources keep their connections until the awaited one has ended, so it can't wait
        // for those. It may take one extra, which is only in use if the last awaited source is
        // still closing it.
        let is_extra_in_use = self.connections > self.max_connections;
        if !is_extra_in_use {
            self.connect_if_waiting(awaited);
        }

        while self.connections < self.max_connections {
            let Some(source) = self.turns.pop_front() else { break };
            self.connect_if_waiting(source);
        }
    }

    fn connect_if_waiting(&mut self, source: SourceId) {
        let Some(fetch) = self.by_source.get_mut(&source) else { return };
        let State::Waiting { url } = &mut fetch.state else { return };
        let (url, (permits, granted)) = (mem::take(url), channel());
        fetch.state = State::Connected { permits, is_reading: false };
        self.connections += 1;
        self.read_next(source);

        let (origin, report) = (self.origin.clone(), self.reporter(source));
        thread::spawn(move || {
            // A panic has to be reported too, or the page would wait for this source forever.
            let read = AssertUnwindSafe(|| read_source(&*origin, &url, granted, &report));
            report(if let Ok(Ok(())) = catch_unwind(read) {
                Event::Finished
            } else {
                Event::Failed
            });
        });
    }

    fn reporter(&self, source: SourceId) -> impl Fn(Event) {
        // A send only fails once the page is over, when nobody needs the event.
        let events = self.events.clone();
        move |event| drop(events.send((source, event)))
    }

    /// Returns false if the source was canceled while the event was on its way.
    fn receive(&mut self, source: SourceId, event: &Event) -> bool {
        let Some(fetch) = self.by_source.get_mut(&source) else { return false };
        let is_wanted = !matches!(fetch.state, State::Closing);
        if let Event::Chunk(_) = event {
            if let State::Connected { is_reading, .. } = &mut fetch.state {
                *is_reading = false;
            }
        } else {
            if let State::Connected { .. } | State::Closing = fetch.state {
                self.connections -= 1;
            }
            self.by_source.remove(&source);
        }
        is_wanted
    }

    /// Permits one more chunk, unless the source is paused or is already reading one.
    fn read_next(&mut self, source: SourceId) {
        let Some(fetch) = self.by_source.get_mut(&source) else { return };
        let State::Connected { permits, is_reading } = &mut fetch.state else { return };
        if !fetch.is_paused && !*is_reading {
            *is_reading = true;
            let _ = permits.send(()); // If its thread has gone, its failure is on its way.
        }
    }
}

/// Succeeds once all of the body has been reported.
fn read_source(
    origin: &dyn Origin,
    url: &str,
    permits: Receiver<()>,
    report: &impl Fn(Event),
) -> io::Result<()> {
    let mut body = origin.open(url)?;
    for () in permits {
        let mut chunk = vec![0; CHUNK_BYTES];
        let size = loop {
            match body.read(&mut chunk) {
                Err(error) if error.kind() == ErrorKind::Interrupted => {}
                result => break result?,
            }
        };
        if size == 0 {
            return Ok(());
        }
        chunk.truncate(size);
        report(Event::Chunk(chunk));
    }
    Err(io::Error::other("canceled"))
}

#[cfg(doctest)]
#[doc = include_str!("../../../README.md")]
struct ReadmeExample;
