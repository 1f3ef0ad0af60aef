//! Serves pages through the sample proxy, with no limit on connections.

mod common;

use common::{body, breaks_off_after, page, reader};
use proxy::{CHUNK_BYTES, MAX_FETCHES};
use std::io::{ErrorKind, Read};
use std::sync::atomic::{AtomicUsize, Ordering::SeqCst};
use std::sync::{Arc, Barrier};
use std::{thread, time::Duration};
use stet_stitcher::Options;

#[test]
fn fragments_are_fetched_at_the_same_time_and_sent_in_order() {
    // No fragment answers until all have been requested, and then they race.
    let all_requested = Barrier::new(20);
    let sent = page(move |path| match path {
        "" => body((0..20).map(|n| format!("<esi:include src='{n}'/>,")).collect::<String>()),
        _ => {
            all_requested.wait();
            body(path)
        }
    });
    assert_eq!(sent, ((0..20).map(|n| format!("{n},")).collect(), true));
}

#[test]
fn a_fragment_that_breaks_off_leaves_only_its_fallback() {
    let sent = page(|path| match path {
        "" => body("[<esi:include src='a'>no a</esi:include>]"),
        "a" => breaks_off_after("half <esi:include src='b'/>"),
        _ => body("inner"),
    });
    assert_eq!(sent, ("[no a]".into(), true));
}

#[test]
fn fragments_that_fail_at_the_same_time_each_get_their_own_backup() {
    let all_requested = Barrier::new(20);
    let tag = |n| format!("<esi:include src='down' alt='{n}'>no</esi:include>,");
    let sent = page(move |path| match path {
        "" => body((0..20).map(tag).collect::<String>()),
        "down" => {
            all_requested.wait();
            breaks_off_after("half")
        }
        _ => body(path),
    });
    assert_eq!(sent, ((0..20).map(|n| format!("{n},")).collect(), true));
}

#[test]
fn a_read_that_is_interrupted_is_tried_again() {
    let sent = page(|path| match path {
        "" => body("[<esi:include src='a'>no a</esi:include>]"),
        _ => {
            let mut results = [Err(ErrorKind::Interrupted.into()), Ok(0)].into_iter();
            Box::new(reader(move |_| results.next().unwrap()).chain(body("a")))
        }
    });
    assert_eq!(sent, ("[a]".into(), true));
}

#[test]
fn the_page_is_the_same_however_its_reads_are_cut_or_interrupted() {
    // Each pattern is a cycle of four reads, where 0 is an interruption and the rest are sizes.
    for pattern in 1..256 {
        let sent = page(move |path| {
            let mut whole = body(match path {
                "" => "[<esi:include src='a'>no a</esi:include>]",
                "a" => "(<esi:include src='b'/>)",
                _ => "inner",
            });
            let mut sizes = (0..4).map(move |at| (pattern >> (2 * at)) & 3).cycle();
            reader(move |into| match sizes.next().unwrap() {
                0 => Err(ErrorKind::Interrupted.into()),
                size => whole.read(&mut into[..size]),
            })
        });
        assert_eq!(sent, ("[(inner)]".into(), true), "pattern {pattern}");
    }
}

#[test]
fn a_fetch_that_panics_leaves_only_its_fallback() {
    let sent = page(|path| match path {
        "" => body("[<esi:include src='a'>no a</esi:include>]"),
        _ => panic!("a bug in the origin"),
    });
    assert_eq!(sent, ("[no a]".into(), true));
}

#[test]
fn a_shell_that_breaks_off_is_an_error() {
    let sent = page(|path| match path {
        "" => breaks_off_after("[<esi:include src='a'/>"),
        _ => body("a"),
    });
    assert_eq!(sent, ("[a".into(), false));
}

#[test]
fn a_later_fragment_is_not_read_far_past_the_buffers() {
    const LARGE: usize = 8 << 20;
    let capacity = Options::with_defaults().buffer_bytes;
    let read = Arc::new(AtomicUsize::new(0));
    let (sent, is_whole) = page(move |path| match path {
        "" => body("<esi:include src='slow'/> <esi:include src='large'/>"),
        "large" => {
            let (read, mut large) = (read.clone(), body("x".repeat(LARGE)));
            reader(move |into| large.read(into).inspect(|size| _ = read.fetch_add(*size, SeqCst)))
        }
        _ => {
            while read.load(SeqCst) < capacity - CHUNK_BYTES {
                thread::sleep(Duration::from_millis(1));
            }
            thread::sleep(Duration::from_millis(200)); // Time enough to read on, if it could.
            body(read.load(SeqCst).to_string())
        }
    });

    let (read_early, large) = sent.split_once(' ').unwrap();
    assert!(read_early.parse::<usize>().unwrap() <= capacity + CHUNK_BYTES);
    assert!(is_whole && large.len() == LARGE);
}

#[test]
fn includes_that_multiply_stop_at_the_fetch_limit() {
    let (sent, is_whole) =
        page(|path| body(format!(".<esi:include src='{path}a'/><esi:include src='{path}b'/>")));
    assert_eq!((sent, is_whole), (".".repeat(MAX_FETCHES), true));
}
