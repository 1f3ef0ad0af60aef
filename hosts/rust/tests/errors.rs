//! Checks that a Rust caller can tell the crate's errors apart.

mod common;

use common::SITE;
use stet_stitcher::{stet, NotOpen, Options, SourceId, Stitcher, StitcherRedirectFailure, SHELL};

#[test]
fn a_failure_arrives_as_its_own_type() {
    let mut page = Stitcher::new(SITE, &Options::with_defaults()).unwrap();
    let result = page.push(SourceId(7), b"late");
    assert!(matches!(result, Err(stet::Error::Failed(NotOpen { source: SourceId(7) }))));
}

#[test]
fn a_redirect_that_is_too_late_can_be_told_from_one_that_is_not_open() {
    use {stet::Error::Failed, StitcherRedirectFailure as Failure};
    let mut page = Stitcher::new(SITE, &Options::with_defaults()).unwrap();
    page.push(SHELL, b"x").unwrap();
    assert!(matches!(page.redirect(SHELL, "/en/"), Err(Failed(Failure::TooLate(_)))));
    page.finish(SHELL).unwrap();
    assert!(matches!(page.redirect(SHELL, "/en/"), Err(Failed(Failure::NotOpen(_)))));
}
