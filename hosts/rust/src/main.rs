//! Prints a page that's assembled from the files in a folder.

use std::fs::File;
use std::io::{self, ErrorKind, Read};
use std::num::NonZeroUsize;
use std::path::{is_separator, PathBuf};
use std::process::ExitCode;
use std::sync::Arc;
use stet_stitcher::Options;

const SITE: &str = "https://site.example/";

struct Folder(PathBuf);

impl proxy::Origin for Folder {
    fn open(&self, url: &str) -> io::Result<Box<dyn Read>> {
        // The URL comes from the page, so it mustn't be trusted to stay on the site or in the folder.
        let path = url.strip_prefix(SITE).ok_or(ErrorKind::PermissionDenied)?;
        let path = path.split_once('?').map_or(path, |(path, _query)| path);
        let path = percent_decode(path).ok_or(ErrorKind::NotFound)?;
        if path.split(is_separator).any(|name| name.is_empty() || name.starts_with('.')) {
            return Err(ErrorKind::PermissionDenied.into());
        }
        Ok(Box::new(File::open(self.0.join(path))?))
    }
}

/// A `%` that begins no escape stands for itself. Returns `None` if the result isn't UTF-8.
fn percent_decode(path: &str) -> Option<String> {
    let mut parts = path.split('%');
    let mut decoded = Vec::from(parts.next()?);
    for part in parts {
        match part.split_at_checked(2) {
            Some((hex, rest)) if hex.bytes().all(|digit| digit.is_ascii_hexdigit()) => {
                decoded.push(u8::from_str_radix(hex, 16).ok()?);
                decoded.extend(rest.bytes());
            }
            _ => decoded.extend(format!("%{part}").bytes()),
        }
    }
    String::from_utf8(decoded).ok()
}

fn parse_arguments(arguments: &[String]) -> Option<(&str, &str, NonZeroUsize)> {
    match arguments {
        [folder, page] => Some((folder, page, NonZeroUsize::MAX)),
        [folder, page, max_connections] => Some((folder, page, max_connections.parse().ok()?)),
        _ => None,
    }
}

fn main() -> ExitCode {
    let arguments: Vec<String> = std::env::args().skip(1).collect();
    let Some((folder, page, max_connections)) = parse_arguments(&arguments) else {
        eprintln!("usage: proxy FOLDER PAGE [MAX_CONNECTIONS, from 1 up]");
        return ExitCode::from(2);
    };

    let (url, origin) = (format!("{SITE}{page}"), Arc::new(Folder(folder.into())));
    let options = Options::with_defaults();
    match proxy::serve_limited(&url, &options, max_connections, origin, &mut io::stdout().lock()) {
        Ok(()) => ExitCode::SUCCESS,
        Err(error) => {
            eprintln!("{error}");
            ExitCode::FAILURE
        }
    }
}
