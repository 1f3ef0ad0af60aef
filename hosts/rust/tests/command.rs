use std::fs;
use std::path::{Path, PathBuf};
use std::process::Command;

/// Makes an empty site, inside a folder that only this test uses.
fn new_site(test: &str) -> PathBuf {
    let folder = Path::new(env!("CARGO_TARGET_TMPDIR")).join(test);
    if folder.exists() {
        fs::remove_dir_all(&folder).unwrap();
    }
    let site = folder.join("site");
    fs::create_dir_all(&site).unwrap();
    site
}

/// Returns what the command prints for a page that includes `src`.
fn include(site: &Path, src: &str) -> String {
    let page = format!("<esi:include src='{src}'>fallback</esi:include>");
    fs::write(site.join("index.html"), page).unwrap();
    let run =
        Command::new(env!("CARGO_BIN_EXE_proxy")).arg(site).arg("index.html").output().unwrap();
    assert!(run.status.success());
    String::from_utf8(run.stdout).unwrap()
}

#[test]
fn a_file_may_have_a_space_or_an_accent_in_its_name() {
    let site = new_site("names");
    for name in ["my cart.html", "Zürich.html"] {
        fs::write(site.join(name), name).unwrap();
        assert_eq!(include(&site, name), name);
    }
}
