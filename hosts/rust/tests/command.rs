//! Runs the sample command on folders of files.

use std::fs;
use std::path::{Path, PathBuf};
use std::process::{Command, Output};

/// Runs the command on a folder, with a limit on its open files if one is given.
fn run(site: &Path, arguments: &[&str], max_open_files: Option<usize>) -> Output {
    let setup = max_open_files.map_or(String::new(), |count| format!("ulimit -n {count} && "));
    let mut shell = Command::new("sh");
    shell.args(["-c", &format!("{setup}exec \"$@\""), "sh", env!("CARGO_BIN_EXE_proxy")]);
    shell.arg(site).args(arguments).output().unwrap()
}

/// Makes an empty site, inside a folder that only this test uses.
fn new_site(test: &str) -> PathBuf {
    let folder = Path::new(env!("CARGO_TARGET_TMPDIR")).join(test);
    if folder.exists() {
        fs::remove_dir_all(&folder).unwrap();
    }
    let site = folder.join("site");
    fs::create_dir_all(&site).unwrap();
    site
}

/// Returns what the command prints for a page that includes `src`.
fn include(site: &Path, src: &str) -> String {
    let page = format!("<esi:include src='{src}'>fallback</esi:include>");
    fs::write(site.join("index.html"), page).unwrap();
    let output = run(site, &["index.html"], None);
    assert!(output.status.success());
    String::from_utf8(output.stdout).unwrap()
}

#[test]
fn the_command_prints_the_sample_site() {
    let output = run(Path::new("site"), &["index.html"], None);
    assert!(output.status.success());
    assert_eq!(
        String::from_utf8(output.stdout).unwrap(),
        "<h1>Shop</h1>\n<nav>2 items Home</nav>\n<p>No offers today.</p>\n<footer>Goodbye</footer>\n"
    );
}

#[test]
fn a_file_may_have_a_space_or_an_accent_in_its_name() {
    let site = new_site("names");
    for name in ["my cart.html", "Zürich.html"] {
        fs::write(site.join(name), name).unwrap();
        assert_eq!(include(&site, name), name);
    }
}

#[test]
fn any_character_of_a_name_may_be_escaped() {
    let site = new_site("escapes");
    for character in (' '..='~').chain(['é', '東', '🧵']).filter(|character| *character != '/')
    {
        let name = format!("a{character}41");
        fs::write(site.join(&name), &name).unwrap();
        let escaped: String = name.bytes().map(|byte| format!("%{byte:02X}")).collect();
        assert_eq!(include(&site, &escaped), name);
        assert_eq!(include(&site, &escaped.to_lowercase()), name);
    }
}

#[test]
fn no_spelling_reaches_a_file_that_is_hidden_or_outside_the_site() {
    let site = new_site("secrets");
    let outside = site.with_file_name("secret");
    fs::create_dir(site.join("parts")).unwrap();
    fs::write(site.join(".hidden"), "secret").unwrap();
    fs::write(&outside, "secret").unwrap();

    for path in ["../secret", "parts/../../secret", ".hidden", outside.to_str().unwrap()] {
        for dot in [".", "%2e", "%252e"] {
            for slash in ["/", "%2f", "%252f"] {
                let src = path.replace('.', dot).replace('/', slash);
                assert_eq!(include(&site, &src), "fallback", "{src}");
            }
        }
    }
}

#[test]
fn a_limit_on_connections_keeps_a_page_within_a_few_open_files() {
    let site = new_site("limit");
    fs::write(site.join("index.html"), "<esi:include src='a'/>".repeat(999)).unwrap();
    fs::write(site.join("a"), "a".repeat(20_000)).unwrap();
    for limit in ["1", "8"] {
        let output = run(&site, &["index.html", limit], Some(32));
        assert!(output.status.success() && output.stdout == b"a".repeat(999 * 20_000));
    }
    for limit in ["0", "-1", "many"] {
        assert_eq!(run(&site, &["index.html", limit], None).status.code(), Some(2));
    }
}

#[test]
fn the_fetch_beyond_the_limit_gets_its_fallback() {
    let site = new_site("fetches");
    let shell = "<esi:include src=\"a\">-</esi:include>".repeat(1000);
    fs::write(site.join("index.html"), shell).unwrap();
    fs::write(site.join("a"), "A").unwrap();

    for arguments in [&["index.html"][..], &["index.html", "1"], &["index.html", "8"]] {
        let output = run(&site, arguments, None);
        assert_eq!(output.stdout, ("A".repeat(999) + "-").as_bytes());
        assert_eq!(output.stderr, b"https://site.example/a: the fetch failed\n");
        assert_eq!(output.status.code(), Some(0));
    }
}

#[test]
fn a_page_that_is_missing_is_logged_and_fails_the_command() {
    let output = run(&new_site("missing"), &["gone.html"], None);
    assert_eq!(output.stdout, b"");
    assert_eq!(
        output.stderr,
        b"https://site.example/gone.html: the fetch failed\ntruncated: the fetch failed\n"
    );
    assert_eq!(output.status.code(), Some(1));
}
