// Decides which URL an include or a redirect may fetch, and why any other is refused.

part of stitcher

// The fragment to fetch for an include, and what's left to try if it fails.
type Choice { lineage: Lineage, backup: Backup? }

// Returns none if the include gets its fallback at once.
fn choose(
  parent: Lineage,
  include: Include,
  options: Options,
  edit failures: List<Failure>,
) -> Choice? {
  claim if url_to_request(include, parent, options) is some(url) {
    result is some(choice)
      and choice.lineage.is_child(parent, url)
      and choice.backup == backup_to_keep(include, parent, options)
  } else {
    result is none
  }

  backup = if include.alt is some(alt) { some(Backup { alt, parent }) } else { none }
  lineage = admit(parent, include.src, options) catch refusal {
    failures.push(refusal)
    return Choice { lineage: try admit_backup(backup, options, edit failures), backup: none }
  }

  Choice { lineage, backup }
}

fn admit_backup(backup: Backup?, options: Options, edit failures: List<Failure>) -> Lineage? {
  needed = try backup
  admit(needed.parent, needed.alt.utf8(), options) catch refusal {
    failures.push(refusal)
    return none
  }
}

// Decides whether a `src` or an `alt` is fetched.
fn admit(parent: Lineage, attribute: Str?, options: Options) -> Lineage fails Failure {
  claim succeeds == (admitted_url(attribute, parent, options) is not none)
  claim if succeeds {
    admitted_url(attribute, parent, options) is some(url) and result.is_child(parent, url)
  }

  written = attribute else fail Failure { url: parent.url(), reason: :bad_src }
  url = address.of_include(parent.url(), written)
    else fail Failure { url: parent.url(), reason: :bad_src }

  if url.size > options.max_url_bytes { fail Failure { url: parent.url(), reason: :url_too_long } }

  child = parent.child(url) else fail Failure { url, reason: :circular }
  if child.depth() > options.max_depth { fail Failure { url, reason: :too_deep } }
  child
}

// Decides whether a source may move to a redirect's location.
fn admit_redirect(lineage: Lineage, location: Str, options: Options) -> Lineage fails Reason {
  claim if redirected_url(location, lineage, options) is some(url) {
    succeeds and result.has_moved(lineage, url)
  } else {
    fails reason and reason.blames_redirect()
  }

  url = address.of_location(lineage.url(), location) else fail :bad_location
  if url.size > options.max_url_bytes { fail :location_too_long }
  lineage.redirected(url) else fail :circular_location
}
