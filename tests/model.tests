// Serves generated sites in random orders and chunks, and after every call compares the library
// with a model that works the page out afresh from what has been delivered.

import random
import stitcher {
  Failure, NotOpen, Options, Reason, Request, SourceId, Status, Stitcher, TooLate, Update, shell,
}

const opener = "<esi:include"
const removed_start_tag = "<esi:comment>"

// With so few documents, includes are often repeated or circular. The page is document 0.
type Name = Int where 0 <= it <= 4

type Item =
  | text(u8)
  | include(Name)
  | include_with_fallback(Name)
  | include_with_alt(Name, Name)
  | include_without_src
  | include_in_fallback
  | removed_part
  | nested_removed_parts
  // A document's markers take turns to start and to end a hidden block.
  | marker

fn Item.is_include(self) -> Bool { not @is_removed() and self is not :text(_) | :marker }
fn Item.is_removed(self) -> Bool { self is :removed_part | :nested_removed_parts }

// The documents that an include tries, in turn.
fn Item.choices(self) -> List<Name> {
  match self {
    :include(src) | :include_with_fallback(src) => [src]
    :include_with_alt(src, alt) => [src, alt]
    else => []
  }
}

// Both hosts have every document. An include stays on the host that its own document came from.
type Host = site | mirror
data Address { host: Host = :site, name: Name }

type Location = relative(Name) | absolute(Address) | invalid

fn Location.header(self) -> Text {
  match self {
    :relative(name) => "./{file_of(name)}#top"
    :absolute(address) => url_of(address).upper_ascii()
    :invalid => "https://b d/"
  }
}

// A path has one of these for each source, from the shell down.
data Visit { requested: Address, current: Address }

fn visit(address: Address) -> Visit { Visit { requested: address, current: address } }
fn end_of(path: [Visit]) -> Address { path[path.size - 1].current }
fn beside(path: [Visit], name: Name) -> Address { Address { ..end_of(path), name } }

fn is_on(path: [Visit], address: Address) -> Bool {
  path.any(step => step.requested == address or step.current == address)
}

const home = Address { name: 0 }

data Document {
  // Where a request for it is sent, in turn. The last of those delivers its own items.
  redirects: List<Location> = [],
  items: List<Item>,
  // How many bytes are missing from its end, which may leave it in the middle of a tag.
  missing: Int = 0,
  // Whether its fetch fails after the last byte.
  breaks_off: Bool = false,
}

data Site { documents: List<Document>, options: Options }

// The URLs differ in length, so that a limit can fall between them.
fn file_of(name: Name) -> Text { "{name}".repeat(name + 1) }

fn url_of(address: Address) -> Text {
  "https://{address.host.name}.example/{file_of(address.name)}"
}

// Each item's text says where it belongs, so that one out of place shows.
fn Site.markup(self, name: Name, at: Int) -> Text {
  fallback = @fallback(name, at)
  match @documents[name].items[at] {
    :text(size) => "<p>{name}.{at}" + "_".repeat(size)
    :include(child) => "<esi:include src='{file_of(child)}'/>"
    :include_with_fallback(child) => "<esi:include src='/{file_of(child)}'>{fallback}</esi:include>"
    :include_with_alt(src, alt) =>
      "<esi:include src='{file_of(src)}' alt='{file_of(alt)}'>{fallback}</esi:include>"
    :include_without_src => "<esi:include>{fallback}</esi:include>"
    :include_in_fallback => "<esi:include src='11'>{fallback}<esi:include src='222'/></esi:include>"
    :removed_part => "{removed_start_tag}--><esi:include src='11'/></esi:comment>"
    :nested_removed_parts => "{removed_start_tag}a{removed_start_tag}</esi:comment>b</esi:comment>"
    :marker => if @is_in_block(name, at) { "-->" } else { "<!--esi " }
  }
}

fn Site.is_in_block(self, name: Name, at: Int) -> Bool {
  @documents[name].items[..at].count(item => item is :marker) % 2 == 1
}

// What the page gets from an item that isn't an include.
fn Site.text(self, name: Name, at: Int) -> Text {
  match @documents[name].items[at] {
    :text(_) => @markup(name, at)
    :marker if not @is_in_block(name, at) => " "
    else => ""
  }
}

fn Site.fallback(self, name: Name, at: Int) -> Text {
  if @documents[name].items[at] is :include(_) { "" } else { "[no {name}.{at}]" }
}

fn Site.body(self, name: Name) -> Text {
  document = @documents[name]
  whole = List.filled_by(document.items.size, at => @markup(name, at)).join("")
  whole.first_bytes(whole.size - document.missing)
}

// What the first bytes of a document amount to.
data Reading {
  whole_items: Int,
  // What has come of the next item, as text, or else held since it is or could be part of a tag.
  text: Text = "",
  held: Text = "",
  is_in_removed_part: Bool = false,
  // Why the next item can't be read.
  broken: Reason? = none,
}

fn Site.read(self, name: Name, size: Int) -> Reading {
  items = @documents[name].items
  var left = size
  for at, item in items {
    markup = @markup(name, at)
    part = markup.first_bytes(left)
    tag = if item.is_removed() { part.first_bytes(removed_start_tag.size) } else { part }
    if item is not :text(_) and @breakage(tag) is some(broken) {
      return Reading { whole_items: at, broken }
    }

    if part.count(removed_start_tag) > 1 { return Reading { whole_items: at, broken: :nested_tag } }
    if part != markup {
      if item is :text(_) and part != "<" { return Reading { whole_items: at, text: part } }
      if tag == removed_start_tag { return Reading { whole_items: at, is_in_removed_part: true } }
      return Reading { whole_items: at, held: part }
    }

    left -= markup.size
  }

  Reading { whole_items: items.size }
}

// The first thing that's wrong with a tag, given as much of it as has come.
fn Site.breakage(self, tag: Str) -> Reason? {
  if not is_in_tag(tag) { return none }
  limit = @options.max_tag_bytes
  if tag.first_bytes(limit).count("{opener} ") > 1 { return :nested_tag }
  if tag.size > limit { :tag_too_long } else { none }
}

// Only the byte after a tag's name shows that it's a tag. Both names here have the same length.
fn is_in_tag(held: Str) -> Bool { held.size > opener.size }

// What all of a document amounts to. If it finished, bytes that only looked like a tag are text.
fn Site.read_to_end(self, name: Name) -> Reading {
  reading = @read(name, @body(name).size)
  if reading.broken is not none { return reading }
  if @documents[name].breaks_off {
    return Reading { ..reading, held: "", broken: :fetch_failed }
  }

  if is_in_tag(reading.held) or reading.is_in_removed_part {
    return Reading { ..reading, held: "", broken: :unclosed_tag }
  }

  Reading { ..reading, text: reading.text + reading.held, held: "" }
}

// Whether a fragment's first bytes have too many whole tags, whatever becomes of each.
fn Site.has_too_many_includes(self, name: Name, size: Int) -> Bool {
  whole = @documents[name].items[..@read(name, size).whole_items]
  whole.count(item => item.is_include()) > @options.max_fragment_includes
}

// Why a document isn't fetched, given the path from the shell to the one that includes it.
fn Site.refusal(self, path: [Visit], child: Address) -> Failure? {
  if url_of(child).size > @options.max_url_bytes { return failure(end_of(path), :url_too_long) }
  if is_on(path, child) { return failure(child, :circular) }
  if path.size > @options.max_depth { failure(child, :too_deep) } else { none }
}

fn failure(address: Address, reason: Reason) -> Failure { Failure { url: url_of(address), reason } }

// Moves the source at the end of the path, or else returns why it fails.
fn Site.redirect(self, edit path: List<Visit>, location: Location) -> Reason? {
  target = match location {
    :relative(name) => beside(path, name)
    :absolute(address) => address
    :invalid => return :bad_location
  }

  if url_of(target).size > @options.max_url_bytes { return :location_too_long }
  if is_on(path[..path.size - 1], target) { return :circular_location }
  path[path.size - 1].current = target
  none
}

// The path to what a request ends up at, unless one of its redirects fails it.
fn Site.follow(self, outer: [Visit], requested: Address) -> List<Visit>? {
  var path = outer + [visit(requested)]
  for location in @documents[requested.name].redirects {
    if @redirect(edit path, location) is not none { return none }
  }

  path
}

// The path to the fragment that a `src` or an `alt` gives, unless it's refused or fails.
fn Site.served(self, outer: [Visit], choice: Name) -> List<Visit>? {
  if @refusal(outer, beside(outer, choice)) is not none { return none }
  path = try @follow(outer, beside(outer, choice))
  child = end_of(path).name
  is_whole = @read_to_end(child).broken is none
    and @body(child).size <= @options.max_fragment_bytes
    and not @has_too_many_includes(child, @body(child).size)

  if is_whole { path } else { none }
}

// What the page has to be in the end. It takes no account of any order of arrival.
fn Site.render(self, path: [Visit]) -> Text {
  // No document is ever sent inside itself.
  expect path.count(step => step.current == end_of(path)) == 1

  name = end_of(path).name
  reading = @read_to_end(name)
  var page = ""
  for at, item in @documents[name].items[..reading.whole_items] {
    if not item.is_include() {
      page.add(@text(name, at))
    } else if item.choices().filter_map(choice => @served(path, choice)).first() is some(inner) {
      page.add(@render(inner))
    } else {
      page.add(@fallback(name, at))
    }
  }

  page + reading.text
}

type Progress = arriving | finished | failed | canceled

// An include's source, and its position among that source's items.
data Tag { source: SourceId, at: Int }

data Fetch {
  path: List<Visit>,
  // The redirects that are still to come.
  redirects: List<Location>,
  tag: Tag? = none,
  untried: List<Name> = [],
  fallback: Text = "",
  delivered: Int = 0,
  reading: Reading = Reading { whole_items: 0 },
  progress: Progress = :arriving,
  // The latest fetch for each of its includes, by the position of their items.
  children: Map<Int, SourceId> = Map(),
}

fn Fetch.name(self) -> Name { end_of(@path).name }

data Proxy {
  site: Site,
  page: Stitcher,
  fetches: Map<SourceId, Fetch>,
  paused: Set<SourceId> = Set(),
  is_full: Bool = false,
  sent: List<u8> = [],
  reasons: Set<Reason> = Set(),
}

fn Proxy.arriving(self) -> List<SourceId> {
  @fetches.filter_map((source, fetch) => if fetch.progress is :arriving { source } else { none })
}

// Reports a source's next redirect, chunk or ending, and does what the library says.
fn Proxy.advance(edit self, source: SourceId, chunk_size: Int) {
  if not @fetches[source].redirects.is_empty() { return @redirect(source) }

  (name, before) = (@fetches[source].name(), @fetches[source].reading)
  chunk = @site.body(name).bytes[@fetches[source].delivered..].first_items(chunk_size)
  @fetches[source].delivered += chunk.size
  delivered = @fetches[source].delivered

  update = if not chunk.is_empty() {
    @page.push(source, chunk)
  } else if @site.documents[name].breaks_off {
    @page.abandon(source)
  } else {
    @page.finish(source)
  }

  var reading = if chunk.is_empty() { @site.read_to_end(name) } else { @site.read(name, delivered) }
  if source != shell and delivered > @site.options.max_fragment_bytes {
    reading.broken = :too_large
  } else if source != shell and @site.has_too_many_includes(name, delivered) {
    reading.broken = :too_many_includes
  }

  @fetches[source].reading = reading

  var expected = Update {}
  if source == shell or reading.broken is none {
    @start_fetches(source, before.whole_items, update.fetch, edit expected)
  }

  if reading.broken is some(reason) {
    @give_way(source, reason, update.fetch, edit expected)
    if not chunk.is_empty() { expected.cancel.push(source) }
  } else if chunk.is_empty() {
    @fetches[source].progress = :finished
  }

  @apply(update, expected)
  if @fetches[source].progress is :arriving {
    expect @page.redirect(source, "/late") fails TooLate { .. }
  } else {
    expect @page.redirect(source, "/late") fails NotOpen { .. }
  }
}

fn Proxy.redirect(edit self, source: SourceId) {
  location = @fetches[source].redirects.remove(0)
  update = @page.redirect(source, location.header())
  var expected = Update {}
  if @site.redirect(edit @fetches[source].path, location) is some(reason) {
    @fetches[source].reading.broken = reason
    @give_way(source, reason, update.fetch, edit expected)
    expected.cancel.push(source)
  }

  @apply(update, expected)
}

fn Proxy.give_way(
  edit self,
  source: SourceId,
  reason: Reason,
  made: [Request],
  edit expected: Update,
) {
  @fetches[source].progress = :failed
  expected.failures.push(failure(end_of(@fetches[source].path), reason))
  if @fetches[source].tag is some(tag) {
    @cancel_inside(source, edit expected.cancel)
    @start_fetch(tag, @fetches[source].untried, made, edit expected)
  }
}

fn Proxy.apply(edit self, update: Update, expected: Update) {
  expect update.fetch == expected.fetch and update.failures == expected.failures
  expect update.cancel.sorted() == expected.cancel.sorted()
  for logged in update.failures { @reasons.add(logged.reason) }
  @paused.retain(paused => @fetches[paused].progress is :arriving)
  for later in update.pause { expect @paused.add(later) }
  for resumed in update.resume { expect @paused.swap_remove(resumed) }
  @sent.extend(update.output)
}

fn Proxy.cancel_inside(edit self, source: SourceId, edit canceled: List<SourceId>) {
  for child in @fetches[source].children.values() {
    if @fetches[child].progress is :arriving {
      @fetches[child].progress = :canceled
      canceled.push(child)
    }

    @cancel_inside(child, edit canceled)
  }
}

// Judges the tags that the last chunk completed.
fn Proxy.start_fetches(
  edit self,
  source: SourceId,
  from: Int,
  made: [Request],
  edit expected: Update,
) {
  parent = @fetches[source]
  for at in from..parent.reading.whole_items {
    item = @site.documents[parent.name()].items[at]
    if item is :include_without_src {
      expected.failures.push(failure(end_of(parent.path), :bad_src))
    }

    @start_fetch(Tag { source, at }, item.choices(), made, edit expected)
  }
}

// Fetches the first choice that isn't refused. The library only chooses the new source's id.
fn Proxy.start_fetch(edit self, tag: Tag, choices: [Name], made: [Request], edit expected: Update) {
  parent = @fetches[tag.source]
  for tried, name in choices {
    child = beside(parent.path, name)
    if @site.refusal(parent.path, child) is some(refusal) {
      expected.failures.push(refusal)
      continue
    }

    request = made.get(expected.fetch.size) else panic("an include was not requested")
    expect not @fetches.has(request.source)
    expected.fetch.push(Request { source: request.source, url: url_of(child) })
    @fetches[request.source] = Fetch {
      path: parent.path + [visit(child)],
      redirects: @site.documents[name].redirects,
      tag,
      untried: choices[tried + 1..],
      fallback: @site.fallback(parent.name(), tag.at),
    }

    @fetches[tag.source].children[tag.at] = request.source
    return
  }
}

// An include is followed by the parts that stand in its place.
type Part = text(Text) | include(SourceId)

// All that's known of the page from this source down, in document order.
fn Proxy.parts(self, source: SourceId) -> List<Part> {
  fetch = @fetches[source]
  if source != shell and fetch.progress is :failed { return [:text(fetch.fallback)] }

  var parts = List<Part>()
  for at, item in @site.documents[fetch.name()].items[..fetch.reading.whole_items] {
    if not item.is_include() {
      parts.push(:text(@site.text(fetch.name(), at)))
    } else if fetch.children.get(at) is some(child) {
      parts.push(:include(child))
      parts.append(@parts(child))
    } else {
      parts.push(:text(@site.fallback(fetch.name(), at)))
    }
  }

  parts + [:text(fetch.reading.text)]
}

// Counts the parts that can't be sent yet, and the sources that are arriving, by "Buffered bytes"
// in NOTES.md.
fn Proxy.buffered(self, unsent: [Part]) -> Int {
  var total = 0
  for part in unsent {
    total += if part is :text(text) { text.size } else { 512 }
  }

  for source in @arriving() {
    fetch = @fetches[source]
    total += url_of(end_of(fetch.path)).size + fetch.fallback.size + fetch.reading.held.size
    total += fetch.untried.sum(alt => file_of(alt).size)
  }

  total
}

fn Proxy.check(edit self) {
  (parts, arriving) = (@parts(shell), @arriving())
  ready =
    parts.find_where(part => part is :include(source) and arriving.has(source)) else parts.size
  expect @sent == parts[..ready].map(part => if part is :text(text) { text } else { "" }).join("")

  awaited = if parts.get(ready) is some(:include(source)) { source } else { shell }
  expect @page.status() == match @fetches[shell].reading.broken {
    _ if arriving.has(awaited) => Status.waiting_on(awaited)
    some(reason) => :truncated(reason)
    none => :complete
  }

  (buffered, capacity) = (@buffered(parts[ready..]), @site.options.buffer_bytes)
  expect @page.buffered_bytes() == buffered
  if buffered <= capacity / 2 { @is_full = false }
  if buffered >= capacity { @is_full = true }
  for source in arriving {
    expect @page.is_paused(source) == @paused.has(source)
    expect @paused.has(source) == (@is_full and source != awaited)
  }
}

// Returns the reasons that were logged. A proxy that doesn't obey goes on pushing to paused
// sources.
fn serve(site: Site, seed: u64, obeys: Bool) -> Set<Reason> {
  var rng = random.new(seed)
  first = Fetch { path: [visit(home)], redirects: site.documents[home.name].redirects }
  var proxy = Proxy {
    site,
    page: Stitcher(url_of(home), site.options),
    fetches: Map.of_pairs([(shell, first)]),
  }

  loop {
    readable = proxy.arriving().filter(source => not (obeys and proxy.paused.has(source)))
    source = rng.choice(readable) else break
    proxy.advance(source, 1 + rng.below(if rng.below(2) == 0 { 10 } else { 200 }))
    proxy.check()
  }

  expect proxy.arriving().is_empty() and proxy.page.buffered_bytes() == 0
  expect proxy.sent == if site.follow([], home) is some(path) { site.render(path) } else { "" }
  proxy.reasons
}

fn random_document(edit rng: random.Rng) -> Document {
  var items = List<Item>()
  for _ in 0..rng.below(7) {
    items.push(match rng.below(53) {
      0..=11 => :text(u8(rng.below(60)))
      12..=19 => :include(Name(rng.below(5)))
      20..=27 => :include_with_fallback(Name(rng.below(5)))
      28..=31 => :include_without_src
      32..=41 => :include_with_alt(Name(rng.below(5)), Name(rng.below(5)))
      42..=44 => :removed_part
      45..=50 => :marker
      51 => :nested_removed_parts
      else => :include_in_fallback
    })
  }

  Document { items, breaks_off: rng.below(8) == 0 }
}

// Half of the sites keep the default limits on tags and URLs, so that their pages go deep.
fn random_site(seed: u64) -> Site {
  var rng = random.new(seed), documents = List<Document>()
  for _ in 0..5 { documents.push(random_document(edit rng)) }
  options = Options {
    buffer_bytes: [0, 700, 1500, 3000, 1 << 20][rng.below(5)],
    max_fragment_bytes: [100, 1000, 1000][rng.below(3)],
    max_depth: [0, 1, 1, 2, 2, 32, 32, 32, 32][rng.below(9)],
  }

  var site = Site { documents, options }
  if rng.below(4) == 0 { site.options.max_tag_bytes = Size(rng.below(60)) }
  if rng.below(4) == 0 {
    site.options.max_url_bytes = url_of(Address { name: Name(rng.below(5)) }).size
  }

  for name in 0..5 {
    if rng.below(if site.documents[name].breaks_off { 2 } else { 4 }) == 0 {
      site.documents[name].missing = rng.below(min(site.body(name).size, 60) + 1)
    }
  }

  if rng.below(3) == 0 { site.options.max_fragment_includes = Size(rng.below(4)) }
  site
}

fn random_location(edit rng: random.Rng) -> Location {
  name = Name(rng.below(5))
  match rng.below(12) {
    0..=4 => :relative(name)
    5..=8 => :absolute(Address { host: :mirror, name })
    9..=10 => :absolute(Address { name })
    else => :invalid
  }
}

// About half of its documents have moved.
fn random_moved_site(seed: u64) -> Site {
  var site = random_site(seed), rng = random.new(~seed)
  for edit document in site.documents {
    hops = [0, 0, 0, 1, 1, 2, 3][rng.below(7)]
    document.redirects = List.filled_by(hops, _ => random_location(edit rng))
  }

  site
}

const redirect_reasons: List<Reason> = [:bad_location, :location_too_long, :circular_location]

test "a page agrees with the model after every call" {
  var reasons = Set<Reason>()
  for seed in 0..12_000 {
    reasons.add_all(serve(random_site(u64(seed)), u64(seed), obeys: seed % 4 != 0))
  }

  // The sites have to meet every other way of failing, including any that's added later.
  expect reasons == Set.of(Reason.all).difference(Set.of(redirect_reasons))
}

test "so does a page with redirects" {
  var reasons = Set<Reason>()
  for seed in 0..8000 {
    reasons.add_all(serve(random_moved_site(u64(seed)), u64(seed), obeys: seed % 4 != 0))
  }

  expect reasons == Set.of(Reason.all)
}

test "so do the other sites that a longer search tries" (site: u64, order: u64, obeys: Bool) {
  _ = serve(random_site(site), order, obeys)
  _ = serve(random_moved_site(site), order, obeys)
}
