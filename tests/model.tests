// Serves generated sites in random orders and chunks, and after every call compares the library
// with a model that works the page out afresh from what has been delivered.

import random
import stitcher { Options, SourceId, Status, Stitcher, Update, shell }

// With so few documents, includes are often repeated or circular. Document 0 is the shell.
type Name = Int where 0 <= it <= 4
type Item = text(u8) | include(Name) | include_with_fallback(Name) | include_without_src
type Ending = whole | broken_off | inside_a_tag

data Document { items: List<Item>, ending: Ending }
data Site { documents: List<Document>, options: Options }

fn url_of(name: Name) -> Text { "https://site.example/{name}" }

// Each item's text says where it belongs, so that one out of place shows.
fn Site.markup(self, name: Name, at: Int) -> Text {
  match @documents[name].items[at] {
    :text(size) => "<p>{name}.{at}" + "-".repeat(size)
    :include(child) => "<esi:include src='{child}'/>"
    :include_with_fallback(child) =>
      "<esi:include src='/{child}'>{@fallback(name, at)}</esi:include>"
    :include_without_src => "<esi:include>{@fallback(name, at)}</esi:include>"
  }
}

fn Site.fallback(self, name: Name, at: Int) -> Text {
  if @documents[name].items[at] is :include(_) { "" } else { "[no {name}.{at}]" }
}

fn Site.body(self, name: Name) -> Text {
  document = @documents[name]
  items = List.filled_by(document.items.size, at => @markup(name, at)).join("")
  if document.ending is :inside_a_tag { items + "<esi:include src='1'>lost" } else { items }
}

// What the first bytes of a document amount to.
data Reading {
  whole_items: Int,
  // What has come of the next item, as text, or else held since it is or could be part of a tag.
  text: Text = "",
  held: Text = "",
}

fn Site.read(self, name: Name, size: Int) -> Reading {
  items = @documents[name].items
  var left = size
  for at, item in items {
    markup = @markup(name, at)
    if left < markup.size {
      part = markup[..left]
      if item is :text(_) and part != "<" { return Reading { whole_items: at, text: part } }
      return Reading { whole_items: at, held: part }
    }

    left -= markup.size
  }

  Reading { whole_items: items.size, held: @body(name).last_bytes(left) }
}

// The document that an item has fetched, given the path from the shell to the one that it's in.
fn Site.wanted(self, path: [Name], at: Int) -> Name? {
  (:include(child) | :include_with_fallback(child)) =
    @documents[path[path.size - 1]].items[at] else return none

  if path.has(child) or path.size > @options.max_depth { none } else { child }
}

// What the page has to be in the end. It takes no account of any order of arrival.
fn Site.render(self, path: [Name]) -> Text {
  name = path[path.size - 1]
  var page = ""
  for at, item in @documents[name].items {
    if item is :text(_) {
      page.add(@markup(name, at))
    } else if @wanted(path, at) is some(child)
        and @documents[child].ending is :whole
        and @body(child).size <= @options.max_fragment_bytes {
      page.add(@render(path + [child]))
    } else {
      page.add(@fallback(name, at))
    }
  }

  page
}

type Progress = arriving | finished | failed | canceled

data Fetch {
  path: List<Name>,
  fallback: Text = "",
  delivered: Int = 0,
  progress: Progress = :arriving,
  // The fetches that it has started, by the position of their items.
  children: Map<Int, SourceId> = Map(),
}

fn Fetch.name(self) -> Name { @path[@path.size - 1] }

data Proxy {
  site: Site,
  page: Stitcher,
  fetches: Map<SourceId, Fetch>,
  paused: Set<SourceId> = Set(),
  is_full: Bool = false,
  sent: List<u8> = [],
}

fn Proxy.arriving(self) -> List<SourceId> {
  @fetches.filter_map((source, fetch) => if fetch.progress is :arriving { source } else { none })
}

// Delivers a source's next chunk or its ending, and does what the library says.
fn Proxy.advance(edit self, source: SourceId, chunk_size: Int) {
  name = @fetches[source].name()
  rest = @site.body(name).bytes[@fetches[source].delivered..]
  var canceled = List<SourceId>(), update = Update {}
  if rest.is_empty() {
    ending = @site.documents[name].ending
    update = if ending is :broken_off { @page.abandon(source) } else { @page.finish(source) }
    @fetches[source].progress = if ending is :whole { :finished } else { :failed }
  } else {
    chunk = rest.first_items(chunk_size)
    update = @page.push(source, chunk)
    @fetches[source].delivered += chunk.size
    if source != shell and @fetches[source].delivered > @site.options.max_fragment_bytes {
      @fetches[source].progress = :failed
      canceled.push(source)
    }
  }

  if source != shell and @fetches[source].progress is :failed {
    @cancel_inside(source, edit canceled)
  }

  expect update.cancel.sorted() == canceled.sorted()
  @start_fetches(source, update)
  @paused.retain(paused => @fetches[paused].progress is :arriving)
  for later in update.pause { expect @paused.add(later) }
  for resumed in update.resume { expect @paused.swap_remove(resumed) }
  @sent.extend(update.output)
}

fn Proxy.cancel_inside(edit self, source: SourceId, edit canceled: List<SourceId>) {
  for child in @fetches[source].children.values() {
    if @fetches[child].progress is :arriving {
      @fetches[child].progress = :canceled
      canceled.push(child)
    }

    @cancel_inside(child, edit canceled)
  }
}

// The requests have to be for just the tags that the last chunk completed.
fn Proxy.start_fetches(edit self, source: SourceId, update: Update) {
  parent = @fetches[source]
  var end = 0, requests = Deque.of(update.fetch)
  for at in 0..@site.documents[parent.name()].items.size {
    end += @site.markup(parent.name(), at).size
    if end > parent.delivered or parent.progress is :failed { break }
    if parent.children.has(at) { continue }
    child = @site.wanted(parent.path, at) else continue
    request = requests.pop_front() else panic("an include was not requested")
    expect request.url == url_of(child) and not @fetches.has(request.source)
    @fetches[request.source] = Fetch {
      path: parent.path + [child],
      fallback: @site.fallback(parent.name(), at),
    }

    @fetches[source].children[at] = request.source
  }

  expect requests.is_empty()
}

// An include is followed by the parts that stand in its place.
type Part = text(Text) | include(SourceId)

// All that's known of the page from this source down, in document order.
fn Proxy.parts(self, source: SourceId) -> List<Part> {
  fetch = @fetches[source]
  if source != shell and fetch.progress is :failed { return [:text(fetch.fallback)] }

  reading = @site.read(fetch.name(), fetch.delivered)
  var parts = List<Part>()
  for at, item in @site.documents[fetch.name()].items[..reading.whole_items] {
    if item is :text(_) {
      parts.push(:text(@site.markup(fetch.name(), at)))
    } else if fetch.children.get(at) is some(child) {
      parts.push(:include(child))
      parts.append(@parts(child))
    } else {
      parts.push(:text(@site.fallback(fetch.name(), at)))
    }
  }

  parts + [:text(reading.text)]
}

// Counts the parts that can't be sent yet, and the sources that are arriving, as NOTES.md says to.
fn Proxy.buffered(self, unsent: [Part]) -> Int {
  var total = 0
  for part in unsent {
    total += if part is :text(text) { text.size } else { 512 }
  }

  for source in @arriving() {
    fetch = @fetches[source]
    total += url_of(fetch.name()).size + fetch.fallback.size
    total += @site.read(fetch.name(), fetch.delivered).held.size
  }

  total
}

fn Proxy.check(edit self) {
  (parts, arriving) = (@parts(shell), @arriving())
  ready =
    parts.find_where(part => part is :include(source) and arriving.has(source)) else parts.size
  expect @sent == parts[..ready].map(part => if part is :text(text) { text } else { "" }).join("")

  awaited = if parts.get(ready) is some(:include(source)) { source } else { shell }
  expect @page.status() == match @site.documents[0].ending {
    _ if arriving.has(awaited) => Status.waiting_on(awaited)
    :whole => :complete
    :broken_off => :truncated(:fetch_failed)
    :inside_a_tag => :truncated(:unclosed_tag)
  }

  (buffered, capacity) = (@buffered(parts[ready..]), @site.options.buffer_bytes)
  expect @page.buffered_bytes() == buffered
  if buffered <= capacity / 2 { @is_full = false }
  if buffered >= capacity { @is_full = true }
  for source in arriving {
    expect @page.is_paused(source) == @paused.has(source)
    expect @paused.has(source) == (@is_full and source != awaited)
  }
}

// A proxy that doesn't obey goes on pushing to paused sources.
fn serve(site: Site, seed: u64, obeys: Bool) {
  var rng = random.new(seed)
  var proxy = Proxy {
    site,
    page: Stitcher(url_of(0), site.options),
    fetches: Map.of_pairs([(shell, Fetch { path: [0] })]),
  }

  loop {
    readable = proxy.arriving().filter(source => not (obeys and proxy.paused.has(source)))
    source = rng.choice(readable) else break
    proxy.advance(source, 1 + rng.below(if rng.below(2) == 0 { 10 } else { 200 }))
    proxy.check()
  }

  expect proxy.arriving().is_empty() and proxy.page.buffered_bytes() == 0
  expect proxy.sent == site.render([0])
}

fn random_document(edit rng: random.Rng) -> Document {
  var items = List<Item>()
  for _ in 0..rng.below(6) {
    items.push(match rng.below(8) {
      0..=2 => :text(u8(rng.below(60)))
      3 | 4 => :include(Name(rng.below(5)))
      5 | 6 => :include_with_fallback(Name(rng.below(5)))
      else => :include_without_src
    })
  }

  Document {
    items,
    ending: match rng.below(8) {
      0 => :broken_off
      1 => :inside_a_tag
      else => :whole
    },
  }
}

test "a page agrees with the model after every call" {
  for seed in 0..3000 {
    var rng = random.new(u64(seed)), documents = List<Document>()
    for _ in 0..5 { documents.push(random_document(edit rng)) }
    options = Options {
      buffer_bytes: [0, 700, 1500, 3000, 1 << 20][rng.below(5)],
      max_fragment_bytes: [100, 1000, 1000][rng.below(3)],
      max_depth: [1, 2, 32, 32][rng.below(4)],
    }

    serve(Site { documents, options }, u64(seed), obeys: seed % 4 != 0)
  }
}
