// Refuses circular includes.

must only panic explicitly

// The URL of the page, and then that of each fragment on the way down to one source.
pub type Lineage { pub readonly urls: List<Frozen<Text>> }
  claim not @urls.is_empty()
  // No document is inside itself.
  claim every i in 0..@urls.size, j in 0..i { @urls[i].value != @urls[j].value }

pub fn Lineage.new(take page_url: Text) -> Lineage { Lineage { urls: [Frozen.of(page_url)] } }

// The source's own URL.
pub fn Lineage.url(self) -> Str { @urls[@depth()].value }

// How many includes deep the source is. The shell's depth is 0.
pub fn Lineage.depth(self) -> Size { @urls.size - 1 }

pub fn Lineage.has(self, url: Str) -> Bool { @urls.any(ancestor => ancestor.value == url) }

pub spec fn Lineage.is_child(self, parent: Lineage, url: Str) -> Bool {
  @url() == url and @urls[..@depth()] == parent.urls
}

// Returns the lineage of a fragment that this source includes, or none if that would be circular.
pub fn Lineage.child(self, take url: Text) -> Lineage? {
  claim (result is none) == @urls.any(ancestor => ancestor.value == url)
  claim if result is some(child) { child.is_child(self, url) }

  if @has(url) { return none }
  Lineage { urls: @urls + [Frozen.of(url)] }
}
