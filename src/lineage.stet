// Refuses circular includes.

import ./address { Identity, identity_of }

must only panic explicitly

pub type Lineage {
  // It's shared, since each include with a backup keeps a copy of its document's lineage.
  own_url: Frozen<Text>,
  // The page, and then each fragment on the way down to this source.
  pub readonly documents: List<Frozen<Identity>>,
}
  claim not @documents.is_empty()
  // No document is inside itself.
  claim every i in 0..@documents.size, j in 0..i { @documents[i].value != @documents[j].value }

pub fn Lineage.new(take page_url: Text) -> Lineage {
  claim result.url() == page_url and result.depth() == 0 and result.has(page_url)

  documents: List<Frozen<Identity>> = [Frozen.of(identity_of(page_url))]
  Lineage { own_url: Frozen.of(page_url), documents }
}

// The source's own URL.
pub fn Lineage.url(self) -> Str { @own_url.value }

// How many includes deep the source is. The shell's depth is 0.
pub fn Lineage.depth(self) -> Size { @documents.size - 1 }

pub spec fn Lineage.has(self, url: Str) -> Bool {
  opaque

  @documents.any(ancestor => ancestor.value == identity_of(url))
}

pub spec fn Lineage.is_child(self, parent: Lineage, url: Str) -> Bool {
  @url() == url and @has(url) and @documents[..@depth()] == parent.documents
}

// Returns the lineage of a fragment that this source includes, or none if that would be circular.
pub fn Lineage.child(self, take url: Text) -> Lineage? {
  claim (result is none) == @has(url)
  claim if result is some(child) { child.is_child(self, url) }

  identity = identity_of(url)
  if @documents.any(ancestor => ancestor.value == identity) { return none }
  Lineage { own_url: Frozen.of(url), documents: @documents + [Frozen.of(identity)] }
}
