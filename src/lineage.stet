// Refuses circular includes.

import ./address { Identity, identity_of }

must only panic explicitly

// A document is known by the URL that it was requested by, and by the last that it was redirected
// to. Those in between aren't its own, since many documents may pass through one, such as a login.
pub data Document { requested: Identity, moved_to: Identity? = none }

fn Document.is_at(self, identity: Identity) -> Bool {
  @requested == identity or (@moved_to is some(current) and current == identity)
}

spec fn Document.is_known_as(self, identity: Identity) -> Bool {
  @requested == identity or @moved_to == identity
}

spec fn Document.is_same_as(self, other: Document) -> Bool {
  @is_known_as(other.requested) or (other.moved_to is some(current) and @is_known_as(current))
}

pub type Lineage {
  // It's shared, since each include with a backup keeps a copy of its document's lineage.
  own_url: Frozen<Text>,
  // The page, and then each fragment on the way down to this source.
  pub readonly documents: List<Frozen<Document>>,
}
  claim not @documents.is_empty()
  // No document is inside itself.
  claim every i in 0..@documents.size, j in 0..i { not @documents[i].is_same_as(@documents[j]) }

pub fn Lineage.new(take page_url: Text) -> Lineage {
  claim result.url() == page_url and result.depth() == 0 and result.has(page_url)
  claim result.was_requested_by(page_url) and result.own().moved_to is none

  documents: List<Frozen<Document>> = [Frozen.of(Document { requested: identity_of(page_url) })]
  Lineage { own_url: Frozen.of(page_url), documents }
}

// The source's current URL.
pub fn Lineage.url(self) -> Str { @own_url.value }

// How many includes deep the source is. The shell's depth is 0.
pub fn Lineage.depth(self) -> Size { @documents.size - 1 }

pub spec fn Lineage.own(self) -> Document { @documents[@depth()].value }

pub spec fn Lineage.has(self, url: Str) -> Bool {
  opaque

  @documents.any(ancestor => ancestor.is_known_as(identity_of(url)))
}

// The same, leaving out the source itself.
pub spec fn Lineage.is_inside(self, url: Str) -> Bool {
  opaque

  @documents[..@depth()].any(ancestor => ancestor.is_known_as(identity_of(url)))
}

pub spec fn Lineage.was_requested_by(self, url: Str) -> Bool {
  opaque

  @own().requested == identity_of(url)
}

pub spec fn Lineage.is_child(self, parent: Lineage, url: Str) -> Bool {
  @url() == url
    and @has(url)
    and @was_requested_by(url)
    and @own().moved_to is none
    and @documents[..@depth()] == parent.documents
}

// It's at `url` now, inside the same documents, and still knows the URL that it was requested by.
pub spec fn Lineage.has_moved(self, before: Lineage, url: Str) -> Bool {
  @url() == url
    and @has(url)
    and @own().moved_to == identity_of(url)
    and @documents[..@depth()] == before.documents[..before.depth()]
    and every first: Text {
      if before.was_requested_by(first) { @was_requested_by(first) and @has(first) }
    }
}

// Returns the lineage of a fragment that this source includes, or none if that would be circular.
pub fn Lineage.child(self, take url: Text) -> Lineage? {
  claim (result is none) == @has(url)
  claim if result is some(child) { child.is_child(self, url) }

  identity = identity_of(url)
  if @documents.any(ancestor => ancestor.is_at(identity)) { return none }
  own = Document { requested: identity }
  Lineage { own_url: Frozen.of(url), documents: @documents + [Frozen.of(own)] }
}

// Returns this source's lineage once it has moved to `url`, or none if it would be inside itself.
pub fn Lineage.redirected(self, take url: Text) -> Lineage? {
  claim (result is none) == @is_inside(url)
  claim if result is some(moved) { moved.has_moved(self, url) }

  identity = identity_of(url)
  ancestors = @documents[..@depth()]
  if ancestors.any(ancestor => ancestor.is_at(identity)) { return none }
  own = Document { requested: @documents[@depth()].requested, moved_to: identity }
  Lineage { own_url: Frozen.of(url), documents: ancestors + [Frozen.of(own)] }
}
