// Puts the pieces of a page in document order.
//
// The shell's pieces join a queue. A fragment's collect in a draft, which the output never reads,
// until the fragment is settled: as its draft if it finished, or as its backup or its fallback if
// it failed. When a settled fragment's slot reaches the front of the queue, its pieces take the
// slot's place.

import ./tally { Tally }

must only panic explicitly

// Names the shell or a fragment within one page. No id is used twice.
pub type SourceId = distinct Int

pub const shell = SourceId(0)

pub type Piece =
  | text(List<u8>)
  // Where a fragment goes.
  | slot(SourceId)
  // A slot that fills the slot of a failed fragment. It has no size, so an include counts just
  // once.
  | backup(SourceId)

// About what it takes to keep track of a fragment. Without it, a shell made of nothing but include
// tags would never fill the buffers.
const slot_size = 512

fn Piece.size(self) -> Size {
  match self {
    :text(bytes) => bytes.size
    :slot(_) => slot_size
    :backup(_) => 0
  }
}

pub type Assembly {
  // The total size of the pieces that are held.
  held: Tally = Tally(),
  pub readonly queue: Deque<Piece> = Deque(),
  pub readonly drafts: Map<SourceId, List<Piece>> = Map(),
  pub readonly settled: Map<SourceId, List<Piece>> = Map(),
}
  claim @held.bytes == @total_weight()
  // So no fragment is inside itself.
  claim every fragment, pieces in @drafts { are_newer(pieces, fragment) }
  claim every fragment, pieces in @settled { are_newer(pieces, fragment) }

pub spec fn are_newer(pieces: [Piece], parent: SourceId) -> Bool {
  every piece in pieces {
    if piece is :slot(child) | :backup(child) { child > parent }
  }
}

// What pieces count for in the buffers, by "Buffered bytes" in NOTES.md.
spec fn weight(pieces: [Piece]) -> Int {
  pieces.sum(piece => match piece {
    :text(bytes) => bytes.size
    :slot(_) => 512
    :backup(_) => 0
  })
}

pub spec fn Assembly.total_weight(self) -> Int {
  weight(@queue.items())
    + @drafts.values().sum(pieces => weight(pieces))
    + @settled.values().sum(pieces => weight(pieces))
}

// How many slots the fragment has, in the queue and inside other fragments.
pub spec fn Assembly.slots(self, fragment: SourceId) -> Int {
  slots_in(@queue.items(), fragment)
    + @drafts.values().sum(pieces => slots_in(pieces, fragment))
    + @settled.values().sum(pieces => slots_in(pieces, fragment))
}

pub spec fn Assembly.unfilled(self, fragment: SourceId) -> Int {
  @slots(fragment) - Int(@settled.has(fragment))
}

pub spec fn slots_in(pieces: [Piece], fragment: SourceId) -> Int {
  pieces.count(piece => piece is :slot(other) | :backup(other) and other == fragment)
}

// What each fragment turns out to contribute to the page. The claims hold for every such outcome
// that fits the fragments settled so far, so they don't depend on which comes next.
pub type Outcome = Map<SourceId, List<u8>>

// The bytes that some pieces stand for, in document order.
pub spec fn rendered(pieces: [Piece], outcome: Outcome) -> [u8] {
  pieces.flat_map(piece => match piece {
    :text(bytes) => bytes
    :slot(fragment) | :backup(fragment) => outcome.get(fragment) else []
  })
}

pub spec fn Assembly.fits(self, outcome: Outcome) -> Bool {
  every fragment, pieces in @settled {
    (outcome.get(fragment) else []) == rendered(pieces, outcome)
  }
}

// The part of the page that hasn't been taken yet, as far as the shell has come.
pub spec fn Assembly.rest(self, outcome: Outcome) -> [u8] { rendered(@queue.items(), outcome) }

pub spec fn Assembly.draft(self, fragment: SourceId) -> [Piece] { @drafts.get(fragment) else [] }

spec fn Assembly.holds_same(self, before: Assembly, fragment: SourceId) -> Bool {
  @draft(fragment) == before.draft(fragment)
    and @settled.get(fragment) == before.settled.get(fragment)
}

// Whether nothing is ready to be taken.
pub spec fn Assembly.is_drained(self) -> Bool {
  @queue.size == 0 or (@queue.items()[0] is :slot(fragment) and not @settled.has(fragment))
}

pub fn Assembly.new() -> Assembly { Assembly {} }

pub fn Assembly.size(self) -> Size { @held.bytes }

// Adds a piece to the end of the shell, or of a fragment that isn't settled yet. Text joins the
// text before it, so that tiny chunks take no more memory than large ones.
pub fn Assembly.add(edit self, source: SourceId, take piece: Piece) {
  proved require piece is :text(_) or (piece is :slot(child) and child > source)
  claim every outcome: Outcome {
    if source == shell {
      @rest(outcome) == (old self).rest(outcome) + rendered([piece], outcome)
    } else {
      rendered(@draft(source), outcome) == rendered((old self).draft(source) + [piece], outcome)
    }
  }

  claim every fragment: SourceId {
    @slots(fragment) == (old self).slots(fragment) + Int(piece == :slot(fragment))
  }

  claim source == shell or identical(@queue, old @queue)
  claim every other: SourceId { other == source or @draft(other) == (old self).draft(other) }
  claim identical(@settled, old @settled)

  @held.add(piece.size())
  if source == shell {
    if piece is :text(more) and edit @queue.last() is some(:text(bytes)) {
      return bytes.extend(more)
    }

    return @queue.push_back(piece)
  }

  edit draft = @drafts.get_or_insert(source, [])
  if piece is :text(more) and edit draft.last() is some(:text(bytes)) { return bytes.extend(more) }
  draft.push(piece)
}

// Settles a fragment as the pieces that were added to it.
pub fn Assembly.accept(edit self, fragment: SourceId) {
  proved require not @settled.has(fragment)
  claim @settled.get(fragment) is some(pieces) and pieces == (old self).draft(fragment)
  claim every other: SourceId { other == fragment or @holds_same(old self, other) }
  claim every other: SourceId { @slots(other) == (old self).slots(other) }
  claim identical(@queue, old @queue)

  @settled[fragment] = @drafts.swap_remove(fragment) else []
}

// Settles a fragment as its backup or its fallback. Returns the fragments that were inside it, at
// any depth, which are forgotten too.
pub fn Assembly.reject(edit self, fragment: SourceId, take substitute: Piece) -> List<SourceId> {
  proved require not @settled.has(fragment) and are_newer([substitute], fragment)
  claim @settled.get(fragment) is some([only]) and only == substitute
  claim every other: SourceId {
    @drafts.has(other) == ((old @drafts).has(other) and other != fragment and not result.has(other))
  }

  claim every inside in result { inside > fragment }
  claim every outcome: Outcome {
    if (old self).fits(outcome)
        and (outcome.get(fragment) else []) == rendered([substitute], outcome) {
      @fits(outcome)
    }
  }

  claim every other: SourceId {
    other == fragment or result.has(other) or @holds_same(old self, other)
  }

  claim every other: SourceId {
    @slots(other)
        == (old self).slots(other) - result.count_of(other) + slots_in([substitute], other)
      and @settled.has(other)
        == (other == fragment or ((old @settled).has(other) and not result.has(other)))
  }

  claim identical(@queue, old @queue)

  var dropped = @drafts.swap_remove(fragment) else [], inside = List<SourceId>()
  while dropped.pop() is some(piece) {
    invariant @held.bytes == @total_weight() + weight(dropped)
    invariant every other: SourceId {
      @slots(other) + slots_in(dropped, other) + inside.count_of(other) == (old self).slots(other)
    }

    invariant are_newer(dropped, fragment) and every child in inside { child > fragment }
    invariant not @drafts.has(fragment) and not @settled.has(fragment)
    invariant every other: SourceId {
      identical(
        @settled.get(other),
        if inside.has(other) { none } else { (old @settled).get(other) },
      )
        and identical(
          @drafts.get(other),
          if other == fragment or inside.has(other) { none } else { (old @drafts).get(other) },
        )
    }

    @held.subtract(piece.size())
    (:slot(child) | :backup(child)) = piece else continue
    inside.push(child)
    if @drafts.swap_remove(child) is some(pieces) { dropped.append(pieces) }
    if @settled.swap_remove(child) is some(pieces) { dropped.append(pieces) }
  }

  @held.add(substitute.size())
  @settled[fragment] = [substitute]
  inside
}

// Removes and returns the bytes up to the first slot whose fragment isn't settled.
pub fn Assembly.take_ready(edit self) -> List<u8> {
  // What's taken is just the front of the page, and all of it that's ready.
  claim every outcome: Outcome {
    if (old self).fits(outcome) {
      result + @rest(outcome) == (old self).rest(outcome) and @fits(outcome)
    }
  }

  claim @is_drained()
  claim if (old self).is_drained() { result.is_empty() }
  claim identical(@drafts, old @drafts)
  claim every fragment, _ in @settled { (old @settled).has(fragment) }

  // A slot only goes together with the settled fragment that fills it.
  claim every fragment: SourceId { @unfilled(fragment) == (old self).unfilled(fragment) }

  var output = List<u8>()
  while @queue.pop_front() is some(piece) {
    invariant every outcome: Outcome {
      if (old self).fits(outcome) {
        output + @rest(outcome) == (old self).rest(outcome) and @fits(outcome)
      }
    }

    invariant @held.bytes == @total_weight() + output.size
    invariant every fragment: SourceId { @unfilled(fragment) == (old self).unfilled(fragment) }
    invariant if (old self).is_drained() { output.is_empty() and @is_drained() }

    match take piece {
      :text(bytes) => output.append(bytes)
      :slot(fragment) => {
        pieces = @settled.swap_remove(fragment) else {
          @queue.push_front(:slot(fragment))
          break
        }

        @held.subtract(slot_size)
        prepend(edit @queue, pieces)
      }
      // The slot that it filled has just gone, so now it's the one that counts.
      :backup(fragment) => {
        @held.add(slot_size)
        @queue.push_front(:slot(fragment))
      }
    }
  }

  @held.subtract(output.size)
  output
}

// The source that holds up the output, once what's ready has been taken.
pub fn Assembly.awaited(self) -> SourceId {
  claim if @is_drained() {
    if @queue.size == 0 { result == shell } else { @queue.items()[0] == :slot(result) }
  }

  if @queue.first() is some(:slot(fragment)) { fragment } else { shell }
}

fn prepend(edit queue: Deque<Piece>, take pieces: List<Piece>) {
  claim queue.items() == pieces + (old queue).items()

  while pieces.pop() is some(piece) { queue.push_front(piece) }
}
