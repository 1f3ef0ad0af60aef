// Puts the pieces of a page in document order.
//
// The shell's pieces join a queue. A fragment's collect in a draft, which the output never reads,
// until the fragment is settled: as its draft if it finished, or as its fallback if it failed. When
// a settled fragment's slot reaches the front of the queue, its pieces take the slot's place.

import ./tally { Tally }

must only panic explicitly

// Names the shell or a fragment within one page. No id is used twice.
pub type SourceId = distinct Int

pub const shell = SourceId(0)

// A slot is where a fragment goes.
pub type Piece = text(List<u8>) | slot(SourceId)

// About what it takes to keep track of a fragment. Without it, a shell made of nothing but include
// tags would never fill the buffers.
const slot_size = 512

fn Piece.size(self) -> Size {
  match self {
    :text(bytes) => bytes.size
    :slot(_) => slot_size
  }
}

pub type Assembly {
  // The total size of the pieces that are held.
  held: Tally = Tally(),
  queue: Deque<Piece> = Deque(),
  drafts: Map<SourceId, List<Piece>> = Map(),
  settled: Map<SourceId, List<Piece>> = Map(),
}

pub fn Assembly.new() -> Assembly { Assembly {} }

pub fn Assembly.size(self) -> Size { @held.bytes }

// Adds a piece to the end of the shell, or of a fragment that isn't settled yet. Text joins the
// text before it, so that tiny chunks take no more memory than large ones.
pub fn Assembly.add(edit self, source: SourceId, take piece: Piece) {
  @held.add(piece.size())
  if source == shell {
    if piece is :text(more) and edit @queue.last() is some(:text(bytes)) {
      return bytes.extend(more)
    }

    return @queue.push_back(piece)
  }

  edit draft = @drafts.get_or_insert(source, [])
  if piece is :text(more) and edit draft.last() is some(:text(bytes)) { return bytes.extend(more) }
  draft.push(piece)
}

// Settles a fragment as the pieces that were added to it.
pub fn Assembly.accept(edit self, fragment: SourceId) {
  @settled[fragment] = @drafts.swap_remove(fragment) else []
}

// Settles a fragment as its fallback. Returns the fragments that were inside it, at any depth,
// which are forgotten too.
pub fn Assembly.reject(edit self, fragment: SourceId, take fallback: List<u8>) -> List<SourceId> {
  var dropped = @drafts.swap_remove(fragment) else [], inside = List<SourceId>()
  while dropped.pop() is some(piece) {
    @held.subtract(piece.size())
    :slot(child) = piece else continue
    inside.push(child)
    if @drafts.swap_remove(child) is some(pieces) { dropped.append(pieces) }
    if @settled.swap_remove(child) is some(pieces) { dropped.append(pieces) }
  }

  @held.add(fallback.size)
  @settled[fragment] = [:text(fallback)]
  inside
}

// Removes and returns the bytes up to the first slot whose fragment isn't settled.
pub fn Assembly.take_ready(edit self) -> List<u8> {
  var output = List<u8>()
  while @queue.pop_front() is some(piece) {
    match take piece {
      :text(bytes) => output.append(bytes)
      :slot(fragment) => {
        pieces = @settled.swap_remove(fragment) else {
          @queue.push_front(:slot(fragment))
          break
        }

        @held.subtract(slot_size)
        prepend(edit @queue, pieces)
      }
    }
  }

  @held.subtract(output.size)
  output
}

// The source that holds up the output, once what's ready has been taken.
pub fn Assembly.awaited(self) -> SourceId {
  if @queue.first() is some(:slot(fragment)) { fragment } else { shell }
}

fn prepend(edit queue: Deque<Piece>, take pieces: List<Piece>) {
  while pieces.pop() is some(piece) { queue.push_front(piece) }
}
