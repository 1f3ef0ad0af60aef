// Decides which sources are paused.

import ./assembly { SourceId }

must only panic explicitly

// Each open source is in one of the two sets, so that a decision only visits those that it moves.
pub type Throttle {
  pub readonly capacity: Size,
  pub readonly is_full: Bool = false,
  pub readonly flowing: Set<SourceId> = Set(),
  pub readonly paused: Set<SourceId> = Set(),
}

pub data Changes { pause: List<SourceId> = [], resume: List<SourceId> = [] }

pub fn Throttle.new(capacity: Size) -> Throttle { Throttle { capacity } }

pub fn Throttle.add(edit self, source: SourceId) { @flowing.add(source) }

pub fn Throttle.remove(edit self, source: SourceId) {
  @flowing.swap_remove(source)
  @paused.swap_remove(source)
}

// Pauses all but the awaited source while the buffers are full, and none while they aren't. Once
// full, they count as full until they're half empty, or each chunk could pause and resume them all.
pub fn Throttle.regulate(edit self, buffered: Int, awaited: SourceId) -> Changes {
  @is_full = buffered >= @capacity or (@is_full and buffered > @capacity / 2)
  if not @is_full {
    resume = @paused.keys()
    move(resume, edit @paused, edit @flowing)
    return Changes { resume }
  }

  changes = Changes {
    pause: @flowing.keys().filter(source => source != awaited),
    resume: if @paused.has(awaited) { [awaited] } else { [] },
  }

  move(changes.pause, edit @flowing, edit @paused)
  move(changes.resume, edit @paused, edit @flowing)
  changes
}

fn move(sources: [SourceId], edit from: Set<SourceId>, edit to: Set<SourceId>) {
  for source in sources {
    from.swap_remove(source)
    to.add(source)
  }
}
