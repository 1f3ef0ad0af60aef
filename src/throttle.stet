// Decides which sources are paused.

import ./assembly { SourceId }

must only panic explicitly

// Each open source is in one of the two sets, so that a decision only visits those that it moves.
pub type Throttle {
  pub readonly capacity: Size,
  pub readonly is_full: Bool = false,
  pub readonly flowing: Set<SourceId> = Set(),
  pub readonly paused: Set<SourceId> = Set(),
}
  claim every source in @paused { not @flowing.has(source) }

pub spec fn Throttle.has(self, source: SourceId) -> Bool {
  @flowing.has(source) or @paused.has(source)
}

pub data Changes { pause: List<SourceId> = [], resume: List<SourceId> = [] }

pub fn Throttle.new(capacity: Size) -> Throttle { Throttle { capacity } }

pub fn Throttle.add(edit self, source: SourceId) {
  proved require not @has(source)

  @flowing.add(source)
}

pub fn Throttle.remove(edit self, source: SourceId) {
  @flowing.swap_remove(source)
  @paused.swap_remove(source)
}

// Pauses all but the awaited source while the buffers are full, and none while they aren't. Once
// full, they count as full until they're half empty, or each chunk could pause and resume them all.
pub fn Throttle.regulate(edit self, buffered: Int, awaited: SourceId) -> Changes {
  claim not @paused.has(awaited)
  claim if buffered >= @capacity {
    every source in @flowing { source == awaited }
  }

  claim if buffered < @capacity and buffered <= @capacity / 2 {
    every source: SourceId { not @paused.has(source) }
  }

  claim @capacity == old @capacity
  claim every source: SourceId { @has(source) == (old self).has(source) }

  // The caller is told of just what changed.
  claim every source: SourceId {
    result.pause.has(source) == (@paused.has(source) and not (old @paused).has(source))
      and result.resume.has(source) == ((old @paused).has(source) and not @paused.has(source))
  }

  @is_full = buffered >= @capacity or (@is_full and buffered > @capacity / 2)
  if not @is_full {
    resume = @paused.keys()
    move(resume, edit @paused, edit @flowing)
    return Changes { resume }
  }

  changes = Changes {
    pause: @flowing.keys().filter(source => source != awaited),
    resume: if @paused.has(awaited) { [awaited] } else { [] },
  }

  move(changes.pause, edit @flowing, edit @paused)
  move(changes.resume, edit @paused, edit @flowing)
  changes
}

fn move(sources: [SourceId], edit from: Set<SourceId>, edit to: Set<SourceId>) {
  claim every source: SourceId {
    from.has(source) == ((old from).has(source) and not sources.has(source))
      and to.has(source) == ((old to).has(source) or sources.has(source))
  }

  for source in sources {
    from.swap_remove(source)
    to.add(source)
  }
}
