part of stitcher

// Every fragment is inside an older one, or else in the queue, so they all go when the queue does.
proof fn nothing_is_left(page: Stitcher) {
  claim if page.is_linked() and not page.open.has(shell) and page.assembly.queue.size == 0 {
    page.is_over()
  }

  if page.is_linked() and not page.open.has(shell) and page.assembly.queue.size == 0 {
    none_is_left_below(page, page.last_id + 1)
    prove every source, _ in page.open { false }
    prove every source, _ in page.assembly.drafts { false }
    prove every source, _ in page.assembly.settled { false }
    prove page.open.is_empty()
      and page.assembly.drafts.is_empty()
      and page.assembly.settled.is_empty()
  }
}

proof fn none_is_left_below(page: Stitcher, limit: Int) {
  require page.is_linked() and not page.open.has(shell) and page.assembly.queue.size == 0
  require limit <= page.last_id + 1
  claim every source: SourceId {
    if Int(source) < limit {
      not page.open.has(source) and not page.assembly.settled.has(source)
    }
  }

  decreases limit

  if limit > 0 {
    none_is_left_below(page, limit - 1)
    next = SourceId(limit - 1)
    prove every parent, pieces in page.assembly.drafts {
      parent >= next and assembly.slots_in(pieces, next) == 0
    }

    prove every parent, pieces in page.assembly.settled {
      parent >= next and assembly.slots_in(pieces, next) == 0
    }

    prove page.assembly.slots(next) == 0
  }
}
