part of stitcher

// Every fragment is inside an older one, or else in the queue, so they all go when the queue does.
proof fn nothing_is_left(page: Stitcher) {
  claim if page.is_linked() and not page.open.has(shell) and page.assembly.queue.size == 0 {
    page.is_over()
  }

  if page.is_linked() and not page.open.has(shell) and page.assembly.queue.size == 0 {
    none_is_left_below(page, page.last_id + 1)
  }
}

proof fn none_is_left_below(page: Stitcher, limit: Int) {
  require page.is_linked() and not page.open.has(shell) and page.assembly.queue.size == 0
  require limit <= page.last_id + 1
  claim every source: SourceId {
    if Int(source) < limit {
      not page.open.has(source) and not page.assembly.settled.has(source)
    }
  }

  decreases limit

  if limit > 0 { none_is_left_below(page, limit - 1) }
}

// One turn of the loop in `place`, which takes the page from `before` to `after`.
proof fn adds_token(
  start: Stitcher,
  before: Stitcher,
  after: Stitcher,
  source: SourceId,
  parent: Lineage,
  tokens: [Token],
  token: Token,
  earlier: [Request],
  requests: [Request],
) {
  require start.open.get(source) is some(outer) and outer.lineage == parent
  require before.has_added(start, source, marks_of(tokens), parent, earlier)
  require before.only_extends(start, source) and after.only_extends(before, source)
  require match token {
    :text(bytes) => after.has_appended(before, source, bytes)
      and after.last_id == before.last_id
      and requests == earlier
    :include(include) => after.has_included(before, source, include, earlier, requests)
  }

  claim after.has_added(start, source, marks_of(tokens + [token]), parent, requests)

  match token {
    :text(bytes) => {
      prove marks_of(tokens + [token]) == marks_of(tokens) + as_text(bytes)
      text_is_itself(marks_of(tokens), bytes, requests, parent, after.options)
    }
    :include(include) => {
      one_more_include(marks_of(tokens), include, earlier, requests, parent, after.options)
    }
  }
}

proof fn text_is_itself(
  marks: [Mark],
  text: [u8],
  requests: [Request],
  parent: Lineage,
  options: Options,
) {
  claim wanted_in(marks + as_text(text), parent, options) == wanted_in(marks, parent, options)
  claim every outcome: Outcome {
    spelled(marks + as_text(text), requests, parent, options, outcome)
      == spelled(marks, requests, parent, options, outcome) + text
  }

  decreases text.size

  if text.last() is some(last) {
    earlier = text[..text.size - 1]
    text_is_itself(marks, earlier, requests, parent, options)
  }
}

proof fn one_more_include(
  marks: [Mark],
  include: Include,
  earlier: [Request],
  requests: [Request],
  parent: Lineage,
  options: Options,
) {
  is_wanted = url_to_request(include, parent, options) is not none

  require if is_wanted {
    requests.size > 0 and requests[..requests.size - 1] == earlier
  } else {
    requests == earlier
  }

  claim every outcome: Outcome {
    spelled(marks + [Mark.include(include)], requests, parent, options, outcome)
      == spelled(marks, earlier, parent, options, outcome)
        + if is_wanted {
          outcome.get(requests[requests.size - 1].source) else []
        } else {
          include.fallback
        }
  }
}
