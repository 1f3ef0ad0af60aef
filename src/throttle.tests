const a = SourceId(1)
const b = SourceId(2)
const c = SourceId(3)

fn full_throttle() -> Throttle {
  var throttle = Throttle(100)
  throttle.add(a)
  throttle.add(b)
  expect throttle.regulate(99, a) == Changes {}
  expect throttle.regulate(100, a) == Changes { pause: [b] }
  throttle
}

test "sources stay paused until the buffers are half empty" {
  var throttle = full_throttle()
  expect throttle.regulate(51, a) == Changes {}
  expect throttle.regulate(50, a) == Changes { resume: [b] }
  expect throttle.regulate(99, a) == Changes {}
}

test "a source resumes as soon as it's awaited, however full the buffers are" {
  var throttle = full_throttle()
  expect throttle.regulate(1000, b) == Changes { pause: [a], resume: [b] }
}

test "a source that opens while the buffers are full is paused at once" {
  var throttle = full_throttle()
  throttle.add(c)
  expect throttle.regulate(100, a) == Changes { pause: [c] }
}

test "a source that has closed isn't resumed" {
  var throttle = full_throttle()
  throttle.remove(b)
  expect throttle.regulate(0, a) == Changes {}
}
