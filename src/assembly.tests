const a = SourceId(1)
const b = SourceId(2)
const c = SourceId(3)
const d = SourceId(4)

fn Assembly.add_text(edit self, source: SourceId, text: [u8]) { @add(source, :text(text)) }

// The shell is "<", a, "|", b and ">". Inside a are "(", c and ")".
fn page() -> Assembly {
  var assembly = Assembly()
  assembly.add_text(shell, "<")
  assembly.add(shell, :slot(a))
  assembly.add_text(shell, "|")
  assembly.add(shell, :slot(b))
  assembly.add_text(shell, ">")
  assembly.add_text(a, "(")
  assembly.add(a, :slot(c))
  assembly.add_text(a, ")")
  assembly.add_text(b, "b")
  assembly.add_text(c, "c")
  assembly
}

test "the page is in document order, whichever fragment finishes first" {
  var assembly = page(), output = List<u8>()
  for fragment in each([a, b, c], [a, c, b], [b, a, c], [b, c, a], [c, a, b], [c, b, a]) {
    assembly.accept(fragment)
    output.append(assembly.take_ready())
  }

  expect output == "<(c)|b>"
  expect assembly == Assembly()
}

test "the output stops at the first fragment that isn't settled" {
  var assembly = page()
  expect assembly.take_ready() == "<" and assembly.awaited() == a
  assembly.accept(b)
  expect assembly.take_ready() == "" and assembly.awaited() == a
  assembly.accept(a)
  expect assembly.take_ready() == "(" and assembly.awaited() == c
  assembly.accept(c)
  expect assembly.take_ready() == "c)|b>" and assembly.awaited() == shell
}

test "a rejected fragment leaves only its fallback, and nothing of what was inside it" {
  var assembly = page()
  if each(true, false) { assembly.accept(c) }
  expect assembly.reject(a, :text("sorry")) == [c]
  assembly.accept(b)
  expect assembly.take_ready() == "<sorry|b>"
  expect assembly == Assembly()
}

test "a backup takes a rejected fragment's place, and the two count as one slot" {
  var assembly = page()
  expect assembly.reject(a, :backup(d)) == [c]
  expect assembly.size() == 4 + 2 * slot_size
  expect assembly.take_ready() == "<" and assembly.awaited() == d
  expect assembly.size() == 3 + 2 * slot_size
  assembly.add_text(d, "d")
  assembly.accept(d)
  assembly.accept(b)
  expect assembly.take_ready() == "d|b>"
  expect assembly == Assembly()
}

test "a backup is forgotten with the fragment that its include is in" {
  var assembly = page()
  _ = assembly.reject(c, :backup(d))
  assembly.add_text(d, "d")
  expect assembly.reject(a, :text("sorry")) == [c, d]
  assembly.accept(b)
  expect assembly.take_ready() == "<sorry|b>"
  expect assembly == Assembly()
}

test "a fragment may be empty" {
  var assembly = Assembly()
  assembly.add(shell, :slot(a))
  assembly.add_text(shell, "end")
  assembly.accept(a)
  expect assembly.take_ready() == "end"
}

test "the size counts what's held, in drafts and settled fragments too" {
  var assembly = page()
  expect assembly.size() == 7 + 3 * slot_size
  assembly.accept(b)
  _ = assembly.take_ready()
  expect assembly.size() == 6 + 3 * slot_size
  _ = assembly.reject(a, :text("sorry"))
  expect assembly.size() == 8 + 2 * slot_size
}

test "text joins the text before it" {
  var assembly = page()
  assembly.add_text(shell, "!")
  assembly.add_text(b, "!")
  expect assembly.queue.last() == Piece.text(">!") and assembly.drafts[b] == [Piece.text("b!")]
}
