// Reads the attributes of a start tag, which are the bytes between its name and its `>` or `/>`.

must only panic explicitly

// Returns an include's `src` and its `alt`.
pub fn find_urls(attributes: [u8]) -> (Text?, List<u8>?) {
  found = read_attributes(attributes) else return (none, none)
  :once(src) = found.src else return (none, none)
  :once(alt) = found.alt else return (src.utf8(), none)
  (src.utf8(), alt)
}

pub type Attribute = missing | once([u8]) | repeated
pub data Attributes { src: Attribute = :missing, alt: Attribute = :missing }

fn Attribute.given(self, value: [u8]) -> Attribute {
  if self is :missing { :once(value) } else { :repeated }
}

// Returns none unless all the attributes have the form name="value" or name='value'.
pub fn read_attributes(attributes: [u8]) -> Attributes? {
  var found = Attributes {}, rest = attributes.trim()
  while not rest.is_empty() {
    (before, after) = rest.cut('=')
    name = before.trim_end()
    if name.is_empty() or name.any(byte => byte.is_space()) { return none }

    quoted = (try after).trim_start()
    quote = try quoted.first()
    if quote is not '"' | '\'' { return none }
    (value, tail) = quoted[1..].cut(quote)
    rest = (try tail).trim_start()

    if name == "src" { found.src = found.src.given(value) }
    if name == "alt" { found.alt = found.alt.given(value) }
  }

  found
}
