// Tests write a loop as text, with "#" for a lit tick and "." for a dark one.
pub fn marks(text: Str) -> List<Bool> { text.bytes.map(mark => mark == '#') }

pub fn written(ticks: [Bool]) -> Text {
  var text = ""
  for is_lit in ticks {
    text.push(if is_lit { '#' } else { '.' })
  }

  text
}
