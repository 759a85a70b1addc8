import ./input { Input }
import ./minutes { Minute, Span }

pub fn at(text: Str) -> Minute { minutes.parse(text) else panic("that's a time") }

pub fn between(from: Str, to: Str) -> Span { Span { from: at(from), to: at(to) } }

pub fn input_of(text: Str) -> Input {
  var lines = List<input.Line>()
  for index, line in text.lines() {
    if input.read_line("in:{index + 1}", line) is some(parsed) { lines.push(parsed) }
  }

  input.assemble(lines)
}
