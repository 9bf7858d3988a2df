import sim
import ./calculator { Calculator }
import ./samples { any_bits }

const ready = Calculator.new()

fn quick_answer(line: Str, style: Style) -> Text? {
  // Digits in the padding would show if a number took in its surroundings.
  text = "1".repeat(padding) + line + "\n" + "1".repeat(padding)
  var lines = ShortLines.new(), out = List.filled(room(style), u8(0)), at = padding, end = 0
  lines.work_out(ready.tables, text, edit at)
  expect lines.count() == 1 and at == text.size - padding
  if lines.write(0, style, edit out, edit end) == 0 { return none }
  out[..end].utf8_lossy()
}

fn plain_answer(line: Str, style: Style) -> Text { answer.text(ready.evaluate(line), style) + "\n" }

fn any_term() -> Text {
  if Sim.below(2) == 0 { return any_bits(120) }
  coordinates = List.filled_by(2, _ => sim.one_of([1, -1]) * Sim.below(10.pow(Sim.below(18))))
  "({coordinates[0]},{sim.one_of(["", " "])}{coordinates[1]})"
}

test "ordinary lines are all answered, as the calculator answers them" (terms: u8, style: Style) {
  var line = any_term()
  for _ in 0..terms % 4 { line.add(sim.one_of(["+", "-", " + ", "  - "]) + any_term()) }
  line.add(sim.one_of(["", " ", "\r"]))
  expect quick_answer(line, style) == plain_answer(line, style)
}

test "a string of any length up to 128 is read and written" {
  for size in 1..=128 {
    for line in ["1".repeat(size), "1" + "0".repeat(size - 1), "0".repeat(size)] {
      expect quick_answer(line, Style { only: :bits }) == plain_answer(line, Style { only: :bits })
    }
  }
}

test "a string of any length up to 128 gets the zeros that it's short of" {
  for size in 1..=128 {
    line = "110".repeat(43).first_bytes(size).text()
    for width in [max(size - 1, 1), size, size + 1, 128, 129, 1000] {
      expect quick_answer(line, Style { only: :bits, width })
        == "0".repeat(width - size) + line + "\n"
    }
  }
}

test "there's room for the longest coordinates after the widest string" {
  point = "(-999999999999999999, -999999999999999999)"
  line = point + " + {point}"
  style = Style { width: each(128, 129, 1000) }
  expect quick_answer(line, style) == plain_answer(line, style)
}

test "near the limits, an answer is right or is left to the calculator" (style: Style) {
  largest = "999999999999999999"
  point = "({sim.one_of(["", "-"])}{largest}, {sim.one_of(["", "-"])}{largest})"
  line = sim.one_of([
    "1{any_bits(4)}{any_bits(1).repeat(124)}",
    "1{any_bits(4)}{"01".repeat(61)} {sim.one_of(["+", "-"])} 1{any_bits(4)}{"10".repeat(61)}",
    point + " + {point}".repeat(Sim.below(12)),
  ])
  if quick_answer(line, style) is some(text) { expect text == plain_answer(line, style) }
}

test "any text gets the calculator's answer or is left to the calculator" (picks: List<u8>) {
  words = ["0", "1", "(1,2)", "(", ")", ",", "+", "-", " ", "9", "\r", "\t"]
  line = picks.first_items(7).map(pick => words[Int(pick) % words.size].text()).join("")
  if quick_answer(line, Style {}) is some(text) { expect text == plain_answer(line, Style {}) }
}
