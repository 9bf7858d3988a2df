// Shows each bracket that was found as a square one.
fn marked(text: Str) -> Text {
  factors = Factors.find(text)
  List.filled_by(text.size, at => if factors.has(at) { u8('[') } else { text[at] }).utf8_lossy()
}

test marked {
  "(1 + (1))"             => "(1 + (1))"
  "(1) * (1) + (1)\t^2"   => "[1) * (1) + [1)\t^2"
  "((1) + ((1)) / 1) % 1" => "[(1) + [(1)) / 1) % 1"
  "(1) - 1 * 1"           => "(1) - 1 * 1"
  "((1) * 1"              => "([1) * 1"
  "(1)) * 1"              => "(1)) * 1"
}
