fn sample() -> Picture {
  (red, blue) = (picture.first_dragon_ink, picture.first_dragon_ink + 1)
  var palette = List.filled(red, colors.rgb(70, 76, 98))
  palette.extend([colors.rgb(255, 0, 0), colors.rgb(0, 95, 255)])
  pixels: List<u8> = [red, red, 0, 0, blue, 0, blue, 0, 0, red, picture.axis, 0]
  Picture { width: 4, height: 3, pixels, palette }
}

fn visible(support: ColorSupport) -> Text { render(sample(), support).replace("\u{1b}", "^") }

test visible {
  :plain    => "█▀▄\n ▀\n"
  :no_color => "█▀▄\n ▀\n"
  :ansi16   => "^[0;31;44m▀^[0;31m▀^[0;34m▄^[0m ^[0m\n ^[0;31m▀^[0;90m▀^[0m ^[0m\n"
}

test color_code {
  colors.rgb(1, 2, 3), :true_color, 40    => "48;2;1;2;3"
  colors.rgb(0, 95, 255), :ansi256, 30    => "38;5;27"
  colors.rgb(130, 180, 220), :ansi256, 40 => "48;5;110"
}

test "without colour, a shadow is shaded wherever no dragon shares its character" {
  pixels: List<u8> = [picture.shadow, picture.shadow, 0, picture.first_dragon_ink]
  expect render(Picture { ..sample(), width: 2, height: 2, pixels }, :plain) == "░▄\n"
}
