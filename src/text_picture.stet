// Shows a picture as block characters. Each one holds two pixels, which makes them about square.
import colors { Color, ColorSupport }
import ./picture { Picture }

// The background is left to the terminal.
pub fn render(painted: Picture, support: ColorSupport) -> Text {
  var text = ""
  for y in 0..painted.height by 2 {
    upper = painted.row(y)
    lower = if y + 1 < painted.height {
      copy painted.row(y + 1)
    } else {
      List.filled(painted.width, picture.background)
    }

    if support is :plain | :no_color {
      text.add(plain_line(upper, lower).trim_end())
    } else {
      text.add(colored_line(upper, lower, painted.palette, support))
    }

    text.push('\n')
  }

  text
}

// Without colour, the axes would look like points, so they're left out.
fn plain_line(upper: [u8], lower: [u8]) -> Text {
  var line = ""
  for x, ink in upper {
    is_shadow = max(ink, lower[x]) == picture.shadow
    line.add(
      if is_shadow {
        "░"
      } else {
        character(ink >= picture.first_dragon_ink, lower[x] >= picture.first_dragon_ink)
      }
    )
  }

  line
}

table character(has_upper: Bool, has_lower: Bool) -> Str {
  true  | true  => "█"
  true  | false => "▀"
  false | true  => "▄"
  false | false => " "
}

fn colored_line(upper: [u8], lower: [u8], palette: [Color], support: ColorSupport) -> Text {
  var line = "", shown = (picture.background, picture.background)
  for x, ink in upper {
    // A character has one colour, so if there are two, the lower one goes behind it.
    (front, back) = if ink == picture.background { (lower[x], ink) } else { (ink, lower[x]) }
    if (front, back) != shown {
      line.add("\u{1b}[0")
      if front != picture.background { line.add(";{color_code(palette[front], support, 30)}") }
      if back != picture.background { line.add(";{color_code(palette[back], support, 40)}") }
      line.add("m")
      shown = (front, back)
    }

    line.add(character(ink != picture.background, ink == picture.background and front != ink))
  }

  line + "\u{1b}[0m"
}

// The codes for a character's colour start at 30, and those for the colour behind it at 40.
fn color_code(color: Color, support: ColorSupport, base: Int) -> Text {
  (red, green, blue) = (Int(color.red()), Int(color.green()), Int(color.blue()))
  match support {
    :true_color => "{base + 8};2;{red};{green};{blue}"
    :ansi256 =>
      "{base + 8};5;{16 + 36 * cube_level(red) + 6 * cube_level(green) + cube_level(blue)}"
    :ansi16 => {
      brightest = max(red, max(green, blue))
      if brightest < 112 { return "{base + 60}" }  // This is dark grey, since black may not show.
      strong = 3 * brightest / 4
      "{base + Int(red >= strong) + 2 * Int(green >= strong) + 4 * Int(blue >= strong)}"
    }
    :plain | :no_color => panic("a line without colour has no codes")
  }
}

// The nearest of the levels 0, 95, 135, 175, 215 and 255.
fn cube_level(channel: Int) -> Int {
  if channel < 48 { 0 } else { max((channel - 35) / 40, 1) }
}
