// Paints dragons. The colour follows the count, which shows the smaller dragons inside each one.
import colors { Color }
import ./dragon { Count }
import ./frame { Frame, Side }
import ./picture { Picture }
import ./point { Point }

pub data Scene { count: Count, is_outline: Bool = false }

pub data Painting { picture: Picture, frame: Frame }

// The count is cut into this many equal runs, each with its own ink.
const bands = 32

// Cells this many pixels wide are set apart by a line, so that single points can be counted.
const smallest_tile = 8

pub fn paint(scene: Scene, width: Side, height: Side) -> Painting {
  frame = Frame.new(dragon.bounds(scene.count), width, height)
  var pixels = List.filled(frame.width() * frame.height(), picture.background)
  draw_axes(edit pixels, frame)
  draw_dragon(edit pixels, frame, scene)
  Painting {
    picture: Picture { width: frame.width(), height: frame.height(), pixels, palette: palette() },
    frame,
  }
}

fn draw_dragon(edit pixels: [u8], frame: Frame, scene: Scene) {
  for band in 0..bands {
    start = Int(i128(scene.count) * band / bands)
    end = Int(i128(scene.count) * (band + 1) / bands)
    ink = picture.first_dragon_ink + u8(band)
    if scene.is_outline {
      dragon.for_each_coast_point(
        scene.count,
        start,
        end,
        point => plot(edit pixels, frame, point, ink),
      )
    } else {
      dragon.for_each_point(start, end, point => plot(edit pixels, frame, point, ink))
    }
  }
}

inline fn plot(edit pixels: [u8], frame: Frame, point: Point, ink: u8) {
  (column, row) = frame.cell(point)
  corner = frame.pixel(row) * frame.width() + frame.pixel(column)
  if frame.pixels_per_cell == 1 {
    pixels[corner] = ink
    return
  }

  side = frame.pixels_per_cell - Int(frame.pixels_per_cell >= smallest_tile)
  for line in 0..side { pixels[corner + line * frame.width()..][..side].fill(ink) }
}

fn draw_axes(edit pixels: [u8], frame: Frame) {
  middle = (frame.pixels_per_cell - 1) / 2
  (column, row) = frame.cell(point.origin)
  for y in 0..frame.height() {
    pixels[y * frame.width() + frame.pixel(column) + middle] = picture.axis
  }

  pixels[(frame.pixel(row) + middle) * frame.width()..][..frame.width()].fill(picture.axis)
}

fn palette() -> List<Color> {
  var inks: List<Color> = [colors.rgb(16, 18, 28), colors.rgb(70, 76, 98)]
  for band in 0..bands { inks.push(band_color(band, 250.0, 290.0)) }
  inks
}

// The hue, in degrees, turns steadily as the count goes up. Each one in the band's number makes it
// lighter, so the two halves of every smaller dragon can be told apart.
fn band_color(band: Int, first_hue: F64, turn: F64) -> Color {
  hue = (first_hue + turn * F64(band) / F64(bands)).to_radians()
  lightness = 0.56 + 0.065 * F64(u8(band).count_ones())
  colors.oklab(lightness, 0.14 * hue.cos(), 0.14 * hue.sin())
}
