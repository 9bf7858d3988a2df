// Paints dragons. The colour follows the count, which shows the smaller dragons inside each one.
import colors { Color }
import ./dragon { Bounds, Count }
import ./frame { Frame, Side }
import ./picture { Picture }
import ./point { Point, origin }

// There's a copy of the dragon for each shift, and later ones cover earlier ones.
pub data Scene { count: Count, is_outline: Bool = false, shifts: List<Point> = [origin] }
  where not shifts.is_empty()

pub data Painting { picture: Picture, frame: Frame }

pub data ShiftedTooFar { shift: Point }

ShiftedTooFar is Shown {
  fn text(self) -> Text {
    "shifted by {@shift}, the dragon is too large to show as coordinates"
  }
}

// The count is cut into this many equal runs, each with its own ink.
const bands = 32

// A dragon has six neighbours when it tiles the plane. Further copies use the hues again.
const hues = 7

// Cells this many pixels wide are set apart by a line, so that single points can be counted.
const smallest_tile = 8

// The unshifted dragon is left out if it would make the picture's subject this many times smaller.
const shadow_reach = 4

pub fn paint(scene: Scene, width: Side, height: Side) -> Painting {
  unshifted = dragon.bounds(scene.count)
  subject = bounds_of_copies(unshifted, scene.shifts)
  with_shadow = subject.joined(unshifted)
  has_shadow =
    not scene.shifts.has(origin) and with_shadow.length() < shadow_reach * subject.length()
  frame = Frame.new(if has_shadow { with_shadow } else { subject }, width, height)

  var pixels = List.filled(frame.width() * frame.height(), picture.background)
  draw_axes(edit pixels, frame)
  if has_shadow {
    draw_dragon(edit pixels, frame, scene, origin, _ => picture.shadow)
  }

  for at, shift in scene.shifts {
    draw_dragon(
      edit pixels,
      frame,
      scene,
      shift,
      band => picture.first_dragon_ink + u8(at % hues * bands + band),
    )
  }

  palette = palette_for(scene.shifts.size)
  Painting {
    picture: Picture { width: frame.width(), height: frame.height(), pixels, palette },
    frame,
  }
}

fn bounds_of_copies(unshifted: Bounds, shifts: [Point]) -> Bounds {
  copies = shifts.map(shift => unshifted.checked_moved(shift) else fail ShiftedTooFar { shift })
  var all = copies[0]
  for bounds in copies { all = all.joined(bounds) }
  all
}

fn draw_dragon(edit pixels: [u8], frame: Frame, scene: Scene, shift: Point, ink_of: fn(Int) -> u8) {
  for band in 0..bands {
    start = Int(i128(scene.count) * band / bands)
    end = Int(i128(scene.count) * (band + 1) / bands)
    ink = ink_of(band)
    if scene.is_outline {
      dragon.for_each_coast_point(
        scene.count,
        start,
        end,
        point => plot(edit pixels, frame, point.plus(shift), ink),
      )
    } else {
      dragon.for_each_point(start, end, point => plot(edit pixels, frame, point.plus(shift), ink))
    }
  }
}

inline fn plot(edit pixels: [u8], frame: Frame, point: Point, ink: u8) {
  (column, row) = frame.cell(point)
  corner = frame.pixel(row) * frame.width() + frame.pixel(column)
  if frame.pixels_per_cell == 1 {
    pixels[corner] = ink
    return
  }

  side = frame.pixels_per_cell - Int(frame.pixels_per_cell >= smallest_tile)
  for line in 0..side { pixels[corner + line * frame.width()..][..side].fill(ink) }
}

fn draw_axes(edit pixels: [u8], frame: Frame) {
  Bounds { low, high } = frame.bounds
  middle = (frame.pixels_per_cell - 1) / 2
  if low.x <= 0 <= high.x {
    x = frame.pixel(frame.cell(Point { x: 0, y: low.y }).0) + middle
    for y in 0..frame.height() { pixels[y * frame.width() + x] = picture.axis }
  }

  if low.y <= 0 <= high.y {
    y = frame.pixel(frame.cell(Point { x: low.x, y: 0 }).1) + middle
    pixels[y * frame.width()..][..frame.width()].fill(picture.axis)
  }
}

// A lone dragon gets most of the rainbow, and each of several gets a narrow part of it.
fn palette_for(copies: Int) -> List<Color> {
  var inks: List<Color> = [colors.rgb(16, 18, 28), colors.rgb(84, 90, 110), colors.rgb(58, 63, 82)]
  used = min(copies, hues)
  turn = if used == 1 { 290.0 } else { 20.0 }
  for hue in 0..used {
    for band in 0..bands {
      inks.push(band_color(band, 250.0 + 360.0 * F64(hue) / F64(used), turn))
    }
  }

  inks
}

// The hue, in degrees, turns steadily as the count goes up. Each one in the band's number makes it
// lighter, so the two halves of every smaller dragon can be told apart.
fn band_color(band: Int, first_hue: F64, turn: F64) -> Color {
  hue = (first_hue + turn * F64(band) / F64(bands)).to_radians()
  lightness = 0.56 + 0.065 * F64(u8(band).count_ones())
  colors.oklab(lightness, 0.14 * hue.cos(), 0.14 * hue.sin())
}
