// Paints dragons. The colour follows the count, which shows the smaller dragons inside each one.
import colors { Color }
import ./canvas { Canvas }
import ./dragon { Bounds, Count }
import ./frame { Frame, Side }
import ./picture { Picture, Strip }
import ./point { Point, origin }
import ./stamps { Stamps }

// There's a copy of the dragon for each shift, and later ones cover earlier ones.
pub data Scene { count: Count, is_outline: Bool = false, shifts: List<Point> = [origin] }
  where not shifts.is_empty()

// All that's needed to paint any strip of the picture.
pub type Painting {
  pub readonly frame: Frame,
  pub readonly palette: List<Color>,
  count: Count,
  is_outline: Bool,
  layers: List<Layer>,
  band_ends: List<Int>,
  stamps: Stamps,
}

// A copy of the dragon. Its ink goes up by `ink_step` for each band.
data Layer { shift: Point, first_ink: u8, ink_step: u8 }

pub data ShiftedTooFar { shift: Point }

ShiftedTooFar is Shown {
  fn text(self) -> Text {
    "shifted by {@shift}, the dragon is too large to show as coordinates"
  }
}

// The count is cut into this many equal runs, each with its own ink.
const bands = 32

// A dragon has six neighbours when it tiles the plane. Further copies use the hues again.
const hues = 7

// The unshifted dragon is left out if it would make the picture's subject this many times smaller.
const shadow_reach = 4

pub fn paint(scene: Scene, width: Side, height: Side) -> Painting {
  unshifted = dragon.bounds(scene.count)
  subject = bounds_of_copies(unshifted, scene.shifts)
  with_shadow = subject.joined(unshifted)
  has_shadow =
    not scene.shifts.has(origin) and with_shadow.length() < shadow_reach * subject.length()
  frame = Frame.new(if has_shadow { with_shadow } else { subject }, width, height)

  var layers = List<Layer>()
  if has_shadow {
    layers.push(Layer { shift: origin, first_ink: picture.shadow, ink_step: 0 })
  }

  for at, shift in scene.shifts {
    layers.push(Layer {
      shift,
      first_ink: picture.first_dragon_ink + u8(at % hues * bands),
      ink_step: 1,
    })
  }

  Painting {
    frame,
    palette: palette_for(scene.shifts.size),
    count: scene.count,
    is_outline: scene.is_outline,
    layers,
    band_ends: List.filled_by(bands, band => Int(i128(scene.count) * (band + 1) / bands)),
    stamps: Stamps.new(
      frame,
      scene.is_outline,
      stamps.useful_levels(frame, scene.count, scene.is_outline),
    ),
  }
}

fn bounds_of_copies(unshifted: Bounds, shifts: [Point]) -> Bounds {
  copies = shifts.map(shift => unshifted.checked_moved(shift) else fail ShiftedTooFar { shift })
  var all = copies[0]
  for bounds in copies { all = all.joined(bounds) }
  all
}

pub fn Painting.picture(self) -> Picture {
  (width, height) = (@frame.width(), @frame.height())
  var pixels = List.filled(width * height, picture.background)
  strip = @strip(0, height)
  for y in 0..height { pixels.chunk(y, width).copy_from(strip.row(y)) }
  Picture { width, height, pixels, palette: @palette }
}

// A strip of about this many pixels stays in a core's cache.
const strip_pixels = 384 * 1024

// There are at least this many strips, so that the cores get even shares.
const fewest_strips = 16

pub fn Painting.strip_height(self) -> Int {
  min(
    strip_pixels / @frame.width() * @frame.pixels_per_cell,
    @frame.height().ceil_div(fewest_strips),
  )
}

// Paints the rows of pixels from `top` up to but not including `bottom`, and the one above them.
pub fn Painting.strip(self, top: Int, bottom: Int) -> Strip {
  var canvas = Canvas.new(@frame, top, bottom)
  for layer in @layers { @draw(edit canvas, layer) }
  canvas.into_strip()
}

simd fn Painting.draw(self, edit canvas: Canvas, layer: Layer) {
  (lowest, highest) = canvas.heights(layer.shift)
  var band = 0
  dragon.walk(@count, block => {
    Bounds { low, high } = block.bounds()
    if high.y < lowest or low.y > highest or (@is_outline and block.is_inland()) { return false }

    while @band_ends[band] <= block.first { band += 1 }
    if ((@band_ends[band] - block.first) >> block.level) == 0 { return true }

    // All of the block is reached, and has one ink.
    ink = layer.first_ink + layer.ink_step * u8(band)
    corners = Bounds { low: low.plus(layer.shift), high: high.plus(layer.shift) }
    if @stamps.levels() > 0 {
      if block.level >= @stamps.levels() or (@is_outline and block.ragged != 0) { return true }
      corner = Point { x: corners.low.x, y: corners.high.y }
      var shapes = if @is_outline { block.sea } else { 1 }
      while shapes != 0 {
        canvas.stamp(@stamps, block.level, shapes.trailing_zeros(), corner, ink)
        shapes &= shapes - 1
      }

      return false
    }

    if block.level > 0 {
      return not canvas.try_to_cover(corners, ink, not @is_outline)
    }

    if not @is_outline or (block.sea & dragon.sides_of_a_point) != 0 {
      canvas.plot(corners.low, ink)
    }

    false
  })
}

// A lone dragon gets most of the rainbow, and each of several gets a narrow part of it.
fn palette_for(copies: Int) -> List<Color> {
  var inks: List<Color> = [colors.rgb(16, 18, 28), colors.rgb(84, 90, 110), colors.rgb(58, 63, 82)]
  used = min(copies, hues)
  turn = if used == 1 { 290.0 } else { 20.0 }
  for hue in 0..used {
    for band in 0..bands {
      inks.push(band_color(band, 250.0 + 360.0 * F64(hue) / F64(used), turn))
    }
  }

  inks
}

// The hue, in degrees, turns steadily as the count goes up. Each one in the band's number makes it
// lighter, so the two halves of every smaller dragon can be told apart.
fn band_color(band: Int, first_hue: F64, turn: F64) -> Color {
  hue = (first_hue + turn * F64(band) / F64(bands)).to_radians()
  lightness = 0.56 + 0.065 * F64(u8(band).count_ones())
  colors.oklab(lightness, 0.14 * hue.cos(), 0.14 * hue.sin())
}
