// Paints dragons. The colour follows the count, which shows the smaller dragons inside each one.
import colors { Color }
import ./canvas { Canvas, Known }
import ./counting { is_around, is_beside_the_sea, is_within, point_at }
import ./dragon { Block, Bounds, Count }
import ./frame { Frame, Side }
import ./meaning { exact, fits, plus }
import ./picture { Picture, Strip }
import ./point { Point, origin }
import ./stamps { Stamps }

// There's a copy of the dragon for each shift, and later ones cover earlier ones.
pub data Scene { count: Count, is_outline: Bool = false, shifts: List<Point> = [origin] }
  where not shifts.is_empty()

// All that's needed to paint any strip of the picture.
pub type Painting {
  pub readonly frame: Frame,
  pub readonly palette: List<Color>,
  count: Count,
  is_outline: Bool,
  layers: List<Layer>,
  band_ends: List<Int>,
  stamps: Stamps,
}

// A copy of the dragon. Its ink goes up by `ink_step` for each band.
data Layer { shift: Point, first_ink: u8, ink_step: u8 }

pub data ShiftedTooFar { shift: Point }

ShiftedTooFar is Shown {
  fn text(self) -> Text {
    "shifted by {@shift}, the dragon is too large to show as coordinates"
  }
}

// The count is cut into this many equal runs, each with its own ink.
const bands = 32

// A dragon has six neighbours when it tiles the plane. Further copies use the hues again.
const hues = 7

// The unshifted dragon is left out if it would make the picture's subject this many times smaller.
const shadow_reach = 4

pub fn paint(scene: Scene, width: Side, height: Side) -> Painting {
  // It's refused just if a shift would take some point beyond 64 bits.
  claim succeeds == every shift in scene.shifts { stays_in_range(scene.count, shift) }
  claim if fails ShiftedTooFar { shift } {
    scene.shifts.has(shift) and not stays_in_range(scene.count, shift)
  }

  // Otherwise every point of every copy is in the picture, which fills its room.
  claim if succeeds {
    every shift in scene.shifts { holds_copy(result.frame.bounds, scene.count, shift) }
  }

  claim if succeeds {
    result.frame.width() <= width and result.frame.height() <= height
  }

  claim if succeeds { result.frame.is_largest(width, height) }
  claim if succeeds and scene.shifts == [origin] { is_around(result.frame.bounds, 0, scene.count) }

  unshifted = dragon.bounds(scene.count)

  subject = bounds_of_copies(unshifted, scene.shifts)
  with_shadow = subject.joined(unshifted)
  has_shadow =
    not scene.shifts.has(origin) and with_shadow.length() < shadow_reach * subject.length()
  frame = Frame.new(if has_shadow { with_shadow } else { subject }, width, height)

  var layers = List<Layer>()
  if has_shadow {
    layers.push(Layer { shift: origin, first_ink: picture.shadow, ink_step: 0 })
  }

  for at, shift in scene.shifts {
    layers.push(Layer {
      shift,
      first_ink: picture.first_dragon_ink + u8(at % hues * bands),
      ink_step: 1,
    })
  }

  Painting {
    frame,
    palette: palette_for(scene.shifts.size),
    count: scene.count,
    is_outline: scene.is_outline,
    layers,
    band_ends: List.filled_by(bands, band => Int(i128(scene.count) * (band + 1) / bands)),
    stamps: Stamps.new(
      frame,
      scene.is_outline,
      stamps.useful_levels(frame, scene.count, scene.is_outline),
    ),
  }
}

spec fn stays_in_range(count: Int, shift: Point) -> Bool {
  every counter in 0..count { fits(plus(point_at(counter), exact(shift))) }
}

spec fn holds_copy(bounds: Bounds, count: Int, shift: Point) -> Bool {
  every counter in 0..count { is_within(plus(point_at(counter), exact(shift)), bounds) }
}

fn bounds_of_copies(unshifted: Bounds, shifts: [Point]) -> Bounds {
  claim succeeds == every shift in shifts { unshifted.checked_moved(shift) is not none }
  claim if fails ShiftedTooFar { shift } {
    shifts.has(shift) and unshifted.checked_moved(shift) is none
  }

  claim if succeeds {
    shifts.size > 0 and every shift in shifts {
      is_within(plus(exact(unshifted.low), exact(shift)), result)
        and is_within(plus(exact(unshifted.high), exact(shift)), result)
    }
  }

  claim if succeeds and shifts == [origin] { result == unshifted }
  proved require unshifted.low.x <= unshifted.high.x, unshifted.low.y <= unshifted.high.y

  copies = shifts.map(shift => unshifted.checked_moved(shift) else fail ShiftedTooFar { shift })
  var all = copies[0]
  for bounds in copies { all = all.joined(bounds) }
  all
}

pub fn Painting.picture(self) -> Picture {
  (width, height) = (@frame.width(), @frame.height())
  var pixels = List.filled(width * height, picture.background)
  pixels.parallel_chunks(width * @strip_height(), (start, edit part) => {
    top = start / width
    strip = @strip(top, top + part.size / width)
    for y in top..strip.bottom() { part.chunk(y - top, width).copy_from(strip.row(y)) }
  })

  Picture { width, height, pixels, palette: @palette }
}

// A strip of about this many pixels stays in a core's cache.
const strip_pixels = 384 * 1024

// There are at least this many strips, so that the cores get even shares.
const fewest_strips = 12

// Up to this many pixels are stamped in less time than it takes to start a thread.
const few_pixels = 64 * 1024

pub fn Painting.strip_height(self) -> Int {
  is_quick = @stamps.levels() > 0 or @frame.points_per_cell == 1
  if is_quick and @frame.width() * @frame.height() <= few_pixels { return @frame.height() }

  min(
    strip_pixels / @frame.width() * @frame.pixels_per_cell,
    @frame.height().ceil_div(fewest_strips),
  )
}

// Paints the rows of pixels from `top` up to but not including `bottom`, and the one above them.
pub fn Painting.strip(self, top: Int, bottom: Int) -> Strip {
  var canvas = Canvas.new(@frame, top, bottom)
  for layer in @layers {
    if @stamps.levels() > 0 { @stamp(edit canvas, layer) } else { @plot(edit canvas, layer) }
  }

  canvas.into_strip()
}

simd fn Painting.stamp(self, edit canvas: Canvas, layer: Layer) {
  @walk(canvas.heights(layer.shift), layer, (block, ink) => {
    if block.level >= @stamps.levels() or (@is_outline and block.ragged != 0) { return true }

    Bounds { low, high } = block.bounds()
    corner = Point { x: low.x, y: high.y }.plus(layer.shift)
    canvas.stamp(@stamps, block.level, if @is_outline { block.sea } else { 1 }, corner, ink)
    false
  })
}

// This is for scales that are too large or too small for stamps.
simd fn Painting.plot(self, edit canvas: Canvas, layer: Layer) {
  @walk(canvas.heights(layer.shift), layer, (block, ink) => {
    if block.level > 0 {
      // Above a single point, a block has some points beside each of its six neighbours.
      known: Known = if not @is_outline {
        :touches_each_side
      } else if block.sea != 0 {
        :has_a_point
      } else {
        :nothing
      }

      return not canvas.try_to_cover(block.bounds().moved(layer.shift), ink, known)
    }

    if not @is_outline or block.is_on_coast() { canvas.plot(block.center.plus(layer.shift), ink) }

    false
  })
}

// Like `dragon.walk`, but only shows whole blocks that have one ink, and may have something to
// paint between the two heights.
inline fn Painting.walk(self, heights: (Int, Int), layer: Layer, visit: fn(Block, u8) -> Bool) {
  var band = 0
  dragon.walk(@count, block => {
    if not may_show(block, heights, @is_outline) { return false }

    while @band_ends[band] <= block.first { band += 1 }
    if ((@band_ends[band] - block.first) >> block.level) == 0 { return true }
    visit(block, layer.first_ink + layer.ink_step * u8(band))
  })
}

inline fn may_show(block: Block, heights: (Int, Int), is_outline: Bool) -> Bool {
  // A block that's passed over has nothing to paint.
  claim result or every counter in block.first..block.end() {
    not (heights.0 <= point_at(counter).y <= heights.1)
      or (is_outline and not is_beside_the_sea(point_at(counter), block.count))
  }

  Bounds { low, high } = block.bounds()
  high.y >= heights.0 and low.y <= heights.1 and not (is_outline and block.is_inland())
}

// A lone dragon gets most of the rainbow, and each of several gets a narrow part of it.
fn palette_for(copies: Int) -> List<Color> {
  var inks: List<Color> = [colors.rgb(16, 18, 28), colors.rgb(84, 90, 110), colors.rgb(58, 63, 82)]
  used = min(copies, hues)
  turn = if used == 1 { 290.0 } else { 20.0 }
  for hue in 0..used {
    for band in 0..bands {
      inks.push(band_color(band, 250.0 + 360.0 * F64(hue) / F64(used), turn))
    }
  }

  inks
}

// The hue, in degrees, turns steadily as the count goes up. Each one in the band's number makes it
// lighter, so the two halves of every smaller dragon can be told apart.
fn band_color(band: Int, first_hue: F64, turn: F64) -> Color {
  hue = (first_hue + turn * F64(band) / F64(bands)).to_radians()
  lightness = 0.56 + 0.065 * F64(u8(band).count_ones())
  colors.oklab(lightness, 0.14 * hue.cos(), 0.14 * hue.sin())
}
