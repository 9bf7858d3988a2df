import colors { Color }

// A pixel is an ink, which is a position in the palette. The dragons' own inks follow these.
pub const background: u8 = 0
pub const axis: u8 = 1
pub const shadow: u8 = 2  // This marks where a shifted dragon came from.
pub const first_dragon_ink: u8 = 3

// The pixels are stored row by row, from the top.
pub data Picture { width: Size, height: Size, pixels: List<u8>, palette: List<Color> }
  where pixels.size == width * height

pub fn Picture.row(self, y: Int) -> [u8] { @pixels[y * @width..(y + 1) * @width] }

// A row in a strip has this many spare pixels on each side, which are background, so that vectors
// can run over its ends.
pub const padding = 64

// Some of a picture's rows, from `top`, and the one above them. Above the picture, all is
// background. `starts` says where each is among the pixels, and rows that are alike may share a
// place.
pub data Strip { width: Size, top: Int, starts: List<Size>, pixels: List<u8> }

pub fn Strip.start(self, y: Int) -> Size { @starts[y - @top + 1] }

pub fn Strip.bottom(self) -> Int { @top + @starts.size - 1 }

// Returns a row with one pixel before it, and the padding after it.
pub fn Strip.padded_row(self, y: Int) -> [u8] { @pixels[@start(y) - 1..][..1 + @width + padding] }

pub fn Strip.row(self, y: Int) -> [u8] { @pixels[@start(y)..][..@width] }
