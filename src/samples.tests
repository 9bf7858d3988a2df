// Values that the tests of several modules start from.
import big { Integer }
import sim
import ./gaussian { Gaussian }
import ./plain { BigPoint }

// Returns from one to `most` zeros and ones.
pub fn any_bits(most: Int) -> Text {
  List.filled_by(1 + Sim.below(most), _ => sim.one_of(["0", "1"])).join("")
}

pub fn small(x: Int, y: Int) -> Gaussian {
  Gaussian { x: Integer.from_int(x), y: Integer.from_int(y) }
}

// The same point, for plain.tests, which can't name the program's types.
pub fn as_plain(point: Gaussian) -> BigPoint { BigPoint { x: point.x, y: point.y } }
