// Short ways for tests to make values.
import ./geometry { Point }

pub fn at(x: Int, y: Int) -> Point {
  Point.from_millionths(i128(x) * 1_000_000, i128(y) * 1_000_000) else panic("it's out of range")
}
