// The seabeds that scenes about several subjects share.
import ../launch/seabed { Seabed }

pub fn with_depth(seabed: Seabed, x: Size, y: Size, depth: i32?) -> Seabed {
  var changed = copy seabed
  changed.depths[y * seabed.width + x] = depth
  changed
}

// One square, with a shoal between two deep cells.
pub fn one_shoal() -> Seabed { Seabed.parse("8 2 9\n") }

// Three large squares in a row, which get shallower toward the right.
pub fn slope() -> Seabed { Seabed.filled_by(192, 64, (x, y) => i32(400 - x - y % 2)) }

// Deep water with a bar across it at x = 100, which has a passage at y = 20 that's 30 deep. The
// shallowest water is an unrelated bank in the top right corner.
pub fn bar_with_passage() -> Seabed {
  Seabed.filled_by(256, 64, (x, y) => {
    if x > 250 and y < 5 {
      1
    } else if x != 100 {
      i32(50 + (x + y) % 3)
    } else if y == 20 {
      30
    } else {
      10
    }
  })
}

// Two large squares, with a shoal in the second that a question has to look into.
pub fn small_bar() -> Seabed {
  Seabed.filled_by(104, 2, (x, y) => if x == 70 and y == 0 { 1 } else { i32(20 + x % 2) })
}

pub fn december() -> Seabed { Seabed.parse("90 31 80\n92 55 ?\n") }

pub fn january() -> Seabed { Seabed.parse("90 60 80\n92 55 ?\n") }
