// The round marks that show where a banner's grommets go. All lengths here are in dots.
import ./grid { Point }
import ./sprite { Rgb }

// The center is a point where four dots meet.
pub data Mark { center: Point, width: Size, color: Rgb }

// Whether a dot's middle is within half the mark's width of its center.
pub spec fn is_in_mark(mark: Mark, x: Int, y: Int) -> Bool {
  opaque
  (across, down) = (2 * x + 1 - 2 * mark.center.x, 2 * y + 1 - 2 * mark.center.y)
  across * across + down * down <= mark.width * mark.width
}

// A mark has at most this many dots on each side of its center, across or down.
pub fn Mark.reach(self) -> Size {
  claim every x: Int {
    every y: Int {
      if is_in_mark(self, x, y) {
        -result <= x - @center.x < result and -result <= y - @center.y < result
      }
    }
  }

  @width / 2
}

pub fn Mark.crosses_row(self, y: Int) -> Bool { @center.y - @reach() <= y < @center.y + @reach() }

// To keep the numbers whole, this counts half dots.
pub fn Mark.has_dot(self, x: Int, y: Int) -> Bool {
  claim result == is_in_mark(self, x, y)

  (across, down) = (2 * (x - @center.x) + 1, 2 * (y - @center.y) + 1)
  across * across + down * down <= @width * @width
}

// Whether the circle reaches into a rectangle. Just touching it doesn't count.
pub fn Mark.enters(self, top_left: Point, bottom_right: Point) -> Bool {
  claim result or every x in top_left.x..bottom_right.x {
    every y in top_left.y..bottom_right.y { not is_in_mark(self, x, y) }
  }

  across = @center.x - @center.x.clamp(top_left.x, bottom_right.x)
  down = @center.y - @center.y.clamp(top_left.y, bottom_right.y)
  4 * (across * across + down * down) < @width * @width
}

// Why a banner can't have the marks that were asked for.
pub table BadMarks | reason: Str {
  too_narrow       | "would be less than two dots wide"
  past_edge        | "would pass the banner's edge"
  past_middle      | "would pass the banner's middle"
  on_sprite        | "would overlap a sprite, so move them or widen the margin"
  new_color        | "need a color from a sprite's palette when softening is off"
}
