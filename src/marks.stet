// The round marks that show where a banner's grommets go. All lengths here are in dots.
import ./grid { Point }
import ./sprite { Rgb }

// The center is a point where four dots meet.
pub data Mark { center: Point, width: Size, color: Rgb }

// A mark has at most this many dots on each side of its center, across or down.
pub fn Mark.reach(self) -> Size { @width / 2 }

pub fn Mark.crosses_row(self, y: Int) -> Bool { @center.y - @reach() <= y < @center.y + @reach() }

// Whether a dot's middle is inside the circle. To keep the numbers whole, this counts half dots.
pub fn Mark.has_dot(self, x: Int, y: Int) -> Bool {
  (across, down) = (2 * (x - @center.x) + 1, 2 * (y - @center.y) + 1)
  across * across + down * down <= @width * @width
}

// Whether the circle reaches into the rectangle between two corners. Just touching it doesn't
// count.
pub fn Mark.enters(self, top_left: Point, bottom_right: Point) -> Bool {
  across = @center.x - @center.x.clamp(top_left.x, bottom_right.x)
  down = @center.y - @center.y.clamp(top_left.y, bottom_right.y)
  4 * (across * across + down * down) < @width * @width
}

// Why a banner can't have the marks that were asked for.
pub table BadMarks | reason: Str {
  too_narrow       | "would be less than two dots wide"
  past_edge        | "would pass the banner's edge"
  past_middle      | "would pass the banner's middle"
  on_sprite        | "would overlap a sprite, so move them or widen the margin"
  new_color        | "need a color from a sprite's palette when softening is off"
}
