import math { pi }
import ./samples { Doodle, planned }

// Where the first border passes through each of its gates.
fn course_of(rows: Str) -> List<Vector> {
  plan = planned(rows)
  smooth(plan.borders[0], plan.corners, plan.boxes).map(passage => {
    edge = passage.edge
    Waypoint { spot: edge.middle(), gate: edge, is_sharp: false, slide: passage.slide }.position()
  })
}

test "a staircase becomes a straight line" {
  run = each(1..=4)
  rows = List.filled_by(8, y => "k".repeat(run * (y + 1)).pad_end(8 * run, '_')).join(" ")
  slope = course_of(rows).filter(point => point.x > 1.0 and 3.0 <= point.y <= 5.0)
  expect slope.size >= 2 * run
  for point in slope { expect (point.x / F64(run) - 0.5 - point.y).abs() < 0.01 }
}

test "a ball becomes a circle of the same area" {
  ball = "__kkkk__ _kkkkkk_ kkkkkkkk kkkkkkkk kkkkkkkk kkkkkkkk _kkkkkk_ __kkkk__"
  radius = (52.0 / pi).sqrt()
  for point in course_of(ball) {
    expect ((point - vec2(4.0, 4.0)).length() - radius).abs() < 0.15
  }
}

test "a thin line doesn't swell at its ends" {
  for point in course_of("kkkkkk_") { expect 0.0 <= point.x <= 6.0 and 0.0 <= point.y <= 1.0 }
}

test "a heart keeps the dip between its lobes" {
  course = course_of("_rr_rr_ rrrrrrr rrrrrrr _rrrrr_ __rrr__ ___r___")
  expect course.any(point => point.x == 3.5 and 0.75 < point.y <= 1.0)
}

test "a box's sides don't move" {
  plan = planned("kkkk_ kkkk_ kkkk_")
  for passage in smooth(plan.borders[0], plan.corners, plan.boxes) {
    expect passage.slide == 0.0
    expect passage.leaving == direction(passage.edge.heading)
  }
}

test "every gate is passed, well clear of the centers" (doodle: Doodle) {
  plan = planned(doodle.rows())
  for border in plan.borders {
    passages = smooth(border, plan.corners, plan.boxes)
    expect passages.size == border.runs.sum(run => run.length)
    for passage in passages {
      expect passage.slide.abs() <= 0.375
      expect passage.leaving.dot(direction(passage.edge.heading)) > 0.0
    }
  }
}
