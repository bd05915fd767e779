import ./samples { typed }

test "a thin line outvotes the background that it crosses" {
  sprite = typed("k... .k.. ..k. ...k")
  likeness = Likeness { sprite, tolerance: 0 }
  expect likeness.evidence(Point(2, 2), :falling)
    == Evidence { curve_length: 3, patch_size: 4, has_loose_end: false }
  expect likeness.evidence(Point(2, 2), :rising)
    == Evidence { curve_length: 1, patch_size: 12, has_loose_end: false }
  expect likeness.votes(Point(2, 2)) == Votes { falling: 2 + 8, rising: 0 }
  expect likeness.votes(Point(1, 1)) == Votes { falling: 2 + 8 + 5, rising: 0 }
}

test "the longer of two lines wins, even where they look the same up close" {
  sprite = typed("""
    k.........
    .k......b.
    ..k....b..
    ...k..b...
    ....kb....
    ....bk....
    ...b..k...
    ..b....k..
    .b......k.
    .........k
    """)
  expect Likeness { sprite, tolerance: 0 }.votes(Point(5, 5)) == Votes { falling: 2, rising: 0 }
}

test "a closed curve is followed only once around" {
  sprite = typed(".k. k.k .k.")
  expect Likeness { sprite, tolerance: 0 }.curve_beyond(Point(1, 0), Point(0, 1)) == 3
}
