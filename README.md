# Big Smooth Sprites

Big Smooth Sprites is a command that enlarges typed pixel art into a smooth SVG or PPM picture, so
that a tiny game character can be printed large. It rounds the jagged borders, and keeps the corners
that look deliberate. Where it has to guess, it shows you the close call in a diagram, and you can
overrule it. It also lays out a whole banner of sprites at its printed size.

## A first picture

Run these commands from the project's folder. The first builds the program, as tmp/main.

    stet build

**1. Type a sprite.** This makes a text file with a palette and a grid of letters.

```sh
cat > tmp/heart.txt <<'END'
palette:
  . white clear
  r crimson

pixels:
  .r.r.
  rrrrr
  rrrrr
  .rrr.
  ..r..
END
```

**2. Draw it, with its diagram.** This makes heart.svg, a smooth heart with a sharp point, and
calls.svg, the diagram. You can open both in a browser.

```sh
tmp/main tmp/heart.txt --out tmp/heart.svg --diagram tmp/calls.svg
```

The diagram rings one close call, at the heart's point. It lists the call as `corner 2.5,5 sharp`,
and offers the line `corner 2.5,5 round` to overrule it.

**3. Overrule the call.** This adds that line to the sprite's file.

```sh
cat >> tmp/heart.txt <<'END'
overrides:
  corner 2.5,5 round
END
```

**4. Draw the picture.** This replaces heart.svg with a heart whose point is round, and which is 1,000
dots wide. For a PPM, end the name in `.ppm`.

```sh
tmp/main tmp/heart.txt --out tmp/heart.svg --scale 200
```

There are larger sprites to try in examples/.

## The command

Give it one sprite's or banner's file, and any of these options.

| Option | What it does | Default |
|-|-|-|
| `-o`, `--out FILE` | saves the picture | prints it |
| `-d`, `--diagram FILE` | saves a sprite's diagram of close calls, as an SVG | only counts them |
| `--format svg` or `ppm` | chooses the kind of picture | the file's ending, or SVG if it's printed |
| `-s`, `--scale N` | makes a sprite N times as large, up to 10,000 | 32 |
| `--dpi N` | gives a banner N dots to an inch, up to 1200 | 100 |
| `--softening on` or `off` | mixes colors along the edges | on |
| `--tolerance N` | says how far apart similar colors may be, from 0 (equal) to 100 (any) | 15 |

It exits with 1 for a mistake in a sprite or a banner, 2 for a wrong command or a file that can't be
read, and 3 if a picture can't be saved.

`--out` and `--diagram` replace a file that has something in it only if the name that you give ends
in `.svg` or `.ppm`, in capitals or not. Otherwise it exits with 2, and nothing is saved or printed.
New and empty files, pipes and devices may have any name.

## Typing a sprite

A sprite's file has a `palette:`, its `pixels:` and, if you like, `overrides:`, as the heart's does.
Two slashes start a comment.

A letter is any one character but a space or `/`. A color is written as in CSS, such as `crimson` or
`#202030`. One that's followed by `clear` is left unpainted in an SVG. A PPM can't be transparent, so
there it's painted like any other, except on a banner.

End a palette line in `lettering`, as in `k black lettering`, to keep letters such as T and I from
flaring. Wherever exactly three of the four pixels around a grid point have that color, the corner
is sharp and isn't a close call, unless you overrule it.

Boxes and flags usually stay square by themselves. "Boxes and shadows", below, says exactly when.

## Overruling a call

A *link* joins two pixels that touch diagonally. Similar neighbors are linked, and where two links
would cross, long curves and thin features are favored. Each such decision is a *call*, and so is
whether a corner is sharp or round.

Overrides are optional. The diagram lists the lines that would overrule each close call, ready to
copy, and you can overrule other calls too. A place counts grid lines from the top left, as the
diagram's rulers do, so `3,1` is three pixels across and one down. `3.5,6` is the middle of a side.

Each call is ringed on the enlargement, with its number from the list beside the ring. A key
explains the faint and bold links, and the two colors of marker.

| Override | Meaning |
|-|-|
| `link 3,1 \` or `link 3,1 /` | joins the two pixels on that diagonal, and parts the other two |
| `link 3,1 none` | joins neither pair |
| `corner 3,1 sharp` or `corner 3,1 round` | keeps or rounds the corner there |

Where three or more borders meet and none of them turns, `round` is refused, and the diagram doesn't
offer it. Link two pixels there as well, which you can do anywhere but on the grid's edge. While a
round corner needs that link, `none` is refused for it, and isn't offered either. If the palette has
no clear color, the picture fills a square frame, and `round` is refused at its four corners too.

An override that can't be seen is still accepted, with no warning. A corner override changes nothing
at a grid point where only two colors meet and the typed border runs straight through, or at the
middle of any side but the end of a one-pixel point. Some `link` lines change nothing either, as
under Limits. The diagram shows where each override landed, in purple, so look there to spot a
mistyped place.

Where three or more borders meet, counting the frame as one, `sharp` pins them all to that point,
which can bend a slope.

## Typing a banner

Give a banner's file in place of a sprite's. Its first heading is `banner:`. This one is
examples/banner.txt.

    // The team's name, above its players.
    banner:
      size 200 80 cm
      margin 5
      background #3b5b9d
      gap 3
      grommets 2.5 1 white

    rows:
      name.txt x2
      invader.txt, knight.txt, ghost.txt, knight.txt mirrored, invader.txt

This draws it as an SVG that prints at 200 by 80 cm.

```sh
tmp/main examples/banner.txt --out tmp/banner.svg
```

| Setting | What it gives | Default |
|-|-|-|
| `size` | the width, the height, and `cm` or `in` | it's required |
| `margin` | the empty space on all four sides, in that unit | 0 |
| `background` | a solid color | white |
| `gap` | the whole pixels between sprites, and between rows | 1 |
| `grommets` | a mark in each corner, as below | no marks |

Settings come once each, in any order. Lengths go up to 2000, with two decimals at most.

Each row lists sprites' files, parted by commas and found from the banner's folder. Names have no
spaces, and may repeat. After a name, in either order, `mirrored` flips its finished picture left to
right, and `xN` makes its pixels N times as large.

The width, height and margin are each rounded to the nearest dot, halves up. A sprite takes up its
whole grid, and a row's sprites stand on one line. A pixel is the largest whole number of dots at
which everything fits inside the margins and no sprite's scale passes 10,000. If one dot is too
large, you're told that it doesn't fit. Each row is centered across, and the stack is centered down.
An odd dot goes to the right, or below.

Each sprite is drawn as it would be alone at that scale, with its own overrides, cropped to its grid.
The background shows wherever it's clear, in a PPM too. An SVG gives its width and height in your
unit. A PPM has only dots, so print it at the `--dpi` that it was made with.

Standard error names each sprite's file that has close calls, with their number. To see them, draw
that sprite alone with `--diagram`. A banner takes neither `--diagram` nor `--scale`.

## Marking the grommets

    grommets 2.5 1 white

This setting puts a round, filled mark in each corner of a banner. It gives how far a mark's center
is from the two nearest edges, how wide the mark is, and a solid color. Both lengths are in the unit
of `size`, and are rounded to the nearest dot, halves up. In a PPM, a dot belongs to a mark if its
middle is within half that width of the center, and marks are never softened. In an SVG, each is a
circle with the same center and width. Marks never move or resize a sprite.

You're told why, and nothing is drawn, if a mark would:
- be less than two dots wide
- pass the banner's edge, or its middle, across or down
- overlap a sprite's grid, even where it's clear. Move the marks, or widen the margin
- with softening off, have a color that's neither the background nor a solid one from a sprite's
  palette. A palette line that no pixel uses will do

Just touching the edge, the middle or a sprite's grid is fine. Marks in the background's color are
accepted with no warning, though they can't be seen.

## Boxes and shadows

A striped box, such as a flag, is drawn just as you typed it, with sharp corners and square ends. It
has to be at least 3 by 3, with two pixels of one background color all around. Its stripes all run
right across it or all right down it, in any thickness and any colors but the background's.

A solid box keeps its straight sides and sharp corners whatever is beside it, such as a shadow or the
ground. It has to be one color and at least 3 by 3, and no pixel of that or a similar color may touch
it, even diagonally.

The exception is a corner that has a link. If something of a quite different color touches it
diagonally, and the background is linked between them, that corner is sure to stay sharp only with
two pixels of background (a 2 by 2 block) on each side of it. With less, the same pixels could be a
thin outline. So a right angle whose sides are both at least 3, and that's rounded only because a
link cuts across it, stays round and is a close call. That goes for the inside of a real outline
too.

Lettering can have a shadow. Where three borders meet with no link, and just one of the three colors
is lettering, the letter's border carries on and the third ends on it. A striped or solid box
comes first. That's as far as the promise goes: a letter may still change shape where there's
a link, where four borders meet, or where it touches another lettering color.

## Limits

- A box that's neither striped nor solid is judged a corner at a time, so it can melt with no close
  call. That happens to a flag that has a canton, is on a pole or lacks two pixels of background all
  around, whose stripes get round ends. It also happens to a beveled box, which can lose corners.
- From call 1,000 on, the diagram's numbers are cut off by their badges.
- If your shell sends the printed picture to the diagram's file, as in `--diagram p.svg > p.svg`, only
  the diagram is left, with no warning.
- Slopes gentler than 1 in 4 wave a little.
- A box's corner that its own or a similar color touches diagonally may be drawn out, however much
  background it has. `corner X,Y sharp` takes the flare away.
- `link X,Y none` may change nothing, and so may a diagonal link, as `link 1,4 \` does on the rows
  `...... .rrrr. .rrrr. .rrrr. gggggg gggggg`, with `.` white, `r` red and `g` green.
- An SVG viewer may show hairlines between sprites at `gap 0`, or between colors at a high `--dpi`. A
  PPM has none.
- With softening off, an SVG asks its viewer for crisp edges, which a viewer may ignore. If a printer
  needs exact colors, give it the PPM.

## What's proved and what's tested

The compiler checks a proof for every sprite and banner, while a test tries only some. `stet prove`
checks the proofs, and `stet test --scripts` runs the tests.

Each rule below is proved of one stage of the program, and says where its proof stops. For all of
them, these are only tested:
- reading what you typed, and rounding your lengths to dots
- that each stage is handed the right sprites, colors, settings and options
- that a run finishes without a crash

### Links
- **Proved:** Two diagonal links never cross. Where three or more borders meet at a link, the decision
  is that they turn beside it, and that none carries on across it.
- **Only tested:** The linked pixels are joined in the picture, and the other two are parted.

### Overrides
- **Proved:** No picture is saved or printed until the overrides of each sprite are accepted.
- **Proved:** Each of those links and corners is decided as you said, except at two kinds of place,
  which get no corner. One is a grid point where only two colors meet and the border runs straight
  through. The other is the middle of a side, unless its border turns the same way at both ends.
- **Proved:** If `corner X,Y round` is accepted where three or more borders meet, the decision is that
  one of them turns.
- **Only tested:** The right overrides are accepted, and the result is drawn. Where three or more
  borders meet with no link or lettering, the right two carry on.

### Corners
- **Proved:** Where a border turns a right angle with both sides at least 3, the decision is that it's
  sharp, unless it's a close call or you've overruled it. This doesn't cover a box's corner that's
  linked to a pixel diagonally beyond it, which can be lost with no close call.
- **Only tested:** The borders are traced correctly, the choice between sharp and a close call is
  right, and the call is listed. Boxes are found, and drawn as you typed them.

### Lettering
- **Proved:** Where three borders meet with no link, and just one of the three colors is lettering, the
  decision is that the letter's border carries on and the third ends, unless a box was found there.
- **Only tested:** The right boxes are found, and the result is drawn.

### Centers
- **Proved:** Both kinds of picture are drawn from one closed shape for each color. Each pixel's center
  is inside the shape of its own color and no other, though the first clear color needs no shape.
- **Proved:** Every outline stays at least an eighth of a pixel from every center, adding the distances
  across and down.
- **Checked on every run:** The two curves along a pixel's side meet. Those proofs rest on this.

### A sprite's SVG
- **Proved:** The thin stroke around each shape is too narrow to reach a center, at any scale.
- **Only tested:** The shapes, their colors and the stroke's width are written into the SVG.

### A sprite's PPM
- **Proved:** In each row, every dot that touches a pixel's center has that pixel's exact color, because
  it's painted over last. With softening off, every dot has a color from the palette.
- **Only tested:** The other dots follow the shapes, and the rows are written in order.

### A banner's layout
- **Proved:** Each sprite's grid is given a place inside the margins that overlaps no other. The pixel
  is the largest that fits, with no scale past 10,000, and the layout fails only if none fits.
- **Only tested:** The rows are centered, the gaps are exact, and no sprite is counted as wider than it
  is.

### Grommets
- **Proved:** Adding marks to a layout never moves or resizes a sprite.
- **Proved:** If they're accepted, there's one in each corner, all with the same width and distance
  from the edges. None is under two dots wide, passes the edge or the middle, or has a dot in a
  sprite's grid.
- **Proved:** With softening off, their color is the background or a solid one from a palette. No such
  color is refused, and with softening on, none is.
- **Only tested:** The width, distance and color are the ones that you typed, and marks that overlap no
  sprite aren't refused as if they did.

### A banner's PPM and SVG
- **Proved:** In each row of a PPM's dots, every dot that touches a pixel's center has that pixel's
  color, or the background if it's clear. Outside the sprites, a dot has a mark's exact color if it
  belongs to one, and is otherwise the background.
- **Proved:** With softening off, every dot is the background, a mark's color or one of the sprites'
  colors that isn't clear.
- **Proved:** A row is taken to be blank only if none of its sprites or marks has a dot in it.
- **Only tested:** Each row is given the right sprites and marks, a blank row is written in the
  background's color, and the sprites' other dots are as they'd be alone. All of a banner's SVG is
  only tested too.

### Your files
- **Proved:** A file is saved only after the system has said that it's none of those that this run
  read: the sprite, or the banner and its sprites.
- **Proved:** Unless its name ends in `.svg` or `.ppm`, or is one for standard output or error, the
  system has also said that it's missing, empty or not an ordinary file.
- **Only tested:** These guards see through links, and no file is refused without cause.
- **Not covered:** A file may still be lost if it's moved or filled during the run, or to your shell's
  `>`.

### What the other tests check

The tests of the picture read the SVG's text back and paint it, with a small viewer of their own in
src/viewer.tests. On generated sprites, palettes and overrides, they check that:
- each center has its color, with no stroke over it
- the colors' shapes fit, with no gaps or overlaps
- each link and each corner shows, apart from those that can't be seen, as above
- a corner override on a straight border between two colors leaves every curve as it was
- boxes of one color are drawn square, even where a quite different color touches one diagonally, if
  there are two pixels of background on each side of that corner
- solid boxes are drawn as you typed them, whatever is beside them, except within two and a half
  pixels of a link or of a corner that you rounded
- striped boxes are drawn as you typed them, and your overrides on them win
- the PPM matches the SVG, in every dot that no border passes through
- each sprite on a banner is in its place, and drawn as it is alone, in both kinds of picture
- the grommets' marks have the same places and size in both, and change nothing else

These are also only tested:
- Lettering sharpens its inside corners, and changes no other call except by carrying its borders on.
  A T and an E keep their shapes with a shadow.
- An SVG names only your colors.
- A sprite that's flipped or turned gives the same picture, flipped or turned.
- Thin lines hold together, and a curve's links are counted once each.
- Slopes from 1 in 1 to 1 in 4 come out straight.
- Each line that the diagram offers is accepted, the reason that it gives for a link is true, and each
  ring has its number outside it.

## How it works

| Stage | Modules in src/ |
|-|-|
| Run the command, and guard your files | main, outputs, failure |
| Read the files | lines, sprite_file, sprite, overrides, banner_file, banner |
| Decide the links, borders and corners | plan, which uses votes, links, borders, boxes and corners |
| Make the curves | smoothing, arcs, shapes (whose lemmas are in src/proofs/) |
| Place the sprites and marks on a banner | assembly, layout, marks |
| Draw the picture | svg, or scanner and ppm |
| Draw the diagram | calls, diagram, labels |

A module's tests are beside it, in a .tests file. The tests in src/picture/ look at the finished
picture, and those in src/command/ run the whole command, with a file for each subject. Their sprites
come from src/samples.tests. The scripts in test/ run the built program, and one runs this page's
examples.
