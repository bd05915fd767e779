# Big Smooth Sprites

Enlarges typed pixel art into a smooth SVG or PPM. It links similar neighbors, settles crossing
diagonals in favor of long curves and thin features, and rounds the borders, apart from corners that
look deliberate. A diagram shows the close calls, and you can overrule any of them.

    stet build
    tmp/main examples/knight.txt --out knight.svg --diagram knight-calls.svg
    tmp/main examples/ghost.txt --out ghost.ppm --scale 200 --softening off

| Option | What it does | Default |
|-|-|-|
| `-o`, `--out FILE` | saves the picture | prints it |
| `-d`, `--diagram FILE` | saves the diagram of close calls, as an SVG | only counts them |
| `--format svg` or `ppm` | chooses the kind of picture | the file's ending, or SVG if it's printed |
| `-s`, `--scale N` | makes the picture N times as large, up to 10,000 | 32 |
| `--softening on` or `off` | mixes colors along the edges | on |
| `--tolerance N` | says how far apart similar colors may be, from 0 (equal) to 100 (any) | 15 |

It exits with 1 for a mistake in the sprite, 2 for a wrong command or a file that can't be read, and
3 if a picture can't be saved.

## Typing a sprite

    // Two slashes start a comment.
    palette:
      . white clear
      k #202030
      r crimson

    pixels:
      .kk.kk.
      krrkrrk
      krrrrrk
      .krrrk.
      ..krk..
      ...k...

    overrides:
      corner 3.5,6 round
      link 3,1 /

A letter is any one character but a space or `/`. A color is written as in CSS. A `clear` color is
left unpainted in an SVG. A PPM can't be transparent, so there it's painted like any other.

## Overruling a call

Overrides are optional. The diagram lists the lines that would overrule each close call, ready to
copy, and you can overrule other calls too. A place counts grid lines from the top left, as the
diagram's rulers do, so `3,1` is three pixels across and one down. `3.5,6` is the middle of a side.

| Override | Meaning |
|-|-|
| `link 3,1 \` or `link 3,1 /` | joins the two pixels on that diagonal, and parts the other two |
| `link 3,1 none` | joins neither pair |
| `corner 3,1 sharp` or `corner 3,1 round` | keeps or rounds the corner there |

Where three or more borders meet and none of them turns, `round` is refused, and the diagram doesn't
offer it. Link two pixels there as well, which you can do anywhere but on the grid's edge.

## What's proved and what's tested

Proved, for every sprite:
- Two diagonal links never cross.
- If your overrides are accepted, each of those links and corners is decided as you said. Reading
  them from the file, accepting the right ones and drawing the result are only tested.
- If your `corner X,Y round` is accepted where three or more borders meet, the decision there is that
  a border turns. That it's one of those borders, and is drawn smooth, is only tested.
- Each curve stays among the four pixel centers around it, and at least an eighth of a pixel from
  them, adding the distances across and down. Joining the curves into shapes of the right colors,
  and writing those as an SVG, are only tested.
- In each row of a PPM, every dot that touches a pixel's center has that pixel's exact color. With
  softening off, every dot has a color from the palette. Writing the rows out in order is only tested.

Only tested, mostly on generated sprites: the colors fit with no gaps or overlaps, an SVG names only
your colors, a mirrored sprite gives a mirrored picture (but see NOTES.md on graded shades), thin
lines hold together, slopes come out straight, boxes keep their corners even where another color
touches one diagonally, each corner line that the diagram offers is accepted, and the sprite's file
is never overwritten.

With softening off, an SVG asks its viewer for crisp edges, which a viewer may ignore. If a printer
needs exact colors, give it the PPM.

## How it works

| Stage | Modules in src/ |
|-|-|
| Read the file | sprite_file, sprite, overrides |
| Decide the links, borders and corners | plan, which uses votes, links, borders and corners |
| Make the curves | smoothing, arcs, shapes |
| Draw the picture | svg, or scanner and ppm |
| Draw the diagram | calls, diagram |
