# Reviews

## 2027-01-08, a second look

One new bug was found. The program hasn't changed since the review below, so that one's bug and
questions are still open. Pixels are written as they are there, and `g` is green.

### Bug: a box with a shadow, or set into the ground, loses two corners with no close call

**Input.** A solid 4 by 4 box with a drop shadow, and the same box one pixel deep in the ground:

    .........      ..........
    .........      ..........
    ..rrrr...      ...rrrr...
    ..rrrrk..      ...rrrr...
    ..rrrrk..      ...rrrr...
    ..rrrrk..      kkkrrrrkkk
    ...kkkk..      kkkkkkkkkk
    .........      kkkkkkkkkk
    .........

**The right answer** is a box with four sharp corners. SPEC.md preserves deliberate corners, and
rule 6 says that a box's stay sharp. Each has two sides of 4, and no link cuts across it. Rule 10
doesn't cover these boxes, and rule 12 does only if the box's own outline counts as a border. But if
a corner is a guess, the owner has asked to be shown it.

**What it did.** It exits with 0, says nothing, and the diagram lists no close calls. The first box
comes out as a leaf, round at 6,2 and 2,6. The second has a bottom like a bowl, round at 3,6 and 7,6.
With `--scale 100 --softening off --format ppm`, those corner pixels lose 33% and about 39% of their
red. It's the same if `.` is clear. On green ground the second box is square, until `.` is made clear.
`sharp` at the first box's two corners leaves its sides bent. Six overrides made it square.

### For the owner to decide

Each of these was seen.

1. **Should other flags and boxes on an open background stay square?** With two pixels of white all
   around, `uuurrrr uuullll uuurrrr lllllll rrrrrrr` has sausages for stripes, and the beveled box
   `lllll lrrrk lrrrk lrrrk lkkkk` loses two corners. Neither has a close call, and both are square
   if the white is clear. NOTES.md allows it: "Any other box is judged a corner at a time."
2. **Should lettering keep its shape with a shadow?** With `r red lettering` and `.` clear, the T and
   E of `rrr.rrr. .rkkrkkk .rk.rr.. .rk.rkk. .rk.rrr. ..k..kkk` get arched tops and bent stems, with
   no close call. Only their inside corners are promised.
3. **Should a diagonal link that can't be seen be accepted?** On `...... .rrrr. .rrrr. .rrrr. gggggg
   gggggg`, `link 1,4 \` gives the same picture, byte for byte. On `....d.... ....d...g ....d..g.
   .yyyyygg.`, with `y` gold, `link 4,3 /` and `link 4,3 \` give the same PPM. You accepted overrides
   that can't be seen, but of links README.md names only `none`, and says that the rest show.
4. **Should a gentle slope be straight?** README.md says that slopes are tested to come out straight.
   They do down to 1 in 4. An even slope of 1 in 6 waves by 0.13 of a pixel from crest to trough,
   1 in 8 by 0.22, and 1 in 12 by 0.31. Keeping clear of the centers forces some of that.
5. **Should sprites with `gap 0` join with no seam in an SVG?** Put two sprites of one black pixel side
   by side on `size 20 10 cm`. Chromium shows a gray hairline between them, #7b7b7b with softening
   off. The PPM has none. At `--dpi 300`, fainter ones show between the colors of a softened sprite
   too. No printer was tried.

Smaller: from call 1,000 on, the numbers in the diagram's list are cut off by their badges, as for a
40 by 40 dither. And `--diagram p.svg > p.svg` exits with 0 and leaves only the diagram.

### Tried, with nothing found

- **Votes:** 9,998 random sprites in close and distant shades, at tolerances from 0 to 100, against a
  separate model of NOTES.md. All 6,975 close links matched, with their winners and scores, and so
  did each count on standard error. In 2,000 or so of the PPMs, no color left a stray speck.
- **Overrides:** on 3,000 sprites of boxes and lines, all 1,913 lines that were offered changed the
  picture, and typing a call as it stood never did.
- **Colors:** 1,229 CSS colors, against Chromium. Each that both accept has the same value.
- **Files:** six runs saving one picture at once, the sprite as both standard input and `--out`, a
  folder or a missing one as `--out`, and an old picture's permissions, which are kept.
- **Size:** 512 by 512 noise, dither, rings and stripes each took under 4 s, with a diagram or as a
  PPM at scale 8.
- **By eye,** in Chromium: about 120 pictures of flags, boxes, lines, disks, horizons and letters.

## 2027-01-08, after the grommets ticket

One bug was found. Below, rows of pixels are parted by spaces, and the palette is `.` white,
`k` black, `d` #202030, `r` red, `l` silver and `u` #2040c0.

### Bug: `corner X,Y sharp` puts a kink in a straight border

**Input.** This even slope, with the override `corner 5,2 sharp`:

    ............ ........kkkk ....kkkkkkkk kkkkkkkkkkkk

**The right answer** is the same picture as with no override. README.md says, as the owner asked,
that a corner override "keeps or rounds a turn, and never makes one, so it changes nothing where a
border is straight". The border is straight at 5,2, both as it's typed (level from 4,2 to 8,2) and
as it's drawn (a slope of 1 in 4).

**What it did.** It exits with 0, says nothing, and draws a peak a quarter of a pixel high at 5,2, in
an SVG and a PPM. `corner 7,2 sharp` cuts a notch. With `--scale 100 --softening off --format ppm`,
the black starts this many dots down:

| Column of dots | 400 | 450 | 500 | 550 | 600 | 650 | 700 | 750 |
|-|-|-|-|-|-|-|-|-|
| no override | 251 | 237 | 225 | 212 | 200 | 188 | 175 | 162 |
| `corner 5,2 sharp` | 249 | 226 | **200** | 195 | 189 | 182 | 173 | 162 |
| `corner 7,2 sharp` | 250 | 237 | 227 | 218 | 211 | 205 | **200** | 174 |

So a place that's typed one pixel off can dent the print. On examples/ghost.txt, with the same
options, `corner 2,9 sharp` is on the straight left side as it's typed, and changes 4,461 dots.

### For the owner to decide

Each of these was seen. The rules allow them, but they could hurt.

1. **Should `--diagram` replace another sprite's file?** `--diagram knight.txt ghost.txt` saves the
   diagram over knight.txt, with no warning, and what was typed there is lost. Only the files that a
   run reads are safe. `--out` would refuse that name for its ending, unless `--format` is given.
2. **Should a flag that melts be a close call?** A striped box without two pixels of background all
   around comes out as sausages, and there's no close call. That happens to a flag on a pole, to two
   flags a pixel apart, and to `...... .rrrr. .llll. .uuuu. ......`.
3. **Should a box's corner that a similar color touches be a close call?** In
   `........ ........ ..d..... ...kkk.. ...kkk.. ...kkk.. ........ ........` the corner is drawn out
   into a spout, with no close call, though it has two pixels of background on each side. So it is
   with `k` for `d`. Rule 10 speaks only of "a quite different color", but README.md's "If something
   touches a solid box's corner" reads as any color. `corner 3,3 sharp` takes the flare away.
4. **Should marks that can't be seen be accepted?** With the default background,
   `grommets 2.5 1 white` gives the very same PPM as no grommets, and no warning.
5. **The two open questions in NOTES.md refuse ordinary banners,** which the ticket doesn't. On
   `size 60 60 cm`, the knight with no margin can't have `grommets 2.5 1 red`. With `margin 5`, a navy
   background and softening off, the invader can't have `grommets 2.5 1 white`. Both say why.

### Tried, with nothing found

- **Banners:** 36,897 random ones against a separate model of the rounding, layout, marks and
  refusals. The 10,736 that were drawn matched, in the PPM's dots and the SVG's places and circles.
  Where a clear color is softened or shares a solid one's color, only the centers were compared.
- **Sprites:** 18,270 random ones, with overrides, several clear colors and lettering. None crashed,
  had a stray color, or changed its shape when flipped or turned (tried without overrides). All
  37,021 lines that their diagrams offered were accepted. 31,201 striped boxes came out as typed.
- **Text:** odd letters and CSS colors, CRLF, a byte-order mark, UTF-16, huge numbers, the edge of
  each grommet rule, a banner that lists itself, and a sprite and a banner cut short at every byte.
- **Files:** links, dangling and looping ones, pipes, the program's own output as input, a full
  disk, a sprite replaced during a run, and a kill during a save, which keeps the old picture.
- **Size:** a banner of 2,000 files with the same content, a 256 by 256 sprite in 4,000 colors, and
  the example banner as a PPM at 300 dpi each took under 5 s.
- **By eye,** in Chromium: the example banner in both formats, and the knight's diagram.

### What's called proved

In a scratch copy, all 102 claims were still proved with three slips planted together: the command
passing on the marks' distance one dot too large, each sprite measured one pixel too wide, and a
PPM's blank bottom rows painted in a stray color. The program has none of those slips. README.md now
says that those parts aren't proved, and names the gaps in 1 and 3 above.
