# Notes

## Open questions
None.

## Rules that must always hold
1. Two diagonal links never cross.
2. My overrides always win, but a corner override never bends a straight border between two colors.
   If my `corner X,Y round` is accepted where three or more borders meet, one of them turns there,
   and that turn is drawn smooth. If an override can't be carried out, I'm told, and nothing is
   drawn.
3. Any line that the diagram offers is accepted when I put it in place of that call.
4. The center of every pixel that I typed keeps its exact color. On a banner, a clear pixel's center
   shows the background.
5. With edge softening off, the picture has no color that's missing from my palette. A banner has only
   its background and my colors that aren't clear.
6. The colors fit together with no gaps between them.
7. A corner that I clearly meant stays sharp. A border's right angle with both sides at least 3 is
   never rounded without my override or a close call.
8. A box of at least 3 by 3 keeps its shape, unless I overrule it:
   - A striped one on an open background is drawn just as I typed it. So is a solid one with no link
     at its corners, if no pixel of the same or a similar color touches it, even diagonally.
   - A solid one on an open background keeps all four corners. One that something of a quite
     different color touches diagonally is sure to stay sharp only with two pixels of background on
     each side of it.
9. Where exactly three of the four pixels around a grid point have a lettering color, the corner is
   sharp and isn't a close call, unless I overrule it.
10. Nothing that I typed is ever overwritten: not my sprite, my banner or any of its sprites. Any other
    file with anything in it is never replaced, unless the name that I gave ends in `.svg` or `.ppm`.
11. Each sprite on a banner is drawn as it is alone, stays inside the margins, and overlaps no other.
12. The grommets' marks have the same places and size in an SVG as in a PPM, and never move or resize
    a sprite.

## Other rules

### Links
- A crossing goes to a vote. A diagonal gets a vote for each link by which its curve is longer
  (looking 32 links each way), one for each pixel by which its patch is smaller (in the 8 by 8 around
  it), and 5 if it's some pixel's only link. A tie goes to the darker pair. If they're equally dark,
  neither is linked.
- Where four solid 2 by 2 blocks meet, as on a checkered flag, neither diagonal is linked. A block is
  solid if its pixel at the place being judged is similar to its other three, and the frame doesn't
  cut it off.
- A crossing is a close call if it's checkered, if the margin is 5 or less, or if the loser has at
  least half the winner's votes.
- Where all four pixels are similar shades, only equal ones count as similar.
- A link isn't an outline if its two pixels are similar, the other two there aren't similar to each
  other, and each linked pixel is the corner of a solid 2 by 2 block.

### Corners
- A right angle is sharp if its sides are at least 3 and 3, or 2 and 4, and no outline cuts across it
  diagonally. With no such outline, a side of 2 with a longer one is a close call. One of at least 3
  and 3 that an outline cuts across is a close call, even if I typed that link.
- Where a link passes between two sharp corners, even a box's, each stands back 0.06 of a pixel,
  across and down, so that the link shows.
- One place has one call. If two corners share it, the one that's more surely sharp decides for both.
- A one-pixel point, such as a heart's or a cat's ear, is sharp if two full stairs lead up to it. It's
  a close call if that's all there is.

### Boxes, lettering and the grid's edge
- A striped box's two pixels of background go all around it, even diagonally. With a clear color,
  what's beyond the grid counts as that color.
- A solid box may be clear, or lie against the frame. A link at its corner counts only if three or
  more borders meet there.
- A border that meets a solid box's side ends on it, and a slope that runs along the side is level
  for that stretch.
- Letters with the same color count as one, so if one of them is lettering, they all are. A clear
  letter is never lettering, whatever its color.
- With a clear color in the palette, shapes are rounded at the grid's edge too, and a curve that
  bulges past the edge is cropped. With none, the picture fills a square-cornered frame. What's beyond
  a frame isn't a color, so a letter's border that meets the frame ends on it.

### Overrides
- An override changes only its own call, and not the votes around it. Two for one call are refused.
- My links count when my corners are judged, in whatever order I type the lines.
- If I link two pixels at the end of a stripe, the turn there is judged by its sides.
- For an override, any U-turn of a border around one pixel is a one-pixel point, even a line's end.

### Pictures and files
- One file, a sprite's or a banner's, makes one picture.
- Edge softening is anti-aliasing: colors mix only in the dots that a border passes through, and
  never in a gradient between similar shades.
- At scales 1 and 2 every dot touches a pixel's center, so a PPM isn't smoothed.
- A ring's number touches it from outside, on the side with the most room, or else at the upper right.
  Where calls are packed closer than one to a pixel, it may overlap another ring or number.
- The picture is saved before the diagram, and stays if the diagram can't be saved.
- I'm told that a file may not be replaced only if nothing else is wrong. A link is judged by its own
  name, and by what's in the file that it leads to.
- /dev/stdout and /dev/stderr count as devices, even if my shell has sent them to a file.

### Banners
- A banner's sprites may be anywhere: a name can climb out of its folder with `..`, or start at the
  root with `/`. If the banner's name is a link, its folder is the one that the link is in.
- Two names for one file are one sprite, whose close calls are counted under the first name.
- A length has only digits and a point, as in `5`, `0.25` or `.5`.
- `mirrored` and `xN` come at most once each after a name. A comma needs a name on each side.
- A size of 0, a margin that leaves no room, and an `xN` above 10,000 all get "doesn't fit".
- Listing another banner is reported at the line that lists it. An override that can't be carried out
  is quoted, with its sprite's name and no line number.
- All of a banner's sprites are found and read before any is checked for mistakes. Grommets are judged
  once the sprites fit, and I'm told only the first thing that's wrong with them.
- A banner's SVG has exactly the size that I typed. Where that isn't a whole number of dots, the
  layout is stretched to fill it, marks and all, by at most half a dot.
- A mark is judged by its whole circle, and not by a PPM's dots, so both formats refuse the same ones.
