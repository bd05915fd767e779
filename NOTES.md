# Notes

## Open questions
- SPEC.md doesn't say what edge softening is. Here it's anti-aliasing: colors mix only in the dots
  that a border passes through. Similar shades aren't blended into gradients.
- SPEC.md doesn't say who lays out the banner. Here one run enlarges one sprite.

## Rules that must always hold
1. Two diagonal links never cross.
2. My overrides always win. If one can't be carried out, I'm told, and nothing is drawn.
3. The center of every pixel that I typed keeps its exact color.
4. With edge softening off, the picture has no color that's missing from my palette.
5. The colors fit together with no gaps between them.
6. A corner that I clearly meant, such as a box's, stays sharp.
7. The sprite that I typed is never overwritten.
