# Big Smooth Sprites

Enlarges typed pixel art into a smooth picture.

## Typing a sprite

    // Two slashes start a comment.
    palette:
      . white clear
      k #202030
      r crimson

    pixels:
      .kk.kk.
      krrkrrk
      krrrrrk
      .krrrk.
      ..krk..
      ...k...

A letter is any one character but a space or `/`. A color is written as in CSS. A `clear` color is
left unpainted in an SVG. A PPM can't be transparent, so there it's painted like any other.
