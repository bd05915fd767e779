// A ghost at night. It has no clear color, so it fills its frame.
palette:
  . #1c2350
  w #f6f4ff
  s #d5d3f2  // shadow
  k #15152b
  p #ff9db5
  y #ffd95a

pixels:
  ..................
  ..............yy..
  .y.............yy.
  ...............yy.
  ......wwwww...yy..
  ....wwwwwwwws.....
  ...wwwwwwwwwws....
  ...wwwwwwwwwws....
  ..wwwkkwwwkkwss...
  ..wwwkkwwwkkwss...
  ..wwwkkwwwkkwss...
  ..wppwwwwwwwpps...
  ..wwwwkwwwkwwss.y.
  ..wwwwwkkkwwwss...
  ..wwwwwwwwwwsss...
  ..wwwwwwwwwwsss...
  ..www.wwwww.sss...
  ..ww...www...ss...
  ..w.....w.....s...
  ..................
