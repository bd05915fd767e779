// A team's name in a 3 by 5 font. Without `lettering`, its T and I would flare.
palette:
  . white clear
  y #ffd95a lettering

pixels:
  yyy.y.y.yyy...yyy.yyy.y...yyy.yyy.yyy
  .y..y.y.y.....y.y..y..y...y.y..y..y..
  .y..yyy.yy....yyy..y..y...y.y..y..yyy
  .y..y.y.y.....y....y..y...y.y..y....y
  .y..y.y.yyy...y...yyy.yyy.yyy..y..yyy

overrides:
  // The outsides of P and S are close calls.
  corner 17,3 sharp
  corner 34,3 sharp
  corner 37,2 sharp
