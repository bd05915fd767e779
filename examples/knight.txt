// A knight with a plume, a sword and a shield.
palette:
  . #f4efe2 clear
  k #20203a  // outline
  w #ffffff
  a #c4cedd  // armor
  d #a3afc6  // armor in shadow
  r #e2403a
  g #f5bd36
  b #3569d4
  f #f8c79c  // face

pixels:
  ..........rrrr......
  .........rrrrrrr....
  ........kkkk..rrr...
  .k....kkaaaakk.rr...
  kwk..kawwaaaadk.r...
  kwk.kawaaaaaaddk....
  kwk.kaaaaaaaaddk....
  kwk.kakkkkkkkkdk....
  kwk.kkffffffffkk....
  kwk.kkffkffkffkk....
  kwk.kkffkffkffkk....
  kwk..kffffffkkkkkkk.
  ggg...kkffffkbbgbbk.
  .gkkkkaakkkkkbbgbbk.
  .ffaaaaaaaadkgggggk.
  .gkkkkaaaaddkbbgbbk.
  .....kgggrggkbbgbbk.
  .....kaaaadddkbgbk..
  .....kaakkkddkkgk...
  ....kaaak.kdddkk....
  ....kkkkk.kkkkk.....

overrides:
  // The cross on the shield has square corners.
  corner 15,14 sharp
  corner 16,14 sharp
  corner 1.5,3 sharp  // the sword's point
