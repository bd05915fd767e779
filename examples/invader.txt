// One color, and plenty of crossings.
palette:
  . white clear
  x #2fa84f

pixels:
  ..x.....x..
  ...x...x...
  ..xxxxxxx..
  .xx.xxx.xx.
  xxxxxxxxxxx
  x.xxxxxxx.x
  x.x.....x.x
  ...xx.xx...
