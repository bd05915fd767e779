// The team's name, above its players.
banner:
  size 200 80 cm
  margin 5
  background #3b5b9d
  gap 3
  grommets 2.5 1 white

rows:
  name.txt x2
  invader.txt, knight.txt, ghost.txt, knight.txt mirrored, invader.txt
