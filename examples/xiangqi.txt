# Xiangqi, played at random, with no check. E is the elephant, H the horse and C the cannon.
setup rheakaehr/9/1c5c1/p1p1p1p1p/9/9/P1P1P1P1P/1C5C1/9/RHEAKAEHR
game
f1-e2 e10-e9 c1-e3 b8xb1 i1-i2 h10-i8 g4-g5 i10-i9 h3-h2 h8-b8 b3-a3 b8-e8
a1xb1 e9-e10 h2-h4 a7-a6 h4-h3 e8-a8 e4-e5 i9-e9 h3-f3 i7-i6 e3-c5 c7-c6
b1-a1 e7-e6 f3-f9 g7-g6 a3-a2 e9-b9 i2-i3 b9xf9 i3-d3 b10-c8 d3-d9 i6-i5
d9-d7 f9-f2 d7-d3 a8-a7 d3-g3 c6xc5 g3-f3 c5xc4 f3-f7 g6xg5 g1-i3 c8-e9
e2-f1 i8-h6 f7-e7 c10-a8 e7-c7 f2-b2 c7-c9 b2-b3 c9-c8 h6-g8 a2-e2 a7-f7
c8-c10 g8-e7 c10-c6 b3-b6 c6-c9 e7-c8 e2-g2 b6-b7 h1-f2 f7-f3 a1-a2 f3-b3
a2-d2 b7-c7 d2-a2 c7-f7 i3xg5 b3-d3 g2-g4 d3-a3 a2-a1 a10-a9 f2-d3 f7-f2
e5xe6 e9-f7 d3-b4 a3-i3 g4-d4 f2-f5 e1-e2 i3-g3 g5-i3 a9xc9 d4-d3 g3-g7
d3-a3 f5-f6 a1-b1 i5-h5
game
h3-c3 b8-b5 a1-a2 h8-a8 a2-g2 a8-f8 b3-b2 b5-h5 b2-c2 f8-i8 c2-a2 h5-c5
g2-f2 i8-h8 f2-f5 h8-h7 f5-g5 a7-a6 c3-c2 h7-h3 g1-e3 h3-h6 c2xc5 f10-e9
c5-f5 i7-i6 e3-g1 h6-c6 f5-f7 a6-a5 c4-c5 c6-h6 g5xg7 a5xa4 a2-g2 e9-f8
b1-a3 h6-h5 g2-a2 i10-i8 a2-b2 a4-b4 g7-g9 c10-e8 b2-b3 b4-a4 g1-i3 a10-a6
b3-d3 h5-h6 e1-e2 h6-h2 g4-g5 d10-e9 h1-f2 a6-a10 c1-e3 a4-b4 a3-b5 h2-g2
f7-i7 i8-i9 d3-d8 a10-a8 i4-i5 e8-g6 g9-g8 b4-a4 g8-i8 i6xi5 i7-f7 g2xe2
game
h3-f3 i10-i8 b3-b5 c10-e8 f3-f6 b8-a8 a1-a3 h8-h6 b5-b6 a8-c8 f6-f2 h10-g8
a3-c3 a10-a8 b6-c6 c8xc6 e4-e5 c6-g6 f2-f7 c7-c6 g4-g5 e7-e6 f7-e7 i8-i10
c1-a3 h6-h7 e7xh7 c6-c5 h7-h3 g6-f6 h3-e3 f6-f5 e3-e2 g8-h10 e2xe6 a8-d8
c3-e3 d8-d5 b1-d2 h10-i8 d2-f3 f5-f4 e6xe10
game
c4-c5 h8-h4 b1-c3 a10-a8 g1-i3 b8-b7 c1-e3 h4-h8 d1-e2 i7-i6 h3-h5 a8-e8
b3-b4 h8xh1 h5-h3 i10-i9 a4-a5 h1-g1 b4-b1 e7-e6 b1-b2 b7-b9 h3-h2 g1-h1
g4-g5 b9-b6 h2-i2 g7-g6 b2-c2 e8-f8 c3-a2 h10-i8 i4-i5 b6-b8 c2-c4 b8-b4
a5-a6 f8-c8 c5-c6 g6xg5 i3xg5 b4-b1 c4-c5 i9-i10 c5-c2 c8-b8 e1-d1 h1-h9
c2-d2 b1-b3 a1-c1 i6xi5 i2-i4 b3-b7 d2-d3 h9-h8 g5-i3 b8-g8 d3-c3 i5xi4
e2-d3 g8-g5 i1-i2 g5-g4 d3-e2 h8-h6 d1-d2 h6-h10 d2-d3 g4-g2 c6xc7 c10-a8
i2-h2 b10-d9 e3-g1 i8-h6 a6xa7 i10-i5 h2-h1 a8-c10 a2-b4 h10xh1 b4-a2 g2-g3
c3xc10 i5-c5 a2-b4 d9-e7 c1-c3 h1-h4 g1-e3 b7-b8 d3-d2 g3xe3 d2-d1 h6-f7
b4-c6 c5-b5 c10-a10 f10-e9
game
b3xb10 i7-i6 h3-h5 b8-a8 f1-e2 g10-i8 g1-i3 a8-b8 c1-e3 b8-b5 i3-g1 h8xh1
e3-c5 h1-h4 b10xd10 b5-b10 d10-d4 h4-h2 d4-d10 c10-a8 c5-a3 h2-h1 h5-c5 e10-e9
b1-d2 b10-b3 a1-b1 b3-b7 b1xb7 a7-a6 e4-e5 a8-c10 e2-f3 a6-a5 e1-e2 a10-a7
d10-d3 a5-b5 d3-c3 h1-h3 g1-e3 h3-h5 c5-d5 a7xb7 a3-c5 i6-i5 d5-d4 h5-h6
c3-c2 h6-h5 i4xi5 h5-h2 e5-e6 i8-g10 e3-g1 c10-a8 i1-i2 e7xe6 a4-a5 b5-b4
i2-i4 h2-g2 d4-d3 e9-e8 g1-i3 b7-b9 e2-e3 h10-i8 a5-a6 b9-b8 f3-e2 b4-b3
c2-c1 b8-b6 e2-f3 b6-b5 c1-b1 g2-e2 d3-d5 e6-e5 b1xb5 a8-c6 i3-g1 e8-e9
i4-h4 e2-g2 d2-f1 g2-a2 d5-d7 i10-i9 f1-d2 i8-g9 d7-d3 i9-h9 b5-b4 e9-e10
d2-f1 g10-e8 d3-d6 a2-d2
game
b3-a3 e10-e9 h3-h4 b8-b4 a3-f3 h8-g8 f3-a3 g8xg4 f1-e2 b10-c8 h4-h5 g4-f4
a3-c3 b4-b10 c1-a3 e9-e10 c3-h3 i7-i6 g1-i3 c7-c6 a1-a2 c8-d6 h5-h7 b10-b5
a2-d2 f10-e9 c4-c5 d6xe4 h3-h2 e4-f2 h2-g2 e9-d8 i3-g5 h10-g8 e2-f3 g10-i8
h7-h2 f4-f5 i1-i3 g8-i7 i3-i2 b5-b6 d2-e2 e10-f10 g2-g4 b6-b4 e1-f1 f5-d5
g4xg7 b4-b2 g5-e3 i6-i5 h2-h4 d5-d7 h4-f4 i10-i9 h1-i3 i9-c9 c5xc6 f10-e10
g7-f7 c9-b9 f4xf2 d7-d6 e2-e1 b9-i9 f7-f5 d6-h6 f5-a5 a7-a6 f3-e2 a6xa5
f2-f4 i8-g10 i3-g4 i9-g9 a4xa5 g9-e9 f4-f8 h6-h10 i4xi5 a10-a8 g4-f6 h10-h3
i2-i3 h3-f3 e3-c5 b2-a2 f8-f10 e9-e8 f6-d7 e8-g8 i3-g3 a8-b8 c6-b6 f3-c3
g3-g2 e7-e6 f10-f7 b8xb6
game
b3-a3 b10-a8 g4-g5 i10-i9 h3-f3 b8-b4 a3-a2 i9-h9 f3-f8 a10-a9 a2-a3 b4-b7
a3-h3 b7-b2 h3-h2 g10-e8 f8-g8 g7-g6 g8-g7 h8-i8 g7xc7 b2-b8 g5xg6 h9-e9
h2-h4 i8-g8 c7-d7 b8-b3 g6-g7 b3-b5 h4-h7 a9-a10 g7-f7 b5-b8 c1-a3 e9-f9
a3-c1 f9-h9 f7-g7 b8-b5 i1-i2 a8-c9 d7-b7 b5-c5 e4-e5 c5xc1 b1-c3 c9-a8
b7-b2 h9-e9 b2-b4 a8-b10 g7xg8 c1-b1 i2-b2 h10xg8 b4-b3 b1-c1 a1-a2 e9-i9
h1-g3 b10-a8 a2-a3 e8-g10 h7-h2 e10-e9 c3-b1 e9-e10 h2-h3 a8-c7 h3-h10 d10-e9
g3-e2 i9-g9 a3-a1 e9-d10 h10-h9 a10-b10 b3-b7 g9-a9 b2-a2 a9-e9 h9-i9 g8-h10
b7-b8 e9-d9 b1-c3 c7-e8 i9-g9 h10-g8 b8-b3 e8-c9 g1-i3 d10-e9 b3-b2 e9-d10
a4-a5 e7-e6 g9-h9 b10-b4
game
i1-i2 b8-b9 b3-a3 h8-d8 i2-c2 g10-e8 h3-h4 b9-g9 h4-h8 i10-i9 h8-h2 e8-c6
g4-g5 g9-d9 c2-e2 i9-f9 h2-h8 b10-c8 a3-d3 f9-f4 h8-i8 h10xi8 e2-i2 a10-a8
a1-a3 d8-e8 i2-i3 a7-a6 i3-i1 d9-d4 d3-d2 d4xa4 c4-c5 e7-e6 d2-d3 f4-f3
i1-i3 a8-a10 a3-a2 f3-e3 d3-d2 e3-f3 a2xa4 g7-g6 h1-g3 f3-e3 d2-b2 e6-e5
i3-i1 e3xe4 b2-d2 c8-e9 d2-d9 g6xg5 g1-i3 e8-c8 i1-h1 c6-e8 h1-i1 e4-f4
i4-i5 f4-f3 i1-h1 f3-a3 a4-g4 a3-d3 g4-d4 d3xd4 h1-h2 c8-d8 g3-f5 d4-b4
f5-g7 a10-a8 h2-h5 b4-b5 b1-a3 d8-d2 h5-h9 b5-b6 g7-i6 b6-e6 d9-c9 d2-a2
i6xg5 a8-b8 h9-i9 b8-b4 c1-e3 a2-e2 i9-g9 b4-b1 g5-i4 b1-b7 g9-g6 e6xg6
i3-g1 i8-g9 g1-i3 c7-c6
game
b3-b5 h8-g8 b5-b4 h10-i8 g4-g5 c10-e8 g1-i3 e8-g6 h3-c3 i8-g9 i1-i2 g8-f8
i2-g2 e7-e6 b4-b3 f8-g8 e1-e2 g8-c8 b3-b4 b8-b9 g2-h2 a10-a8 b4-b3 c7-c6
g5xg6 b9-a9 i3-g5 e10-e9 h2-i2 c8-f8 i2-g2 a8-e8 g6-h6 f8-f3 c3-e3 c6-c5
b3-b7 a9-d9 c1-a3 b10-c8 b7-b10 d9-d3 e3xe6 f3-f8 h6-i6 d3-d7 h1-f2 g9-i8
e2-e1 d7-d5 e6-e5 f8-f7 g2-g1 d5-d7 g1-h1 f7-e7 a3-c1 e7-f7 b10-b6 f7-f5
h1-i1 e8xe5 f2-h1 f5-f9 c1-e3 f9-f5 a1-a3 f5-f9 b6-b3 e5-d5 b3-b7 i8-g9
e3-g1 c8-a9 a4-a5 c5xc4 g1-e3 d5-f5 e1-e2 f5xa5 a3xa5 f9-f2 a5-a1 i10-i8
i1-i2 e9-d9 a1-a4 a9xb7 h1-g3 d9-e9 e2-e1 d7-d3 d1-e2 d3-d5 i6xi7 d5-a5
g3-f5 f2-f4 b1-d2 b7-a9
game
i1-i3 h8-h6 b3-b7 h6-g6 d1-e2 b8-a8 b1-a3 i7-i6 a3-b1 c7-c6 h3-a3 a10-a9
e2-d1 a9-d9 a3xa7 a8xa4 i3-f3 d9-d2 a7-a6 b10-c8 f3-f6 c8-e9 e4-e5 c10-e8
b7-d7 d2-d3 b1-a3 d3xd7 f6-f4 d7-c7 g4-g5 h10-i8 a6-a9 c7-c10 f4-d4 g6xg1
d4-g4 a4-a6 g5-g6 a6-a7 i4-i5 e9-c8 g4xg1 a7-d7 g1-g4 c10-b10 h1-f2 d10-e9
a1-b1 e7-e6 f2-d3 d7-b7 g4-e4 b7-b2 g6-h6 c8xa9 d3-b4 i8-h10 b4xc6 b2-b9
c6-d8 b9-b5 d8xe10
game
a1-a3 a7-a6 h3-f3 b8-a8 f3-f4 i7-i6 f4-f9 h10-g8 b3-h3 h8-h5 g1-i3 h5-g5
h3-b3 a8-f8 b1-c3 g7-g6 f1-e2 f8-d8 g4xg5 a10-a9 f9-b9 g10-e8 b9-e9 d10xe9
c4-c5 e7-e6 b3-b7 e6-e5 i1-i2 g8-i9 c3-a2 e8-c6 b7-b5 d8-d6 e2-f1 e9-f8
i3-g1 a9-e9 h1-g3 e9-e6 g3-f5 g6xg5 i2-i3 d6-d4 i3-i2 d4-d8 i2-i3 d8-a8
a4-a5 e6-h6 i3-c3 a8-a7 b5-b4 h6-h2 b4-b5 h2-h9 i4-i5 i9-h7 a3-b3 g5xf5
c5xc6 e10-e9 f1-e2 c10-e8 c3-f3 h7-g9 e1-f1 b10-d9 c6xc7 g9-f7 f3-h3 d9xc7
b3-a3 i10-h10 e2-d3 c7-b9 b5-d5 h10-i10 e4xe5 e8-c6 f1-e1 e9-e10 d5-d8 a6xa5
d8-d6 h9-i9 g1-e3 a7xa3 d6-e6 f5xe5 h3-h6 e5-e4 h6-h3 e10-e9 d1-e2 b9-d10
e6-h6 f7-h8 h3-i3 d10-e8
game
b3-b7 b8-e8 h3-d3 h8-g8 b7xe7 g8-g9 a4-a5 g9-c9 d3-d4 h10-g8 e7-d7 e8-e9
d7xi7 e9-g9 d4-d8 b10-c8 e1-e2 g9-f9 e2-f2 f9-f4 d8-d2 f4-f6 a1-a3 c9-e9
g4-g5 i10-i8 d2-d4 f6-f7 d4-d7 e9-d9 h1-i3 f7-f9 a3-a4 e10-e9 d1-e2 g7-g6
d7-e7 e9-e8 e7xa7 i8-h8 i3-g2 d9-e9 i7-i8 f9-f4 g5xg6 h8-h7 i8-i10 f4-f6
b1-a3 h7-h8 i4-i5 g8-h10 g6xf6 e9-a9 g2-i3 f10-e9 e2-d1 e8-d8 i10-i8 h8-h6
i3-h5 h6-h8 i8-i9 h8-h6 i1-i3 d8-e8 e4-e5 c8xa7 a5-a6 e9-f8 i3-d3 a9xa6
h5-f4 h6-h7 f4-d5 h7-i7 i9-a9 i7xi5 d3-d4 e8-e9 d5-e7 a6-a5 e7-f9 i5-i2
f9xh10 i2-i1 f6-e6 a7-b9 a3-c2 e9-e10 d1-e2 i1-i4 a4-a2 f8-e9 d4-e4 i4-i10
c4-c5 i10-i4 a9-a8 e9-f8
game
d1-e2 b8-b6 b3-f3 i7-i6 f3-f2 b6-e6 e2-d1 e6-e5 c1-a3 h8-i8 h3-e3 e10-e9
a3-c1 i8-e8 a1-a3 e5-a5 e3-h3 e9-e10 f2-h2 h10-g8 h2-e2 a5-i5 a3-d3 g8-i9
e2-g2 e10-e9 d3-b3 e8-g8 b3-b7 g8-e8 b7-b8 a10-a9 b8-b5 i9-g8 h3-h4 i5-h5
b1-a3 h5-d5 g2xg7 d5-h5 b5-b8 b10-c8 a3-c2 c8-b10 b8-b6 h5-h8 b6-g6 h8-i8
g1-i3 e8-d8 c2-d4 a7-a6 g7-f7 g8-h6 f7-f3 c7-c6 f3-d3 e9-f9 g6-d6 d8-d7
d3-f3 c6-c5 f3-f8 c5xc4 f8-a8 b10-c8 d6xa6 d7-b7 a6xh6 b7-b10 a8xi8 a9-a7
h6-g6 b10-a10 i4-i5 a10-b10 g6-c6 g10xi8 c6-c5 i10-i9 h4-h9 c4-c3 c5-c6 c3-b3
h1-f2 b10-b9 h9-h3 i9-i10 i5xi6 c10-e8 a4-a5 f9-e9 e1-e2 b9-b6 c6-f6 b6-e6
h3-g3 e8-c6 f6-f4 e9-d9
game
b3-b7 c10-e8 e1-e2 i10-i9 h3-h6 b8xb1 e2-e3 g7-g6 a1-a2 h8-i8 b7-b5 i9-e9
a4-a5 i8-h8 a2-f2 h10-i8 b5-b4 a10-a8 f2-d2 e9-d9 b4-b9 h8-h10 d2-a2 d10-e9
b9-b3 d9-d5 a2-e2 e7-e6 i1-i2 e10-d10 h6-h4 e8-c6 b3-b4 e6-e5 g1-i3 b10-c8
e2-a2 i8-g9 b4-b6 a7-a6 h4-h9 a6xa5 h9-h6 a5-b5 c1-a3 b1xf1 a2-a1 d10-e10
c4-c5 d5-d9 i2-d2 e5-d5 a1-b1 a8xa3 e4-e5 d5xe5 b1-c1 g10-e8 d2-d4 a3-a8
c1-b1 a8-a5 b1-b4 a5-a6 e3-e2 h10-h7 c5xc6 i7-i6 b4-b3 h7-i7 b3xb5 i7-d7
i4-i5 d7-d8 h6-h8 d8-d7 h8-h6 f1-f5 d4-a4 c8-b10 h6-h5 a6xb6 h5-h3 d7-d5
a4-a10 e8xc6 b5-a5 f5-f2 a5-b5 g9-e8 i5xi6 d5-d7 b5-a5 d7-h7 h3-f3 b6-b4
f3-b3 f2-f9 a5-a2 h7-h6
game
h3-d3 g10-e8 d3-d4 b8xb1 d4-d3 c10-a8 d3-h3 i7-i6 a1xb1 i10-i9 b3-g3 g7-g6
g3-d3 i9-g9 i1-i2 h8-h9 f1-e2 h9xh1 e4-e5 e8-c6 i2-f2 b10-d9 h3-h8 e7-e6
b1-b9 h10-g8 d3-i3 d9-f8 b9xg9 g8-f6 h8-h4 h1-h2 i3-d3 f6xg4 h4-h7 a10-c10
f2-f6 f8-g10 g9-g7 h2-i2 f6-f4 f10-e9 d3-b3 c10-c8 h7-h8 c8-c10 b3-b9 i2-i1
f4-f10 g4-i5 g7xg6 g10xh8 f10-i10 e9-f8 i10-i7 i1xe1
game
h3-g3 c10-e8 g1-i3 g7-g6 g3-g2 h8-h4 g2-f2 b8-b7 f2-f7 h10-g8 b3-b5 b7xb1
b5-f5 g10-i8 f1-e2 b1xd1 h1-g3 i8-g10 i3-g1 a10-a9 e1-f1 g8-h10 e2xd1 i7-i6
g3-i2 i10-i7 a4-a5 h4-h7 a5-a6 g10-i8 g1-i3 a9-h9 f5-a5 h7-h3 a1-b1 c7-c6
f1-e1 h3-h7 f7-f5 d10-e9 f5-f9 g6-g5 a5-c5 h7-h3 c5-a5 h9-h4 b1-b3 h4-h6
f9-f5 e7-e6 e4-e5 e9-f8 a5-a2 e8-g6 g4xg5 i7-b7 i2-g3 b7-b4 d1-e2 e6xe5
i1-f1 e10-e9 i3-g1 h6-h4 f5-f2 e5-d5 a2-c2 h4-h6 i4-i5 b4xb3 c1-e3 h10-g8
g5xg6 b3-b1 f2xf10 b1-b5 g3-f5 i8xg6 c2-c3 e9-d9 c4-c5 b5-b6 f5-d4 h3-f3
c3-a3 f3-f5 a6xa7 f5-e5 f1-f6 d9-d8 f10-e10 d8-e8 f6-f1 e5xe10 a3-a1 e10-f10
d4-f5 f10-i10 f1-f4 e8-e9
game
b3-b2 h8-g8 h3-f3 b10-a8 f3-c3 b8-f8 d1-e2 f8-f2 i1-i2 g10-i8 b2-b3 g8-h8
i2xf2 d10-e9 f2-f9 c7-c6 c3-e3 h8-f8 f9xf8 h10-f9 e3-h3 a10-b10 b3-b4 b10-b7
e1-d1 b7-b9 f8-b8 g7-g6 b8-c8 f9-h8 h3-b3 b9-d9 c8xc6 d9-d4 b4-b9 d4xc4
b3-a3 c4-d4 b9-b2 h8-i6 a3-b3 d4-d7 e4-e5 i10-h10 g1-e3 e9-d10 c6xg6 h10-h4
g6-g8 h4xi4 b3-b5 i4-i1 d1-e1 i1-i4 g8-c8 i4-i5 b5-b3 d7-c7 e2-f3 i5-i1
b2-d2 i8-g6 c8-e8 i1xh1 e8-g8 h1-i1 d2-d3 a7-a6 d3-d7 i6-g7 b3-b2 a8-b10
d7-d2 i7-i6 b2-b5 g7-e6 g8-f8 i1-i4 d2-d6 c7-c4 f8-f4 c4-c3 b1xc3 f10-e9
d6-d4 c10-a8 d4-d7 e10-f10 a1-a3 b10-c8 d7-c7 e6-c5 c3-e2 f10-f9 f4-f7 c8-b10
a3-c3 c5-d7 c3-a3 e9-f8
game
h3-e3 i10-i8 b3-a3 g10-e8 h1-i3 b8-d8 e3-b3 f10-e9 b3-b7 h8-h5 i1-h1 e7-e6
a3xa7 d8-d4 b7-b9 e8-c6 b1-c3 d4-d6 b9-d9 h5-f5 h1-h4 e9-f8 a7-a5 c6-a8
h4-h5 d6-c6 h5-i5 f5-b5 a5-a7 i8-h8 c1-e3 b5-g5 a4-a5 g5-b5 i3-g2 b5-b7
a7xc7 b7-b5 c3-a4 h10-f9 i5-i6 i7xi6 e3-g5 h8-g8 d9-d7 c6-a6 a4-b2 b5-b6
e1-e2 e6-e5 g2-h4 b6-e6 c7-c5 e6-c6 h4-g6 i6-i5 c5-b5 g8-i8 e2-f2 i8-h8
d7-d2 h8-h4 g1-i3 h4-h3 d2-d4 e5-d5 f2-f3 f9-d8 a1-a4 g7xg6 b5-b9 h3-h7
g5-e3 c10-e8 g4-g5 c6-f6 b9-b3 f6-b6 a4-b4 b6-d6 b3-d3 d8-b7 i4xi5 a6-c6
b4xb7 f8-e9 d3-d2 b10-c8 d2-f2 e8-g10 b7-c7 e9-f8 c7-e7 d6-f6 d1-e2 c8-d6
f2-h2 c6-c9 d4xd6 c9-c7
game
h1-g3 h8-d8 b3-d3 i7-i6 d3-a3 d8-d9 i1-i3 b8-a8 h3-h9 c7-c6 h9-h5 i10-i8
h5-f5 d9-i9 c1-e3 i9-e9 g3-h1 e9-i9 h1-g3 i9-d9 e1-e2 a8-f8 f5-f7 d9-d7
a4-a5 d7-d4 e2-f2 a10-a9 f7-f5 c10-e8 f5-f4 d10-e9 g3-h1 d4xf4 b1-c3 f4xi4
g4-g5 i4-h4 a1-b1 f8-f6 b1-b2 a9-c9 c3-e2 i8-h8 a3xa7 f6xf1 a5-a6 h8-g8
b2-b5 c9-c8 b5-c5 c8-c10 a7-a9 h4xc4 c5-a5 b10-c8 f2xf1 c8-d10 e2-g3 i6-i5
e3-c5 g10-i8 a9-a7 h10-f9 a7-a8 c4-c1 i3-h3 c1-a1 a8-a9 c10-b10 a6-b6 i8-g6
g3-e2 g8-g9 h3-d3 a1-a3 a9-c9 g9-g10 d3-h3 e7-e6 a5-a6 f9-e7 e2-g3 g6-i8
c9-d9 e9-d8 d9-b9 b10xb9 h3-h8 d8-e9 a6-a10 e9-f8 c5-e3 b9-h9 a10-a8 e7-c8
g3-h5 e8-c10 e4-e5 a3-d3
game
g4-g5 g7-g6 a1-a3 h8-h5 h3-f3 f10-e9 h1-i3 h5-h4 i3-g4 b8-g8 g4-f2 g8-e8
f3-f6 a10-a9 b3-i3 h4-h3 c4-c5 e8-g8 a3-c3 g8-a8 f6-f5 h3-f3 g5xg6 e9-f8
i3-i2 g10-i8 c3-a3 f3-c3 a3-a1 a9-h9 e1-e2 h9-f9 f5-e5 a8-d8 e2-e3 f9-f10
b1xc3 e10-e9 i4-i5 d8-d6 c3-e2 d6-d5 f2-h1 e9-e8 g1-i3 c7-c6 i3-g1 e8-e9
i2-i4 c10-e8 i4-g4 b10-c8 g4-g2 c8-d6 e2-c3 h10-f9 g6-g7 d5-d2 g7-g8 i8-g6
e5-h5 d6xe4 g8-h8 d2-b2 a1-b1 f10-g10 c3-a2 g10-e10 e3-d3 c6xc5 c1-e3 i7-i6
g2-f2 i6xi5 b1xb2 e8-c6 b2-b8 i5-i4 f2-f6 i10-h10 h5-h3 e4-d6 f6xf9 e9xf9
h3-f3 c6-a8 a2-c3 d6-e4 b8-d8 e4xc3 d8xf8 e10-g10 h1-g3 h10xh8 a4-a5 f9xf8
i1xi4 g10-g7 f1-e2 g7-h7
game
b1-a3 b10-c8 b3-d3 h8xh1 d3-d4 c10-a8 h3-d3 h1-h8 e1-e2 e7-e6 d3-d2 a8-c10
i1-i3 b8-b3 d4-d8 c10-a8 i3-e3 b3-b4 d8-g8 h10xg8 i4-i5 h8-h6 e3-f3 h6-g6
a4-a5 b4-a4 g1-e3 a4-b4 c4-c5 b4-b2 d2-d3 g10-i8 f3-f7 b2-b3 e4-e5 b3-b1
f7-f5 a10-c10 f5-g5 f10-e9 c5-c6 b1xd1 c6xc7 g8-i9 d3-d6 i10-h10 i5-i6 g6xg4
d6-c6 i8-g10 c7-d7 i9-g8 d7-d8 d1-d2 c6-c3 e6xe5 i6-h6 g4-g2 g5xg7 c8-b6
c3-c2 h10-h7 d8-e8 g8-i9 c2-c4 i7-i6 c4-g4 g2-g1 g7-b7 e5-e4 b7-b8 b6-d5
a1-b1 c10-c8 g4-g7 i9-g8 b8-b4 c8-c5 b4-b6 a8-c10 b6-b9 g1-g3 b9-b10 e9-d8
g7-g5 g3-g2 g5-g4 g10xe8 g4-f4 d5-c3 b10xc10 c3-a2 f4-f6 a7-a6 h6xh7 g8-e9
c10xd10 e8-c10 e2-e1 g2-g3
game
g1-i3 f10-e9 d1-e2 h8-h6 b3-b2 i10-i8 e2-d3 i8-i10 b2-c2 a10-a8 h3-h5 h6-h8
c2-g2 e7-e6 c1-e3 e6-e5 i4-i5 b10-c8 h5xh10 h8-h2 h10-h5 b8-b10 b1-d2 e9-d8
g2-e2 b10-a10 a1-d1 c10-e8 e3-c5 c8-b10 d1-b1 h2-h3 h5-h10 e5-f5 e2-h2 e10-e9
b1-a1 e9-f9 h1-f2 f9-f10 h10-h7 f5-f4 d2-b3 f10-e10 b3-d2 g7-g6 h7xa7 h3-e3
h2-h3 a8-a9 h3-h4 a10xa7 f1-e2 a9-b9 h4-h5 a7-a9 e1-d1 b9-c9 h5-d5 b10-a8
i1-f1 c9-i9 i5-i6 e10-e9 d2-b3 i10-h10
