# Tablut, played at random. Only the king may stop on the center, and he can't be flanked.
setup 3sss3/4s4/4S4/s3S3s/ssSSKSSss/s3S3s/4S4/4s4/3sss3
game
e4-f4 d9-d6 f4-b4 f1-i1 c5-c1 a4-a2 e6-h6 f9-f6 e7-i7 e9-g9 h6-h9 b5-b8
d5-d3 a2-d2 e3-i3 d6-d8 d3-e3 d2-d6 e5-d5 f6-f9 c1-c7 h5-h6 g5-g2 e8-e4xe3
f5-f7 d1-a1 b4-b5 a1-b1 i7-g7 d6-f6 f7-e7 a6-a9 c7-c9 e1-d1 b5-b4 i1-e1
c9-c3 b1-b2 g7-h7 f9-d9 g2-g1 e1-f1 e7-e6 e4-d4 c3-c1 e2-h2 e6-e2 b2-b1xc1
g1-g5 a5-a1 i3-i1 h2-h3 g5-g3 f6-e6 d5-b5 e6-c6 e2-b2 c6-d6 b2-h2 f1-f8
g3-g4 a1-a7 g4-g6 d8-c8 i1-i3 d9-b9 g6-g4 f8-g8 i3-i2 h3-h5 g4-g7 i4-i3
g7-c7 d4-d2 b5-b7 g8-e8 b4-b6 a7-a4 c7-c2 g9-g5 b6-a6 a4-a3 c2-b2 d1-h1
h7-e7 e8-e9 b2-a2 c8-c1 e7-e8 c1-c8 h9-g9 g5-a5 h2-e2 h5-d5 e2-g2 c8-c9
g9-g8 e9-f9 e8-e9 d5-c5
game
e4-h4 a4-c4 g5-g2 b5-b3 e3-f3 h5-g5 h4-d4 b3-b4 e6-f6 d9-a9 f3-d3 e8-i8
f6-h6 f9-i9 g2-h2 a6-e6 h6-h7 a9-a7 h2-g2 d1-c1 d4-e4 i8-i7 e4-g4 i4-i2
d3-d4 c1-c3 f5-f8 b4-b1 c5-c8 a7-b7 c8-c7 g5-h5 d4-d2 b1-c1 e7-f7 c3-g3
g4-g7 i2-h2 f8-c8 i9-i8 d2-b2 e1-d1 g7-g5 b7-b3 c8-b8 b3-b7 b2-b5 c4-d4
f7-f5 i8-d8 d5-d6 i6-f6 f5-f3 i5-i4 b5-d5 d4-d3 g2-g1 a5-b5 f3-f4 c1-b1
e5-e3 e2-e1 h7-h9 e9-f9 d5-d4 f1-f3 d4-a4 d1-d2 g5-c5 h2-e2 c7-c6 e1-f1
f4-e4 d8-h8 a4-c4 i7-c7 d6-d5 g3-g9 h9-i9 e2-h2 g1-g3xf3 c7-g7 e4-g4 h8-h7
g4-h4 b5-b4 d5-f5 b4-b2 c6-c7 g9-g8 g3-h3 b7-b4 b8-d8 f9-b9 i9-i7 f1-c1
c7-d7 d3-a3 c4-d4 f6-i6
game
c5-c8 e8-d8 e4-b4 i6-i8 e3-h3 i4-e4 d5-d6 e9-e8 g5-g7 d1-d3 g7-i7 a4-a2
c8-c2 e4-c4 c2-b2 d8-b8 d6-d8 h5-h9 i7-g7 b8-b9 h3-h7 d3-f3 e6-d6 c4-c3
e5-e4 e8-h8 h7-h6 b9-b6 f5-f4 d9-b9 d8-e8 i5-i6 b4-c4 a2-a4 b2-b3 e2-g2
h6-h2 c3-d3 d6-d7 b9-d9 c4-c9 f3-i3 g7-g5 e1-c1 e7-e6 i3-i2xh2 b3-b2 d3-d1
e6-f6 h9-g9 f6-g6 f1-f2 c9-c2 b6-c6 e8-a8 f9-f8 f4-i4 c6-b6 a8-b8 f8-f4
d7-d2 f2-e2 e4-e8 e2-e7 c2-c9 d9-f9 d2-d4 b6-b7 g5-i5 g2-g4 c9-c3 d1-d2
b8-a8 b5-f5 g6-d6 a4-a3 d4-d3 a3-b3 d3-e3 f5-c5 e8-c8 g9-i9 e3-f3 c1-e1
d6-e6 d2-d7 b2-a2 d7-d4 f3-i3 g4-g7 c8-c9 g7-g4 i3-e3 b3-b4 a2-f2 g4-g2
c9-c6 f4-h4 i5-d5 h4-e4
game
e3-h3 f1-f3 c5-c7 a4-d4 f5-f8 f3-e3 g5-g4 h5-g5 f8-f1 i6-i9 c7-c2 d4-d2
c2-b2 e8-f8 e7-d7 e3-c3 h3-g3 a5-a2 e6-e7 a6-h6 g3-g1 h6-h7 e7-f7 b5-b9
d7-d8 h7-h4 f7-f2 e9-e7 b2-b4 i4-i2 f2-g2 i5-i4 d8-c8 g5-g8 d5-d7 c3-c2
e5-i5 h4-h3 e4-e3 h3-h6 e3-e6 f8-f2 d7-c7 d9-d5 b4-b6 i2-i3 c8-f8 d5-b5
c7-c8 i9-i6 b6-d6 e7-c7 g4-a4 f9-g9 a4-a6 c2-c3 g1-h1 c7-f7 a6-b6 d1-b1
g2-g5 f2-f4 e6-e8 f4-c4 e8-e3 e2-i2 c8-b8 i4-f4 b8-e8 f7-b7xb6 h1-h5 a2-a8
f8-f7 b1-c1 d6-b6 b7-a7 e3-f3 d2-d1 f3-g3 g8-i8 h5-h2 c3-c2 f7-f5 a7-f7
e8-c8 c2-a2 h2-g2 g9-e9 i5-i4 b5-d5 c8-c7 f4-d4 f1-i1 e1-e2 g5-h5 e2-e3
g3-g7 d4-g4 i1-g1 a8-a4
game
f5-f6 a6-c6 d5-d8 h5-h9 e3-d3 f1-f3 g5-g4 f3-e3 f6-f2 a4-d4 e7-h7 b5-b9
h7-d7 b9-b3 d7-d6 d4-b4 f2-f1 h9-h5 f1-f4 f9-i9 d8-b8 a5-a8 f4-f6 e8-h8
g4-h4 d9-a9 e6-e8 b4-b6 e4-a4 e3-i3 e5-e7 a9-b9 d3-g3 h5-g5 f6-f1 a8-a6
a4-b4 d1-d4 e7-e6 e9-d9 h4-h7 d4-d2 f1-f6 b3-f3 e8-e9 e2-e3 d6-d4 h8-d8
g3-g1 e1-c1 h7-h6 d2-d3 c5-c4 g5-g9 g1-g3 i5-b5 g3-g2 c6-c7 b8-a8 c7-f7
b4-a4 d8-g8 g2-g6 c1-b1 c4-c8 f7-d7 c8-c2 b9-c9 e9-e8 b1-b2 c2-c3 b5-f5
e6-e4 b2-f2 c3-b3 a6-a7 h6-h8 b6-b4 d4-d5 d7-d6 g6-g1 i3-g3 d5-a5 a7-f7xf6
g1-i1 c9-a9 e8-f8xg8 d3-d4 e4-f4 d6-d5 f4-e4 i4-i3 e4-e7 f5-f6 f8-d8 f6-a6
e7-c7 a6-c6 c7-d7 e3-e2
game
e4-d4 b5-b1 f5-f2 b1-b2 c5-c6 f1-h1 e7-h7 i6-g6 c6-c3 e2-c2 c3-a3 f9-f4
f2-d2 e8-i8 h7-e7 g6-h6 a3-b3 f4-e4 e3-f3 c2-c3 f3-f6 b2-a2 g5-g9 d9-a9
b3-a3 e1-f1 a3-b3 f1-g1 e7-d7 c3-c1 d5-d6 i4-f4 b3-b6 h6-h8 d7-f7 i5-i4
d6-d5 a6-a8 d4-d3 e4-c4 b6-b8 f4-g4 b8-b1 h8-h6 f6-f3 g4-d4 e6-a6 i8-b8
f3-f6 d1-e1 g9-g5 b8-d8 b1-b4 d4-e4 g5-g4 a9-c9 d3-g3 i4-i1 g3-i3 d8-d6
d5-d3 h6-h7 b4-b1 d6-d8 b1-b6 a8-b8 f6-h6 h5-g5 d2-g2 d8-d7 b6-c6 a2-e2
c6-b6 c4-b4 d3-c3 h7-i7 h6-d6 e2-e3 c3-c4 h1-h9 d6-e6 h9-h2 e6-f6 d7-d5
b6-b5 e9-e6 f7-a7 h2-h9 f6-h6 d5-d4xc4 g2-a2 c9-g9 g4-g3 b8-b9 h6-f6 g5-g6xf6
a2-a3 c1-c2 g3-g5 c2-g2
game
d5-d4 h5-h2 f5-f4 f9-f8 f4-f6 a4-a2 e6-b6 f1-g1 c5-d5 i6-i9 f6-d6 i4-g4
e7-f7 e2-b2 e3-e2 b5-b3 d6-i6 e9-f9 i6-e6 a2-a3 e6-e7 i9-i6 b6-b4 a6-a7
f7-i7 g4-g3 g5-f5 g3-f3 b4-b8 h2-g2 d4-b4 i6-b6 b8-c8 g2-g4 e7-e6 i5-i3
c8-b8 b3-d3 i7-h7 b2-d2 b4-b5 i3-i8 e4-f4 g1-g2 h7-b7xb6 d2-a2 f4-e4 d1-a1
d5-d6 a7-a9 e6-i6 f9-h9 f5-i5 f3-e3xe2 b8-a8 a2-f2 b5-b2 f8-f3 i6-g6 f2-e2
d6-d7 a1-d1 i5-h5 f3-f4 d7-f7 a9-b9 h5-h3 e8-b8 b2-c2 f4-f6 h3-h7 g4-f4
b7-b3 d9-c9 b3-b7 e1-i1 e5-e6xf6 f4-g4 e4-d4 c9-c8 h7-h3 c8-h8 f7-f9 a5-a4
f9-g9 i1-e1 e6-a6 h8-h7 a6-a5 b9-a9 a5-i5 b8-h8 a8-b8 h9-i9 g9-b9 h8-f8
h3-i3 a4-a6 i3-i2 h7-h5
game
c5-c1 f9-h9 g5-g9 e2-c2 e7-c7 i6-i7 f5-f7 b5-b7 g9-f9 d1-d2 d5-d6 d2-g2
f7-e7 g2-g6 d6-d1 g6-i6 c7-c5 h5-f5 e7-g7 b7-b9 g7-g6 i7-g7 f9-f6 g7-g8
f6-f8 d9-d3 e4-b4 c2-c4xb4 f8-f7 a6-a7 c5-c8 g8-g9 e3-f3 a7-d7 g6-g2 d3-d2
c8-a8 i6-i9 f7-i7 g9-g7 g2-g1 d2-c2 g1-g3 g7-g8 e5-e3 b9-b2 d1-d5 c2-i2
e3-e4 h9-h6 d5-b5 e1-e3 i7-i6 i2-c2 i6-i7 i5-g5 i7-e7 c2-c3 e4-g4 g5-g7
a8-a9 e8-d8 e6-b6 g7-f7xe7 c1-d1 c4-c8 g4-g5 c3-b3 d1-c1 f7-f6 c1-c4 f5-d5
b5-b4 g8-g9 b6-e6 h6-h9 a9-d9 e3-e1 b4-b7 a4-a3 g5-g8 f6-f9 f3-f7 h9-h4
g8-g4 i4-i5 e6-i6 a5-b5 g4-g7 e1-d1 g3-i3 i9-i7xi6 g7-g3 d1-e1 c4-c2 i7-g7
b7-b8 a3-a6 g3-d3 e1-a1
game
c5-c3 i4-h4 e6-h6 b5-c5 d5-d2 e8-b8 f5-f2xe2 a4-c4 e5-f5 b8-b6 d2-d5 b6-b9
e4-f4 a6-d6 e7-i7 f9-f7 c3-c1 e9-e6 f2-i2 e6-e7 f5-e5 d9-g9 f4-f5 c5-c9
i2-e2 c4-c2 g5-g2 h4-h2 g2-g6 b9-b4 e3-g3 b4-c4 e2-e3 e7-d7 g6-g8 d6-b6
g8-d8 g9-i9 d5-d3 a5-c5 d8-g8 c9-d9 g8-g4 c5-c8 g3-i3 d9-b9 g4-g7 c2-f2
d3-d2 d7-a7 e3-h3 b9-f9 c1-b1 h2-g2 h3-d3 f7-f8 d3-f3 c8-a8 g7-g5 a7-h7xh6
i3-h3 i6-g6 h3-h2 c4-c8 h2-h3 c8-c1 d2-a2 e1-e2 e5-e6 b6-b2 a2-a4 f8-b8
e6-e8 f1-e1 f3-g3 d1-d7 f5-c5 b8-b6 i7-i6 b6-b8 a4-g4 d7-d8 g5-d5 g6-g9
g4-c4 b2-b7 c4-e4 h7-e7 i6-a6 f9-f3 h3-h4 f3-f7 g3-g7 i5-i1 c5-c7 g9-f9
e4-e3 f7-f3 c7-c8xd8 b7-b3
game
e7-f7 a4-c4 c5-c8 b5-c5 c8-c6 h5-h3 e6-f6 h3-f3 c6-b6 d9-b9 d5-d3 c4-c1
d3-b3 a6-a8 g5-g1 f3-i3 b6-a6 e2-i2 a6-d6 e8-h8 e4-c4 f1-f2 e3-g3 d1-d2
g3-d3 b9-d9 d6-d8 d2-b2 g1-i1 i6-i9 d3-d5 i5-g5 i1-f1 i9-i5 f7-h7 e1-e4
e5-e7 f2-d2 b3-h3 e4-f4 f6-a6 d2-d4 h7-g7 i2-e2 d8-f8 f9-i9 h3-d3xd4 e2-e3
d3-a3 h8-h2 a3-c3 i4-g4 c4-d4 e3-f3 d5-d7 h2-e2 d4-d2 c1-d1 f5-f7 b2-b4
d2-a2 a8-b8 f8-h8 c5-c7 g7-g9 a5-f5 h8-h3 c7-c5 a6-h6 e2-g2 d7-d5 b8-i8
h3-h5 b4-b5 a2-a3 d1-e1 h6-h9 f3-f2 c3-f3xf2 d9-c9 h5-h2 g4-i4 h9-h8 e1-b1
h8-h7 i4-g4 e7-d7 i8-g8 f3-c3 b5-b8 h2-h1 f4-e4 c3-e3 g8-f8 a3-a8 e4-e8
f1-f2 g2-i2 d5-d4 c5-c1
