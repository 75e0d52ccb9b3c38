# Dragon kings, played at random. Each slides orthogonally and steps diagonally.
setup dddddddd/dddddddd/8/8/8/8/DDDDDDDD/DDDDDDDD
game
b2-b6 e7-e4 a2-b3 a7-a2 b3-c4 b7-a7 b6-b5 e8-e6 b5-g5 f7-f6 c2-b3 f8-e7
g5-h5 a2-b2 d2-c3 g7xg2 f2xg2 f6xf1 c4-d5 d8-e8 c3-g3 h8-g7 c1-c5 b2xa1
c5xc7 e7-d6 c7xd7 e6-f7 d5-b5 e4-f3 d7xa7 a1xa7 e2xe8 f7-c7 d1-d3 g7-h6
e8-e2 g8-f7 d3-e4 f1-f2 e2-d1 f3-f4 e4-e2 f4-g5 b3-c4 h7-g6 c4xc7 g5xh5
e2-b2 h5xh2 b5-h5 c8-g8 b2xf2 b8-c8 d1xd6 h2-h3 f2xf7 h6-h7 d6-c6 h3-g4
f7-g7 g8-f7 g3xg4 c8-b7 c6xb7 h7-h6 c7-d7 g6xg7 e1-f2 a7-a3 f2-e3 a3-a7
h1-h4 a8-g8 d7xf7 a7-a6 f7-e6 a6-a2 g4-g3 g8-h7 h5-b5
game
b2-b6 f7xf2 c2-b2 g7-h6 a2-a6 g8-g5 h2-g3 g5-h5 b6-f6 c7-c3 f6-c6 e7-e6
b2-a3 c3-b3 a6-b5 h5-h2 e2-f3 f8-g7 a3-a5 b3xb1 b5-b6 e6-f6 g1xf2 e8-e2
a1-a3 a7xb6 c6-c2 e2-e8 g3-h4 b6-b2 h4-a4 b7-c7 c2-c3 a8xa5 e1-e2 f6-c6
a4xa5 d7-e6 c3-b4 b8xb4 a3-d3 g7-e7 g2-g5 b4-c3 f3-g2 e6-e4 d3-d7 h6-e6
e2-e1 e6-h6 h1-g1 c3-c5 e1-e2 c5-d4 d7xd4 b2-c3 a5-a2 h6-g6 g5-g3 g6-f7
e2-d3 c6-e6 d4-d5 b1xc1 d5-b5 e4-f5 g3-f4 c8-d7 d2-e3 c7-b6 b5-a6 c3-c2
g1xh2 c2xd3 a2-b3 e6-d5 f4-b4 d3xb3 f2-e1 e8-g8 f1-e2 e7xe3 e2-a2 c1-b2
b4xb3 f5-f6 a2-a5 g8-g4 a5-b5 d5-e6 d1-d2 b6-c7 e1-d1 c7-b7 g2-g1 b7-c8
a6-a2 b2xb3 b5-a4 f6-f5 a4xb3 f7-e8 d2-d6 f5-d5 g1-f1 h7-f7 a2-f2 c8-c5
f2-f4 h8xh2 f4-f2 d7-e7
game
b2-b3 a7-b6 f2-g3 d7-d5 a2xa8 e7-d6 h2-h4 b7xa8 b3-e3 f7-f3 h4-h5 e8-d7
h5-h4 d6-e6 h4-a4 d5-c4 g3-g5 f8-f6 g1-f2 c8-b7 b1-b2 d7xd2 g2-g3 h7-h4
c2xd2 c4-b5 a1-a3 b5-e5 e3-d4 d8-c8 d4-d3 g7-d7 c1-c3 f3xf2 f1-g2 f2-e3
d2xe3 f6-f2 d3-c4 h4-e4 a4-b5 f2xe2 h1-h2 b8-a7 e3-f3 a7-a4 b2-b1 h8-h5
g5-f5 b6xb5 d1-c1 e2-e3 c3xe3 e5-d5 c1-d2 c8-b8 f5-f4 b8-f8 g2-h3 b7-a7
b1-a2 a4-a5 a3-d3 d7-d6 e3-d4 a8-d8 h2-g2 g8xg3 e1-e3
game
g2-g3 b7-b3 a2-a5 b3-c4 g3-e3 c4-b5 d2xd7 b8-b6 e3-f3 f7-f5 d7-e6 c8-b7
b2-a3 a7xa5 a3-e3 h7-g6 f2-g3 a5-a7 e6-e5 b7-b8 c2-b2 g6-h7 e2-d2 h7-h3
b2-a2 h3-h7 f3-f4 f5-g5 e3-e2 a8-b7 d2-c2 e8-d7 f4-f2 g5-f4 c1-d2 f4-a4
f2-g2 f8xf1 c2-b2 f1-f5 e1-f1 b5-c5 e5-d5 c5-b5 a2xa4 g7-f6 d5-e6 d7-e8
g2-f3 h7-f7 a1-a3 b5-b4 a3-c3 b6xe6 h2xh8 b4-d4 f3-g4 d4-f4 g3-g2 g8-g5
c3-d3 e7-f8 a4-b4 b7-c6 b4xf4 f5-g6 d3-d7 c6xd7 g1-f2 d8-e7 f4-f5 c7-b7
g4-h5 g5xh5 d1-c2 e8-c8 f5xf6 g6xf6 c2-c3 f8-g8 f2-f4 h5-h7 g2-f2 f6-g5
f4-g4 f7-f4 b2xb7 b8-a8 c3-c4 a7-a4 d2-b2 g5xg4 h1-h2 g4-h4 c4-b5 c8-c5
b2-a1 e7-e8 f1-d1 e6-f6 e2-e5 g8-g4 e5-e7 a8-a6 b5xa6 h7-g7 e7-d6 f6-g5
a6xa4 c5-c7 b1-c2 g4-f3 f2-e1 g5-h5 d6-h6 g7-g2 h8xe8 f4-d4 b7-b8
game
a2-b3 f7-f5 b3-b5 a7-a5 b2-b3 c7xc2 h2-h5 f5-g4 d2xd7 g4xh5 a1-a2 f8-f5
a2-a1 e7-f6 b5-a4 f5-c5 h1-h4 c5-e5 d7-c6 d8-d2 f2xf6 g7-f8 a4xa5 d2-d3
c1-b2 c2xb1 a5-a6 b7-e7 a6-a4 d3-c4 e2-e3 a8-a6 h4-g4 h5-f5 c6-c5 b1xd1
f6-g6 a6-a8 b3-a2 e7-f7 g4xc4 d1-d3 e3-f4 e5-e2 g2-h2 f7-c7 f4-g3 e2xh2
b2-a3 b8-a7 e1-e4 f8-f7 a2-e2 f7-d7 g6-c6 g8-g7 c4xd3 f5-g5 e2-e3 d7xc6
d3-d5 h2-f2 e4-d3 e8-e7 g3-h3 g5-g6 a3-c3 f2-f7 a1-e1 c8-b8 c5-d4 f7xf1
g1-f2 a7-b7 e1-c1 c7-d6 h3-h4 c6-c7 d5-a5 b7-a6 c3-c2 e7-f8 f2-f3 f1-g2
f3-f4 f8-f7 f4-f6 b8-b6 d4-d5 g2-h2 h4-b4 h7-h5 d5-b5 g7xf6 c2-b2 h8-c8
d3-c4 g6-g5
game
b2-c3 c7-c6 e2-e4 e7xe4 c3-h3 e4-d5 g2-g5 d5-f5 d2-d4 g7xg5 d1-e2 f7-f6
e2-e3 d7-c7 h3-h5 b7-a6 b1-b7 h7-h6 d4-c4 c6xc4 h2-h3 g5-g3 e1-e2 f8-f7
h1-g2 c4-c3 c1-d2 f5-g6 c2-c1 a6-c6 h5xh6 f6-f5 g2-h1 g6-g4 e3-f3 f5-f6
f2-e3 g4-a4 d2-e1 d8-d7 g1-h2 a8xb7 e1-f2 b7-b2 e3-f4 c3-a3 f3xg3 b8-a8
e2-e4 f7-f8 h6-g6 e8xe4 g3-d3 b2xa1 d3-d6 c7-b6 f1-e1 a4-c4 g6-h7 a1xa2
d6-c7 e4-e2 f4-f5 c4-h4 h3xh4 g8xh7 f5-e5 c6-b5 c1-c6 a3-a4 h4xa4 a2-d2
h2-h5 f6-g7 c7-b8 c8-e8 h5-h4 g7-f6 e5xe8 h8-g7 a4xa7 b5-a5 b8xb6 f8-h8
h4-d4 d2-d1 h1-h4 e2-e4 a7-c7 h8-g8 d4-e3 a5-g5 f2-d2 d1-b1 e1-f1 e4xe3
f1-c1
game
h2-h6 e7-e5 h6xg7 e5-f4 g7xh7 e8-e3 f2-f3 a7-a4 h7-h2 d7-d4 h2-h7 e3-b3
b2-a3 d8-d6 a3xa4 f4-e4 e2-f2 a8xa4 c2xc7 d6-f6 a2-a3 b7xc7 a1-a2 d4-e5
g1-h2 e5-f4 b1-a1 f6-h6 d1-c2 c8-b7 f2-e2 f4-h4 f3-h3 c7-c5 a2-b2 c5-d4
a3-b4 d4-e3 h3-g3 h8-g7 h2-g1 b7-b6 b4xa4 f7-e8 g3-f4 e4-f3 f4-c4 g7-a7
a4xa7 h4-h3 c2-b1
game
f2-f3 c7-c5 e2-e4 g7-g5 c2-b3 d7-c7 f3-f6 g5-f5 g2-g4 a7-a3 b2-c2 e7xf6
h2-f2 c7-c6 b1-b2 d8-d7 b2-c3 g8xg4 e4-e3 f6-d6 b3xa3 a8-a6 d2-d3 d7-c7
c3-c4 c6-d5 c4-b5 g4-g2 b5xb7 g2xf2 e3-e6 c5-c4 d1-d2 b8xb7 c1-d1 e8-d7
d2-e2 c8-e8 e6-e7 h7-h5 a3-b2 f7-h7 a1-c1 h5-h6 g1-g4 f8-f6 g4-e4 c4-b3
c2xb3 f5-g4 c1-c2 d6-e6 b3-c3 h6-h2 c2-b3 f6-h6 e4xg4 e6xe2 d3-h3 d7-c6
e7-d6 b7-a7 g4-g1 h2xh3 e1xe2 c6xd6 b3-c2 d6-d7 c2-b3 h8-g8 c3-g3 e8-e6
g3-g2 f2xg1 b3-a4 d5xd1 b2-b3 c7-c8 g2-g5 h6-g7 a2-d2 h7-h6 b3-b7 h6-h7
a4-d4
game
g2-f3 a7-a5 f3-f5 e7-e5 a2-a4 a5-b4 a4-b3 b7-b6 g1-g4 e5-f6 c2-c6 f6-h6
b3-a3 d7xc6 d2-c2 h6-h5 f1-g1 e8-e4 g4xe4 a8-a7 g1-g2 f7-e8 f5-f7 d8-d5
b2-b3 c6-e6 g2-g3 c7xc2 f7-f3 d5-d2 e1-f1 h5xh2 b3-c3 d2-e1 f3-f7 h2-g1
g3-h4 g7-f6 h1-h3 f6-g5 d1-d3 g1xf1 c1-b2 e8-d8 b1xe1 g8-g7 h3-g2 d8-c7
f2xf1 e6xf7 g2-h1 g5-e5 a3-a5 c7-d8 c3xb4 a7-a6 a1-c1 f7xf1 d3-h3 d8-d5
b4xb6 g7-g6 h3-g4 b8-a7 b2-b4 h7xh4 h1-g1 c2-b2 c1-d2 d5-c5 g1xf1 h8-h6
a5-b5 b2-c3 f1-f3 g6-h7 b6-c7 h6-d6 f3xc3 d6-d8 c7-c6 c8-b7 b4xc5 b7xc6
d2-d4 d8-b8 e1-f1 h7-d7 f1-e1 d7-d5 b5-b4 h4xg4 b4-b3 c6xc5 e1-h1 a6-d6
c3-h3 e5-e7 b3-d3 b8-d8 h3-h7 a7-a1 d4-a4 c5-b4 d3xd5 b4-a5 e4-d4 g4-e4
h1-g1 a1-a3 g1-b1 a5-b5 d5xb5 e7-a7 d4-d1 d6-h6 b1-b2 d8-d6 h7-g6
game
g2-g5 b7-a6 g5-e5 a8-b7 f2-g2 f7-f5 h2-h3 h7-g6 e5-e4 f5-d5 e4xe7 g6-g5
e7-f6 a6-e6 c2-b3 g7-h6 h3-e3 f8-g7 d2xd5 g7-f8 g2xg5 a7-b6 g5-h5 f8-g7
h1-h2 h6-g5 b3-a3 b8-a7 h5-h3 c8-a8 e1-f2 h8-h7 h3-h5 e6-f7 g1-h1 c7-c5
a3-a5 d7-c8 f1-g2 b6xb2 a5-b4 a7-b8 d5-c4 b2-b3 d1-d3 h7-g6 c4-d5 b8-a7
c1-c3 a7-a4 c3xb3 a4-a7 d3-d2 e8-d7 b4-h4 d7-c6 d2-b2 f7-f8 f6-d6 a7-a3
h4xg5 a8-a7 g2-f1 b7-b4 f1-d1 f8-e7 d6xg6 g7-f6 d5xd8 c5-e5 h2-g2 b4-g4
e3-d4 c6-c2 b3-h3 f6xg5 d1-c1 g8-h7 b2-b7 e5-d6 e2-e1 d6-d5 d4-d3 a7xb7
h3-h2 a3-a7 c1-b2 b7-a8 b2-b8 g5xg6 b1-b3 g4-f4 e1-d1 a8-b7
game
a2xa7 a8xa7 h2-h3 d7-d6 d2-e3 d6-a6 h3xh7 a7-b6 b2-b4 b6-h6 g2-g6 c7-c6
b4-a4 b8-a7 h1xh6 c8-c7 h7xg7 h8xh6 c2-d2 e7-d7 f2-h2 b7-b4 g6-f6 d8-a8
f1-g2 b4-d4 c1-b2 d7-e7 b2-c1 h6-g6 g7-h6 d4-d5 h6xg6 a6-b7 g6-g5 f7xf6
a4xa7 b7-a6 c1xc6 d5-c4 a7-b6 f6-h6 a1-a4 e8-f7 e2-f3 g8xg5 b1-b3 f7-f4
b3-b2 h6-e6 g1-f2 a6-a5 h2-h4 g5-g8 h4-h1 a5-f5 c6-d6 e6-h6 f2-g1 c7-c6
b6-b8 f4-e5 h1xh6 f5-g4 b2-b6 e7-a7 d2-d3 c4-c2 f3-f2 c2-e2 g2-h2 e2-d2
h2-h5 g4-g6 b8-e8
