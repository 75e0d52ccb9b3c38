# Chess, played at random, with no check, castling or capture en passant.
setup rnbqkbnr/pppppppp/8/8/8/8/PPPPPPPP/RNBQKBNR
game
a2-a3 g8-f6 g1-f3 e7-e6 b2-b3 e8-e7 a3-a4 h8-g8 f3-g5 b8-c6 g5-h3 g7-g6
b1-c3 f6-g4 a1-b1 c6-e5 h3-g1 g8-h8 c1-b2 g4-f6 c3-b5 h7-h5 b2-a3 f6-g4
f2-f3 e5-c6 c2-c4 c6-b8 b3-b4 a7-a6 d1-c1 b7-b6 f3-f4 h8-h7 e1-d1 h7-h6
g1-h3 b8-c6 a4-a5 g6-g5 h3-f2 d7-d5 a3-b2 e7-d6 b2-c3 c6-e7 c3-b2 g4-e5
f4xg5 h6-g6 b5-d4 g6-f6 g5xf6 c7-c6 d4-c2 c6-c5 c2-e3 e7-c6 b2-c3 d8-e7
b4-b5 e5-g6 b1-a1 c6-e5 a1-a4 e5-g4 c3-b2 g4-h6 d1-e1 d5-d4 e3-c2 e7-e8
c2-e3 e8-e7 e3-g4 d6-d5 e2-e3 d5-c6 f2-e4 e7-d8 g4-e5 g6-e7 b2-a3 c6-b7
e4xc5 c8-d7 e3-e4 e7-g8 e5-g6 f8-d6 c1-a1 d6-f4 g6-e7 d7-c8 e7-c6 a8-a7
a1xd4 a6xb5 e1-e2 a7xa5
game
h2-h3 g7-g6 a2-a4 c7-c5 g2-g3 e7-e5 a1-a2 g8-e7 b2-b4 h8-g8 g3-g4 f7-f5
e2-e4 g6-g5 f1-b5 e7-d5 b4xc5 d5-c7 h3-h4 f5-f4 b1-a3 e8-f7 b5-a6 f7-e6
a6-b5 b8-c6 a2-b2 c6-e7 g1-h3 g8-g6 e1-e2 c7-e8 b2-a2 f8-h6 a2-b2 e6-f7
b2-a2 g6-g8 h3xg5 e7-d5 c1-b2 d5-e3 e2-e1 f7-e7 b5-d3 a7-a5 c5-c6 f4-f3
c6-c7 e8-g7 h1-g1 e3xd1 c2-c4 g7-f5 d3-f1 b7-b6 g4xf5 e7-f6 d2-d3 f6xf5
e4xf5
game
c2-c3 d7-d5 b2-b3 b7-b5 b3-b4 e7-e5 d2-d4 c8-b7 c1-d2 b8-a6 g1-f3 d8-g5
d2-e3 e8-d8 f3xg5 a8-c8 g5-e4 d8-e8 h1-g1 g8-h6 e3-d2 h8-g8 d4xe5 a6-b8
d1-b3 a7-a6 h2-h3 b7-c6 e5-e6 e8-e7 b3-c2 d5xe4 g2-g4 g7-g6 c3-c4 e7-d8
d2-f4 c6-b7 c4xb5 c7-c6 g1-g2 f7-f6 c2-a4 f8xb4 b1-d2 d8-e7 h3-h4 e7-d7
d2-b1 c6xb5 f4-c7 d7-d6 a4-a3 g8-h8 c7-b6 h8-d8 e1-d2 d6xe6 a3-b2 d8-d4
b2xb4 c8-g8 g2-h2 e6-e7 b4-c5 h6-f7 d2-e1 b8-c6 e2-e3 g8-f8 h2-g2 d4-a4
c5-c1 a4-a5 b6-d4 e7-e8 f1-e2 c6-d8 f2-f3 a5-a3 c1-d1 a3xa2 d1-c2 a2xa1
c2xe4 f7-d6 e4-e6 b7-d5 g2-g3 d6-c4 e1-d1 f8-f7 d1-c1 c4-d2 c1-d1 e8-e7
e6xd5 a1-a4 d1xd2 e7-e8
game
c2-c4 b8-a6 f2-f3 b7-b6 b2-b4 b6-b5 d2-d4 g7-g5 b1-a3 e7-e5 d1-d2 e5-e4
c4-c5 e4xf3 a3-c4 f3xg2 e1-f2 c8-b7 c4-d6 h7-h6 d2-e3 a6xc5 g1-h3 c5-a6
e3-d2 d8-b8 d2-e1 h8-h7 f2-f3 g2xh1=Q c1-e3 h1xh2 d6xb7 c7-c6 b7-d8 b8-d6
e1-b1 f8-e7 d8xc6 d6xb4 b1xb4 f7-f5 h3-f4 g5xf4 b4-a3 h2-g3 c6-a5 h7-g7
a5-c6 e8-f7 c6-e5 a8-f8 a3-d3 g8-f6 d3-c3 a6-b4 e5xf7
game
a2-a3 c7-c6 e2-e3 b7-b5 d2-d4 g8-f6 f2-f4 d7-d6 f1-d3 g7-g5 b2-b4 c6-c5
c2-c4 c5xb4 d1-f3 f6-g8 a3xb4 e7-e5 f3-d1 f7-f6 g1-h3 a7-a6 d1-c2 h7-h6
b1-a3 d8-a5 e1-f2 b8-d7 d4xe5 f8-e7 a3xb5 a6xb5 h1-e1 e8-f7 c2-e2 g5xf4
e2-d1 a5-a7 g2-g3 f4xe3 f2-g2 a7-c7 d1-d2 h6-h5 g2-g1 d6xe5 d2-g2 d7-f8
a1-a7 g8-h6 a7xa8 f7-e8 c1-b2 c8-e6 a8-b8 c7-d6 b8-b7 d6xb4 g3-g4 h6-g8
g2-d2 h5-h4 b2-d4 e3xd2 d3-e2 f8-d7 d4-a1 b4-b2 e1-b1 e8-f8 b1xb2 d7-b6
b2-b4 g8-h6 b4-b2 h6-f5 b2-c2 f8-g7 g1-f2 b5xc4 e2-d3 e6-f7 a1-c3 e7-c5
f2-e1 h8-b8 d3-e4 b6-d5 c3-a1 f5-e3 a1-b2 e3-g2 e1-e2 c5-d6 e4xd5 b8-f8
h3-g1 d6-c7 c2xc4 f7-g6
game
h2-h3 e7-e5 b2-b4 g7-g6 c1-a3 d8-h4 g1-f3 e8-e7 d2-d4 a7-a5 d4xe5 f8-h6
c2-c3 d7-d6 d1-b3 e7-d8 b3-c2 f7-f6 h1-h2 b7-b5 c2-b2 c7-c6 e5xf6 h4-g5
c3-c4 g5-g3 e2-e3 c8-f5 f6-f7 b5xc4 e1-d2 f5-g4 f3-e5 h6-g5 b4-b5 a5-a4
f7-f8=Q c4-c3 f2xg3 g5-f4 f8-f7 c6-c5 h2-h1 d6xe5 b2-b3 c5-c4 b3xc4 a8-a7
c4-c8 g4-f3 c8-d7 f3-e2 d7-e8 d8-c7 g3xf4 e2-h5 f7-e7 c7-b7 a3-b2 b8-a6
e7-d8 b7-a8 d2xc3 a7-b7 d8-b6 g8-f6 b6xb7 a6-c5 b7-f3 f6-d5 e8-c6 e5-e4
c6-a6 c5xa6 f3xe4 d5-b6 e4-e8 h7-h6 e8xh8 a6-b8 h8-e8 h5-e2 e8xg6 a4-a3
c3-d3 a8-a7 f1xe2 a7-b7 g6-e4 b6-d5 e4-e6 a3xb2 e3-e4 b7-c8 e2-g4 d5-f6
e6-c4 f6-e8 h1-e1 e8-c7
game
g1-f3 d7-d5 h2-h3 a7-a6 a2-a4 c8-e6 d2-d3 e8-d7 f3-h4 d7-d6 f2-f3 e6-d7
c1-f4 d8-c8 d3-d4 g8-h6 f4-d2 h6-g8 h1-h2 d7-g4 h3xg4 h7-h6 d2-e3 d6-c5
e3-c1 c5-c6 h2-h3 a8-a7 g4-g5 b8-d7 a1-a3 e7-e6 h3-h1 f8-e7 g2-g4 a7-a8
c1-d2 d7-b8 a3-a1 h8-h7 d2-e3 e7-d8 h1-h3 c6-d7 g5xh6 c7-c6 e3-c1 f7-f5
c1-e3 d8-b6 h3-h2 c8-e8 f1-h3 c6-c5 e3-g1 d7-c7 d1-c1 c7-c8 h2-f2 e8-f7
h3-f1 b8-d7 b1-d2 g8-f6 f1-h3 c5xd4 e2-e3 b6-a5 c2-c3 e6-e5 h4xf5 f6xg4
f5xg7 f7xf3 h3xg4 c8-d8 g4-h3 d4xe3 h3-g4 f3-f7 g4-d1 f7-f4 c1-c2 h7-h8
d1-e2 f4-h2 c2-f5 h8xh6 a1-b1 d7-b8 d2-f3 e3xf2 f5-f4 h2xf4 e1-f1 h6-h4
b1-e1 f4xf3 e1-c1 b7-b5
game
b1-a3 g8-h6 d2-d3 e7-e6 d1-d2 c7-c5 e2-e4 d7-d6 a3-b1 g7-g6 b2-b3 c8-d7
h2-h3 g6-g5 d2xg5 d8-a5 g1-f3 a5-b5 g5-g8 h6-g4 e1-d1 f8-e7 g8-g5 b5xd3
c2xd3 b8-c6 h1-g1 a7-a5 a2-a4 b7-b6 g5-g8 g4xf2 c1-a3 f2-h1 g8xf7 h8-f8
a3xc5 h1-f2 c5-d4 f2xd3 d1-d2 e7-h4 d4-e3 d7-c8 a1-a2 e8xf7 e3xb6 f8-g8
b6xa5 d3-f4 a2-a1 h4-d8 a5xd8 f4-d3 d8-c7 h7-h5 d2-c1 g8-h8 b1-c3 h8-f8
f1-e2 c6-d4 c3-b5 d6-d5 c7-a5 d4-f5 e2-f1 d3-e5 f3-g5 e5-c4 g5xe6 c8xe6
a5-b6 c4-a3 g2-g3 d5xe4 b6-e3 f8-b8 f1-d3 b8-b6 g1-e1 f5-h4 b5-d6 h4-f5
d6xf7
game
c2-c4 a7-a6 e2-e3 d7-d6 d2-d4 a6-a5 f2-f4 g8-h6 f1-d3 h6-g8 d1-a4 d6-d5
e1-f1 g8-h6 b1-a3 a8-a6 d3-f5 a6-e6 a3-b1 e6xe3 f5-e4 d8-d6 g2-g4 e3-e1
a4-b5 d6-d7 h2-h4 d7xg4 b5-b6 c7xb6 a2-a4 g4-e2 c1-e3 e2xf1
game
e2-e4 b7-b6 f1-a6 d7-d6 a6-b5 a7-a6 g1-h3 c8-g4 a2-a4 g4xh3 d1-f3 b8-d7
f3-e2 h3-e6 g2-g4 d7-c5 b5-c6 g8-f6 c6xa8 a6-a5 h1-f1 c5xa4 c2-c3 g7-g6
a1xa4 f6-d5 e2-f3 b6-b5 f3xf7 e6-c8 b2-b3 h7-h5 f7-g8 b5xa4 g8xh8 c8-b7
f1-h1 d5xc3 h8-h7 f8-h6 b3xa4 c3xb1 e4-e5 b7xa8 d2-d3 d8-d7 h7xg6 d6-d5
g6-c6 d7xg4 h2-h4 g4xa4 h1-h2 b1-c3 c6xc3 a4-c6 c3-a1 h6xc1 d3-d4 c6-d7
h2-h3 c1-a3 e1-e2 a3-c5 a1-a2 c5-d6 e2-e3 d6xe5 e3-f4 a8-c6 a2-b3 e5xf4
game
f2-f3 b8-a6 a2-a4 d7-d6 e1-f2 a6-b4 g2-g4 g7-g5 c2-c3 b4-a2 e2-e3 e7-e5
d1-e2 f8-e7 b2-b4 a2xc1 e2-a6 f7-f6 f1-h3 c1-e2 a4-a5 d8-d7 f2-f1 e7-d8
b1-a3 g8-e7 a1-c1 c7-c6 c1-e1 d7-c7 g1xe2 c7-b8 b4-b5 e7-g6 d2-d3 e5-e4
e1-b1 d8-e7 b1-e1 e4xd3 a3-c4 d6-d5 e2-f4 c6xb5 a6xa7 e8-d7 a7-c5 b8-e5
f4-h5 g6-f8 c5-a3 e5-f4 a3-a4 b5xc4 f1-g2 d5-d4 a4-b4 f4-d6 b4-b5 d7-e6
b5xb7 d6-b6 e1-g1 b6-b3 b7-b4 e7-c5 e3-e4 a8-a7 f3-f4 h7-h6 b4xc4 b3-a3
f4xg5 a7-c7 g1-c1 c7-g7 c4-b3 e6-d6 c1-a1 d3-d2 a1-d1 f6xg5 h1-f1 c8-d7
b3-f7 c5-b4 f7-b3 b4-c5 h5-f4 c5-b6 b3-b2 a3-c5 g2-f3 f8-h7 b2-b1 c5-c4
f3-g3 h8-g8 a5-a6 c4-c8
game
b1-c3 b8-a6 a2-a4 b7-b5 d2-d4 d7-d5 b2-b3 e7-e6 c1-g5 c7-c6 g5xd8 a6-b4
e1-d2 c6-c5 d8-e7 b4-a2 g2-g3 e6-e5 d2-e1 b5xa4 c3xd5 e8xe7 f2-f4 c8-a6
h2-h3 g7-g5 c2-c4 a2-c1 e1-d2 c1xe2 a1-a3 e7-e6 a3-a2 e5xf4 a2-a3 a8-e8
a3-a1 e6-d6 d1-c2 c5xd4 c2-f5 f7-f6 g3xf4 g8-h6 d5-b6 a4-a3 g1-f3 a6xc4
f5-a5 e2xf4 f1xc4 d4-d3 a5-a4 d6-c5 a1-a2 c5-b5 d2-c1 f8-c5 f3-e5 a7xb6
c4-e6 c5-d4 h1-e1 b5-c6 e1-f1 f4-h5 c1-b2 c6-c7 h3-h4 c7-c8 e5xd3 g5-g4
a4-b5 c8-d7 f1-d1 e8-c8 b2-c3 h8-e8 e6-c4 h6-g8 c4-f7 d7-e6 b5-e5 d4-c5
a2-a1 e6-d7 a1xa3 g4-g3 e5-d4 g8-e7 a3-a2
