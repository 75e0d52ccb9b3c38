# English draughts, played at random, with one jump to a turn. Two squares were miscopied.
setup 1m1m1m1m/m1m1m1m1/1m1m1m1m/8/8/M1M1M1M1/1M1M1M1M/M1M1M1M1
game
a3-b4 f6-e5 b4-c5 d6-b4xc5 c3-a5xb4 h6-g5 b2-c3 b6-c5 a5-b6 c7-a5xb6 a1-b2 g7-h6
c3-d4 e5-c3xd4 b2-d4xc3 e7-d6 d4-b6xc5 a7-c5xb6 d2-c3 b8-c7 e3-d4 c5-e3xd4 f2-d4xe3 f8-e7
g1-f2 d6-e5 d4-f6xe5 h8-g7 f6-h8xg7=K e7-f6 c3-b4 a5-c3xb4 c1-b2 c3-a1xb2=K f2-e3 g5-f4
g3-e5xf4 f6-d4xe5 e3-c5xd4 c7-d6 c5-e7xd6 d8-f6xe7 h8-g7 f6-e5 g7-f8 e5-f4 f8-g7 f4-e3
e1-d2 e3-c1xd2=K g7-f8 c1-d2 h2-g3 h6-g5 f8-g7 d2-c3 g7-f6 g5-f4 g3-e5xf4 c3-d2
f6-g5 d2-e3 e5-f6 e3-d4 g5-h4 d4-c5 h4-g5 c5-d6 g5-h6 d6-c7 h6-g7 c7-b6
g7-h8 b6-c5 f6-g7 a1-b2 g7-f8=K b2-c3 f8-e7 c5-b4 h8-g7 c3-b2 e7-d8 b2-c3
g7-f6 b4-c5 d8-e7 c5-d4 e7-d6 c3-d2 d6-e7 d2-e1 f6-g7 d4-c5 g7-h8 c5-d6
e7-c5xd6 e1-d2 c5-b4 d2-e3
game
c3-b4 f6-g5 e3-d4 g5-f4 g3-e5xf4 d6-f4xe5 f2-e3 g7-f6 e3-g5xf4 f6-h4xg5 d4-c5 b6-d4xc5
h2-g3 h4-f2xg3 g1-e3xf2 d4-f2xe3 e1-g3xf2 e7-d6 d2-c3 a7-b6 g3-h4 f8-g7 c3-d4 d6-e5
d4-f6xe5 g7-e5xf6 c1-d2 h6-g5 h4-f6xg5 d8-e7 f6-d8xe7=K b6-a5 d8-b6xc7 a5-c3xb4 d2-b4xc3 b8-c7
b6-d8xc7 e5-d4 b4-a5 d4-e3 a3-b4 e3-f2 b2-a3 h8-g7 a5-b6 g7-f6 b4-c5 f2-g1=K
d8-e7 g1-f2 e7-g5xf6 f2-g1 g5-h4 g1-h2 b6-a7 h2-g3 h4-f2xg3
game
a3-b4 d6-e5 g3-h4 h6-g5 c3-d4 e5-c3xd4 b2-d4xc3 g5-f4 e3-g5xf4 b6-a5 f2-e3 a5-c3xb4
d2-b4xc3 e7-d6 g5-e7xf6 d8-f6xe7 e3-f4 a7-b6 h4-g5 f6-h4xg5 c1-d2 b6-c5 d4-b6xc5 c7-a5xb6
f4-g5 a5-c3xb4 d2-b4xc3 d6-e5 g5-f6 h4-g3 h2-f4xg3 e5-g3xf4 b4-c5 g7-e5xf6 g1-h2 b8-a7
h2-f4xg3 e5-g3xf4 a1-b2 a7-b6 c5-a7xb6 h8-g7 e1-f2 g3-e1xf2=K a7-b8=K e1-f2 b8-a7 f2-e3
a7-b6 e3-f4 b2-a3 f4-e3 b6-c7 g7-h6 c7-d8 f8-g7 d8-c7 e3-d4 a3-b4 d4-e3
c7-b6 g7-f6 b6-a7 h6-g5 b4-a5 e3-f2 a5-b6 f2-g1 b6-c7 g1-f2 c7-b8=K f2-g1
b8-c7 f6-e5 a7-b8 g5-h4 c7-d8 e5-d4 d8-e7 d4-c3 b8-a7 g1-h2 e7-d8 h4-g3
a7-c8 c3-d2 d8-e7 d2-c1=K e7-f6 g3-f2 f6-g7 c1-b2 b8-a7 b2-a1 g7-f6 h2-g3
a7-b8 f2-g1=K b8-c7 g1-f2
game
c3-b4 f6-g5 b4-c5 d6-b4xc5 a3-c5xb4 b6-d4xc5 e3-c5xd4 e7-d6 c5-e7xd6 f8-d6xe7 b2-c3 g7-f6
g3-f4 g5-e3xf4 d2-f4xe3 c7-b6 f2-e3 f6-g5 g1-f2 d6-e5 f4-d6xe5 d8-c7 a1-b2 c7-e5xd6
e1-d2 h8-g7 e3-f4 e5-g3xf4 h2-f4xg3 g5-e3xf4 d2-f4xe3 b6-c5 b2-a3 a7-b6 c3-d4 c5-e3xd4
f2-d4xe3 b6-c5 d4-b6xc5 g7-f6 b6-a7 f6-g5 a3-b4 g5-e3xf4 b4-a5 b8-c7 a7-b8=K c7-b6
a5-c7xb6 e3-d2 c1-e3xd2 h6-g5 e3-d4 g4-h4 d4-e5 h4-g3 c7-d8=K g3-f2 d8-c7 f2-g1=K
b8-a7 g1-f2 c7-d8 f2-e3 d8-c7 e3-d4 c7-d6 d4-f6xe5 d6-e7 f6-d8xe7 a7-b8 d8-e7
b8-a7 e7-f8 a7-b8 f8-g7 b8-a7 g7-h8 a7-b8 h8-g7 b8-a7 g7-h6 a7-b6 h6-g5
b6-c5 g5-f4 c5-d4 f4-e5 d4-f6xe5
game
c3-d4 f6-e5 d4-f6xe5 g7-e5xf6 g3-f4 e5-g3xf4 h2-f4xg3 e7-f6 a3-b4 f8-e7 f4-g5 h6-f4xg5
e3-g5xf4 f6-h4xg5 b4-a5 h8-g7 f2-g3 h4-f2xg3 g1-e3xf2 e7-f6 e3-f4 b6-c5 b2-a3 c5-b4
a3-c5xb4 d6-b4xc5 a5-b6 c7-a5xb6 a1-b2 g7-h6 f4-g5 f6-h4xg5 b2-c3 b4-a3 c1-b2 a3-c1xb2=K
d2-e3 b8-c7 c3-d4 a5-b4 e1-f2 h6-g5 f2-g3 h4-f2xg3 e3-f4 g5-e3xf4 d4-e5 d8-e7
e5-f6 e7-g5xf6
game
c3-b4 b6-c5 b2-c3 f6-e5 a1-b2 g7-f6 b4-a5 c7-b6 a5-c7xb6 d8-b6xc7 e3-f4 b8-c7
c3-d4 e5-c3xd4 d2-b4xc3 f8-g7 f4-e5 d6-f4xe5 g3-e5xf4 f6-d4xe5 b4-d6xc5 e7-c5xd6 f2-e3 d4-f2xe3
e1-g3xf2 c7-d6 g3-h4 c5-d4 b2-c3 d4-b2xc3 a3-b4 b6-a5 c1-a3xb2 a5-c3xb4 g1-f2 d6-e5
h2-g3 g7-f6 h4-g5 f6-h4xg5 a3-b4 h6-g5 g3-f4 e5-g3xf4 b4-a5 g3-e1xf2=K a5-b6 a7-c5xb6
game
e3-d4 b6-c5 d4-b6xc5 a7-c5xb6 g3-f4 c5-b4 c3-a5xb4 f6-g5 d2-c3 g5-e3xf4 f2-d4xe3 c7-b6
a5-c7xb6 d8-b6xc7 c3-b4 d6-e5 d4-f6xe5 g7-e5xf6 b2-c3 b6-c5 b4-d6xc5 e7-c5xd6 e1-f2 h8-g7
c1-d2 h6-g5 f2-g3 g7-f6 g3-f4 g5-e3xf4 d2-f4xe3 e5-g3xf4 h2-f4xg3 f6-e5 f4-d6xe5 b8-c7
d6-b8xc7=K f8-g7 c3-b4 g7-f6 b4-d6xc5 f6-e5 g1-h2 e5-f4 a1-b2 f4-g3 h2-f4xg3
game
e3-d4 b6-c5 d4-b6xc5 a7-c5xb6 c3-d4 c5-e3xd4 d2-f4xe3 f6-g5 e1-d2 g5-e3xf4 d2-f4xe3 b8-a7
a3-b4 g7-f6 f4-e5 d6-f4xe5 g3-e5xf4 f6-d4xe5 b4-a5 c7-d6 a5-b6 a7-c5xb6 f2-e3 d4-f2xe3
g1-e3xf2 c5-d4 e3-c5xd4 d6-b4xc5 b2-c3 b4-d2xc3 c1-e3xd2 d8-c7 e3-f4 e7-d6 f4-e5 d6-f4xe5
h2-g3 f4-h2xg3 a1-b2 f8-e7 b2-c3 h6-g5 c3-b4 e7-f6 b4-a5 g5-f4 a5-b6 c7-a5xb6
game
a3-b4 h6-g5 e3-f4 g5-e3xf4 d2-f4xe3 d6-e5 f4-d6xe5 e7-c5xd6 b4-d6xc5 c7-e5xd6 c1-d2 f8-e7
g3-h4 g7-h6 f2-e3 b6-a5 h2-g3 h6-g5 g1-h2 b8-c7 g3-f4 e5-g3xf4 h2-f4xg3 c7-b6
f4-h6xg5 a5-b4 c3-a5xb4 b6-c5 b2-a3 f6-g5 h4-f6xg5 e7-g5xf6 e3-d4 c5-e3xd4 d2-f4xe3 g5-e3xf4
a3-b4 e3-f2 e1-g3xf2 d8-e7 h6-g7 h8-f6xg7 a1-b2 a7-b6 a5-c7xb6 f6-e5 b4-c5 e5-f4
g3-e5xf4 e7-f6 e5-g7xf6
game
g3-f4 b6-a5 f4-g5 h6-f4xg5 e3-g5xf4 f6-h4xg5 f2-e3 g7-f6 e3-f4 d6-e5 f4-d6xe5 c7-e5xd6
g1-f2 h8-g7 h2-g3 a5-b4 a3-c5xb4 e5-f4 g3-e5xf4 f6-d4xe5 c3-e5xd4 h4-g3 f2-h4xg3 e7-f6
d2-e3 f6-d4xe5 e1-d2 d4-f2xe3 b2-c3 a7-b6 c5-a7xb6 f8-e7 h4-g5 f2-e1=K c3-b4 e1-c3xd2
a1-b2 c3-a1xb2 b4-a5 a1-b2 c1-a3xb2 d8-c7 g5-f6 e7-g5xf6 a3-b4 c7-d6 b4-c5 d6-b4xc5
a5-b6 b4-c3 b6-c7 b8-d6xc7 a7-b8=K d6-e5 b8-c7 g7-f6 c7-b8 c3-d2 b8-c7 g5-h4
c7-b6 e5-d4 b6-c7 f6-e5 c7-d6 d4-c3 d6-f4xe5 d2-e1=K f4-g5 e1-f2 g5-f6 c3-d2
f6-g5 f2-e1 g5-h6 h4-g3 h6-g7 g3-h2 g7-h6 e1-f2 h6-g5 f2-g1 g5-f6 d2-e1=K
f6-e7 e1-d2 e7-d8 d2-e1 d8-c7 e1-d2 c7-d8 d2-c1 d8-e7 c1-d2 e7-f6 d2-c3
f6-e5 g1-f2 e5-f6 c3-b4
game
c3-d4 b6-a5 a3-b4 a5-c3xb4 d2-b4xc3 c7-b6 e1-d2 d6-e5 e3-f4 e5-c3xd4 b2-d4xc3 f6-g5
b4-c5 g5-e3xf4 d2-f4xe3 e7-f6 f4-g5 f6-h4xg5 g3-f4 h6-g5 f4-h6xg5 d8-e7 d4-e5 b6-d4xc5
a1-b2 e7-d6 e5-c7xd6 b8-d6xc7 f2-g3 h4-f2xg3 g1-e3xf2 d4-f2xe3 c1-d2 f8-e7 h6-f8xg7=K e7-f6
f8-g7 d6-e5 g7-f8 h8-g7 f8-h6xg7 e5-d4 h6-g7 a7-b6 g7-e5xf6 f2-g1=K e5-c3xd4 b6-a5
c3-b4 a5-c3xb4 b2-d4xc3 g1-f2 d4-c5 f2-e3 d2-f4xe3
game
g3-h4 b6-a5 f2-g3 d6-e5 g1-f2 a7-b6 e3-f4 c7-d6 d2-e3 d6-c5 f4-d6xe5 c5-b4
a3-c5xb4 b6-d4xc5 c3-e5xd4 f6-d4xe5 e3-c5xd4 b8-a7 c1-d2 e7-f6 b2-c3 a5-b4 c3-a5xb4 f6-e5
d6-e7 f8-d6xe7 c5-e7xd6 d8-f6xe7 d2-e3 e5-d4 e3-c5xd4 f6-e5 h4-g5 h6-f4xg5 c5-d6 f4-e3
f2-d4xe3 e5-c3xd4 g3-f4 c3-b2 a1-c3xb2 g7-f6 h2-g3 f6-g5 f4-h6xg5 a7-b6 a5-c7xb6 h8-g7
h6-f8xg7=K
game
e3-d4 d6-c5 g3-h4 c5-e3xd4 f2-d4xe3 f6-g5 h4-f6xg5 g7-e5xf6 d4-f6xe5 e7-g5xf6 c3-b4 f8-e7
d2-e3 c7-d6 b4-a5 b8-c7 b2-c3 b6-c5 e3-f4 g5-e3xf4 a1-b2 h6-g5 c3-b4 e7-f6
e1-f2 d6-e5 f2-d4xe3 e5-c3xd4 b4-d6xc5 c7-e5xd6 b2-d4xc3 e5-c3xd4 g1-f2 c3-b2 c1-d2 g5-f4
d2-c3 a7-b6 a5-c7xb6 d8-b6xc7 h2-g3 f4-h2xg3 a3-b4 b6-a5 f2-e3 b2-c1=K c3-d4 a5-c3xb4
d4-e5 f6-d4xe5 e3-c5xd4 c3-b2 c5-d6 h8-g7 d6-c7 b2-a1=K c7-d8=K g7-h6 d8-e7 a1-b2
e7-d8 b2-a3 d8-c7 a3-b4 c7-d8 b4-a5 d8-e7 h2-g1=K e7-d6 a5-b6 d6-e5 c1-d2
e5-f6 b6-c5 f6-g7 g1-f2 g7-h8 c5-b6 h8-g7 b6-a7 g7-f8 f2-g1 f8-e7 a7-b6
e7-d8 g1-f2 d8-e7 f2-e1 e7-d8 b6-a7 d8-e7 a7-b8 e7-d6 d2-c1 d6-c7 b8-d6xc7
game
e3-d4 h6-g5 a3-b4 g5-h4 d4-e5 d6-f4xe5 g3-e5xf4 f6-d4xe5 c3-e5xd4 c7-d6 e5-c7xd6 b8-d6xc7
b4-a5 h4-g3 h2-f4xg3 g7-f6 a5-c7xb6 d8-b6xc7 f4-g5 f6-h4xg5 f2-e3 b6-a5 d2-c3 a5-b4
c3-a5xb4 e7-f6 e1-d2 d6-c5 e3-d4 c5-e3xd4 d2-f4xe3 h4-g3 f4-e5 f6-d4xe5 b2-c3 d4-b2xc3
c1-a3xb2 f8-e7 a3-b4 e7-f6 a1-b2 f6-e5 b2-a3 g3-f2 g1-e3xf2 h8-g7 b4-c5 a7-b6
c5-a7xb6 g7-h6 a3-b4 e5-f4 e3-g5xf4 h6-f4xg5 a7-b8=K f4-g3 b8-c7 g3-f2 c7-d6 f2-g1=K
d6-e7 g1-h2 e7-d6 h2-g3 a5-b6 g3-f2 b4-a5 f2-g1 d6-e5 g1-f2 e5-d6 f2-g3
d6-c7 g3-h2 c7-d8 h2-g3 b6-c7 g3-h2 c7-b8=K h2-g3 d8-e7 g3-h4 e7-f6 h4-g3
b8-a7 g3-f4 f6-g5 f4-h6xg5 a7-b6 h6-g7 b6-a7 g7-f8 a7-b6 f8-g7 b6-a7 g7-f8
a7-b8 f8-g7 a5-b6 g7-f8
game
g3-h4 b6-c5 e3-d4 c5-e3xd4 d2-f4xe3 a7-b6 f2-e3 d6-e5 f4-d6xe5 e7-c5xd6
