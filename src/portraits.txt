straight arrow, in #1d2733
............###.............
...........######...........
.........#########..........
........############........
......################......
...........######...........
...........######...........
...........######...........
...........######...........
...........######...........
...........######...........
...........######...........
...........######...........
............................

bent arrow, in #1558b0
............................
.................##.........
.................#####......
.....####################...
.....######################.
.....###################....
.....#####.......####.......
.....#####.......##.........
.....#####..................
.....#####..................
.....#####..................
.....#####..................
............................
............................

double arrow, in #6a3d9a
............####............
...........######...........
.........##########.........
........############........
............####............
............####............
............####............
............####............
............####............
.......##############.......
........###########.........
..........########..........
............####............
.............##.............

flag, in #c2410c
............................
.......########.............
.......#############........
.......#################....
.......#################....
.......############.........
.......#######..............
.......###..................
.......###..................
.......###..................
.......###..................
.......###..................
.......###..................
............................

letter F, in #146c43
............................
.......###############......
.......###############......
.......#####................
.......#####................
.......#############........
.......#############........
.......#############........
.......#####................
.......#####................
.......#####................
.......#####................
.......#####................
............................

letter J, in #9d174d
............................
.................#####......
.................#####......
.................#####......
.................#####......
.................#####......
.................#####......
.................#####......
.................#####......
......#####......#####......
.......##############.......
........############........
..........#######...........
............................

letter R, in #6b4423
............................
.......############.........
.......##############.......
.......####.....######......
.......####......#####......
.......####.....######......
.......##############.......
.......############.........
.......####...#####.........
.......####....#####........
.......####....######.......
.......####.....######......
............................
............................

musical note, in #0e6b7a
..............####..........
..............######........
..............#########.....
..............##########....
..............##...#####....
..............##......##....
..............##............
..............##............
.......#########............
......##########............
.....###########............
.....###########............
.......########.............
............................

heart, in #c81e3a
............................
...................#........
....#########..#########....
...######################...
..#######################...
...######################...
....####################....
......################......
.......##############.......
.........##########.........
..........########..........
............####............
.............##.............
............................

lightning bolt, in #a16207
...............####.........
.............#####..........
............######..........
...........######...........
.........#######............
........###############.....
.......###############......
.....###############........
............#######.........
...........#######..........
..........######............
..........#####.............
.........#####..............
............................

clover, in #3f7d20
...........######...........
.........##########.........
.........##########.........
.........##########.........
..........#######...........
.............##.............
....#####...####...#####....
..########################..
..##########....##########..
..##########....##########..
...########......########...
............................
............................
............................

propeller, in #3730a3
............####............
............##########......
............#########.......
............######..........
............####............
.#..........####............
.#####.....######...........
..##################........
..#########......######.....
..######..........#########.
...#..............######....
..................####......
..................#.........
............................

cross, in #475569
............................
...........######...........
...........######...........
...........######...........
...........######...........
..########################..
..########################..
..########################..
...........######...........
...........######...........
...........######...........
...........######...........
...........######...........
............................

pinwheel, in #a21caf
..............##............
..............####..........
..............######........
......#.......######........
....#####.....####..........
..#########..###............
################............
............###############.
..........####....#######...
.........#####......###.....
.......#######..............
.........#####..............
...........###..............
.............#..............

ring, in #0369a1
............................
.........##########.........
......################......
....#########..########.....
...######..........######...
...#####............#####...
..#####.............#####...
...#####............#####...
...#####...........######...
....######.......#######....
.....##################.....
........############........
............................
............................
