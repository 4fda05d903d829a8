// Three flowers and a ladybird, drawn one at a time, as a pupil would.

patch left-stem green at 1 5
  .#.
  .#.
  .##
  ##.
  .#.
  .#.

patch left-petals pink at 0 2
  .###.
  #####
  #####
  #####
  .###.

patch left-heart yellow at 2 4
  #

patch right-stem green at 15 4
  .#.
  .#.
  .#.
  .##
  ##.
  .#.
  .#.

patch right-petals pink at 14 1
  .###.
  #####
  #####
  #####
  .###.

patch right-heart yellow at 16 3
  #

patch middle-stem green at 8 3
  .#.
  .#.
  .#.
  .#.
  .##
  ##.
  .#.
  .#.

patch middle-petals pink at 7 0
  .###.
  #####
  #####
  #####
  .###.

patch middle-heart yellow at 9 2
  #

patch ladybird red at 10 8
  .##.
  ####
  ####

patch spots black at 11 9
  #..
  ..#

patch grass green at 0 10
  #...#.#...#...#...#
  ###################
