ABCDEFGHIJKLM
.###. ####. .###. ####. ##### ##### .###. #...# ### ..### #...# #.... #...#
#...# #...# #...# #...# #.... #.... #...# #...# .#. ...#. #..#. #.... ##.##
#...# #...# #.... #...# #.... #.... #.... #...# .#. ...#. #.#.. #.... #.#.#
##### ####. #.... #...# ####. ####. #.### ##### .#. ...#. ##... #.... #.#.#
#...# #...# #.... #...# #.... #.... #...# #...# .#. ...#. #.#.. #.... #...#
#...# #...# #...# #...# #.... #.... #...# #...# .#. #..#. #..#. #.... #...#
#...# ####. .###. ####. ##### #.... .###. #...# ### .##.. #...# ##### #...#

NOPQRSTUVWXYZ
#...# .###. ####. .###. ####. .#### ##### #...# #...# #...# #...# #...# #####
#...# #...# #...# #...# #...# #.... ..#.. #...# #...# #...# #...# #...# ....#
##..# #...# #...# #...# #...# #.... ..#.. #...# #...# #...# .#.#. .#.#. ...#.
#.#.# #...# ####. #...# ####. .###. ..#.. #...# #...# #.#.# ..#.. ..#.. ..#..
#..## #...# #.... #.#.# #.#.. ....# ..#.. #...# #...# #.#.# .#.#. ..#.. .#...
#...# #...# #.... #..#. #..#. ....# ..#.. #...# .#.#. ##.## #...# ..#.. #....
#...# .###. #.... .##.# #...# ####. ..#.. .###. ..#.. #...# #...# ..#.. #####

abcdefghijklm
..... #.... ..... ....# ..... ..## ..... #.... .#. ..# #... ##. .....
..... #.... ..... ....# ..... .#.. ..... #.... ... ... #... .#. .....
.###. ####. .#### .#### .###. #### .#### ####. ##. .## #..# .#. ##.#.
....# #...# #.... #...# #...# .#.. #...# #...# .#. ..# #.#. .#. #.#.#
.#### #...# #.... #...# ##### .#.. #...# #...# .#. ..# ##.. .#. #.#.#
#...# #...# #.... #...# #.... .#.. #...# #...# .#. ..# #.#. .#. #.#.#
.#### ####. .#### .#### .###. .#.. .#### #...# ### ..# #..# ### #.#.#
..... ..... ..... ..... ..... .... ....# ..... ... ..# .... ... .....
..... ..... ..... ..... ..... .... .###. ..... ... ##. .... ... .....

nopqrstuvwxyz
..... ..... ..... ..... .... ..... .#.. ..... ..... ..... ..... ..... .....
..... ..... ..... ..... .... ..... .#.. ..... ..... ..... ..... ..... .....
####. .###. ####. .#### #.## .#### #### #...# #...# #...# #...# #...# #####
#...# #...# #...# #...# ##.. #.... .#.. #...# #...# #...# .#.#. #...# ...#.
#...# #...# #...# #...# #... .###. .#.. #...# #...# #.#.# ..#.. #...# ..#..
#...# #...# #...# #...# #... ....# .#.. #...# .#.#. #.#.# .#.#. #...# .#...
#...# .###. ####. .#### #... ####. ..## .#### ..#.. .#.#. #...# .#### #####
..... ..... #.... ....# .... ..... .... ..... ..... ..... ..... ....# .....
..... ..... #.... ....# .... ..... .... ..... ..... ..... ..... .###. .....

01234 56789
.###. ..#.. .###. .###. ...#. ... ##### ..##. ##### .###. .###.
#...# .##.. #...# #...# ..##. ... #.... .#... ....# #...# #...#
#..## ..#.. ....# ....# .#.#. ... ####. #.... ...#. #...# #...#
#.#.# ..#.. ...#. ..##. #..#. ... ....# ####. ..#.. .###. .####
##..# ..#.. ..#.. ....# ##### ... ....# #...# .#... #...# ....#
#...# ..#.. .#... #...# ...#. ... #...# #...# .#... #...# ...#.
.###. .###. ##### .###. ...#. ... .###. .###. .#... .###. .##..

!"#$%&'()*+,-./:
# #.# .#.#. ..#.. ##... .##.. # ..# #.. ..... ..... .. .... . ....# .
# #.# .#.#. .#### ##..# #..#. # .#. .#. ..#.. ..#.. .. .... . ....# .
# ... ##### #.#.. ...#. #.#.. . #.. ..# #.#.# ..#.. .. .... . ...#. #
# ... .#.#. .###. ..#.. .#... . #.. ..# .###. ##### .. #### . ..#.. .
# ... ##### ..#.# .#... #.#.# . #.. ..# #.#.# ..#.. .. .... . .#... .
. ... .#.#. ####. #..## #..#. . .#. .#. ..#.. ..#.. .. .... . #.... #
# ... .#.#. ..#.. ...## .##.# . ..# #.. ..... ..... .# .... # #.... .
. ... ..... ..... ..... ..... . ... ... ..... ..... #. .... . ..... .

;<=>?@[\]^_`{|}~
.. ...# .... #... .###. .###. ### #.... ### ..#.. ..... #. ..# # #.. .....
.. ..#. .... .#.. #...# #...# #.. #.... ..# .#.#. ..... .# .#. # .#. .....
.# .#.. #### ..#. ....# #.### #.. .#... ..# #...# ..... .. .#. # .#. .#...
.. #... .... ...# ...#. #.#.# #.. ..#.. ..# ..... ..... .. #.. # ..# #.#.#
.. .#.. #### ..#. ..#.. #.### #.. ...#. ..# ..... ..... .. .#. # .#. ...#.
.. ..#. .... .#.. ..... #.... #.. ....# ..# ..... ..... .. .#. # .#. .....
.# ...# .... #... ..#.. .###. ### ....# ### ..... ..... .. ..# # #.. .....
#. .... .... .... ..... ..... ... ..... ... ..... ##### .. ... . ... .....

áãäéíñóöü
...#. .##.# .#.#. ...#. ..# .##.# ...#. .#.#. .#.#.
..#.. #..#. ..... ..#.. .#. #..#. ..#.. ..... .....
.###. .###. .###. .###. ... ..... .###. .###. #...#
....# ....# ....# #...# ##. ####. #...# #...# #...#
.#### .#### .#### ##### .#. #...# #...# #...# #...#
#...# #...# #...# #.... .#. #...# #...# #...# #...#
.#### .#### .#### .###. ### #...# .###. .###. .####
