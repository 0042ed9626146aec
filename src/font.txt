A     B     C     D     E     F     G     H     I   J     K     L     M
.###. ####. .###. ####. ##### ##### .###. #...# ### ..### #...# #.... #...#
#...# #...# #...# #...# #.... #.... #...# #...# .#. ...#. #..#. #.... ##.##
#...# #...# #.... #...# #.... #.... #.... #...# .#. ...#. #.#.. #.... #.#.#
##### ####. #.... #...# ####. ####. #.### ##### .#. ...#. ##... #.... #.#.#
#...# #...# #.... #...# #.... #.... #...# #...# .#. ...#. #.#.. #.... #...#
#...# #...# #...# #...# #.... #.... #...# #...# .#. #..#. #..#. #.... #...#
#...# ####. .###. ####. ##### #.... .###. #...# ### .##.. #...# ##### #...#

N     O     P     Q     R     S     T     U     V     W       X     Y     Z
#...# .###. ####. .###. ####. .###. ##### #...# #...# #.....# #...# #...# #####
##..# #...# #...# #...# #...# #...# ..#.. #...# #...# #..#..# #...# #...# ....#
##..# #...# #...# #...# #...# #.... ..#.. #...# #...# #..#..# .#.#. .#.#. ...#.
#.#.# #...# ####. #...# ####. .###. ..#.. #...# #...# #.#.#.# ..#.. ..#.. ..#..
#..## #...# #.... #.#.# #.#.. ....# ..#.. #...# .#.#. #.#.#.# .#.#. ..#.. .#...
#..## #...# #.... #..#. #..#. #...# ..#.. #...# .#.#. .#...#. #...# ..#.. #....
#...# .###. #.... .##.# #...# .###. ..#.. .###. ..#.. .#...#. #...# ..#.. #####

a    b    c    d    e    f   g    h    i j  k    l  m
.... #... .... ...# .... .## .... #... # .# #... #. .....
.... #... .... ...# .... .#. .... #... . .. #... #. .....
.##. ###. .### .### .##. ### .### ###. # .# #..# #. ####.
...# #..# #... #..# #..# .#. #..# #..# # .# #.#. #. #.#.#
.### #..# #... #..# #### .#. #..# #..# # .# ##.. #. #.#.#
#..# #..# #... #..# #... .#. #..# #..# # .# #.#. #. #.#.#
.### ###. .### .### .### .#. .### #..# # .# #..# .# #.#.#
.... .... .... .... .... ... ...# .... . .# .... .. .....
.... .... .... .... .... ... .##. .... . #. .... .. .....

n    o    p    q    r   s    t   u    v     w     x     y    z
.... .... .... .... ... .... .#. .... ..... ..... ..... .... ....
.... .... .... .... ... .... .#. .... ..... ..... ..... .... ....
###. .##. ###. .### #.# .### ### #..# #...# #...# #...# #..# ####
#..# #..# #..# #..# ##. #... .#. #..# #...# #.#.# .#.#. #..# ...#
#..# #..# #..# #..# #.. .##. .#. #..# .#.#. #.#.# ..#.. #..# .##.
#..# #..# #..# #..# #.. ...# .#. #..# .#.#. #.#.# .#.#. #..# #...
#..# .##. ###. .### #.. ###. ..# .### ..#.. .#.#. #...# .### ####
.... .... #... ...# ... .... ... .... ..... ..... ..... ...# ....
.... .... #... ...# ... .... ... .... ..... ..... ..... .##. ....

0    1   2    3    4    5    6    7    8    9    $     £     €     %     &     @
.##. .#. .##. ###. ..## #### .##. #### .##. .##. ..#.. ..##. ..### ##..# .##.. .###.
#..# ##. #..# ...# .#.# #... #... ...# #..# #..# .#### .#..# .#... ##..# #..#. #...#
#..# .#. ...# ...# #..# ###. #... ...# #..# #..# #.#.. .#... ####. ...#. #.#.. #.###
#..# .#. ..#. .##. #..# ...# ###. ..#. .##. .### .###. ####. .#... ..#.. .#... #.#.#
#..# .#. .#.. ...# #### ...# #..# ..#. #..# ...# ..#.# .#... ####. .#... #.#.# #.###
#..# .#. #... ...# ...# #..# #..# .#.. #..# ...# ####. .#... .#... #..## #..#. #....
.##. ### #### ###. ...# .##. .##. .#.. .##. .##. ..#.. ##### ..### #..## .##.# .###.

! "   #     ' (  )  *     +     ,  -   . /   : ;  <   =    >   ?
# #.# .#.#. # .# #. ..... ..... .. ... . ..# . .. ... .... ... .##.
# #.# .#.#. # #. .# ..#.. ..#.. .. ... . ..# . .. ..# .... #.. #..#
# ... ##### . #. .# #.#.# ..#.. .. ... . .#. # .# .#. #### .#. ...#
# ... .#.#. . #. .# .###. ##### .. ... . .#. . .. #.. .... ..# ..#.
# ... ##### . #. .# #.#.# ..#.. .. ### . .#. . .. .#. #### .#. .#..
. ... .#.#. . #. .# ..#.. ..#.. .. ... . #.. . .. ..# .... #.. ....
# ... .#.#. . #. .# ..... ..... .# ... # #.. # .# ... .... ... .#..
. ... ..... . .# #. ..... ..... .# ... . ... . .# ... .... ... ....
. ... ..... . .. .. ..... ..... #. ... . ... . #. ... .... ... ....

[  \   ]  ^   _    `  {   | }   ~     ‐   –     —       ‘  ’  “     ”     °
## #.. ## .#. .... #. ..# # #.. ..... ... ..... ....... .# .# .#..# .#..# .#.
#. #.. .# #.# .... .# .#. # .#. ..... ... ..... ....... #. .# #..#. .#..# #.#
#. .#. .# ... .... .. .#. # .#. .#... ... ..... ....... #. #. #..#. #..#. .#.
#. .#. .# ... .... .. #.. # ..# #.#.# ... ..... ....... .. .. ..... ..... ...
#. .#. .# ... .... .. .#. # .#. ...#. ### ##### ####### .. .. ..... ..... ...
#. ..# .# ... .... .. .#. # .#. ..... ... ..... ....... .. .. ..... ..... ...
#. ..# .# ... .... .. .#. # .#. ..... ... ..... ....... .. .. ..... ..... ...
## ... ## ... #### .. ..# # #.. ..... ... ..... ....... .. .. ..... ..... ...

Æ       æ       Œ       œ       Ø     ø     Ł     ł   Đ      đ     ß    ı
.###### ....... .###### ....... .#### ..... .#... .#. .####. ...#. .##. .
#..#... ....... #..#... ....... #..## ..... .#... .#. .#...# ..### #..# .
#..#... .##.##. #..#... .##.##. #.#.# .#### .#.#. .## .#...# .###. #..# #
######. ...#..# #..###. #..#..# #.#.# #..## .##.. ##. ####.# #..#. #.#. #
#..#... .###### #..#... #..#### #.#.# #.#.# ##... .#. .#...# #..#. #..# #
#..#... #..#... #..#... #..#... ##..# ##..# .#... .#. .#...# #..#. #..# #
#..#### .##.### .###### .##.### ####. ####. .#### .#. .####. .###. #.#. #

Α     Β     Γ     Δ     Ε     Ζ     Η     Θ     Ι   Κ     Λ     Μ
.###. ####. ##### ..#.. ##### ##### #...# .###. ### #...# ..#.. #...#
#...# #...# #.... ..#.. #.... ....# #...# #...# .#. #..#. ..#.. ##.##
#...# #...# #.... .#.#. #.... ...#. #...# #...# .#. #.#.. .#.#. #.#.#
##### ####. #.... .#.#. ####. ..#.. ##### ##### .#. ##... .#.#. #.#.#
#...# #...# #.... #...# #.... .#... #...# #...# .#. #.#.. #...# #...#
#...# #...# #.... #...# #.... #.... #...# #...# .#. #..#. #...# #...#
#...# ####. #.... ##### ##### ##### #...# .###. ### #...# #...# #...#

Ν     Ξ     Ο     Π     Ρ     Σ     Τ     Υ     Φ       Χ     Ψ       Ω
#...# ##### .###. ##### ####. ##### ##### #...# ...#... #...# #..#..# .###.
##..# ..... #...# #...# #...# #.... ..#.. #...# .#####. #...# #..#..# #...#
##..# ..... #...# #...# #...# .#... ..#.. .#.#. #..#..# .#.#. #..#..# #...#
#.#.# .###. #...# #...# ####. ..#.. ..#.. ..#.. #..#..# ..#.. #..#..# #...#
#..## ..... #...# #...# #.... .#... ..#.. ..#.. #..#..# .#.#. .#####. #...#
#..## ..... #...# #...# #.... #.... ..#.. ..#.. .#####. #...# ...#... .#.#.
#...# ##### .###. #...# #.... ##### ..#.. ..#.. ...#... #...# ...#... ##.##

α     β    γ     δ    ε    ζ    η    θ    ι  κ    λ     μ
..... .##. ..... .### .... #### .... .##. .. .... .#... .....
..... #..# ..... .#.. .... ..#. .... #..# .. .... ..#.. .....
.##.# #..# #...# ..#. .### .#.. ###. #..# #. #..# ..#.. #..#.
#..#. ###. .#..# .### #... #... #..# #### #. #.#. .#.#. #..#.
#..#. #..# .#.#. #..# .##. #... #..# #..# #. ##.. .#.#. #..#.
#..#. #..# .#.#. #..# #... #... #..# #..# #. #.#. #...# #..#.
.##.# ###. ..#.. .##. .### .##. #..# .##. .# #..# #...# ###.#
..... #... ..#.. .... .... ...# ...# .... .. .... ..... #....
..... #... ..#.. .... .... ..#. ...# .... .. .... ..... #....

ν     ξ    ο    π     ρ    ς    σ     τ     υ    φ     χ     ψ     ω       ·   ×
..... #### .... ..... .... .... ..... ..... .... ..... ..... ..... ....... ... .....
..... .#.. .... ..... .... .... ..... ..... .... ..... ..... ..... ....... ... #...#
##..# #... .##. ##### .##. .### .#### ##### #..# .###. #...# #.#.# .#...#. ... .#.#.
.#..# .##. #..# .#.#. #..# #... #..#. ..#.. #..# #.#.# .#.#. #.#.# #.....# .#. ..#..
.#..# #... #..# .#.#. #..# #... #..#. ..#.. #..# #.#.# .#.#. #.#.# #..#..# ... .#.#.
.#.#. #... #..# .#.#. #..# #... #..#. ..#.. #..# #.#.# ..#.. #.#.# #..#..# ... #...#
.##.. .##. .##. .#..# ###. .##. .##.. ...#. .##. .###. .#.#. .###. .##.##. ... .....
..... ...# .... ..... #... ...# ..... ..... .... ..#.. .#.#. ..#.. ....... ... .....
..... ..#. .... ..... #... ..#. ..... ..... .... ..#.. #...# ..#.. ....... ... .....

U+0300 U+0301 U+0302 U+0303 U+0304 U+0306 U+0307 U+0308 U+030A U+030B U+030C
#.     .#     .#.    .#.#   ...    #..#   .      ...    ##     .#.#   #.#
.#     #.     #.#    #.#.   ###    .##.   #      #.#    ##     #.#.   .#.

U+0323 U+0326 U+0327 U+0328
.      ..     ..     ..
.      ..     ..     ..
.      ..     ..     ..
.      ..     ..     ..
.      ..     ..     ..
.      ..     ..     ..
.      ..     ..     ..
.      .#     .#     #.
#      #.     ##     ##
