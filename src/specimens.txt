A       B       C       D       E       F       G       H       I       J       K       L
.+#+.   ####.   .###.   ####.   #####   #####   .###.   #+.+#   .+#+.   ...+#   #+.+#   #+...
.#+#.   #..+#   #+.+#   #..++   #...+   #...+   #+.+#   #...#   ..#..   ...+#   #.+#.   #....
.#+#.   #+.+#   #....   #...#   #....   #....   #....   #...#   ..#..   ...+#   #+#+.   #....
.#+#.   ####.   #....   #...#   ####.   ####.   #..#+   #####   ..#..   ...+#   ###+.   #....
+###+   #..+#   #....   #...#   #....   #+...   #..##   #...#   ..#..   +..+#   #+##.   #....
#+.+#   #..+#   ++..#   #..++   #...+   #....   ++..#   #...#   ..#..   #+.+#   #..#+   #...+
#+.+#   ####.   .###.   ####.   #####   #+...   .###.   #+.+#   .+#+.   .###.   #+.+#   #####
.....   .....   .....   .....   .....   .....   .....   .....   .....   .....   .....   .....

M       N       O0      P       Q       R       S       T       U       V       W       X
#...#   #..+#   .###.   ####.   .###.   ####.   .###.   #####   #+.+#   #+.+#   #...#   #+.+#
#+.##   ##..#   #+.++   #..+#   #+.++   #..+#   #+.+#   ++#++   #...#   #+.+#   #.#.#   +#.#+
##.##   ##+.#   #...#   #...#   #...#   #..+#   #+...   .+#+.   #...#   .#.#.   ++#++   .###.
#+#+#   #+#+#   #...#   ####+   #...#   ####.   .###.   .+#+.   #...#   .#+#.   ++#++   .+#+.
#+#+#   #.+##   #...#   ####.   #.#+#   #+##.   ...+#   .+#+.   #...#   .#+#.   +#+#+   .###.
#.+.#   #..##   ++.+#   #....   +++#+   #..#+   #+.+#   .+#+.   #+.+#   .+#+.   .#.#.   +#.#+
#...#   #+..#   .###.   #+...   .###+   #+.+#   .###.   .+#+.   .###.   .+#+.   .#.#.   #+.+#
.....   .....   .....   .....   ...+#   .....   .....   .....   .....   .....   .....   .....

Y       Z       Æ       Œ       Ø       Ł       ĐÐ      Þ       1       2       3       4
#+.+#   #####   .+###   .####   .###+   .#+..   .###.   #+...   ..##.   .###.   .###.   ..+#.
+#.#+   +..#+   .##..   #.#..   #+.#+   .#...   .#.++   ####.   .###.   #+.+#   #+.+#   .+##.
.#+#.   ..+#.   .##..   #.#..   #.++#   .###.   .#..#   #+++#   ..+#.   ...+#   ...+#   .+##.
.+#+.   .+#+.   .###.   #.##+   #.#.#   +#+..   ###.#   #...#   ..+#.   ..+#.   .+##+   .#.#.
.+#+.   .#+..   +##..   #.#..   #++.#   +#...   .#..#   #+++#   ..+#.   .+#+.   ...+#   #####
.+#+.   +#..+   +.#..   +.#..   +#.+#   .#..+   .#.++   ####.   ..+#.   .#+..   #..+#   ..+#.
.+#+.   #####   #.###   .####   +###.   .####   .###.   #+...   ..+#.   #####   .###.   ..+#+
.....   .....   .....   .....   .....   .....   .....   .....   .....   .....   .....   .....

5       6       7       8       9       &       .       ,       '       "       !       ?
+####   .+##+   #####   .###.   .###.   .##+.   .....   .....   ..#..   +#.#+   ..#..   +###.
#+...   +#+..   +..##   #+.+#   #+.+#   .#+#.   .....   .....   ..#..   +#.#+   ..#..   #+.+#
####.   #+++.   ..+#.   #+.+#   #...#   .##+.   .....   .....   ..#..   ++.+.   ..#..   ..++#
++++#   ####+   ..+#.   +###+   +####   .##.+   .....   .....   .....   .....   ..#..   .+#+.
....#   #...#   .+#+.   #+.+#   .+++#   #+#++   .....   .....   .....   .....   ..#..   .+#+.
#..+#   #+.+#   .+#+.   #+.+#   ..+#+   #.+#.   ..+..   ..#..   .....   .....   .....   .....
.###.   .###.   .#+..   .###.   +##+.   +##+#   ..#..   ..#..   .....   .....   ..#..   .+#+.
.....   .....   .....   .....   .....   .....   .....   .+#..   .....   .....   .....   .....

¡       ¿       :       ;       -       ·       _       =       +       /       (       )
..#..   .+#+.   .....   .....   .....   .....   .....   .....   .....   ...##   ..##.   .+#..
.....   .....   .....   .....   .....   .....   .....   .....   .+#+.   ..+#+   ..#..   ..#..
..#..   .+#+.   ..#..   ..#..   .....   .....   .....   #####   .+#+.   .+##.   .#+..   ..+#.
..#..   .+#+.   .....   .....   .###.   ..#..   .....   .....   #####   .+#+.   .#+..   ..+#.
..#..   #++..   .....   .....   .....   .....   .....   #####   .+#+.   .##+.   .#+..   ..+#.
..#..   #+.+#   ..+..   ..#..   .....   .....   .....   .....   .+#+.   +#+..   ..#..   ..#..
..#..   .###+   ..#..   ..#..   .....   .....   #####   .....   .....   ##...   ..#+.   .##..
.....   .....   .....   .+#..   .....   .....   +++++   .....   .....   .....   .....   .....

*       #       %       @       $       £       €       Ħ       Ə       Ơ       Ư
..#..   .#.+.   +...+   .###.   .###.   .+##+   .+##+   .#.#.   .###.   .##+#   #.+##
+###+   .#.#.   #..#.   +...+   #+#+#   .#+.#   .#+.+   +###+   #+.+#   +.+#+   #.+#+
+###+   +###+   +.+#.   ++##+   ###..   .#+..   +###.   .#.#.   ....#   #..#.   #.+#.
.+#..   .#.#.   ..#..   #+++#   .###.   +###.   .#...   .###.   #####   #..#.   #.+#.
.....   +###+   .#+.+   ++##+   ..###   .#+..   +###.   .#+#.   #...#   #..#.   #.+#.
.....   .#.#.   .#..#   +....   #+#+#   .#...   .#+.+   .#.#.   ++.++   +.+#.   #.##.
.....   .+.#.   +...+   .###.   .###.   +####   .+###   .#.#.   .###.   .##+.   .##..
.....   .....   .....   .....   ..#..   .....   .....   .....   .....   .....   .....

º       ª       °
+###+   +###+   +###+
#+.+#   +..+#   #+.+#
#...#   +####   #...#
#+.+#   #+.+#   #+.+#
+###+   +##+#   .+#+.
.....   .....   .....
#####   #####   .....
.....   .....   .....

U+0300  U+0301  U+0302  U+0303  U+0304  U+0306  U+0307  U+0308  U+030A  U+030B  U+030C
+#...   ...#+   .+#..   .#+.#   .....   #+.+#   ..+..   +...+   .###.   .+#.#   #+.+#
.##+.   .+##.   +#+#+   #####   #####   ##+##   .###.   ##.##   +#+#+   +#+#+   +#+#+
..+#.   .##..   #+.+#   #.+#+   +++++   .###.   .+#+.   #+.+#   +###+   #+.#.   ..#+.
.....   .....   .....   .....   .....   .....   .....   .....   .....   .....   .....
.....   .....   .....   .....   .....   .....   .....   .....   .....   .....   .....
.....   .....   .....   .....   .....   .....   .....   .....   .....   .....   .....

U+0309  U+0323  U+0326  U+0327  U+0328
.++##   .....   .....   .....   .....
..##+   .....   .....   .....   .....
..#..   .....   .....   .....   .....
.....   ..#..   ..#+.   ..#+.   ...+#
.....   .###.   .+#..   .++#.   ...##
.....   .+#+.   .+#..   .##..   ....+
