A _0,10 3.9,0 _7.8,10 | 1.4,7.2 6.4,7.2
B _0,0 _0,10 | 0,0 3,0 ~5.8,0 5.8,2.4 ~5.8,4.8 3,4.8 0,4.8 | 3,4.8 ~6.4,4.8 6.4,7.4 ~6.4,10 3,10 0,10
C 6.7,2 ~6,0 3.9,0 ~0,0 0,5 ~0,10 3.9,10 ~6,10 6.8,8.2
D _0,0 _0,10 | 0,0 2.6,0 ~6.9,0 6.9,5 ~6.9,10 2.6,10 0,10
E _0,0 _0,10 | 0,0 5.4,0 5.6,0.9 | 0,4.9 4.2,4.9 | 0,10 5.6,10 5.8,9
F _0,0 _0,10 | 0,0 5.4,0 5.6,0.9 | 0,5.2 4.2,5.2
G 6.6,1.7 ~5.8,0 3.9,0 ~0,0 0,5 ~0,10 3.9,10 ~7.1,10 7.1,7.2 7.1,5.8 4.8,5.8
H _0,0 _0,10 | _6.6,0 _6.6,10 | 0,4.9 6.6,4.9
I _0,0 _0,10
J _4.9,0 4.9,7 ~4.9,10 2.4,10 ~0,10 0,7.6
K _0,0 _0,10 | _6.2,0 0.4,6 | 2.6,4.2 _6.6,10
L _0,0 _0,10 | 0,10 5.2,10 5.4,8.8
M _0,10 0.4,0 4.7,7.6 9,0 _9.4,10
N _0,10 0,0 6.8,10 _6.8,0
O 3.8,0 ~0,0 0,5 ~0,10 3.8,10 ~7.6,10 7.6,5 ~7.6,0 3.8,0
P _0,0 _0,10 | 0,0 3,0 ~6.2,0 6.2,2.9 ~6.2,5.8 3,5.8 0,5.8
Q 3.8,0 ~0,0 0,5 ~0,10 3.8,10 ~7.6,10 7.6,5 ~7.6,0 3.8,0 | 4.3,7.6 ~5.6,11.2 8,11
R _0,0 _0,10 | 0,0 3,0 ~6.1,0 6.1,2.7 ~6.1,5.4 3,5.4 0,5.4 | 3.4,5.4 _6.5,10
S 5.7,1.5 ~4.9,0 3,0 ~0.2,0 0.2,2.4 ~0.2,4.2 3,4.9 ~6,5.6 6,7.5 ~6,10 3,10 ~0.8,10 0,8.3
T 0,1 0.1,0 6.9,0 7,1 | 3.5,0 _3.5,10
U _0,0 0,6.6 ~0,10 3.3,10 ~6.6,10 6.6,6.6 _6.6,0
V _0,0 3.7,10 _7.4,0
W _0,0 2.6,10 5.6,1.6 8.6,10 _11.2,0
X _0,0 _6.8,10 | _6.8,0 _0,10
Y _0,0 3.5,5.6 _7,0 | 3.5,5.6 _3.5,10
Z 0.2,0.9 0.3,0 6,0 0,10 6,10 6.1,9
Æ _0,10 4.6,0 11,0 | _6,10 6,0 | 1.6,7 6,7 | 6,4.9 10,4.9 | 6,10 11.2,10
Œ 10.8,0 3.8,0 ~0,0 0,5 ~0,10 3.8,10 11,10 | 6,0 6,10 | 6,4.9 9.8,4.9
Ø 4,0 ~0,0 0,5 ~0,10 4,10 ~8,10 8,5 ~8,0 4,0 | *7.8,-0.8 *0.2,10.8
Ł _0,0 _0,10 | 0,10 5.2,10 5.4,8.8 | *-2,6.2 *3.4,3.4
Đ _0,0 _0,10 | 0,0 2.6,0 ~6.9,0 6.9,5 ~6.9,10 2.6,10 0,10 | *-2,5 *3,5
Ð _0,0 _0,10 | 0,0 2.6,0 ~6.9,0 6.9,5 ~6.9,10 2.6,10 0,10 | *-2,5 *3,5
Þ _0,0 _0,10 | 0,2.4 3,2.4 ~6.2,2.4 6.2,5 ~6.2,7.6 3,7.6 0,7.6
Ħ _0,0 _0,10 | _6.6,0 _6.6,10 | 0,5.4 6.6,5.4 | *-2.2,2.1 *8.8,2.1
Ə 0.6,1.6 ~1.6,0 3.7,0 ~7.4,0 7.4,5 ~7.4,10 3.7,10 ~0,10 0,5.2 7.4,5.2
Ơ 3.8,0 ~0,0 0,5 ~0,10 3.8,10 ~7.6,10 7.6,5 ~7.6,0 3.8,0 | *7.4,2.8 ~10.9,2.8 *10.7,-1.2
Ư _0,0 0,6.6 ~0,10 3.3,10 ~6.6,10 6.6,6.6 _6.6,0 | *6.8,3 ~10.9,3 *10.7,-1.2
0 3.1,0 ~0,0 0,5 ~0,10 3.1,10 ~6.2,10 6.2,5 ~6.2,0 3.1,0
1 0,2 2.6,0 _2.6,10
2 0.1,2.2 ~0.4,0 3,0 ~5.7,0 5.7,2.6 ~5.7,4.6 0,10 6,10
3 0.2,1.4 ~1,0 2.9,0 ~5.5,0 5.5,2.4 ~5.5,4.7 2.6,4.7 ~5.9,4.7 5.9,7.3 ~5.9,10 2.9,10 ~0.8,10 0,8.5
4 _5.4,10 5.4,0 4.8,0 -0.6,7.2 7,7.2
5 5.4,0 0.8,0 0.4,4.4 ~6,2.9 6,7 ~6,10 2.9,10 ~0.8,10 0,8.6
6 5,0.2 ~0,-0.6 0,6.4 ~0,10 3,10 ~6,10 6,7.1 ~6,4.3 3.2,4.3 ~1,4.3 0,6
7 0,0.9 0.1,0 6,0 2.2,10
8 3,4.7 ~0.3,4.4 0.3,2.3 ~0.3,0 3,0 ~5.7,0 5.7,2.3 ~5.7,4.4 3,4.7 ~0,5 0,7.4 ~0,10 3,10 ~6,10 6,7.4 ~6,5 3,4.7
9 1,9.8 ~6,10.6 6,3.6 ~6,0 3,0 ~0,0 0,2.9 ~0,5.7 2.8,5.7 ~5,5.7 6,4
& 8.4,10 2.2,3.8 ~0.2,0 3.4,0 ~6.8,0.4 4.4,3.4 1.4,5.8 ~-1.2,9.8 3.2,10 ~6.6,10 8,5.6
. 0,9.3 0,10
, 0.2,9.2 0.2,9.8 *-0.7,12
' 0.2,0 0.2,0.6 *-0.5,3
" 0.2,0 0.2,0.6 *-0.3,3 | 3.9,0 3.9,0.6 *3.4,3
! 0,0 0,3 *0,6.4 | 0,9.5 0,10
? 0,1.8 ~0.4,0 2.6,0 ~5.2,0 5.2,2.3 ~5.2,3.8 2.5,5 *2.5,6.6 | 2.5,9.5 2.5,10
¡ 0,10 0,7 *0,3.6 | 0,0.5 0,0
¿ 5.2,8.2 ~4.8,10 2.6,10 ~0,10 0,7.7 ~0,6.2 2.7,5 *2.7,3.4 | 2.7,0.5 2.7,0
: 0,3 0,3.7 | 0,9.3 0,10
; 0.2,3 0.2,3.7 | 0.2,9.2 0.2,9.8 *-0.7,12
- 0,5.4 2.6,5.4
· 0,4.8 0,5.5
_ 0,10.6 5,10.6
= 0,3.4 4,3.4 | 0,7 4,7
+ 0,5 5.6,5 | 2.8,1.9 2.8,8.1
/ 4.2,-0.3 0,10.3
( 2.2,-0.5 ~-1.8,5 2.2,10.5
) 0,-0.5 ~4,5 0,10.5
* *2.6,0 *2.6,5.6 | *0,1.3 *5.2,4.3 | *5.2,1.3 *0,4.3
# *2.6,0 *1.4,10 | *6.6,0 *5.4,10 | *0,3 *8.2,3 | *-0.2,7 *8,7
% 0.6,1 0.6,2.4 | 7.4,7.6 7.4,9 | *7,0 *1,10
@ *6.6,3.2 *4.8,3 ~2.9,3.2 *2.9,5.2 ~3,8 *6.4,6.4 | *6.6,3.2 *6.6,7 ~10,7.6 *9.8,4.4 ~9.4,-0.4 *5,-0.4 ~-0.2,0 *-0.2,5.2 ~0,11.4 *7,10.2
$ 5.7,2 ~4.9,0.7 3,0.7 ~0.2,0.7 0.2,2.7 ~0.2,4.3 3,4.9 ~6,5.6 6,7.2 ~6,9.3 3,9.3 ~0.8,9.3 0,8 | *3,-1.4 *3,11.4
£ 6,1.4 ~5.4,0 3.8,0 ~1.4,0 1.4,3 1.4,7 0.2,10 6.4,10 | *-0.8,5.2 *4.4,5.2
€ 7.2,1 ~6.4,0 4.7,0 ~1,0 1,5 ~1,10 4.7,10 ~6.4,10 7.2,9 | *-1,3.8 *5,3.8 | *-1,6.3 *4.6,6.3
º ^2,-0.5 ~0,-0.5 ^0,1.7 ~0,3.9 ^2,3.9 ~4,3.9 ^4,1.7 ~4,-0.5 ^2,-0.5 | ^0,6.3 ^4,6.3
ª ^0.5,-0.3 ~1.1,-0.5 ^2,-0.5 ~4,-0.5 ^4,1.2 ^4,3.9 | ^4,1.6 ^1.8,1.6 ~0,1.6 ^0,2.8 ~0,3.9 ^1.4,3.9 ~3,3.9 ^4,3 | ^0,6.3 ^4,6.3
° ^1.9,-0.5 ~0,-0.5 ^0,1.5 ~0,3.5 ^1.9,3.5 ~3.8,3.5 ^3.8,1.5 ~3.8,-0.5 ^1.9,-0.5
U+0300 *-1.2,-3.9 *0.8,-2.7
U+0301 *1.2,-3.9 *-0.8,-2.7
U+0302 *-1.9,-2.6 *0,-3.9 *1.9,-2.6
U+0303 *-2.4,-2.7 ~-1.2,-4.4 *0,-3.2 ~1.2,-2 *2.4,-3.7
U+0304 *-2,-2.9 *2,-2.9
U+0306 *-1.9,-3.9 ~0,-1.4 *1.9,-3.9
U+0307 0,-3.2 0,-3
U+0308 -1.9,-3.2 -1.9,-3 | 1.9,-3.2 1.9,-3
U+0309 *-1.4,-4.9 ~0.2,-6 *1.4,-5.1 ~2.2,-3.7 *0,-3.1 *0,-2.6
U+030A *0,-1.7 ~-3,-3 *0,-4.4 ~3,-3 *0,-1.7
U+030B *-0.4,-4 *-1.6,-2.7 | *2.4,-4 *1.2,-2.7
U+030C *-1.9,-3.9 *0,-2.6 *1.9,-3.9
U+0323 0,13 0,13.2
U+0326 *0.4,12.4 *-0.4,13.6
U+0327 *0.2,10.6 *0,11.7 ~2.4,13 *-0.8,13.5
U+0328 *2.6,10.6 ~0,13.6 *3.2,13.2
