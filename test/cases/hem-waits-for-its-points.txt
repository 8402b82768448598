c | d, e
f, c, e | a
b | d, g
hem | a, b
g | a, f
c, d | f, g
e | b, d
red 1 | tan 1, gold 1
gold 1, blue 1 | green 1
tan 1, green 1 | sash 1
sash 1 | red 2, blue 2
red 2 | tan 2, gold 2
gold 2, blue 2 | green 2
tan 2, green 2 | sash 2
sash 2 | red 3, blue 3
red 3 | tan 3, gold 3
gold 3, blue 3 | green 3
tan 3, green 3 | sash 3
sash 3 | red 4, blue 4
red 4 | tan 4, gold 4
gold 4, blue 4 | green 4
tan 4, green 4 | sash 4
sash 4 | red 5, blue 5
red 5 | tan 5, gold 5
gold 5, blue 5 | green 5
tan 5, green 5 | sash 5
sash 5 | red 6, blue 6
red 6 | tan 6, gold 6
gold 6, blue 6 | green 6
tan 6, green 6 | sash 6
sash 6 | red 7, blue 7
red 7 | tan 7, gold 7
gold 7, blue 7 | green 7
tan 7, green 7 | sash 7
sash 7 | red 8, blue 8
red 8 | tan 8, gold 8
gold 8, blue 8 | green 8
tan 8, green 8 | sash 8
sash 8 | red 9, blue 9
red 9 | tan 9, gold 9
gold 9, blue 9 | green 9
tan 9, green 9 | sash 9
sash 9 | red 10, blue 10
red 10 | tan 10, gold 10
gold 10, blue 10 | green 10
tan 10, green 10 | sash 10
sash 10 | red 11, blue 11
red 11 | tan 11, gold 11
gold 11, blue 11 | green 11
tan 11, green 11 | sash 11
sash 11 | red 12, blue 12
red 12 | tan 12, gold 12
gold 12, blue 12 | green 12
tan 12, green 12 | sash 12
sash 12 | red 13, blue 13
red 13 | tan 13, gold 13
gold 13, blue 13 | green 13
tan 13, green 13 | sash 13
sash 13 | red 14, blue 14
red 14 | tan 14, gold 14
gold 14, blue 14 | green 14
tan 1 | gold 1, green 1
tan 2 | gold 2, green 2
tan 3 | gold 3, green 3
tan 4 | gold 4, green 4
tan 5 | gold 5, green 5
tan 6 | gold 6, green 6
tan 7 | gold 7, green 7
tan 8 | gold 8, green 8
tan 9 | gold 9, green 9
tan 10 | gold 10, green 10
tan 11 | gold 11, green 11
tan 12 | gold 12, green 12
tan 13 | gold 13, green 13
tan 14 | gold 14, green 14
red 1, gold 1 | blue 1
red 2, gold 2 | blue 2
red 3, gold 3 | blue 3
red 4, gold 4 | blue 4
red 5, gold 5 | blue 5
red 6, gold 6 | blue 6
red 7, gold 7 | blue 7
red 8, gold 8 | blue 8
red 9, gold 9 | blue 9
red 10, gold 10 | blue 10
red 11, gold 11 | blue 11
red 12, gold 12 | blue 12
red 13, gold 13 | blue 13
red 14, gold 14 | blue 14
tan 14, green 14 | hem
