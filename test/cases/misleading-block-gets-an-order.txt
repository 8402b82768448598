layout:
a \ b, b, b, b
a, c \ b, b, b
a, c, d \ b, b / e
a, f, c / g, g
a, f / g, g, g
sash, sash, sash, sash
red, red, red, blue
tan, gold, gold, blue
tan, green, green, green
sash, sash, sash, sash
red, red, red, blue
tan, gold, gold, blue
tan, green, green, green
sash, sash, sash, sash
red, red, red, blue
tan, gold, gold, blue
tan, green, green, green
sash, sash, sash, sash
red, red, red, blue
tan, gold, gold, blue
tan, green, green, green
sash, sash, sash, sash
red, red, red, blue
tan, gold, gold, blue
tan, green, green, green
sash, sash, sash, sash
red, red, red, blue
tan, gold, gold, blue
tan, green, green, green
sash, sash, sash, sash
red, red, red, blue
tan, gold, gold, blue
tan, green, green, green
sash, sash, sash, sash
red, red, red, blue
tan, gold, gold, blue
tan, green, green, green
sash, sash, sash, sash
red, red, red, blue
tan, gold, gold, blue
tan, green, green, green
sash, sash, sash, sash
red, red, red, blue
tan, gold, gold, blue
tan, green, green, green
sash, sash, sash, sash
red, red, red, blue
tan, gold, gold, blue
tan, green, green, green
sash, sash, sash, sash
red, red, red, blue
tan, gold, gold, blue
tan, green, green, green
sash, sash, sash, sash
red, red, red, blue
tan, gold, gold, blue
tan, green, green, green
sash, sash, sash, sash
red, red, red, blue
tan, gold, gold, blue
tan, green, green, green
sash, sash, sash, sash
red, red, red, blue
tan, gold, gold, blue
tan, green, green, green
sash, sash, sash, sash
red, red, red, blue
tan, gold, gold, blue
tan, green, green, green
