layout:
red, red, blue
tan, gold, blue
tan, green, green
sash, sash, sash
red, red, blue
tan, gold, blue
tan, green, green
sash, sash, sash
red, red, blue
tan, gold, blue
tan, green, green
sash, sash, sash
red, red, blue
tan, gold, blue
tan, green, green
sash, sash, sash
red, red, blue
tan, gold, blue
tan, green, green
sash, sash, sash
red, red, blue
tan, gold, blue
tan, green, green
sash, sash, sash
red, red, blue
tan, gold, blue
tan, green, green
sash, sash, sash
red, red, blue
tan, gold, blue
tan, green, green
sash, sash, sash
red, red, blue
tan, gold, blue
tan, green, green
sash, sash, sash
red, red, blue
tan, gold, blue
tan, green, green
sash, sash, sash
red, red, blue
tan, gold, blue
tan, green, green
sash, sash, sash
red, red, blue
tan, gold, blue
tan, green, green
sash, sash, sash
red, red, blue
tan, gold, blue
tan, green, green
sash, sash, sash
red, red, blue
tan, gold, blue
tan, green, green
sash, sash, sash
a \ b, c / d, a \ b
c / d, a \ b, c / d
a \ b, c / d, a \ b
c / d, a \ b, c / d
a \ b, c / d, a \ b
c / d, a \ b, c / d
a \ b, c / d, a \ b
c / d, a \ b, c / d
a \ b, c / d, a \ b
c / d, a \ b, c / d
a \ b, c / d, a \ b
