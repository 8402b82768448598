#!/bin/sh
# Runs the built program, $PROGRAM, in an empty folder.
set -e

# Every page has to be well-formed XML, and know its place among the others.
check_pages() {
  python3 - "$1" <<'PYTHON'
import os, sys, xml.etree.ElementTree as tree
count = len(os.listdir(sys.argv[1]))
assert count > 0
for number in range(1, count + 1):
    page = tree.parse(f"{sys.argv[1]}/page-{number:03}.svg")
    assert f"Page {number} of {count}" in page.getroot().itertext()
PYTHON
}

# Runs the program with the arguments after the first, and expects it to exit promptly with that code.
exits_with() {
  expected=$1 code=0
  shift
  timeout 20 "$PROGRAM" "$@" 2> message || code=$?
  [ "$code" -eq "$expected" ]
}

# The same, and it has to print no order.
refused() {
  exits_with "$@" > order
  [ ! -s order ]
}

# A postage-stamp quilt of 100 by 100 squares, with every seam listed from edge to edge.
awk 'function row(line, across,   at, text) {
  for (at = 0; at < 100; at++) text = text (at ? ", " : "") (across ? line "-" at : at "-" line)
  return text
}
BEGIN {
  for (across = 1; across >= 0; across--)
    for (line = 1; line < 100; line++) print row(line - 1, across) " | " row(line, across)
}' > stamps
"$PROGRAM" stamps --pages pages > order
grep -qx '10,000 patches, 9,999 seams, 14 sittings.' order
[ "$(grep -o '^\[ \] Seam [0-9.]*' order | sort -u | wc -l)" -eq 9999 ]
check_pages pages

# A row of 1,666 blocks, in each of which a slanting seam ends at a crossing.
awk 'BEGIN {
  for (at = 0; at < 1666; at++) {
    block = "gown@, scarf@ | apron@, shirt@\ngown@, bib@ | scarf@, shirt@\nbib@, shirt@ | tie@\napron@ | bib@, tie@"
    gsub("@", at, block)
    print block
    if (at) print "scarf" at - 1 ", shirt" at - 1 " | gown" at ", apron" at
  }
}' > triangles
"$PROGRAM" triangles > order
grep -q '^9,996 patches, 9,995 seams, ' order

# Sashed blocks, in each of which the shortest way round one point is the wrong one.
sashed() {
  awk -v columns="$1" -v rows="$2" 'function side(patch, y,   x, text) {
    for (x = 0; x < columns; x++) text = text (x ? ", bar" x "-" y ", " : "") patch x "-" y
    return text
  }
  BEGIN {
    for (y = 0; y < rows; y++) {
      for (x = 0; x < columns; x++) {
        block = "k | a\ni, a | e\na | h, i\nk, h | b\nb, e | c, f\ni, j | h, c\nc, j | g\nf | j, m\ng | m"
        gsub("[a-m]", "&" x "-" y, block)
        print block
        if (!x) continue
        print "e" x - 1 "-" y ", f" x - 1 "-" y " | bar" x "-" y
        print "bar" x "-" y " | b" x "-" y ", c" x "-" y ", g" x "-" y
      }
      if (y) print "sash" y " | " side("m", y - 1) "\nsash" y " | " side("k", y)
    }
  }'
}
sashed 6 8 | "$PROGRAM" > order
grep -q '^575 patches, 574 seams, ' order
sashed 20 20 | "$PROGRAM" > order
grep -q '^4,799 patches, 4,798 seams, ' order
sashed 800 1 | "$PROGRAM" > order
grep -q '^9,599 patches, 9,598 seams, ' order

# With a seam left out, a name misspelled or a seam listed twice, they're refused promptly.
for slip in '/^g19-19 /d' 's/^f10-10 /ff10-10 /' '/^a0-0 /p'; do
  sashed 20 20 | sed "$slip" | refused 1
done
sashed 800 1 | sed '/^i0-0, a0-0 /d' | refused 1

# The largest quilt whose crossings are tried both ways: 15 blocks that need one partial seam each,
# and would get three by the order of their lines.
awk 'BEGIN {
  for (at = 0; at < 15; at++) {
    block = "apron@ | denim@, bib@, lace@\nbib@, lace@, shirt@ | gown@, plaid@\nplaid@ | satin@, tie@\n" \
      "denim@, gown@, satin@ | scarf@\ndenim@ | bib@, gown@\nbib@ | lace@\n" \
      "apron@, lace@, gown@ | shirt@, plaid@, satin@\nsatin@, scarf@ | tie@"
    gsub("@", at, block)
    print block
    if (at) print "shirt" at - 1 ", plaid" at - 1 ", tie" at - 1 " | apron" at ", denim" at ", scarf" at
  }
}' > blocks
"$PROGRAM" blocks > order
grep -q '^150 patches, 149 seams (15 partial), ' order

# Layouts of 100 by 100 squares. The first is all triangles, with a star at every other point.
layout() {
  awk 'BEGIN {
    print "layout:"
    for (y = 0; y < 100; y++) for (x = 0; x < 100; x++) printf "%s%s", '"$1"', x < 99 ? ", " : "\n"
  }'
}
layout '(x + y) % 2 ? "lace / plaid" : "great-grandmother \\ denim"' > stars
"$PROGRAM" stars --pages pages > order
grep -q '^20,000 patches, 19,999 seams, ' order
check_pages pages
grep -q 'Map: row 100, columns 96 to 100\.' pages/page-680.svg
"$PROGRAM" stars --seams | "$PROGRAM" | cmp - order

# In a herringbone, every seam is in a pinwheel.
layout '((k = (x - y + 100) % 4) < 2 ? "level " x - k "-" y : "upright " x "-" y + k - 3)' > herringbone
"$PROGRAM" herringbone --pages pages > order
grep -q '^5,050 patches, 5,049 seams (2,772 partial), ' order
[ "$(cat pages/* | grep -o '>Start [0-9.]*<' | sort -u | wc -l)" -eq 2772 ]
"$PROGRAM" herringbone --seams | "$PROGRAM" | cmp - order

# The most sittings that a layout can have.
"$PROGRAM" stars --per-sitting 1 > order
grep -qx '20,000 patches, 19,999 seams, 19,999 sittings.' order
[ "$(grep -c '^Sitting ' order)" -eq 19999 ]

# These 1,089 separate pinwheels would all be started in one sitting. Each ten are finished before
# the next are started.
layout '(x == 99 ? "side" : y == 99 ? "hem" : substr("nnewcewss", y % 3 * 3 + x % 3 + 1, 1) int(x / 3) "-" int(y / 3))' > pinwheels
"$PROGRAM" pinwheels --per-sitting 10 --pages pages > order
grep -q '^5,447 patches, 5,446 seams (1,089 partial), ' order
awk '/^Sitting / { steps = 0 } /^\[ \]/ { steps++ } / START / { open++ } / FINISH / { open-- }
  steps > 10 || open > 10 { exit 1 }' order
check_pages pages

# A pinwheel with awkward names replaces all of those pages.
cat > pinwheel <<'LIST'
title: Ma & Pa's <quilt>
"apron" | 着物, tie ]]>
overalls | "apron", 着物
overalls, 着物 | écharpe
着物, écharpe | tie ]]>
LIST
"$PROGRAM" --pages pages < pinwheel > order
[ "$(grep -c 'START partial seam 1' order)" -eq 1 ]
[ "$(grep -c 'FINISH partial seam 1' order)" -eq 1 ]
check_pages pages

# A mistake saves nothing.
echo 'a | b, c' | refused 1 --pages unsaved
[ ! -e unsaved ]
grep -q 'line 1:' message

# A broken link isn't one of our pages either.
mkdir linked
ln -s lost.svg linked/page-001.svg
refused 3 pinwheel --pages linked
[ "$(ls linked)" = page-001.svg ]
[ -L linked/page-001.svg ]

# An order that can't be written out isn't taken for a success.
if [ -w /dev/full ]; then
  exits_with 3 pinwheel > /dev/full
  grep -q 'the output is incomplete' message
fi
