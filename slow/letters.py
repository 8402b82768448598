#!/usr/bin/env python3
# Fills a card with each letter in turn, and measures its first line in Chromium. The gate doesn't
# run this, since it needs the browser. After `stet build`, run it from the project's top.
import json, pathlib, re, subprocess, tempfile, unicodedata

ROOM = 158  # the width of a patch's card, less its padding
CODES = {*range(0x41, 0x2C80), *range(0xA640, 0xA800), *range(0xFB00, 0xFB18)}
# These are parts of syllables. A run of one of them is a single character, which is never broken.
CODES -= {0xD4E, 0xE33, 0xEB3, *range(0x1100, 0x1200)}
# These are the Latin, Greek and Cyrillic letters that have to be fitted closely.
CLOSE = [*range(0x41, 0x2B0), *range(0x370, 0x530), *range(0x1E00, 0x2000)]

MEASURE = """<pre></pre><script>
const lines = [...document.querySelectorAll('.card rect[rx="2"] + text')]
document.querySelector("pre").textContent =
  JSON.stringify(lines.map(line => [line.textContent, line.getComputedTextLength()]))
</script>"""

letters = [c for c in map(chr, sorted(CODES)) if unicodedata.category(c) in ("Lu", "Ll", "Lt", "Lo")]
names = [f"{letter * 50} {at}" for at, letter in enumerate(letters)]
seams = "".join(f"{one} | {other}\n" for one, other in zip(names, names[1:]))

with tempfile.TemporaryDirectory() as folder:
    quietly = dict(check=True, capture_output=True, text=True, timeout=300)
    subprocess.run(["tmp/main", "--pages", folder], input=seams, **quietly)
    pages = [page.read_text() for page in pathlib.Path(folder).glob("*.svg")]
    together = pathlib.Path(folder, "all.html")
    together.write_text(
        '<meta charset="utf-8">' + "".join(page for page in pages if 'rx="2"' in page) + MEASURE
    )
    shown = subprocess.run(
        ["chromium", "--headless", "--no-sandbox", f"--user-data-dir={folder}/browser",
         "--dump-dom", together],
        **quietly,
    ).stdout

lines = json.loads(re.search("<pre>(.*?)</pre>", shown)[1])
assert len(lines) == len(letters)

# A line may use its padding, but mustn't reach the card's outline.
too_wide = [line[0] for line, width in lines if width > ROOM + 10]
assert not too_wide, f"{len(too_wide)} letters run out of their cards, such as {too_wide[:8]}"

# How much room a line would take with one more letter. English sets the standard.
reach = {line[0]: width + width / len(line) for line, width in lines if ord(line[0]) in CLOSE}
least = min(width for letter, width in reach.items() if letter.isascii())
too_loose = [letter for letter, width in reach.items() if width < least]
assert not too_loose, f"{len(too_loose)} letters are broken too soon, such as {too_loose[:8]}"

print(f"All {len(letters)} letters fit their cards.")
