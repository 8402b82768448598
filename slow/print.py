#!/usr/bin/env python3
# Prints each page of two examples with Chromium, and measures what would come out on paper. The gate
# doesn't run this, since it needs the browser. After `stet build`, run it from the project's top.
import math, pathlib, re, subprocess, tempfile, zlib

# The size of each piece of text in a PDF, in points on the paper.
def print_sizes(pdf):
    for stream in re.findall(rb"stream\n(x.*?)\nendstream", pdf, re.S):
        scales = [1.0]
        for line in zlib.decompress(stream).splitlines():
            if line == b"q":
                scales.append(scales[-1])
            elif line == b"Q":
                scales.pop()
            elif line.endswith(b" cm"):
                scales[-1] *= math.hypot(*map(float, line.split()[:2]))  # It may be turned.
            elif line.endswith(b" Tf"):
                yield float(line.split()[1]) * scales[-1]

with tempfile.TemporaryDirectory() as folder:
    quietly = dict(check=True, capture_output=True, timeout=60)
    for example in ["memory-quilt", "layout"]:
        saved = f"{folder}/{example}"
        subprocess.run(["tmp/main", f"examples/{example}.txt", "--pages", saved], **quietly)
    pages = sorted(pathlib.Path(folder).glob("*/*.svg"))
    assert pages
    for page in pages:
        printed = page.with_suffix(".pdf")
        subprocess.run(
            ["chromium", "--headless", "--no-sandbox", f"--user-data-dir={folder}/browser",
             "--no-pdf-header-footer", f"--print-to-pdf={printed}", page],
            **quietly,
        )
        pdf = printed.read_bytes()
        smallest = round(min(print_sizes(pdf)), 1)
        assert smallest >= 18, f"{page.name} has print of {smallest} points"
        sheets = re.findall(rb"/MediaBox \[(.*?)\]", pdf)
        assert sheets == [b"0 0 792 612"], f"{page.name} isn't one sideways sheet: {sheets}"

print(f"All {len(pages)} pages print at their full size.")
