#!/usr/bin/env python3
# No layout of a few hundred patches may keep the quilter waiting for the built program, $PROGRAM.
import os, pathlib, random, re, subprocess

LONGEST_WAIT = 8  # seconds, as NOTES.md allows


def run(typed, *arguments):
    command = [os.environ["PROGRAM"], *arguments]
    options = dict(check=True, stdout=subprocess.PIPE, text=True, timeout=LONGEST_WAIT)
    return subprocess.run(command, input=typed, **options).stdout


cases = pathlib.Path(__file__).parent / "cases"
for name in "many-stars-within-the-wait", "long-column-within-the-wait":
    typed, order = [(cases / f"{name}.{kind}").read_text() for kind in ("txt", "order")]
    assert run(typed) == order, name
    assert run(run(typed, "--seams")) == order, name

# Each @ becomes the block's number. The triangles have stars, which are tried every way.
PINWHEEL = "red@, red@, blue@\ntan@, gold@, blue@\ntan@, green@, green@"
TRIANGLES = "a@ \\ b@, c@ / d@, a@ \\ b@\nc@ / d@, a@ \\ b@, c@ / d@"
STAR = "apron@, bib@, scarf@, scarf@\napron@, lace@ / satin@, gown@, tie@\nplaid@ / denim@, shirt@, shirt@, tie@"
SLANTS = """a@, a@ \\ b@, b@, c@, d@, d@, d@
a@, a@, a@ \\ b@, c@, d@, d@, d@
e@, e@, f@, g@ \\ c@, h@, i@, i@
e@, e@, j@, j@ / k@, l@ \\ h@, i@, i@
m@, m@, n@, n@, n@, i@, i@"""


# The blocks in a column, with sashing. A narrow one has a filler beside it.
def column(blocks):
    width = max(row.count(",") + 1 for block in blocks for row in block.split("\n"))
    bands = [
        "\n".join(row + ", filler@" * (width - 1 - row.count(",")) for row in block.split("\n"))
        for block in blocks
    ]
    sash = "\n" + ", ".join(["sash"] * width) + "\n"
    return "layout:\n" + sash.join(band.replace("@", f"-{at}") for at, band in enumerate(bands))


# The patches and the partial seams in a layout's order.
def counts_for(blocks):
    patches, partials = re.search(r"(\d+) patches, \d+ seams(?: \((\d+))?", run(column(blocks))).groups()
    return int(patches), int(partials or 0)


# A shorter wait mustn't cost a partial seam, so a block gets no more of them than it does alone.
alone = {block: counts_for([block])[1] for block in (PINWHEEL, TRIANGLES, STAR, SLANTS)}
rng = random.Random(1)
for _ in range(40):
    kinds = [PINWHEEL] * rng.randint(0, 6) + rng.sample(list(alone), rng.randint(1, 3))
    blocks = rng.choices(kinds, k=rng.randint(8, 24))
    patches, partials = counts_for(blocks)
    assert patches > 150 or partials == sum(alone[block] for block in blocks), column(blocks)
