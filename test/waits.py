#!/usr/bin/env python3
# No layout of a few hundred patches may keep the quilter waiting for the built program, $PROGRAM.
import os, pathlib, subprocess

LONGEST_WAIT = 8  # seconds, as NOTES.md allows


def run(typed, *arguments):
    command = [os.environ["PROGRAM"], *arguments]
    options = dict(check=True, stdout=subprocess.PIPE, text=True, timeout=LONGEST_WAIT)
    return subprocess.run(command, input=typed, **options).stdout


cases = pathlib.Path(__file__).parent / "cases"
for name in "triangles", "column":
    typed, order = [(cases / f"{name}.{kind}").read_text() for kind in ("txt", "order")]
    assert run(typed) == order, name
    assert run(run(typed, "--seams")) == order, name
