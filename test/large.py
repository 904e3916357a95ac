#!/usr/bin/env python3
"""Sends a set that's larger than any published one through every dialect, layout and command.

Each result is read by dialects.py, with Python's decimals, so a mistake that the program makes in
both a reader and its writer can't cancel out.
"""
import gc
import os
from collections import Counter

from dialects import SYMBOLS, blocks_in
from helpers import random_number, rng, run

LAYOUTS = {
    "gaussian": ["separate", "sp"],
    "molpro": ["separate", "general"],
    "gamess": ["separate", "sp"],
    "turbomole": ["separate"],
    "nwchem": ["separate", "sp", "general"],
}
gc.disable()  # Nothing here has a cycle, and looking for one is slow.


def random_weight():
    return rng.choice(["0.0", "-" + random_number(), random_number(), random_number()])


def random_block(symbol, kind, rows, columns):
    lines = [f"{symbol} {kind}", random_number() + " 1" * columns]
    for _ in range(rows - 1):
        lines.append(" ".join([random_number()] + [random_weight() for _ in range(columns)]))
    return "\n".join(lines) + "\n"


def functions_in(blocks):
    """Counts each (element, orbital type, terms)."""
    found = Counter()
    for symbol, orbitals, rows in blocks:
        for column, orbital in enumerate(orbitals, start=1):
            terms = sorted((row[0], row[column]) for row in rows if row[column] != 0)
            found[symbol, orbital, tuple(terms)] += 1
    return found


def check_layout(blocks, layout):
    if layout == "general":
        assert [(symbol, set(orbitals)) for symbol, orbitals, _ in blocks] == [
            (symbol, {orbital}) for symbol in SYMBOLS for orbital in range(8)
        ]
        return
    lone = {(symbol, orbitals[0], tuple(row[0] for row in rows))
            for symbol, orbitals, rows in blocks if len(orbitals) == 1}
    combined = [orbitals for _, orbitals, _ in blocks if len(orbitals) > 1]
    if layout == "separate":
        assert not combined
    else:
        assert combined and all(orbitals == [0, 1] for orbitals in combined)
        assert not any(orbital == 0 and (symbol, 1, exponents) in lone
                       for symbol, orbital, exponents in lone)


with open("original", "w") as file:
    file.write('BASIS "ao basis" SPHERICAL PRINT\n')
    for symbol in SYMBOLS:
        file.write(random_block(symbol, "SP", rows=6, columns=2))
        for kind in "SPDFGHIK":
            file.write(random_block(symbol, kind, rows=30, columns=10))
    file.write("END\n")

expected = functions_in(blocks_in("original", "nwchem"))


def check_output(path, dialect, layout):
    blocks = blocks_in(path, dialect)
    assert functions_in(blocks) == expected, path
    check_layout(blocks, layout)


# Each output is the next input, so every reader is tried on a file that's known to be right.
previous = "original"
for dialect, layouts in LAYOUTS.items():
    for layout in layouts:
        output = dialect if layout == layouts[-1] else f"{dialect}-{layout}"
        run("convert", previous, "--to", dialect, "--layout", layout, "--harmonics", "spherical",
            "-o", output)
        check_output(output, dialect, layout)
        previous = output

# The GAMESS file can't say that it's spherical, as the other two do.
mix = ["mix", "-t", "H-Ne=gamess", "-t", "Na-Xe=molpro", "-t", "Cs-Og=nwchem", "--to", "nwchem",
       "--layout", "sp", "-o", "mixed"]
run(*mix, code=2)
assert not os.path.exists("mixed")
assert run(*mix, "--harmonics", "spherical").stderr == b""
check_output("mixed", "nwchem", "sp")
assert run("compare", "original", "turbomole").stdout == b"same\n"

# One more digit, on the last weight of the last element, has to be noticed.
text = open("original").read().removesuffix("\nEND\n")
with open("changed", "w") as file:
    file.write(text + "1\nEND\n" if text.endswith("0.0") else "1E".join(text.rsplit("E", 1)) + "\nEND\n")
assert len(run("compare", "changed", "gaussian", code=1).stdout.splitlines()) == 3

# With no word, and every block pasted twice, the notes name every element in full.
body = text.split("\n", 1)[1]
with open("pasted", "w") as file:
    file.write(f"BASIS\n{body}\n{body}\nEND\n")
notes = [
    f"spherical or cartesian isn't stated for {', '.join(SYMBOLS)}, so the program that reads the "
    "file will use its own default (see --harmonics)",
    *(f"{symbol} repeats one or more functions (s, p, d, f, g, h, i, k), and every copy was written"
      for symbol in SYMBOLS),
]
done = run("convert", "pasted", "--to", "gaussian", "-o", "doubled", text=True)
assert done.stderr.splitlines() == [f"basis: note: {note}" for note in notes], done.stderr
assert functions_in(blocks_in("doubled", "gaussian")) == expected + expected
