#!/usr/bin/env python3
"""Sends a set that's larger than any published one through every dialect and command.

The result is read here with Python's decimals, so a mistake that the program makes in both its
reader and its writer can't cancel out.
"""
import os
import random
import subprocess
from collections import Counter
from decimal import Decimal

SYMBOLS = """H He Li Be B C N O F Ne Na Mg Al Si P S Cl Ar K Ca Sc Ti V Cr Mn Fe Co Ni Cu Zn Ga Ge As
Se Br Kr Rb Sr Y Zr Nb Mo Tc Ru Rh Pd Ag Cd In Sn Sb Te I Xe Cs Ba La Ce Pr Nd Pm Sm Eu Gd Tb Dy Ho
Er Tm Yb Lu Hf Ta W Re Os Ir Pt Au Hg Tl Pb Bi Po At Rn Fr Ra Ac Th Pa U Np Pu Am Cm Bk Cf Es Fm Md
No Lr Rf Db Sg Bh Hs Mt Ds Rg Cn Nh Fl Mc Lv Ts Og""".split()
rng = random.Random(1)


def run(*arguments, code=0):
    done = subprocess.run([os.environ["PROGRAM"], *arguments], capture_output=True, text=True)
    assert done.returncode == code, (arguments, done.returncode, done.stderr)
    return done.stdout


def random_number():
    return f"{rng.randrange(1, 10 ** rng.randint(1, 25))}E{rng.randint(-30, 5)}"


def random_weight():
    return rng.choice(["0.0", "-" + random_number(), random_number(), random_number()])


def random_block(symbol, kind, rows, columns):
    lines = [f"{symbol} {kind}", random_number() + " 1" * columns]
    for _ in range(rows - 1):
        lines.append(" ".join([random_number()] + [random_weight() for _ in range(columns)]))
    return "\n".join(lines) + "\n"


def functions_in(path):
    """Reads an NWChem file, and counts each (element, orbital type, terms)."""
    blocks = []
    for words in [line.split() for line in open(path)][1:-1]:
        if words[0].isalpha():
            blocks.append((*words, []))
        else:
            blocks[-1][2].append([Decimal(word) for word in words])
    found = Counter()
    for symbol, kind, rows in blocks:
        for column in range(1, len(rows[0])):
            terms = sorted((row[0], row[column]) for row in rows if row[column] != 0)
            found[symbol, kind[column - 1] if kind == "SP" else kind, tuple(terms)] += 1
    return found


with open("original", "w") as file:
    file.write("BASIS\n")
    for symbol in SYMBOLS:
        file.write(random_block(symbol, "SP", rows=6, columns=2))
        for kind in "SPDFGHIK":
            file.write(random_block(symbol, kind, rows=30, columns=10))
    file.write("END\n")

previous = "original"
for dialect in ["gaussian", "molpro", "gamess", "turbomole", "nwchem"]:
    run("convert", previous, "--to", dialect, "-o", dialect)
    previous = dialect
run("mix", "-t", "H-Ne=gamess", "-t", "Na-Xe=molpro", "-t", "Cs-Og=nwchem", "--to", "nwchem",
    "--layout", "sp", "-o", "mixed")
expected = functions_in("original")
assert functions_in("nwchem") == expected
assert functions_in("mixed") == expected
assert run("compare", "original", "turbomole") == "same\n"

# One more digit, on the last weight of the last element, has to be noticed.
text = open("original").read().removesuffix("\nEND\n")
with open("changed", "w") as file:
    file.write(text + "1\nEND\n" if text.endswith("0.0") else "1E".join(text.rsplit("E", 1)) + "\nEND\n")
assert len(run("compare", "changed", "gaussian", code=1).splitlines()) == 3
