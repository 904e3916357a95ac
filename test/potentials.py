#!/usr/bin/env python3
"""Sends large potentials for nearly every element through every dialect and command.

The readers here share nothing with the program, so a mistake that it makes in both a reader and
its writer can't cancel out. Each takes the lines after the functions, as lists of words, and yields
(symbol, core, parts). The local part is first, and a term is (power, exponent, coefficient).
"""
from decimal import Decimal

from dialects import SYMBOLS
from helpers import random_number, rng, run

LETTERS = "spdfghi"


def term(power, exponent, coefficient):
    return int(power), Decimal(exponent), Decimal(coefficient)


def coefficient_first(coefficient, power, exponent):
    return term(power, exponent, coefficient)


def labels(lmax):
    local = LETTERS[int(lmax)]
    return [local] + [f"{letter}-{local}" for letter in LETTERS[:int(lmax)]]


def gaussian(lines):
    for symbol, zero in lines:
        (name, lmax, core), parts = next(lines), []
        assert zero == "0" and name == f"{symbol}-ECP"
        for label in labels(lmax):
            assert next(lines) == [label, "potential"]
            [count] = next(lines)
            parts.append([term(*next(lines)) for _ in range(int(count))])
        yield symbol, int(core), parts


def gamess(lines):
    for name, gen, core, lmax in iter(lines.__next__, ["$END"]):
        assert name.isupper() and name.endswith("-ECP") and gen == "GEN"
        parts = []
        for label in labels(lmax):
            count, *title = next(lines)
            assert title == ["-----", label, "potential", "-----"]
            parts.append([coefficient_first(*next(lines)) for _ in range(int(count))])
        yield name.removesuffix("-ECP").capitalize(), int(core), parts


def turbomole(lines):
    for symbol, name in iter(lines.__next__, ["$end"]):
        assert symbol.islower() and name == "custom-ecp" and next(lines) == ["*"]
        _, _, core, _, _, lmax = counts = next(lines)
        assert counts == ["ncore", "=", core, "lmax", "=", lmax]
        line, parts = next(lines), []
        for label in labels(lmax):
            assert line == [label]
            parts.append([])
            while len(line := next(lines)) == 3:
                parts[-1].append(coefficient_first(*line))
        assert line == ["*"]
        yield symbol.capitalize(), int(core), parts


def nwchem(lines):
    line = next(lines)
    while line != ["END"]:
        (symbol, nelec, core), parts = line, []
        assert nelec == "nelec"
        while (line := next(lines))[0].isdigit() or len(line) == 2:
            if len(line) == 2:
                assert line == [symbol, ["ul", *LETTERS.upper()][len(parts)]]
                parts.append([])
            else:
                parts[-1].append(term(*line))
        yield symbol, int(core), parts


def molpro(lines):
    cards = ("".join(words).removesuffix(";").split(",") for words in lines)
    for ecp, symbol, core, lmax in iter(cards.__next__, ["}"]):
        assert ecp == "ECP"
        parts = []
        for _ in labels(lmax):
            [count] = next(cards)
            parts.append([term(*next(cards)) for _ in range(int(count))])
        yield symbol, int(core), parts


# What comes just before each dialect's first potential.
STARTS = {gaussian: "****\n\n", gamess: "$END\n\n$ECP\n", turbomole: "$ecp\n*\n",
          molpro: "c, 1.1, 1.0\n", nwchem: "END\n\nECP\n"}


def potentials_in(path, reader):
    lines = (line.split() for line in open(path).read().rsplit(STARTS[reader], 1)[1].splitlines())
    found = list(reader(lines))
    assert next(lines, None) is None
    return found


def random_term():
    power = rng.choice([0, 1, 2, 2, 10, 10 ** 30])
    return term(power, random_number(), rng.choice(["0", "-" + random_number(), random_number()]))


def make_file(path, symbols):
    """Every element has a function, and these have potentials, whose parts are shuffled."""
    made = [(symbol, rng.randint(0, SYMBOLS.index(symbol) + 1),
             [[random_term() for _ in range(rng.randint(1, 150))] for _ in range(rng.randint(1, 7))])
            for symbol in symbols]
    items = []
    for symbol, core, parts in made:
        items.append(f"{symbol} nelec {core}\n")
        for label, terms in zip(["ul", *LETTERS], parts):
            items.append(f"{symbol} {label}\n" + "".join("%s %s %s\n" % one for one in terms))
    rng.shuffle(items)
    with open(path, "w") as file:
        file.write("BASIS\n" + "".join(f"{symbol} S\n1 1\n" for symbol in SYMBOLS))
        file.write("END\nECP\n" + "".join(items) + "END\n")
    return made


expected = make_file("original", SYMBOLS[2:])
previous = "original"
for reader in STARTS:
    dialect = reader.__name__
    notes = run("convert", previous, "--to", dialect, "-o", dialect, text=True).stderr
    assert potentials_in(dialect, reader) == expected, dialect
    assert (", ".join(SYMBOLS[2:]) in notes) == (dialect not in ["molpro", "nwchem"]), notes
    assert run("compare", "original", dialect).stdout == b"same\n"
    previous = dialect

# The other file has its own potentials, for every second element.
others = make_file("other", SYMBOLS[::2])
run("mix", "-t", "Cs-Og=other", "-t", "H-Xe=gamess", "--to", "gaussian", "-o", "mixed")
assert potentials_in("mixed", gaussian) == (
    [one for one in others if one[0] in SYMBOLS[54:]]
    + [one for one in expected if one[0] in SYMBOLS[:54]])

# Only He has a potential in neither file.
verdict, *differences = run("compare", "molpro", "other", code=1, text=True).stdout.splitlines()
assert [line.split(":")[0] for line in differences] == SYMBOLS[:1] + SYMBOLS[2:]
