"""Strict readers for what the program writes, which share no code or tables with it.

Each takes a file's lines, as lists of words, and yields (symbol, orbital types, rows) for each
block. There's an orbital type for each column, and a row is an exponent and then the weights.
"""
from decimal import Decimal

ELEMENTS = """H hydrogen He helium Li lithium Be beryllium B boron C carbon N nitrogen O oxygen
F fluorine Ne neon Na sodium Mg magnesium Al aluminium Si silicon P phosphorus S sulfur Cl chlorine
Ar argon K potassium Ca calcium Sc scandium Ti titanium V vanadium Cr chromium Mn manganese Fe iron
Co cobalt Ni nickel Cu copper Zn zinc Ga gallium Ge germanium As arsenic Se selenium Br bromine
Kr krypton Rb rubidium Sr strontium Y yttrium Zr zirconium Nb niobium Mo molybdenum Tc technetium
Ru ruthenium Rh rhodium Pd palladium Ag silver Cd cadmium In indium Sn tin Sb antimony Te tellurium
I iodine Xe xenon Cs caesium Ba barium La lanthanum Ce cerium Pr praseodymium Nd neodymium
Pm promethium Sm samarium Eu europium Gd gadolinium Tb terbium Dy dysprosium Ho holmium Er erbium
Tm thulium Yb ytterbium Lu lutetium Hf hafnium Ta tantalum W tungsten Re rhenium Os osmium
Ir iridium Pt platinum Au gold Hg mercury Tl thallium Pb lead Bi bismuth Po polonium At astatine
Rn radon Fr francium Ra radium Ac actinium Th thorium Pa protactinium U uranium Np neptunium
Pu plutonium Am americium Cm curium Bk berkelium Cf californium Es einsteinium Fm fermium
Md mendelevium No nobelium Lr lawrencium Rf rutherfordium Db dubnium Sg seaborgium Bh bohrium
Hs hassium Mt meitnerium Ds darmstadtium Rg roentgenium Cn copernicium Nh nihonium Fl flerovium
Mc moscovium Lv livermorium Ts tennessine Og oganesson""".split()
SYMBOLS = ELEMENTS[::2]
SYMBOL_OF = {name.upper(): symbol for symbol, name in zip(SYMBOLS, ELEMENTS[1::2])}


def numbers(words):
    return [Decimal(word.upper().replace("D", "E")) for word in words]


def gaussian(lines):
    for symbol, zero in lines:
        assert zero == "0"
        for kind, count, scale in iter(lines.__next__, ["****"]):
            assert scale == "1.00"
            rows = [numbers(next(lines)) for _ in range(int(count))]
            yield symbol, ["SPDFGHIJ".index(letter) for letter in kind], rows


def gamess(lines):
    assert next(lines) == ["$DATA"] and next(lines) == []
    for [name] in iter(lines.__next__, ["$END"]):
        for kind, count in iter(lines.__next__, []):
            rows = [next(lines) for _ in range(int(count))]
            assert [int(row[0]) for row in rows] == list(range(1, len(rows) + 1))
            orbitals = [0, 1] if kind == "L" else [list("SPDFGHIJ").index(kind)]
            yield SYMBOL_OF[name], orbitals, [numbers(row[1:]) for row in rows]


def turbomole(lines):
    assert next(lines) == ["$basis"] and next(lines) == ["*"]
    for symbol, _name in iter(lines.__next__, ["$end"]):
        assert symbol.islower() and next(lines) == ["*"]
        for count, kind in iter(lines.__next__, ["*"]):
            rows = [numbers(next(lines)) for _ in range(int(count))]
            yield symbol.capitalize(), [list("spdfghik").index(kind)], rows


def nwchem(lines):
    assert next(lines) == ["BASIS", '"ao', 'basis"', "SPHERICAL", "PRINT"]
    line = next(lines)
    while line != ["END"]:
        (symbol, kind), rows = line, []
        while not (line := next(lines))[0].isalpha():
            rows.append(numbers(line))
        width = len(rows[0]) - 1
        yield symbol, [0, 1] if kind == "SP" else [list("SPDFGHIK").index(kind)] * width, rows


def molpro(lines):
    assert next(lines) == ["spherical"] and next(lines) == ["basis={"]
    cards = ("".join(words).split(",") for words in lines)
    card = next(cards)
    while card != ["}"]:
        (kind, symbol, *exponents), columns, contracted = card, [], set()
        while (card := next(cards))[0] == "c":
            first, last = map(int, card[1].split("."))
            assert 1 <= first <= last <= len(exponents) and len(card) - 2 == last - first + 1
            columns.append([0] * (first - 1) + numbers(card[2:]) + [0] * (len(exponents) - last))
            contracted.update(range(first, last + 1))
        # Molpro would make a function of any other exponent.
        assert len(contracted) == len(exponents)
        orbitals = [list("spdfghik").index(kind)] * len(columns)
        yield symbol, orbitals, list(zip(numbers(exponents), *columns))


def blocks_in(path, dialect):
    """Reads the whole of a file. If its dialect can say so, it has to be spherical."""
    with open(path) as file:
        lines = (line.split() for line in file)
        blocks = list(globals()[dialect](lines))
        assert next(lines, None) is None
    for _, orbitals, rows in blocks:
        assert rows and all(len(row) == len(orbitals) + 1 for row in rows)
    return blocks
