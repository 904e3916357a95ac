#!/usr/bin/env python3
"""Whatever links lead to an input, it's read, unless an output would overwrite it.

Only the built program has the access limits of package.stet, which judge a path by its links.
"""
import itertools
import os
import tempfile

from helpers import read, run, write

SET = b"basis={s,H,0.5}"
CONVERTED = b'BASIS "ao basis" PRINT\nH    S\n     0.5     1.0\nEND\n'


# Each of these makes a new route to `target` in `folder`, and returns it. Any name that it makes
# for the file is x.gbs.
def file_link(folder, target):
    os.symlink(os.path.abspath(target), f"{folder}/x.gbs")
    return f"{folder}/x.gbs"


def relative_link(folder, target):
    os.symlink(os.path.relpath(target, folder), f"{folder}/x.gbs")
    return f"{folder}/x.gbs"


def folder_link(folder, target):
    os.symlink(os.path.relpath(os.path.dirname(target), folder), f"{folder}/lib")
    return f"{folder}/lib/{os.path.basename(target)}"


def hard_link(folder, target):
    os.link(os.path.realpath(target), f"{folder}/x.gbs")
    return f"{folder}/x.gbs"


# A link may be inside the --out folder, or outside it.
STEPS = list(itertools.product([file_link, relative_link, folder_link, hard_link], ["job", "away"]))
ROUTES = [[step] for step in STEPS] + list(itertools.product(STEPS, STEPS))


def check_route(real, route):
    for folder in ["job", "away"]:
        os.mkdir(folder)
    write(real, SET)
    given = real
    for at, (link, place) in enumerate(route):
        os.mkdir(f"{place}/{at}")
        given = link(f"{place}/{at}", given)

    for arguments, printed in [
        (["convert", given, "-o", "job"], "job/x.nw\n"),
        (["convert", given, "-o", "job/x.nw"], ""),
        (["mix", "-t", f"H={given}", "-o", "job/x.nw"], ""),
    ]:
        is_refused = real == "job/x.nw"
        done = run(*arguments, "--to", "nwchem", code=2 if is_refused else 0, text=True)
        if is_refused:
            refusal = f"basis: the output would overwrite the input {given}\n"
            assert (done.stdout, done.stderr) == ("", refusal), (route, done)
        else:
            assert (done.stdout, done.stderr) == (printed, ""), (route, done)
            assert read("job/x.nw") == CONVERTED
            os.remove("job/x.nw")
        assert read(real) == SET


top = os.getcwd()
for real, route in itertools.product(["away/x.nw", "job/x.mpro", "job/x.nw"], ROUTES):
    os.chdir(tempfile.mkdtemp(dir=top))
    check_route(real, route)
