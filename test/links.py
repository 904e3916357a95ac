#!/usr/bin/env python3
"""Whatever links lead to an input, it's read, unless an output would overwrite it.

Only the built program has the access limits of package.stet, which judge a path by its links.
"""
import itertools
import os
import subprocess
import tempfile

SET = b"basis={s,H,0.5}"
CONVERTED = b'BASIS "ao basis" PRINT\nH    S\n     0.5     1.0\nEND\n'


# Each of these makes a new route to `target` in `folder`, and returns it. Any name that it makes
# for the file is x.gbs.
def file_link(folder, target):
    os.symlink(os.path.abspath(target), f"{folder}/x.gbs")
    return f"{folder}/x.gbs"


def relative_link(folder, target):
    os.symlink(os.path.relpath(target, folder), f"{folder}/x.gbs")
    return f"{folder}/x.gbs"


def folder_link(folder, target):
    os.symlink(os.path.relpath(os.path.dirname(target), folder), f"{folder}/lib")
    return f"{folder}/lib/{os.path.basename(target)}"


def hard_link(folder, target):
    os.link(os.path.realpath(target), f"{folder}/x.gbs")
    return f"{folder}/x.gbs"


# A link may be inside the --out folder, or outside it.
STEPS = list(itertools.product([file_link, relative_link, folder_link, hard_link], ["job", "away"]))
ROUTES = [[step] for step in STEPS] + list(itertools.product(STEPS, STEPS))


def run(*arguments):
    command = [os.environ["PROGRAM"], *arguments, "--to", "nwchem"]
    done = subprocess.run(command, capture_output=True, timeout=60)
    return done.returncode, done.stdout.decode(), done.stderr.decode()


def read(path):
    with open(path, "rb") as file:
        return file.read()


def check_route(real, route):
    for folder in ["job", "away"]:
        os.mkdir(folder)
    with open(real, "wb") as file:
        file.write(SET)
    given = real
    for at, (link, place) in enumerate(route):
        os.mkdir(f"{place}/{at}")
        given = link(f"{place}/{at}", given)

    for arguments, printed in [
        (["convert", given, "-o", "job"], "job/x.nw\n"),
        (["convert", given, "-o", "job/x.nw"], ""),
        (["mix", "-t", f"H={given}", "-o", "job/x.nw"], ""),
    ]:
        done = run(*arguments)
        if real == "job/x.nw":
            refusal = f"basis: the output would overwrite the input {given}\n"
            assert done == (2, "", refusal), (route, arguments, done)
        else:
            assert done == (0, printed, ""), (route, arguments, done)
            assert read("job/x.nw") == CONVERTED
            os.remove("job/x.nw")
        assert read(real) == SET


top = os.getcwd()
for real, route in itertools.product(["away/x.nw", "job/x.mpro", "job/x.nw"], ROUTES):
    os.chdir(tempfile.mkdtemp(dir=top))
    check_route(real, route)
