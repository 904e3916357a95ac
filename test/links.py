#!/usr/bin/env python3
"""Whatever links lead to an input, it's read, unless an output would overwrite it.

Only the built program has the access limits of package.stet, which judge a path by its links.
"""
import itertools
import os
import tempfile

from helpers import check_refused, read, run, write

SET = b"basis={s,H,0.5}"
CONVERTED = b'BASIS "ao basis" PRINT\nH    S\n     0.5     1.0\nEND\n'
OTHER_SET = b"basis={d,C,0.8}"


# Each of these makes a new route to `target` in `folder`, and returns it. Any name that it makes
# for the file is x.gbs.
def file_link(folder, target):
    os.symlink(os.path.abspath(target), f"{folder}/x.gbs")
    return f"{folder}/x.gbs"


def relative_link(folder, target):
    os.symlink(os.path.relpath(target, folder), f"{folder}/x.gbs")
    return f"{folder}/x.gbs"


def folder_link(folder, target):
    os.symlink(os.path.relpath(os.path.dirname(target), folder), f"{folder}/lib")
    return f"{folder}/lib/{os.path.basename(target)}"


def hard_link(folder, target):
    os.link(os.path.realpath(target), f"{folder}/x.gbs")
    return f"{folder}/x.gbs"


# A link may be inside the --out folder, or outside it.
STEPS = list(itertools.product([file_link, relative_link, folder_link, hard_link], ["job", "away"]))
ROUTES = [[step] for step in STEPS] + list(itertools.product(STEPS, STEPS))


def check_route(real, route):
    for folder in ["job", "away"]:
        os.mkdir(folder)
    write(real, SET)
    given = real
    for at, (link, place) in enumerate(route):
        os.mkdir(f"{place}/{at}")
        given = link(f"{place}/{at}", given)

    for arguments, printed in [
        (["convert", given, "-o", "job"], "job/x.nw\n"),
        (["convert", given, "-o", "job/x.nw"], ""),
        (["mix", "-t", f"H={given}", "-o", "job/x.nw"], ""),
    ]:
        is_refused = real == "job/x.nw"
        done = run(*arguments, "--to", "nwchem", code=2 if is_refused else 0, text=True)
        if is_refused:
            refusal = f"basis: the output would overwrite the input {given}\n"
            assert (done.stdout, done.stderr) == ("", refusal), (route, done)
        else:
            assert (done.stdout, done.stderr) == (printed, ""), (route, done)
            assert read("job/x.nw") == CONVERTED
            os.remove("job/x.nw")
        assert read(real) == SET


def check_other_output():
    """An input is protected from any input's output, and not just from its own."""
    for folder, link in [("symbolic", os.symlink), ("hard", os.link)]:
        os.mkdir(folder)
        write(f"{folder}/other.nw", SET)
        link(f"{folder}/other.nw", f"{folder}.gbs")
        message = f"the output would overwrite the input {folder}.gbs"
        check_refused(["set", f"{folder}.gbs", "other"], folder, message)


def check_linked_output():
    """The link may be in the output's path, and not the input's."""
    os.symlink("set", "link")
    done = run("convert", "set", "--to", "gaussian", "-o", "link", code=2)
    assert done.stderr == b"basis: the output would overwrite the input set\n", done
    assert read("set") == SET


def check_working_folder():
    """The links may lead out of the working folder, when that's also the --out folder."""
    os.mkdir("library")
    os.mkdir("job")
    write("library/6-31g.gbs", SET)
    os.symlink("../library", "job/lib")
    os.symlink("../other", "job/mine.gbs")
    done = run("convert", "lib/6-31g.gbs", "mine.gbs", "--to", "nwchem", "--out", ".", cwd="job")
    assert done.stdout == b"./6-31g.nw\n./mine.nw\n", done
    assert read("job/6-31g.nw") == CONVERTED
    assert read("job/mine.nw") == run("convert", "other", "--to", "nwchem").stdout


write("set", SET)
write("other", OTHER_SET)
check_other_output()
check_linked_output()
check_working_folder()

top = os.getcwd()
for real, route in itertools.product(["away/x.nw", "job/x.mpro", "job/x.nw"], ROUTES):
    os.chdir(tempfile.mkdtemp(dir=top))
    check_route(real, route)
