#!/usr/bin/env python3
"""Converts into a real folder: taken places, odd names, lost output, overlaps and many sets."""
import os
import signal
from concurrent.futures import ThreadPoolExecutor

from helpers import check_refused, read, run, write

PLAIN = b"basis={s,H,0.5}"
UNSTATED = b"basis={d,C,0.8}"


def convert(*arguments, **options):
    return run("convert", "--to", "nwchem", *arguments, **options)


def check_written(folder):
    for name in ["plain", "unstated"]:
        assert read(f"{folder}/{name}.nw") == convert(name).stdout


def check_taken_places():
    os.mkdir("planted")
    message = "planted/unstated.nw isn't a plain file, so no output can replace it"
    for target in ["plain.nw", "../plain", "../absent"]:
        os.symlink(target, "planted/unstated.nw")
        check_refused(["plain", "unstated"], "planted", message)
        os.remove("planted/unstated.nw")
    os.mkfifo("planted/unstated.nw")
    check_refused(["plain", "unstated"], "planted", message)


def check_linked_folder():
    """The folder itself may be a link, and earlier outputs may be hard links to each other."""
    os.mkdir("real")
    os.symlink("real", "linked")
    write("real/plain.nw", b"what was there")
    os.link("real/plain.nw", "real/unstated.nw")
    assert convert("plain", "unstated", "-o", "linked").stdout == (
        b"linked/plain.nw\nlinked/unstated.nw\n"
    )
    check_written("real")


def check_odd_names():
    os.mkdir(b"n\xe9w")
    stems = [b"6-31+G(d, p)*", b"sch\xe4fer", "schäfer".encode(), b"-dash", b"back\\slash", b"."]
    for stem in stems:
        write(stem + b".gbs", PLAIN)
    done = convert("-o", b"./n\xe9w/.", "--", *[stem + b".gbs" for stem in stems])
    paths = [b"./n\xe9w/./" + stem + b".nw" for stem in stems]
    assert done.stdout.splitlines() == paths, done.stdout
    for path in paths:
        assert read(path) == convert("plain").stdout


def check_lost_output():
    def convert_into(folder, **options):
        os.mkdir(folder)
        done = convert("unstated", "plain", "-o", folder, **options)
        check_written(folder)
        return done.stderr

    note = convert("unstated").stderr.replace(b"note: ", b"note: unstated: ")
    reader, writer = os.pipe()
    os.close(reader)
    assert convert_into("unread", stdout=writer, code=-signal.SIGPIPE) == note  # 141 in a shell
    if os.access("/dev/full", os.W_OK):
        with open("/dev/full", "wb") as full:
            convert_into("no-notes", stderr=full, code=2)
            assert convert_into("no-paths", stdout=full, code=2) == (
                note + b"basis: standard output: the disk is full\n"
            )


def check_overlap():
    """A real disk gives a replaced file's inode number to the next new file."""
    os.mkdir("jobs")
    os.mkdir("shared")
    stems = [str(number) for number in range(1, 21)]
    for at, stem in enumerate(stems):
        write(f"jobs/{stem}.mpro", f"basis={{s,C,{at}.5}}".encode())
    inputs = [f"jobs/{stem}.mpro" for stem in stems]
    paths = [f"shared/{stem}.nw" for stem in stems]
    with ThreadPoolExecutor(4) as pool:
        for done in pool.map(lambda _: convert(*inputs, "-o", "shared"), range(40)):
            assert (done.stdout.decode().splitlines(), done.stderr) == (paths, b""), done
    assert len(os.listdir("shared")) == len(paths)
    for source, path in zip(inputs, paths):
        assert read(path) == convert(source).stdout


def check_collection():
    """More sets than any library has, run twice so that every output is replaced."""
    os.mkdir("sets")
    os.mkdir("all")
    numbers = range(1, 1001)
    inputs = [f"sets/{number}.mpro" for number in numbers]
    for version in [1, 2]:
        for number, path in zip(numbers, inputs):
            write(path, f"basis={{d,C,{number}.{version}}}".encode())
        done = convert(*inputs, "-o", "all")
        assert done.stdout.decode().splitlines() == [f"all/{number}.nw" for number in numbers]
        assert [line.split(": ")[2] for line in done.stderr.decode().splitlines()] == inputs
        assert len(os.listdir("all")) == len(numbers)
        for number in numbers:
            assert f" {number}.{version} ".encode() in read(f"all/{number}.nw")

    check_refused([*inputs, "absent"], "all", "absent: no such file or folder")


write("plain", PLAIN)
write("unstated", UNSTATED)
check_taken_places()
check_linked_folder()
check_odd_names()
check_lost_output()
check_overlap()
check_collection()
