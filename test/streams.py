#!/usr/bin/env python3
"""The check against overwriting doesn't get in the way of a standard input that has no name."""
import os
import pty
import socket
import tempfile

from helpers import read, run, write

SET = b"H     0\nS    1   1.00\n     0.5     1.0\n****\n"


def convert(out, **streams):
    run("convert", "-", "--to", "gaussian", "-o", out, **streams)


def check_saved(**streams):
    write("out", b"what was there")
    convert("out", **streams)
    assert read("out") == SET


check_saved(input=SET)

with tempfile.TemporaryFile(dir=".") as deleted:
    deleted.write(SET)
    deleted.seek(0)
    check_saved(stdin=deleted)

ours, theirs = socket.socketpair()
ours.sendall(SET)
ours.close()
check_saved(stdin=theirs)

# One terminal is both the input and the output. Ctrl-D ends the input.
keyboard, terminal = pty.openpty()
os.write(keyboard, SET + b"\x04")
convert("/dev/stdout", stdin=terminal, stdout=terminal)
