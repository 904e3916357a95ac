"""What the scripts share: running the built program, files, and random numbers."""
import os
import random
import subprocess

rng = random.Random(1)


def run(*arguments, code=0, stdout=subprocess.PIPE, stderr=subprocess.PIPE, **options):
    """Runs the program, and checks its exit code. The options are those of subprocess.run."""
    command = [os.environ["PROGRAM"], *arguments]
    done = subprocess.run(command, stdout=stdout, stderr=stderr, timeout=120, **options)
    assert done.returncode == code, (arguments[:12], done.returncode, done.stderr)
    return done


def state_of(folder):
    found = {entry.name: entry.stat(follow_symlinks=False) for entry in os.scandir(folder)}
    files = {name: (stat.st_ino, stat.st_mtime_ns) for name, stat in found.items()}
    return os.stat(folder).st_mtime_ns, files


def check_refused(inputs, folder, message):
    """Converting the inputs into the folder has to fail with this message, and change nothing."""
    before = state_of(folder)
    done = run("convert", *inputs, "--to", "nwchem", "-o", folder, code=2)
    assert (done.stdout, done.stderr.decode()) == (b"", f"basis: {message}\n"), done
    assert state_of(folder) == before


def read(path):
    with open(path, "rb") as file:
        return file.read()


def write(path, contents):
    with open(path, "wb") as file:
        file.write(contents)


def random_number():
    return f"{rng.randrange(1, 10 ** rng.randint(1, 25))}E{rng.randint(-30, 5)}"
