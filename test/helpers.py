"""What the scripts in test/ and slow/ share. Each runs the built tool, which is $PROGRAM."""
import os
import subprocess
import sys

GNU_TIME = "/usr/bin/time"
LIMIT_KIB = 8 * 1024


def ferry(*arguments, code=0):
    """Runs the tool, checks its exit code, and returns all that it printed."""
    done = subprocess.run([os.environ["PROGRAM"], *arguments], capture_output=True, text=True)
    assert done.returncode == code, (arguments, done.returncode, done.stdout, done.stderr)
    return done.stdout + done.stderr


def run_in_little_memory(*arguments):
    """Runs a night from old to new, checks its peak memory, and returns its output. GNU time takes
    the measure, since this process's own memory would count toward that of a child."""
    command = [os.environ["PROGRAM"], "run", "old", "new", "--memory", "1M", *arguments]
    output = subprocess.check_output([GNU_TIME, "-f", "%M", "-o", "peak", *command], text=True)
    with open("peak") as peak:
        assert (used := int(peak.read())) < LIMIT_KIB, f"{arguments} took {used} KiB"
    return output


def shell(commands):
    subprocess.run(commands, shell=True, check=True)


def read(path):
    with open(path, "rb") as file:
        return file.read()


def bytes_read():
    """Counts what this process and its finished children have read."""
    with open("/proc/self/io") as counts:
        return int(counts.readline().split()[1])


def skip_script(reason):
    with open(os.environ["SKIP_FILE"], "w") as file:
        file.write(reason)
    sys.exit(0)
