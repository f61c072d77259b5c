#!/usr/bin/env python3
# Tests the queue of the built program, $PROGRAM, on the real kernel's locks.
import fcntl
import os
import signal
import subprocess
from pathlib import Path
from subprocess import PIPE

COMMAND = [os.environ["PROGRAM"], "archive"]
WAITING = b"yesterday: waiting for another command on this archive\n"


def run(*arguments):
    return subprocess.run([*COMMAND, *arguments], check=True, stdout=PIPE, timeout=60).stdout


def start_and_see_it_wait(*arguments):
    process = subprocess.Popen([*COMMAND, *arguments], stdout=PIPE, stderr=PIPE)
    started.append(process)
    assert process.stderr.readline() == WAITING
    return process


Path("in.csv").write_text("id\n1\n")
run("init")
run("save", "2020-03-01", "in.csv")

# This is how an earlier version reads. It doesn't keep out another reader.
fcntl.flock(os.open("archive", os.O_RDONLY), fcntl.LOCK_SH)
assert run("get", "2020-03-01") == b"id\n1\n"

started = []
try:
    save = start_and_see_it_wait("save", "2020-03-02", "in.csv")
    save.send_signal(signal.SIGSTOP)
    get = start_and_see_it_wait("get", "2020-03-01")

    save.kill()
    assert get.communicate(timeout=60) == (b"id\n1\n", b"") and get.returncode == 0
    assert run("list") == b"2020-03-01  whole\n"
finally:
    for process in started:
        process.kill()
