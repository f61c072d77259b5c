#!/usr/bin/env python3
# Starts writing to a 50 MB table just after the built program, $PROGRAM, has begun to take it.
import os
import shutil
import subprocess
import time
from pathlib import Path
from subprocess import PIPE

STUDENTS = 500_000
COMMAND = [os.environ["PROGRAM"], "archive"]
REFUSAL = b"yesterday: another program is still writing the table\n"


def run(*arguments):
    return subprocess.run([*COMMAND, *arguments], check=True, stdout=PIPE).stdout


def make_table(term):
    return ("id,term\n" + "".join(f"{id:09},{term * 22}\n" for id in range(STUDENTS))).encode()


def archive_files():
    return {path: path.read_bytes() for path in Path("archive").rglob("*") if path.is_file()}


def wait_until_reading(process):
    """Waits until it holds 10 MB of the table, or has ended."""
    while process.poll() is None:
        pages = int(Path(f"/proc/{process.pid}/statm").read_text().split()[1])
        if pages * os.sysconf("SC_PAGESIZE") > 10_000_000:
            return


old, new = make_table("fall"), make_table("next")
Path("first.csv").write_text("id,term\n")

for arguments in [
    ["save", "2020-03-02", "in.csv"],
    ["save", "2020-03-02", "/dev/stdin"],
    ["correct", "2020-03-01", "in.csv", "--reason", "why"],
]:
    for mode in ["r+b", "ab", "wb"]:
        for delay in [0, 0.005, 0.02]:
            shutil.rmtree("archive", ignore_errors=True)
            run("init", "--limit", "0")
            run("save", "2020-03-01", "first.csv")
            Path("in.csv").write_bytes(old)
            before = archive_files()

            with open("in.csv", "rb") as table:
                process = subprocess.Popen(
                    [*COMMAND, *arguments], stdin=table, stdout=PIPE, stderr=PIPE
                )

            # Linux can't be asked about standard input, so a writer that came first would pass.
            if "/dev/stdin" in arguments:
                wait_until_reading(process)

            time.sleep(delay)
            with open("in.csv", mode, buffering=0) as export:
                export.write(new[:100_000])
                complaint = process.communicate()[1]

            case = f"{arguments} with a writer in mode {mode} after {delay} s"
            if process.returncode == 0:
                assert run("get", arguments[1]) == old, f"{case} kept a half-written table"
            else:
                assert (process.returncode, complaint) == (1, REFUSAL), f"{case}: {complaint}"
                assert archive_files() == before, f"{case} changed the archive"
