#!/usr/bin/env python3
# Saves a night with the built program, $PROGRAM, while two analysts keep retrieving the oldest.
import os
import subprocess
import time
from concurrent.futures import ThreadPoolExecutor
from pathlib import Path

STUDENTS = 200_000
NIGHTS = 30
MAX_RETRIEVALS = 10  # for each analyst, so that a save that's held up still ends
COMMAND = [os.environ["PROGRAM"], "archive"]

rows = [f'{id},"Student, {id}",12\n' for id in range(STUDENTS)]
is_saved = False


def run(*arguments):
    return subprocess.run([*COMMAND, *arguments], check=True, stdout=subprocess.PIPE).stdout


def deliver(day):
    for id in range(day, STUDENTS, 200):
        rows[id] = f'{id},"Student, {id}",{day}\n'
    Path(f"{day}.csv").write_text("id,name,credits\n" + "".join(rows))
    return ["save", f"2020-03-{day:02}", f"{day}.csv"]


def analyze():
    """Returns whether the save got its turn while this analyst was still at work."""
    for _ in range(MAX_RETRIEVALS):
        assert run("get", "2020-03-01") == Path("1.csv").read_bytes()
        if is_saved:
            return True
    return False


run("init")
for day in range(1, NIGHTS + 1):
    run(*deliver(day))
nightly_save = deliver(NIGHTS + 1)

began = time.monotonic()
run("get", "2020-03-01")
retrieval = time.monotonic() - began

with ThreadPoolExecutor(2) as pool:
    analysts = []
    for _ in range(2):
        analysts.append(pool.submit(analyze))
        time.sleep(retrieval / 2)  # so that one is always reading

    began = time.monotonic()
    run(*nightly_save)
    is_saved = True
    print(f"a retrieval took {retrieval:.2f} s, and the save {time.monotonic() - began:.2f} s")
    assert all(analyst.result() for analyst in analysts), "the save waited for the analysts to stop"
