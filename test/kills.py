#!/usr/bin/env python3
# Kills the built program, $PROGRAM, while it saves, thins and amends tables of a large
# university's size.
import os
import random
import subprocess
import time
from concurrent.futures import ThreadPoolExecutor
from pathlib import Path

STUDENTS = 60_000
NIGHTS = 12
LIMIT = 3
COMMAND = [os.environ["PROGRAM"], "archive"]

rng = random.Random(1)
tables = {}


def run(*arguments):
    return subprocess.run([*COMMAND, *arguments], check=True, stdout=subprocess.PIPE).stdout


def retained():
    return [line.split()[0] for line in run("list").decode().splitlines()]


def tries(arguments, delay):
    """Kills a command later each time until it finishes. After each try, yields whether it has."""
    while True:
        process = subprocess.Popen([*COMMAND, *arguments], stdout=subprocess.DEVNULL)
        time.sleep(delay * rng.uniform(1, 2))
        process.kill()
        exit_code = process.wait()
        assert exit_code in (0, -9), f"{arguments} exited with {exit_code}"
        yield exit_code == 0
        if exit_code == 0:
            return
        delay *= 2


def finish_despite_kills(arguments, after):
    """Checks the history after each try. `after` has the nights that the command should leave."""
    before = retained()
    for has_finished in tries(arguments, delay=0.004):
        dates = retained()
        with ThreadPoolExecutor(4) as analysts:
            for date, rebuilt in zip(dates, analysts.map(lambda date: run("get", date), dates)):
                assert rebuilt == tables[date], f"{date} changed during {arguments}"
        assert dates == after or (not has_finished and dates == before)


def make_table(date, credits, has_aid_column):
    heading, aid = (",aid", ",none") if has_aid_column else ("", "")
    rows = (f'{id},"Student, {id}"{aid},{count},{date}\n' for id, count in enumerate(credits))
    return (f"id,name{heading},credits,as_of\n" + "".join(rows)).encode()


run("init", "--limit", str(LIMIT))
credits = [12] * STUDENTS
for day in range(1, NIGHTS + 1):
    for id in rng.sample(range(STUDENTS), STUDENTS // 200):
        credits[id] = rng.randrange(20)
    date = f"2020-03-{day:02}"
    tables[date] = make_table(date, credits, has_aid_column=day > 5)
    Path("in.csv").write_bytes(tables[date])
    finish_despite_kills(["save", date, "in.csv"], after=list(tables))

official = ["2020-03-02", "2020-03-04", "2020-03-07"]
run("official", *official)
kept = official + list(tables)[-2:]
finish_despite_kills(["thin", "--days", "2"], after=kept)

assert Path("archive/current.csv").read_bytes() == tables[kept[-1]]
assert sorted(os.listdir("archive")) == ["catalog.json", "current.csv", "nights"]
assert sorted(name[:10] for name in os.listdir("archive/nights")) == kept
for file in Path("archive/nights").glob("*.diff"):
    assert file.stat().st_size < len(tables[kept[-1]]) / 20, f"{file} is too large"


def read_history():
    """Returns each revision's line in `revisions`, with the table that its number gives."""
    listed = [
        (date, line) for date in retained() for line in run("revisions", date).decode().splitlines()
    ]
    with ThreadPoolExecutor(4) as analysts:
        rebuilt = analysts.map(lambda it: run("get", it[0], "--revision", it[1].split()[0]), listed)
        return dict(zip(listed, rebuilt))


def room():
    return sum(file.stat().st_size for file in Path("archive/nights").iterdir())


def amend_despite_kills(*arguments):
    """Each try leaves the history as it was or as it ends. The amendment takes little room."""
    before, room_before = read_history(), room()
    *after_kills, history = [read_history() for _ in tries(arguments, delay=0.02)]
    assert all(earlier in (before, history) for earlier in after_kills)
    assert set(history.values()) == {*before.values(), Path("in.csv").read_bytes()}
    assert room() - room_before < len(tables[kept[-1]]) / 20, f"{arguments} took too much room"


run("limit", "30")
for date in ["2020-03-07", "2020-03-12"]:
    corrected = tables[date].replace(b'"Student, 7"', b'"Student, Seven"')
    Path("in.csv").write_bytes(corrected)
    amend_despite_kills("correct", date, "in.csv", "--reason", "A name was wrong")
    assert run("get", date) == (tables[date] if date in official else corrected)
    assert run("get", date, "--revision", "2") == corrected

amend_despite_kills("use", "2020-03-12", "1")
assert Path("archive/current.csv").read_bytes() == tables["2020-03-12"]

for date in ["2020-03-09", "2020-03-01"]:
    Path("in.csv").write_bytes(tables[date])
    amend_despite_kills("save", date, "in.csv", "--late")
    assert run("get", date) == tables[date]

# An export that was cut short costs room until it's dropped. February 29 is kept for its month,
# and the night before it has to be rebuilt through it.
month_end = "2020-02-29"
full = tables[month_end] = tables["2020-03-01"]
tables["2020-02-28"] = full
Path("short.csv").write_bytes(full[: len(full) // 2])
Path("in.csv").write_bytes(full)
run("save", month_end, "short.csv", "--late")
run("correct", month_end, "in.csv", "--reason", "Cut short")
run("save", "2020-02-28", "in.csv", "--late")
run("official", "2020-02-28")
room_before = room()

thin = ["thin", "--days", "12", "--months", "2", "--drop-unused"]
assert run(*thin, "--dry-run") == f"would drop {month_end} revision 1\n".encode()
finish_despite_kills(thin, after=retained())
assert run("revisions", month_end).decode().count("\n") == 1
assert room_before - room() > len(full) / 3, "the short export's room wasn't freed"
