# Reviews

## 2027-01-08, of b1bd320
Two bugs, both in taking input. I found no way to lose or change a table once it's saved.

### Bugs
**1. A table is saved half-written, with exit 0, if its writer starts while `save` is reading it.**
Here old.csv and new.csv each have 500,000 rows (50 MB), and differ in every row. In bash:

    yesterday a init; yesterday a official 2026-10-15; cp old.csv t.csv
    yesterday a save 2026-10-15 t.csv & sleep 0.005
    { head -n 1000 new.csv; wait $!; echo "exit $?" >&2; tail -n +1001 new.csv; } 1<> t.csv

- Right: exit 1, since NOTES.md says that a table that another program has open for writing is
  refused where Linux can tell. This is the user's own file, on a local disk. Saving the table as it
  was before the writer came would also do.
- Seen: exit 0, in 20 runs of 20. The night has 1,000 new rows and 499,000 old ones, a table that
  nobody sent, and `verify` passes. `save` then refuses the finished table, and `correct` prints
  `revision 2, not in use`, so plain `get` goes on giving the mixture for the official date.
- With `>>`, the part that had been appended is saved, also in 20 of 20. A writer that truncates
  first is usually refused, as an empty table. But one that then wrote its first 100,000 bytes had
  just those saved in 6 runs of 56.
- The writer has to start during the read, which takes about 20 ms for this table when it's cached.

**2. Minor: a reason that isn't UTF-8 is changed without a word.**

    yesterday a correct 2026-01-14 t.csv --reason $'Ren\xe9e added'    # Latin-1

- Right: `revisions` prints the same bytes, since NOTES.md says that a reason is kept as it was
  given. Refusing it would also do.
- Seen: exit 0, and `revisions` prints F4 8F BB A9 (U+10FEE9) in place of E9. No command can change
  a reason afterward.

### For the owner to decide
I saw each of these. README.md or NOTES.md names the first seven, at least in part.
- **Should `--drop-unused` remove a night's last sound table?** With limit 0, I damaged the revision
  in use. `thin` dropped the sound one with exit 0 and no warning, and the night was lost. `use`
  also exits with 0 for a whole revision whose file is missing.
- **Is it enough to mark dates again by hand after restoring catalog.json?** With one from before a
  mark, `verify` passed, and `thin` dropped that official night.
- **Should a lost night stop a change that could leave it alone?** With the newest night and
  current.csv both damaged, the next save leaves that night whole. From then on `thin --days 400`,
  with nothing to drop, and `limit 100`, up from 30, exit with 3. `--dry-run` gives no hint of it.
- **Should a bad export be harder to save?** `/dev/stdin < t.csv` is taken while its writer has it
  open. So is a file of just a byte-order mark, or of 4,096 zero bytes.
- **May one suspended reader stop the nightly save?** A stopped `verify` held it for all the 12 s
  that I waited.
- **May a correction change the table in use while an official date is awaited?** It does, even on
  the night that's later kept for that date.
- **May a number come to mean another table?** It does after `--late` on a date that was thinned
  away, and after a catalog is written by hand without `dropped`, which `verify` passes.
- **Do the real exports have a title line or a row of totals?** With 100,000 rows and a date stamp
  in each, a difference takes 62 bytes. With `Enrollment report` above the header, or
  `Total,100000,` at the end, it takes 3.6 MB each night, for a table of 3.1 MB. Under a title, an
  added column stores every row too. The tables still come back exactly.
- **Should `get --out >(gzip > t.gz)` work?** It exits with 4, "access is denied". A named pipe and
  `get | gzip` work.

### What else I tried
All of it was on the built program, and found nothing. I didn't try a real power cut or full disk,
a network disk, or a second user.
- 99 random histories of 60 commands, against a model written from the documents: output, exit
  codes, chain lengths, leftover files and every revision's bytes. 914 commands were killed at a
  write, sync, rename or removal, and run again.
- 1,200 corrections, thinnings and reads, 24 at a time. No number was given twice.
- 28 pairs of 200,000-row tables, with added, dropped and renamed columns, shuffled rows, other
  separators, CR endings, UTF-16 and short exports. No save took over 3 s.
- 7,300 nights, where no command took over 5 s, and the extremes of dates, limits and numbers.
- Files that were cut short or missing, mending out of order, old catalogs, links, named pipes, an
  archive inside another, and `get` piped into `save` and `correct`.
- Two slips in a scratch copy: `thin` raising the limit, and `save` taking a late night without
  `--late`. `stet prove` passed with both, so README.md now says less about what's proved there.

## 2027-01-08, second review, of 1fef9da
This looked where the first didn't: at damage after an interruption, failing system calls, and the
real earlier versions. It found three bugs. The code hasn't changed, so the two above still stand.

### Bugs
**1. After an interrupted save, the next change destroys a lost night's last sound copies.**
It takes two faults: a save that stops just after replacing the catalog, and damage to the new
night's file before the next change. With a different table in each of 13.csv to 17.csv:

    yesterday a init; yesterday a official 2026-10-15
    for d in 13 14 15; do yesterday a save 2026-10-$d $d.csv; done
    strace -f -e inject=unlinkat:signal=KILL yesterday a save 2026-10-16 16.csv
    truncate -s 100 a/nights/2026-10-16.csv
    yesterday a save 2026-10-17 17.csv

- Right: only the 16th is lost. Before the last line, nights/2026-10-15.csv and current.csv both
  hold the official night, byte for byte, and giving the first to `save 2026-10-15` brings back the
  13th, 14th and 15th. A change should mend the night from such a copy, or at least keep one.
- Seen: the last save removes one copy and overwrites the other. It exits with 3, and says that the
  16th can't be retrieved, but not that it removed anything. All four nights are then lost, unless
  there's a backup or an original. `verify`, run beforehand, doesn't mention the sound copies.
- A change that's refused does it too. In place of the last line, `thin --days 30` exits with 3, but
  has removed nights/2026-10-15.csv.
- It needs no kill if the disk fills as current.csv is written (exit 4). After the same damage, that
  file is the only sound copy of the 15th, and the next save overwrites it.

**2. Minor: with a byte-order mark, and a comma in the first heading, an added column stores every
row.**

    { printf '\xef\xbb\xbf"Name, full",id\n'; seq 100000 | sed 's/.*/"Doe, &",&/'; } > old.csv
    sed '1s/$/,aid/; 2,$s/$/,y/' old.csv > new.csv
    yesterday a init; yesterday a save 2026-10-15 old.csv; yesterday a save 2026-10-16 new.csv

- Right: a difference of about 30 bytes, as it is without the mark. SPEC.md asks it to cope with
  added columns, and this is ordinary CSV, with commas between its columns.
- Seen: 2.3 MB, for a table of 1.9 MB. With a date stamp in each row, it's as large even if no
  column is added, so that would be every night. The table still comes back exactly.

**3. Minor: if its output goes to a full disk, a command exits with 101.**

    yesterday a thin --days 1 > /dev/full

- Right: 4, which README.md gives for a file that can't be written, and which `get` does exit with.
- Seen: 101, also from `list`, `verify`, `revisions` and `correct`. The thinning had been made.

### For the owner to decide
I saw each of these.
- **Should `get` and `list` refuse a catalog that `verify` calls too old?** With limit 0, I restored
  one from before `correct` and `use 2` on an official night. Plain `get` gave revision 1, with no
  warning. NOTES.md only has changes refused, and `verify` fail.
- **Should a save notice that the folder was swapped while it waited?** I held the flock, renamed
  the archive and put a copy in its place, as a restore might. The save exited with 0, and its night
  went into the old folder.
- **Should an interrupted `thin` still say what it dropped?** If a write fails after the catalog is
  replaced, it exits with 4 and prints no `dropped` line. Running it again prints none either.
- **Should a night stay whole if its difference would be larger?** When a three-line error page was
  saved after a 53 MB table of 200 narrow columns, that table's difference took 103 MB, and saving
  or retrieving took 1.6 GB of memory.
- **Do the real exports have any of these?** Each made a difference larger than its table: a column
  of row numbers, a time stamp that changes partway down, or, along with a date stamp or an added
  column, a comma at the end of each row but not of the header.

### What else I tried
All of it was on the built program, and found nothing more. I didn't try a real power cut, a network
disk or a second user, and my full disks were injected errors.
- 5,194 runs with an error injected at each file-related system call of 11 command lines. The
  history was always as before or as after, and running the command again finished it and left no
  stray file.
- 600 random histories, with 23,655 commands, 4,319 kills and 3,344 damaged or removed files. No
  revision that could be retrieved was ever lost by a command, `verify` counted the lost ones
  rightly, and the originals mended everything. These runs also show bug 1, after other kinds of
  change.
- 300 archives written by five earlier commits' builds, with a kill injected in their last command.
  All carried on, except 20 with a killed save from before .pending notes, which README.md covers.
  Its cure worked on the one that I tried. No earlier build read or changed an archive too new for
  it.
- A 2.2 GB table (28 s and 17 GB to save), 300 late nights in three orders, 1,200 nights with a
  thinning after each, and 520 official dates among 3,650 nights.
- Signals during a read or a wait, non-blocking pipes, closed streams, limits on file size and open
  files, names that aren't UTF-8, odd reasons, other files and links in the archive, ways for
  `--out` to reach into it, and a catalog written by hand with no checksums.
