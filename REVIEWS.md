# Reviews

## 2027-01-08, of b1bd320
Two bugs, both in taking input. I found no way to lose or change a table once it's saved.

### Bugs
**1. A table is saved half-written, with exit 0, if its writer starts while `save` is reading it.**
Here old.csv and new.csv each have 500,000 rows (50 MB), and differ in every row. In bash:

    yesterday a init; yesterday a official 2026-10-15; cp old.csv t.csv
    yesterday a save 2026-10-15 t.csv & sleep 0.005
    { head -n 1000 new.csv; wait $!; echo "exit $?" >&2; tail -n +1001 new.csv; } 1<> t.csv

- Right: exit 1, since NOTES.md says that a table that another program has open for writing is
  refused where Linux can tell. This is the user's own file, on a local disk. Saving the table as it
  was before the writer came would also do.
- Seen: exit 0, in 20 runs of 20. The night has 1,000 new rows and 499,000 old ones, a table that
  nobody sent, and `verify` passes. `save` then refuses the finished table, and `correct` prints
  `revision 2, not in use`, so plain `get` goes on giving the mixture for the official date.
- With `>>`, the part that had been appended is saved, also in 20 of 20. A writer that truncates
  first is usually refused, as an empty table. But one that then wrote its first 100,000 bytes had
  just those saved in 6 runs of 56.
- The writer has to start during the read, which takes about 20 ms for this table when it's cached.

**2. Minor: a reason that isn't UTF-8 is changed without a word.**

    yesterday a correct 2026-01-14 t.csv --reason $'Ren\xe9e added'    # Latin-1

- Right: `revisions` prints the same bytes, since NOTES.md says that a reason is kept as it was
  given. Refusing it would also do.
- Seen: exit 0, and `revisions` prints F4 8F BB A9 (U+10FEE9) in place of E9. No command can change
  a reason afterward.

### For the owner to decide
I saw each of these. README.md or NOTES.md names the first seven, at least in part.
- **Should `--drop-unused` remove a night's last sound table?** With limit 0, I damaged the revision
  in use. `thin` dropped the sound one with exit 0 and no warning, and the night was lost. `use`
  also exits with 0 for a whole revision whose file is missing.
- **Is it enough to mark dates again by hand after restoring catalog.json?** With one from before a
  mark, `verify` passed, and `thin` dropped that official night.
- **Should a lost night stop a change that could leave it alone?** With the newest night and
  current.csv both damaged, the next save leaves that night whole. From then on `thin --days 400`,
  with nothing to drop, and `limit 100`, up from 30, exit with 3. `--dry-run` gives no hint of it.
- **Should a bad export be harder to save?** `/dev/stdin < t.csv` is taken while its writer has it
  open. So is a file of just a byte-order mark, or of 4,096 zero bytes.
- **May one suspended reader stop the nightly save?** A stopped `verify` held it for all the 12 s
  that I waited.
- **May a correction change the table in use while an official date is awaited?** It does, even on
  the night that's later kept for that date.
- **May a number come to mean another table?** It does after `--late` on a date that was thinned
  away, and after a catalog is written by hand without `dropped`, which `verify` passes.
- **Do the real exports have a title line or a row of totals?** With 100,000 rows and a date stamp
  in each, a difference takes 62 bytes. With `Enrollment report` above the header, or
  `Total,100000,` at the end, it takes 3.6 MB each night, for a table of 3.1 MB. Under a title, an
  added column stores every row too. The tables still come back exactly.
- **Should `get --out >(gzip > t.gz)` work?** It exits with 4, "access is denied". A named pipe and
  `get | gzip` work.

### What else I tried
All of it was on the built program, and found nothing. I didn't try a real power cut or full disk,
a network disk, or a second user.
- 99 random histories of 60 commands, against a model written from the documents: output, exit
  codes, chain lengths, leftover files and every revision's bytes. 914 commands were killed at a
  write, sync, rename or removal, and run again.
- 1,200 corrections, thinnings and reads, 24 at a time. No number was given twice.
- 28 pairs of 200,000-row tables, with added, dropped and renamed columns, shuffled rows, other
  separators, CR endings, UTF-16 and short exports. No save took over 3 s.
- 7,300 nights, where no command took over 5 s, and the extremes of dates, limits and numbers.
- Files that were cut short or missing, mending out of order, old catalogs, links, named pipes, an
  archive inside another, and `get` piped into `save` and `correct`.
- Two slips in a scratch copy: `thin` raising the limit, and `save` taking a late night without
  `--late`. `stet prove` passed with both, so README.md now says less about what's proved there.
