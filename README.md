# yesterday

`yesterday` keeps the history of a CSV table that arrives in full every night, such as a
university's enrollment. It can give back any night that it has retained, byte for byte, so you can
reproduce the table that an official count was made from.

The history is in one folder, the *archive*. The newest night is stored *whole*, as an ordinary
file. An older night is stored as a *difference*, which has just the row changes that lead back to
it from the next night, even if columns were added, moved or dropped. Retrieving an old night means
applying a *chain* of differences. You set a limit on its length, and the program keeps an extra
whole copy wherever a chain would pass that limit.

## A first example
Run `stet build`, and install the program that it writes, tmp/main, as `yesterday`. Then try this in
an empty folder. It makes four small tables, marks October 15 as the date of an official count, and
saves each table as one night.

    $ printf 'id,credits\n101,12\n102,9\n' > tuesday.csv
    $ printf 'id,credits\n101,12\n102,15\n' > wednesday.csv
    $ printf 'id,credits\n101,12\n102,15\n103,6\n' > thursday.csv
    $ printf 'id,credits,aid\n101,12,Y\n102,15,N\n103,6,N\n' > friday.csv
    $ yesterday enrollment init
    $ yesterday enrollment official 2026-10-15
    $ yesterday enrollment save 2026-10-13 tuesday.csv
    $ yesterday enrollment save 2026-10-14 wednesday.csv
    $ yesterday enrollment save 2026-10-15 thursday.csv
    $ yesterday enrollment save 2026-10-16 friday.csv
    $ yesterday enrollment list
    2026-10-13  3 differences
    2026-10-14  2 differences
    2026-10-15  1 difference  official
    2026-10-16  whole

*Thinning* drops the nights that you no longer need. Here it's asked to keep only one day, but the
official night stays too, and comes back as it was saved.

    $ yesterday enrollment thin --days 1
    dropped 2026-10-13
    dropped 2026-10-14
    $ yesterday enrollment get 2026-10-15
    id,credits
    101,12
    102,15
    103,6
    $ yesterday enrollment verify
    2 nights rebuilt exactly

## The nightly work
Every command has the form `yesterday ARCHIVE COMMAND`. A nightly job usually runs `save`, and then
something like `thin --days 30 --weeks 12 --months 24`, since saving never thins.

| Command | What it does |
|-|-|
| `init [--limit N]` | Starts an archive in a new or empty folder. |
| `save DATE FILE` | Saves a night's table, and copies it to current.csv in the archive. |
| `official DATE...` | Marks the dates of official counts, before or after their tables arrive. |
| `thin --days N` | Drops the nights that you no longer need, and combines their differences. |
| `list` | Shows each retained night, and how many differences it takes to retrieve. |
| `get DATE [--out FILE]` | Prints a night's table, or writes it to a file. |
| `limit N` | Changes the most differences that a retrieval may need. |
| `verify` | Rebuilds every table, and checks it against the checksum taken when it was saved. |

The limit is 30 unless you give one, and with 0 every night is whole. A command exits with 1 if it
refuses, 2 for a wrong command line, 3 if the archive is damaged, and 4 if a file can't be read or
written.

If a command is interrupted, every retained night can still be retrieved at once. Run the command
again to finish it.

### Official dates
An official night is never thinned away, and its mark can't be taken back. If an official date
passes without a table, the last night before it is *kept for* that date, once a later night is
saved. That night is never thinned away either. `list` shows it as `kept for 2026-10-15`, and you
retrieve it by its own date.

### Thinning
`thin` keeps every night of the last `--days`, and the last night of each of the last `--weeks` and
`--months`. All three count back from the newest night, and weeks run from Monday to Sunday. With
`--dry-run`, it only shows what would go.

### Sharing an archive
- Analysts only need permission to read. Files follow the umask, so restrict the folder to those who
  may see student records.
- Commands take turns in the order that they came, and those that only read run side by side. So a
  change waits for the readers that had already begun, and later readers wait for it.
- No command gives up waiting, so **a suspended command can hold up the others** until it's resumed
  or killed. After 10 s, a command says on standard error that it's waiting.
- The lock is an flock on the folder. Other programs that take it are kept apart from changes too,
  but they don't wait their turn.

### Tables that are still being written
`save` and `correct` exit with 1, and change nothing, if another program has the table open for
writing, or changes it while they read it. Run them again once the export has finished.

**A half-written table can't be told from a finished one** in these cases:
- Its writer has closed it, as when an export died, or opens the file anew for each batch of rows,
  and none comes during the read.
- It comes through a pipe, which looks finished even if its writer died.
- Its writer began earlier and pauses for the whole read, and Linux can't say that the file is open.
  It can't for standard input, a network disk, or another user's file unless root is saving. A
  network disk may also be late to show another machine's writes.

To be safe in all of them, have the export write under another name, and rename the file once it has
succeeded.

## Corrections and late nights
If a night's table is reissued, `correct` adds it as another *revision* of that night. Revisions are
numbered from 1, which is the table first saved. One of them is *in use*, which means that it's the
one that `get` gives without `--revision`, and for the newest night, the one in current.csv.

A correction goes into use at once, unless the night is official or kept for an official date. Then
a count may already have been made from it, so only `use` changes the revision in use. This goes on
from the first example.

    $ printf 'id,credits\n101,12\n102,15\n103,6\n104,3\n' > reissued.csv
    $ yesterday enrollment correct 2026-10-15 reissued.csv --reason "Registrar added a student"
    revision 2, not in use
    $ yesterday enrollment use 2026-10-15 2
    $ yesterday enrollment revisions 2026-10-15
    1  1ae323f90033  not in use
    2  ad727786171b  in use  Registrar added a student
    $ yesterday enrollment get 2026-10-15 --revision 1 --out census.csv
    $ yesterday enrollment save 2026-10-14 wednesday.csv --late

- Giving a table that's already one of the night's retained revisions adds nothing, and doesn't put
  it back into use.
- `save --late` accepts a date before the newest night that has no table. A night that has been kept
  for an official date stays so for good, even once that date's own table or a nearer night arrives.
- **A date that was thinned away counts as never saved.** So `--late` takes any table for it, as
  revision 1, and nothing can tell whether that's the table that it had before.
- Each revision is one more link in a chain of differences, so it can lengthen the retrieval of
  older nights. If that chain is already at the limit, a correction or a late night is kept whole,
  which splits the chain and makes room for more.

### Clearing out unused revisions
Thinning usually keeps or drops a night with all its revisions. With `--drop-unused`, a night that's
outside the last `--days`, and that `--weeks` or `--months` keeps, is *cut down*: it keeps only its
revision in use. Each other one gets a line, such as `dropped 2026-08-31 revision 1`.

- **A night that's official or kept for an official date keeps every revision,** since a count may
  have been made from one that's no longer in use.
- `get --revision`, `use` and `save` refuse a dropped revision. `correct` takes its table again,
  under a new number. `list` still counts it, as in `revision 2 of 3`.

## What's in the folder
The *catalog* lists the retained revisions, and says which file holds each. An *amendment* is a
correction, a late night or a `use`.

    catalog.json                             the limit, official dates, the revisions, a checksum
    current.csv                              a copy of the newest night, for other programs to read
    nights/2026-10-16.csv                    a whole night
    nights/2026-10-15.from-2026-10-16.diff   a difference
    nights/2026-10-14.revision-2.csv         a correction, which can also be a difference
    nights/2.amendments                      a tally of the amendments
    nights/2026-10-17.pending                a note that this night's save hasn't finished

A change writes new files beside the old ones, replaces the catalog in one rename, and then removes
what it no longer needs. So an interruption can leave files that the catalog doesn't name, and the
next change clears away those *leftovers*. current.csv comes last, so it too can be behind until the
next change. `verify` says if it is.

## Time and space
Tables are held in memory. With 500,000 rows (54 MB), of which 1% change each night, a difference
takes 0.6 MB, and a save about 1 s and 400 MB of memory. Going back 30 differences takes 4 s, or
9 s if a date stamp changes in every row. Correcting the oldest night of such a chain takes about
three times as long as retrieving it, and correcting the newest as long as a save. A dry run takes
more than half as long as its thinning.

### Exports that make large differences
Rows are compared whole, so a row that differs in any cell is stored. Added, dropped and moved
columns, a stamp that's the same in every row, and a UTF-8 byte-order mark are allowed for. These
aren't, and can make a difference larger than its table. It still comes back exactly.

| The export has | It stores nearly every row |
|-|-|
| Row numbers | when a row is added or removed near the top |
| A time stamp that changes partway down | every night |
| A totals row with as many cells as the header | every night, if the rows have a date stamp |
| A title line above the header | with a date stamp, or when a column is added |
| A comma at the end of each row, but not of the header | with a date stamp, or when a column is added |
| A separator other than a comma | with a date stamp, or when a column is added |
| Lines that end with just CR | whenever anything changes |

## If a night is damaged
A revision is *lost* if its own file, or another in its chain, is damaged or missing. `get` then
exits with 3, and `verify` names each lost revision and the file at fault.

To mend it, restore the file that `verify` names, or `save` that revision's original table again.
**Don't tidy the folder by hand.** After an interruption, current.csv or a leftover in nights/ may
be a lost night's last sound copy, and the next save brings the night back from it.

Until it's mended, saving goes on, but thinning may not:
- `thin` is refused if it would have to rewrite a lost night, since the nights around it may be
  needed to bring that back. So a lost official night can stop all thinning.
- If a night that would be cut down has lost its revision in use, `thin` names it, exits with 3 and
  drops nothing. Mend that revision first, or thin without `--drop-unused`.
- A dry run reads the tables that the thinning would. If damage would stop the thinning, it also
  exits with 3, and lists nothing.

## If catalog.json is damaged
catalog.json has a checksum. If damage or an edit changes what it says, every command exits with 3
and changes nothing.

Copy the whole folder before you try to recover it. If you can see the slip, undo it, since the
right bytes are all that it needs. Otherwise follow one of these lists.

### With a backup
A catalog from before a finished amendment may have the wrong revision in use. With such a catalog,
`get` exits with 3 unless it's given `--revision`, and `list` and `revisions` warn.

1. Restore catalog.json, and run `verify`.
2. If that says it's older than the files in nights/, or finds nights missing, the backup is from
   before a save, a correction, a `use`, a thinning or a new limit. Restore the whole backup into an
   empty folder, or, if you no longer have the later tables, go on as if there were no backup.
3. **Mark again every date that was marked official since the backup.** Nothing notices that these
   marks are gone. Do it before you thin, and before you save any later night. A late night that
   wasn't marked ahead of time can only be marked once it's saved again.
4. Repeat each `save`, `correct`, `use` and `thin --drop-unused` since the backup, in the order that
   they were made, and set the limit if it had changed. Then check in `list` that the right
   revisions are in use, under the same numbers, since a mark that's made earlier than before can
   keep a correction out of use, or a revision from being dropped.

### With no backup
1. Remove all of the file but the object after `"catalog":`, or write that object anew. With no
   checksum, it's taken for an earlier version's catalog and believed, so until step 5 only run
   commands that read.

       {"limit": 30, "official": ["2026-10-15"], "nights": [
         {"date": "2026-10-14", "sha256": "…", "is_whole": false},
         {"date": "2026-10-15", "sha256": "…", "is_whole": false, "number": 2, "reason": "…"},
         {"date": "2026-10-15", "sha256": "…", "is_whole": false},
         {"date": "2026-10-16", "sha256": "…", "is_whole": true}],
        "kept": [{"night": "2026-10-14", "count": "2026-10-15"}], "amendments": 2,
        "dropped": [{"date": "2026-10-14", "number": 2}]}

2. Check the limit, every official date, the reasons, `kept` and `dropped` against your own records.
   No file can confirm them. `kept` has each night that was kept for an official date before a late
   night came between them. `dropped` has each revision that was dropped from a night that's still
   retained, and **a correction may reuse a number that's left out of it.** `amendments` is the
   highest number on an .amendments file in nights/. Leave out any of the three if there's none.
3. `nights` needs one entry for each revision in nights/, oldest night first, with a `number` unless
   it's revision 1. `is_whole` is true if it has a .csv. A difference goes just before the entry
   that it's "from", and **a night's last entry is the one in use.** The next change would remove
   the files of a revision that's left out.
4. Run `verify`. Where a `sha256` is wrong, `get --revision` says which one its table has, so put
   that in, working from the last entry back. This would also pass a damaged table, so if more
   than a digit or two differed, look over it.
5. Once `verify` passes and `list` is right, run `limit` with your limit. That gives the catalog a
   checksum again.

## Earlier versions
An archive that an earlier version wrote works as it is. If it's from before corrections, each of
its nights is revision 1. If its catalog has no checksum, the next change adds one. The checksum
vouches for whatever the catalog said then, so run `verify` and look over `list` first.

The earliest versions wrote no .pending notes, so a save of theirs that was interrupted makes the
catalog seem older than the files in nights/. Move that night's file out of nights/, and save it
again.

Earlier versions take the same lock, but don't wait their turn. Those from before each of these
features can't read an archive that uses it:
- A catalog with a checksum.
- A correction or a late night.
- A night that was cut down.
- A difference that was made from or to a table with a byte-order mark, which they call damaged.

## Known limits
- If standard output is on a full disk, `get` exits with 4, but any other command that prints exits
  with 101, even once its change is made.
- A `thin` that fails after its change is made prints no `dropped` lines, and running it again
  prints none either. `list` shows what's left.
- A lost night that's stored whole can stop `limit`, and a `thin` that has nothing to drop, since
  both turn the whole copies that they don't need into differences.
- `use` can accept a lost revision, and plain `get` then exits with 3 for that night.
- If the folder is swapped for another while a save is waiting, as in a restore, the night goes into
  the old folder.
- `get --out` to a shell's `>(...)` exits with 4. Use a plain pipe instead.
- If there's a folder in place of the newest night's file, `save` and `verify` exit with 4, not 3.

## What's proved and what's only tested
`stet prove` proves the rules in the first two lists for every input, and `stet test --scripts` runs
the tests. Here a *counted* night is one that's official or kept for an official date.

### Proved of the history
- Applying the difference between any two tables gives the older one, byte for byte.
- A retrieval of any revision reads no more difference files than the limit in the catalog.
- No change drops an official date, or any revision of the newest night or of a counted one. A night
  that's kept for a date stays so.
- While a night is retained, none of its revisions gets another checksum or reason, and a dropped
  revision's number is never given again.
- Only `thin` drops revisions.
- Only `use` changes which revision is in use on a counted night. On any night that isn't counted,
  a new revision goes into use.
- A thinning keeps the newest night, the counted ones and those that its days, weeks and months ask
  for, and no others. It never changes which revision is in use on a night that stays.
- A night that stays keeps all its revisions, except with `--drop-unused`. Then one that's outside
  the days, and isn't counted, keeps just the one in use.
- `save` and `correct` only succeed once the catalog has, for that date, the checksum of the bytes
  that they read. Telling whether those were a finished table is only tested.
- `official`, `use` and `limit` only succeed once the catalog has what they were asked for.

These rules are about what the catalog lists. A table that it lists may since have been damaged.
That `--drop-unused` never drops a sound revision and keeps a lost one is only tested.

### Proved of the files
- Apart from `get`'s output, only `init` and one function, `Editor.commit`, change any file. Each
  takes the exclusive lock before it reads the catalog. `init` never replaces a catalog that has a
  night or an official date.
- The catalog is only replaced once each new file that it names has been written and synced. A file
  that it keeps from the old catalog stands for the same table as before.
- What's written for a revision is its own table, or a difference that gives its table from the next
  revision's.
- No file that the catalog names when a change begins is overwritten, except a whole copy by the
  table that it should hold.
- No file that the catalog names is removed, and nothing is removed until what a killed run left has
  been synced.
- Each change first looks for a *spare*, a lost revision's table in current.csv or a leftover file.
  While it knows of one, it removes nothing and doesn't replace current.csv. Finding spares, and
  mending from them, is only tested.
- A change that succeeds has written the newest night's revision in use to current.csv. The
  exceptions are giving a retained table again while the archive is damaged, and knowing of a spare.
- Catalogs that differ in anything, such as a reason or the revision in use, have different
  checksums.

These proofs are about the calls that the program makes. They take it that a file is replaced all at
once, that a sync lasts, that nobody else edits the folder, and that no two texts have the same
SHA-256. They don't say that a command succeeds.

### Checked on every run
- Each new difference file is decoded and applied before it's written.
- Each rebuilt table is compared with its checksum before it's used. It's proved that a retrieval
  can't skip that, or use another revision's checksum.
- A catalog is refused if its nights are out of order, two revisions of a night share a number, a
  chain is too long, or it doesn't match its checksum. It's proved that the checksum is only skipped
  for a file that reads as an earlier version's.

### Only tested
The tests cover these, and no proof does:
- Surviving a kill, a power cut or a failing disk at each file operation, also in a correction, a
  late night, `use`, `--drop-unused`, and a save that's mending a night or first giving the catalog
  a checksum. Kills and power cuts are also tried in a change that follows a killed one.
- That a command does just what its command line asks: that `thin` follows its options and saves its
  result, that only `init` and `limit` set the limit, and that a late night needs `--late`.
- That revisions are numbered 1, 2, 3 and so on, and that a retained table that's repeated adds
  none.
- Commands that run at the same time, the order of their turns, and that readers needn't write.
- That no one changed byte lets a catalog with a checksum pass for an earlier version's, that every
  command reports a damaged one, and the ways to recover it.
- That catalog.json reads back as it was written, and that an earlier version's archive rebuilds.
- That no change destroys a retained revision's last sound table, and that one that's made brings it
  back, after a kill at each step of any change and damage to each file.
- That a dry run ends as the thinning does, with any set of files damaged.
- Finding damage, which revisions `verify` calls lost, and noticing a catalog from an old backup,
  also in `get`, `list` and `revisions`.
- That valid commands succeed, what they print, and that `get` writes out the table it checked.
- Refusing a half-written table, with a writer that comes at each step of reading it.
- The other refusals, such as of a night after tomorrow, of an output inside the archive, or of
  `init` in a folder that has other files.
- That differences, corrections and late nights are small, and that leftover files are removed,
  including a dropped revision's.
