# yesterday

Keeps a history of a nightly CSV table. The newest night is an ordinary file. Older ones are the
row changes that lead back from the next night, with an extra whole copy wherever a chain of them
would pass your limit. Any retained night comes back byte for byte, even if columns were added,
moved or dropped since.

## Using it
`stet build` writes the program to tmp/main. Install that as `yesterday`.

    yesterday enrollment init --limit 30          # at most 30 difference files for a retrieval
    yesterday enrollment official 2026-10-15      # before or after that night arrives
    yesterday enrollment save 2026-10-15 thursday.csv
    yesterday enrollment save 2026-10-16 friday.csv
    yesterday enrollment thin --days 30 --weeks 12 --months 24
    yesterday enrollment list
    yesterday enrollment get 2026-10-15 --out census.csv
    yesterday enrollment limit 10
    yesterday enrollment verify

- `thin` keeps every night of the last `--days`, and the last night of each of the last `--weeks`
  and `--months`, all counted from the newest night. Official dates always stay. `--dry-run` shows
  what would go. It reads the tables that the thinning would, and if damage would stop that, it also
  exits with 3 and lists nothing.
- `thin` is refused if it would have to rewrite a lost night, since the nights around it may be
  needed to bring that back. So a lost official night can stop all thinning. Saving goes on.
- After an interruption, every night can be retrieved at once. Run the command again to finish it.
- Commands take turns in the order that they came, and readers run side by side. So a change waits
  for the readers that had already begun, and later readers wait for it.
- Nothing gives up after a time, so **a suspended command can hold up the others** until it's
  resumed or killed. After 10 s, a command says on standard error that it's waiting.
- The lock is an flock on the folder. Other programs that take it, such as earlier versions, are
  kept apart from changes too, but don't wait their turn.
- Analysts only need permission to read. Files follow the umask, so restrict the folder to those who
  may see student records.
- If `verify` finds damage, restore the file that it names, or `save` that revision's original
  again. **Don't tidy the folder by hand.** After an interruption, current.csv or a leftover file in
  nights/ may be a lost night's last sound copy, and the next save brings the night back from it.
- catalog.json has a checksum. If damage or an edit changes what it says, every command exits with 3
  and changes nothing.
- If catalog.json is restored from before a finished correction, late night or `use`, it may have
  the wrong table in use. Plain `get` then exits with 3, `list` and `revisions` warn, and
  `get --revision` still works.
- An earlier version's archive works as it is, and gets its checksum from its next change. Earlier
  versions can't read it after that. The checksum vouches for whatever the catalog said then, so run
  `verify` and look over `list` first. Its nights are each revision 1.

It exits with 1 if it refuses, 2 for a wrong command line, 3 if the archive is damaged, and 4 if a
file can't be read or written.

## Tables that are still being written
`save` and `correct` exit with 1, and change nothing, if another program has the table open for
writing, or changes it while they read it. Run them again once the export has finished.

**A half-written table can't be told from a finished one** in these cases:
- Its writer has closed it, as when an export died, or opens the file anew for each batch of rows,
  and none comes during the read.
- It comes through a pipe, which looks finished even if its writer died.
- Its writer began earlier and pauses for the whole read, and Linux can't say that the file is open.
  It can't for standard input, a network disk, or another user's file unless root is saving. A
  network disk may also be late to show another machine's writes.

To be safe in all of them, have the export write under another name, and rename the file once it has
succeeded.

## Corrections and late nights
    yesterday enrollment correct 2026-10-15 reissued.csv --reason "Registrar added a student"
    yesterday enrollment revisions 2026-10-15
    yesterday enrollment get 2026-10-15 --revision 2
    yesterday enrollment use 2026-10-15 2
    yesterday enrollment save 2026-10-14 wednesday.csv --late

- A night's revisions are numbered from 1, the table first saved. One is *in use*, and that's the
  one that plain `get` and current.csv give.
- A correction goes into use, unless the night is official or kept for an official date. Then it
  prints `revision 2, not in use`, and only `use` changes what plain `get` gives.
- A table that's one of the night's retained revisions adds nothing, and doesn't go back into use.
- `--late` accepts a date before the newest night that has no table. A night that has been kept for
  an official date stays so for good, even once that date's own table or a nearer night arrives.
- Thinning keeps or drops a night with all its revisions, unless it's given `--drop-unused`.
- **A date that was thinned away counts as never saved.** So `--late` takes any table for it, as
  revision 1, and nothing can tell whether that's the table that it had before.
- Each revision is one more link in a chain of differences. If that chain is already at the limit,
  a correction or a late night is kept whole, which splits the chain and makes room for more.
- Earlier versions can't read an archive once it has a correction or a late night.

## Clearing out unused revisions
    yesterday enrollment thin --days 30 --weeks 12 --months 24 --drop-unused

- A night that's outside the last `--days`, and that `--weeks` or `--months` keeps, is cut down to
  its revision in use. Each other one gets a line, such as `dropped 2026-08-31 revision 1`.
- **A night that's official or kept for an official date keeps every revision,** since a count may
  have been made from one that's no longer in use.
- If a night that would be cut down has lost its revision in use, `thin` names it, exits with 3 and
  drops nothing. Mend that revision first, or thin without the option.
- `get --revision`, `use` and `save` refuse a dropped revision. `correct` takes its table again,
  under a new number. `list` still counts it, as in `revision 2 of 3`.
- Earlier versions can't read an archive while it has a night that was cut down.

## If catalog.json is damaged
Copy the whole folder first. If you can see the slip, undo it: the right bytes cure it.

**With a backup**
1. Restore catalog.json, and run `verify`.
2. If that says it's older than the files in nights/, or finds nights missing, the backup is from
   before a save, a correction, a `use`, a thinning or a new limit. Restore the whole backup into an
   empty folder, or, if you no longer have the later tables, go on as if there were no backup.
3. **Mark again every date that was marked official since the backup.** Nothing notices that these
   marks are gone. Do it before you thin, and before you save any later night. A late night that
   wasn't marked ahead of time can only be marked once it's saved again.
4. Repeat each `save`, `correct`, `use` and `thin --drop-unused` since the backup, in the order that
   they were made, and set the limit if it had changed. Then check in `list` that the right
   revisions are in use, under the same numbers, since a mark that's made earlier than before can
   keep a correction out of use, or a revision from being dropped.

**With no backup**
1. Cut the file down to the object after `"catalog":`, or write that anew. It's then an earlier
   version's catalog, which is believed, so until step 5 only run commands that read.

       {"limit": 30, "official": ["2026-10-15"], "nights": [
         {"date": "2026-10-14", "sha256": "…", "is_whole": false},
         {"date": "2026-10-15", "sha256": "…", "is_whole": false, "number": 2, "reason": "…"},
         {"date": "2026-10-15", "sha256": "…", "is_whole": false},
         {"date": "2026-10-16", "sha256": "…", "is_whole": true}],
        "kept": [{"night": "2026-10-14", "count": "2026-10-15"}], "amendments": 2,
        "dropped": [{"date": "2026-10-14", "number": 2}]}

2. Check the limit, every official date, the reasons, `kept` and `dropped` against your own records.
   No file can confirm them. `kept` has each night that was kept for an official date before a late
   night came between them. `dropped` has each revision that was dropped from a night that's still
   retained, and **a correction may reuse a number that's left out of it.** `amendments` is the
   highest number on an .amendments file in nights/. Leave out any of the three if there's none.
3. `nights` needs one entry for each revision in nights/, oldest night first, with a `number` unless
   it's revision 1. `is_whole` is true if it has a .csv. A difference goes just before the entry
   that it's "from", and **a night's last entry is the one in use.** The next change would remove
   the files of a revision that's left out.
4. Run `verify`. Where a `sha256` is wrong, `get --revision` says which one its table has, so put
   that in, working from the last entry back. This would also pass a damaged table, so if more
   than a digit or two differed, look over it.
5. Once `verify` passes and `list` is right, run `limit` with your limit. That protects it again.

A save that was interrupted before there were .pending notes also makes the catalog seem older than
the files. Move that night's file out of nights/, and save it again.

## The folder
    catalog.json                             the limit, official dates, the revisions, a checksum
    current.csv                              a copy of the newest night, for other programs to read
    nights/2026-10-16.csv                    a whole night
    nights/2026-10-15.from-2026-10-16.diff   a difference
    nights/2026-10-14.revision-2.csv         a correction, which can also be a difference
    nights/2.amendments                      a tally of corrections, late nights and uses
    nights/2026-10-17.pending                a note that this night's save hasn't finished

A change writes new files beside the old ones, replaces the catalog in one rename, and then removes
what it no longer needs. current.csv comes last, so after an interruption it can be behind until
the next change. `verify` says if it is.

Tables are held in memory. With 500,000 rows (54 MB), of which 1% change each night, a difference
takes 0.6 MB, and a save about 1 s and 400 MB of memory. Going back 30 differences takes 4 s, or
9 s if a date stamp changes in every row. Correcting the oldest night of such a chain takes about
three times as long as retrieving it, and correcting the newest as long as a save. A dry run takes
more than half as long as its thinning.

### Exports that make large differences
Rows are compared whole, so a row that differs in any cell is stored. Added, dropped and moved
columns, a stamp that's the same in every row, and a UTF-8 byte-order mark are allowed for. These
aren't, and can make a difference larger than its table. It still comes back exactly.

| The export has | It stores nearly every row |
|-|-|
| Row numbers | when a row is added or removed near the top |
| A time stamp that changes partway down | every night |
| A totals row with as many cells as the header | every night, if the rows have a date stamp |
| A title line above the header | with a date stamp, or when a column is added |
| A comma at the end of each row, but not of the header | with a date stamp, or when a column is added |
| A separator other than a comma | with a date stamp, or when a column is added |
| Lines that end with just CR | whenever anything changes |

Earlier versions can't read a difference that this one made from or to a table with a byte-order
mark, and call it damaged.

## Known limits
- If standard output is on a full disk, `get` exits with 4, but any other command that prints exits
  with 101, even once its change is made.
- A `thin` that fails after its change is made prints no `dropped` lines, and running it again
  prints none either. `list` shows what's left.
- A lost night that's stored whole can stop `limit`, and a `thin` that has nothing to drop, since
  both turn the whole copies that they don't need into differences.
- `use` can accept a lost revision, and plain `get` then exits with 3 for that night.
- If the folder is swapped for another while a save is waiting, as in a restore, the night goes into
  the old folder.
- `get --out` to a shell's `>(...)` exits with 4. Use a plain pipe instead.
- If there's a folder in place of the newest night's file, `save` and `verify` exit with 4, not 3.

## What's proved
Here a *counted* night is one that's official or kept for an official date.

**The history**
- Applying the difference between any two tables gives the older one, byte for byte.
- A retrieval of any revision reads no more difference files than the limit in the catalog.
- No change drops an official date, or any revision of the newest night or of a counted one. A night
  that's kept for a date stays so.
- While a night is retained, none of its revisions gets another checksum or reason, and a dropped
  revision's number is never given again.
- Only `thin` drops revisions.
- Only `use` changes which revision is in use on a counted night. On any night that isn't counted,
  a new revision goes into use.
- A thinning keeps the newest night, the counted ones and those that its days, weeks and months ask
  for, and no others. It never changes which revision is in use on a night that stays.
- A night that stays keeps all its revisions, except with `--drop-unused`. Then one that's outside
  the days, and isn't counted, keeps just the one in use.
- `save` and `correct` only succeed once the catalog has, for that date, the checksum of the bytes
  that they read. Telling whether those were a finished table is only tested.
- `official`, `use` and `limit` only succeed once the catalog has what they were asked for.

These rules are about what the catalog lists. A table that it lists may since have been damaged.
That `--drop-unused` never drops a sound revision and keeps a lost one is only tested.

**The files**
- Apart from `get`'s output, only `init` and one function, `Editor.commit`, change any file. Each
  takes the exclusive lock before it reads the catalog. `init` never replaces a catalog that has a
  night or an official date.
- The catalog is only replaced once each new file that it names has been written and synced. A file
  that it keeps from the old catalog stands for the same table as before.
- What's written for a revision is its own table, or a difference that gives its table from the next
  revision's.
- No file that the catalog names when a change begins is overwritten, except a whole copy by the
  table that it should hold.
- No file that the catalog names is removed, and nothing is removed until what a killed run left has
  been synced.
- Each change first looks for a *spare*, a lost revision's table in current.csv or a leftover file.
  While it knows of one, it removes nothing and doesn't replace current.csv. Finding spares, and
  mending from them, is only tested.
- A change that succeeds has written the newest night's revision in use to current.csv. The
  exceptions are giving a retained table again while the archive is damaged, and knowing of a spare.
- Catalogs that differ in anything, such as a reason or the revision in use, have different
  checksums.

These proofs are about the calls that the program makes. They take it that a file is replaced all at
once, that a sync lasts, that nobody else edits the folder, and that no two texts have the same
SHA-256. They don't say that a command succeeds.

**Checked on every run:**
- Each new difference file is decoded and applied before it's written.
- Each rebuilt table is compared with its checksum before it's used. It's proved that a retrieval
  can't skip that, or use another revision's checksum.
- A catalog is refused if its nights are out of order, two revisions of a night share a number, a
  chain is too long, or it doesn't match its checksum. It's proved that the checksum is only skipped
  for a file that reads as an earlier version's.

**Only tested:**
- Surviving a kill, a power cut or a failing disk at each file operation, also in a correction, a
  late night, `use`, `--drop-unused`, and a save that's mending a night or first giving the catalog
  a checksum. Kills and power cuts are also tried in a change that follows a killed one.
- That a command does just what its command line asks: that `thin` follows its options and saves its
  result, that only `init` and `limit` set the limit, and that a late night needs `--late`.
- That revisions are numbered 1, 2, 3 and so on, and that a retained table that's repeated adds
  none.
- Commands that run at the same time, the order of their turns, and that readers needn't write.
- That no one changed byte lets a protected catalog pass for an earlier version's, that every
  command reports a damaged one, and the ways to recover it.
- That catalog.json reads back as it was written, and that an earlier version's archive rebuilds.
- That no change destroys a retained revision's last sound table, and that one that's made brings it
  back, after a kill at each step of any change and damage to each file.
- That a dry run ends as the thinning does, with any set of files damaged.
- Finding damage, which revisions `verify` calls lost, and noticing a catalog from an old backup,
  also in `get`, `list` and `revisions`.
- That valid commands succeed, what they print, and that `get` writes out the table it checked.
- Refusing a half-written table, with a writer that comes at each step of reading it.
- The other refusals, such as of a night after tomorrow, of an output inside the archive, or of
  `init` in a folder that has other files.
- That differences, corrections and late nights are small, and that leftover files are removed,
  including a dropped revision's.
