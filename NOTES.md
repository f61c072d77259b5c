# Notes

## Rules that must always hold
1. Every retained revision comes back under its number, byte for byte as it was received. While a
   night is retained, a revision's number never comes to mean another table, even once it's dropped.
2. A kill, a power cut or a full disk leaves the history as it was before the command, or as it
   would be after it.
3. An official count date is never thinned away, and nor is the newest night, or one that has ever
   been kept for an official date. Each of these keeps all the revisions that it has, even with
   `--drop-unused`.
4. No retrieval reads more difference files than the configured limit.
5. Nobody is handed a wrong table. If a night is damaged, they're told so.
6. Commands that run at the same time act as if one ran after the other, and retrievals that begin
   while a change is waiting never keep it from its turn.
7. No one damaged byte in a catalog that has a checksum costs a night or an official mark, or lets
   it pass for an earlier version's. If what it says has changed, every command exits with 3 and
   changes no file.
8. Only `use` changes what plain `get` gives for a night that's official or kept for an official
   date. Thinning never changes it for any night that stays.
9. Where the program can tell, it never saves a table that was caught half-written.
10. No command removes or overwrites the archive's last sound table of a night that stays.

## Other rules

### Saving
- Any bytes are kept, in any encoding, even with ragged rows. Only a blank file is refused, which is
  one with nothing but spaces, tabs, line endings and form feeds. One of just a byte-order mark, or
  just NUL bytes, is saved.
- A table that's replaced by a rename while it's read is taken as it was when it was opened.
- A night can't be dated after tomorrow in UTC.
- Saving the table of any of a night's retained revisions again succeeds. Any other table needs
  `correct`, since someone may have counted from the first. A new night that's older than the newest
  needs `--late`, even on an official date.
- A reason can't hold any of Unicode's line breaks, or only its spaces. One in UTF-8 is kept as it
  was given, and `revisions` prints any control characters in it as they are. Bytes that aren't
  UTF-8 are replaced without a warning.
- A save joins the queue once it has read its table, and `get` leaves it before writing one out.

### Official dates, chains and thinning
- Until a night is saved or marked, `init` can be run again, and sets the limit anew.
- A date up to the newest night can only be marked if it's retained or already marked. If one of
  several dates is refused, none is marked.
- While an official date is still awaited, a correction of the newest night goes into use, unless
  that night is itself official.
- The newest night's revision in use is always whole. When a correction or a late night splits a
  chain, the whole copies on either side become differences if they now can.
- Until its night is thinned away, a dropped revision still counts in whether `verify` names a
  revision by its number.

### Damage
- A night's file counts as damaged if the disk reports an error for it, but not if access is denied.
- `verify` counts a night as lost if any of its retained revisions is.
- A lost revision is mended from current.csv, or from the whole copies and differences that an
  interrupted change left for it, if they give its table. It's whole from then on. A file whose own
  writing never finished, with a name that ends in `~`, isn't used, and nor is another night that
  happens to have the same bytes.
- Each change ends with that mending. A new night, a correction, a late night and `use` also begin
  with it. Any other change that's refused leaves those files alone. If a mended revision can't be
  read back, the command stops there, with 3.
- If a file that might mend a lost revision can't be read, every change exits with 4, until it can
  be or it's removed. For current.csv, that's so if any revision is lost.
- While the newest night is lost and can't be mended, a save of a later night is still made, and
  exits with 3. Giving a revision's table again still mends it, and leaves current.csv alone. Any
  other change is refused if the night that it leaves newest is lost.
- A change is refused if it would have to rewrite a lost revision. A correction, a late night and
  `use` may have to rewrite those next to theirs. A correction or a late night stays whole beside a
  lost table if it can, but is refused on a read error, which may pass.
- If an interruption leaves a dropped revision's files behind, and that night's revision in use is
  then lost, those files stay until it's mended or replaced, or its night is thinned away.

### The folder
- The catalog's checksum covers what it says, and not its spacing or line endings. A command that's
  refused before it opens the archive, such as the save of a blank table, doesn't look at it.
- Changes are refused, and `verify` fails, if the catalog is from before a finished correction, late
  night or `use`. The same goes if nights/ has a later night than the catalog, unless a note shows
  that its save never finished. Only the first kind stops plain `get`, and it does for every date.
  Any other old catalog isn't noticed.
- If nights/ can't be listed, plain `get` exits with 4, and `list` and `revisions` only warn.
- Files in nights/ with other names are left alone. Links inside the archive aren't followed.
