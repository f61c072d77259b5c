# Notes

## Open questions
- **May a night be corrected, or arrive late?** For now, neither. Someone may already have counted
  from the first table, so a different one for the same date is refused. So is a new night that's
  older than the newest.
- **What if no table arrives on an official date?** For now, the last night before it is kept for
  good, since that was the table in force. It's retrieved by its own date.
- **Which days are unneeded?** The spec doesn't say, so whoever thins says how many days, weeks and
  months to keep. Saving never thins.

## Rules that must always hold
1. Every retained night comes back byte for byte as it was received.
2. A kill, a power cut or a full disk leaves the history as it was before the command, or as it
   would be after it.
3. An official count date is never thinned away, and nor is the newest night.
4. No retrieval reads more difference files than the configured limit.
5. Nobody is handed a wrong table. If the archive is damaged, they're told so.
6. Commands that run at the same time act as if one ran after the other.
