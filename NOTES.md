# Notes

## Open questions about the spec
The first four were settled toward rejection, as the spec asks. In the last two the records are
believed, so a slip in them can clear bad eggs. The owner may want another answer to any of them.

1. **When was a batch laid?** Its label only says when it was collected. A batch is taken to hold
   eggs from that day and the day before, since hens lay after a day's collection too. That assumes
   that each house is collected daily. If eggs lay longer, the manager has to say so in `laid_from`.
   It isn't guessed from the other batches, since the file may list only some of them.
2. **What if a restricted flock's whereabouts aren't recorded?** It could be in any house, so every
   batch from those days is rejected. A flock that's sold or culled while it's restricted therefore
   needs a stay that says so. So does one that was dosed on or before the day that its first stay
   begins, or else that day is rejected too. Moving out on one day and in on the next is a gap,
   since the night isn't recorded. A gap in an unrestricted flock's stays doesn't affect other
   houses.
3. **What if a flock is recorded in two houses at once,** other than on a moving day? That's taken
   as a mistake and not as a split flock, so neither house's batches are cleared for those days.
4. **Can a batch be cleared ahead of time?** No. The records can't show who will lay it, and a
   mistyped year would otherwise put a batch past every withdrawal period.
5. **Should a likely typo stop a batch from being cleared?** It doesn't. A treated flock in `Nroth`
   leaves North to be cleared by its other flocks, since that can't be told from a real place such
   as `off farm`. There's a warning, unless some batch has the same misspelling. A file that lists
   the houses would close this. A treatment typed a year early gets no warning at all. Doses from
   long before a flock's first stay could be warned of, or refused.
6. **Should `laid_from` be checked against the house's other batches?** It isn't. With batches on
   March 13 and 16, a blank is still March 15. With batches on March 14 and 15, a `laid_from` of
   March 15 is believed. Either clears eggs that may be from a final day of March 14. Reaching back
   to the previous listed batch would close this, but would reject good eggs if the file is partial.

## Rules that must always hold
1. No batch is cleared if a hen may have laid into it between her first dose and the end of that
   medicine's withdrawal period. A later, shorter treatment never ends an earlier one.
2. Moving a treated flock never clears its eggs, even if half of the move wasn't written down.
3. One restricted flock in a shared house rules out the whole batch.
4. If the records can't show which birds laid a batch, it's never cleared.
5. A rejection names every flock and treatment behind it, and none that isn't.
6. Good eggs aren't thrown away: a batch that none of these rules touches is cleared.
7. A record that can't be understood is never skipped or guessed at. Nothing is cleared until it's
   mended.
8. No batch is cleared while any stay or batch names a house that isn't listed.
9. A batch with a blank `laid_from` is never cleared if a restricted flock was in its house on any
   day from that house's previous listed collection through its own.
10. Reaching back to the previous collection never clears a batch that would be rejected on its
    collection day and the day before alone.

## Other rules that a user would notice
- Every heading has to be there, even over a column of blanks. Its capitals don't matter, and a space
  may stand for an underscore. No heading may be repeated, even over ignored columns, and only empty
  lines may come above the headings.
- Blank rows are skipped, but a line of only spaces has too few cells and is refused, unless the
  file has just one column. A file with only its headings is accepted, and an empty file isn't.
- While the medicines file has a mistake, those in the treatments aren't listed. Nor are those in
  the stays and batches, while the houses file has one.
- A cell with a line break or a lone carriage return is refused, even in an ignored column, since
  stray quotes could hide rows.
- A name with a control character is refused, but a tab counts as a space. Punctuation counts, so
  `Barn-2` isn't `Barn 2`. Invisible characters, such as a zero-width space, don't count, and a name
  with nothing else in it is blank.
- A medicine may be listed twice only with the same withdrawal days, and a house and collection date
  only with the same laying days, once blanks are worked out. Each batch row gets a verdict, in the
  file's order.
- A medicine with 0 withdrawal days still restricts the days of its doses.
- Sharing a house doesn't restrict the other flocks once the treated one has gone.
- Naming a file option twice is refused. Today is the date in the machine's time zone.
- Warnings change no verdict and no exit code.
