# Notes

## Open questions about the spec
1. Is an impossible date in a heading, such as `2026-02-30`, a date? It's taken as one, so that a row
   with a mistyped date can't run on unseen (rule 7). That also refuses `lot 1234-56-78`.

## Rules that must always hold
1. No batch is cleared if a hen may have laid into it between her first dose and the end of that
   medicine's withdrawal period. A later, shorter treatment never ends an earlier one.
2. Moving a treated flock never clears its eggs, even if half of the move wasn't written down.
3. One restricted flock in a shared house rules out the whole batch.
4. If the records can't show which birds laid a batch, it's never cleared.
5. A rejection names every flock and treatment behind it, and none that isn't.
6. Good eggs aren't thrown away: a batch that none of these rules touches is cleared.
7. A record that can't be understood is never skipped or guessed at. Nothing is cleared until it's
   mended.
8. No batch is cleared while any stay or batch names a house that isn't listed.
9. A batch with a blank `laid_from` is never cleared if a restricted flock was in its house on any
   day from that house's previous listed collection through its own.
10. Reaching back to the previous collection never clears a batch that would be rejected on its
    collection day and the day before alone.
11. A batch holds eggs from its `laid_from` through its collection, since hens lay after a day's
    collection too. A blank is the house's latest earlier listed collection, or the day before if
    there's none. A written date is believed.
12. A restricted flock whose whereabouts aren't recorded could be in any house, so every batch from
    those days is rejected. That includes one that's sold or culled with no stay to say so, one
    that's dosed on or before the day that its first stay begins, and one that moves out on one day
    and in on the next. A gap in an unrestricted flock's stays doesn't affect other houses. Only a
    transfer excuses a night: those from the day that a flock gives `all` its birds, and the one
    before its first stay, if on that stay's first day it receives birds from a flock with a stay
    covering that night, and it has no first dose of its own before that day.
13. No batch is cleared while any flock is recorded in two houses at once. That's a mistake, and not
    a split flock.
14. No batch is cleared ahead of its collection date.
15. No batch is cleared if a hen may have laid into it while restricted, however many flocks she has
    passed through. A transfer carries each treatment that the giver has by its date, and that
    restricts the whole receiver from then through that treatment's final day, like one of its own.
16. A flock is never restricted by a treatment that no bird could yet have brought to it.
17. Ending a flock never hides a restricted hen: on a day when the flock that now has her is
    unaccounted for, no batch is cleared.
18. No batch is cleared if a hen may have laid into it between her first dose and the end of the
    vet's days, whichever flock she's in by then. Those are the treatment's `withdrawal_days`,
    counted from its last dose. A blank, or no such column, means the medicine's days. A vet's days
    never shorten the medicine's period.
19. The days written for one treatment never change another's final day.
20. A row that has run on from the headings never lets a batch be cleared that it would have
    rejected.
21. An invisible character in a heading never clears a batch that's rejected without it.

## Other rules that a user would notice
- Every heading but the treatments' `withdrawal_days` has to be there, even over a column of blanks.
  A heading's capitals don't matter, and a space may stand for an underscore. Only a blank heading
  may be repeated, even over ignored columns, and only empty lines may come above the headings.
- Blank rows are skipped, but a line of only spaces has too few cells and is refused, unless the
  file has just one column. A file with only its headings is accepted, and an empty file isn't.
- While the medicines file has a mistake, those in the treatments aren't listed. Nor are those in
  the stays and batches, while the houses file has one, or those in the transfers, while the houses
  or the stays file has one.
- A stay with a bad name or date, or an unlisted house, is in no clash until it's mended. Of the
  stays that one clashes with, its message names the one that ends last.
- A cell with a line break or a lone carriage return is refused, even in an ignored column, since
  stray quotes could hide rows.
- A name or a heading is refused if it has a control character, which includes a direction mark such
  as U+200F, but a tab counts as a space. Punctuation counts, so `Barn-2` isn't `Barn 2`. A name or
  a heading with only invisible characters is blank.
- A medicine may be listed twice only with the same withdrawal days, and a house and collection date
  only with the same laying days, once blanks are worked out. Each batch row gets a verdict, in the
  file's order.
- A medicine with 0 withdrawal days still restricts the days of its doses.
- Sharing a house doesn't restrict the other flocks once the treated one has gone.
- One day's transfers have no order, so a treatment passes along all of them. A reason names the
  lowest line whose giver had the treatment that day, even if those birds were going back.
- A flock's own dose before its first stay keeps the night before that stay a gap even if the dose
  has worn off, so the gap counts for the treatments that the flock carries too.
- A transfer with several mistakes is refused for the first that's found.
- Naming a file option twice is refused. Today is the date in the machine's time zone.
- Warnings change no verdict and no exit code. One treatment can get both kinds, and a flock is
  named as it's first spelled in the treatments, or else in the stays. The transfers' warnings come
  last, one for each row.
