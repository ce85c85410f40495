# Notes

## Rules that must always hold
1. No batch is cleared if a hen may have laid into it between her first dose and that treatment's
   final day, however many flocks she has passed through.
   - The final day is the last dose plus the medicine's days, or the vet's if those are more. A
     vet's days never shorten the medicine's period.
   - Each treatment counts alone. A later, shorter one never ends an earlier one, and the days
     written for one never change another's final day.
   - A transfer carries each treatment that the giver has by its date. That restricts the whole
     receiver from then through the treatment's final day, like one of its own.
2. One restricted flock in a shared house rules out the whole batch.
3. Moving or ending a treated flock never clears its eggs, even if half of the move wasn't written
   down. A restricted flock whose whereabouts aren't recorded could be in any house, so every batch
   from those days is rejected.
   - That includes one that's sold or culled with no stay to say so, one that's dosed on or before
     the day that its first stay begins, and one that moves out on one day and in on the next.
   - Only a transfer excuses a night. It excuses those from the day that a flock gives `all` its
     birds, when the flocks that now have them must be accounted for instead. It also excuses the
     one before a flock's first stay, if on that stay's first day it receives birds from a flock
     with a stay covering that night, and it has no first dose of its own before that day.
4. If the records can't show which birds laid a batch, it's never cleared.
5. A batch is judged on every day from its `laid_from` through its collection, since hens lay after
   a day's collection too. A written date is believed. A blank is the house's latest earlier listed
   collection, or the day before if there's none, so listing other collections can only count
   against a batch.
6. No batch is cleared ahead of its collection date.
7. A record that can't be understood is never skipped or guessed at, and nothing is cleared until
   it's mended. That includes a stay or a batch in a house that isn't listed, and a flock that's
   recorded in two houses at once, which is a mistake and not a split flock.
8. A row that has run on from the headings never lets a batch be cleared that it would have
   rejected, unless its dates are mistyped so that none has the form YYYY-MM-DD. Such a row is lost.
9. An invisible character in a heading never clears a batch that's rejected without it. Those are
   the ones that Unicode says to ignore, such as a zero-width space. One that only looks blank, such
   as U+2800 or U+FFF9, is a misspelling, which loses the vet's days if it's in their heading.
10. A rejection names every flock and treatment behind it, and none that isn't.
11. Good eggs aren't thrown away: a batch that none of these rules touches is cleared. A flock is
    never restricted by a treatment that no bird could yet have brought to it, and a gap in an
    unrestricted flock's stays doesn't affect other houses.

## Other rules that a user would notice
- Every heading but the treatments' `withdrawal_days` has to be there, even over a column of blanks.
  A space may stand for an underscore. Only a blank heading may be repeated, even over ignored
  columns, and only empty lines may come above the headings.
- Blank rows are skipped, but a line of only spaces has too few cells and is refused, unless the
  file has just one column. A file with only its headings is accepted, and an empty file isn't.
- While the medicines file has a mistake, those in the treatments aren't listed. Nor are those in
  the stays and batches, while the houses file has one, or those in the transfers, while the houses
  or the stays file has one.
- A stay with a bad name or date, or an unlisted house, is in no clash until it's mended. Of the
  stays that one clashes with, its message names the one that ends last.
- A cell with a line break or a lone carriage return is refused, even in an ignored column, since
  stray quotes could hide rows.
- A name or a heading is refused if it has a control character, which includes a direction mark such
  as U+200F, but a tab counts as a space. Punctuation counts, so `Barn-2` isn't `Barn 2`. A name or
  a heading with only invisible characters is blank.
- A medicine may be listed twice only with the same withdrawal days, and a house and collection date
  only with the same laying days, once blanks are worked out.
- One day's transfers have no order, so a treatment passes along all of them. A reason names the
  lowest line whose giver had the treatment that day, even if those birds were going back.
- A flock's own dose before its first stay keeps the night before that stay a gap even if the dose
  has worn off, so the gap counts for the treatments that the flock carries too.
- A transfer with several mistakes is refused for the first that's found.
- Naming a file option twice is refused. Today is the date in the machine's time zone.
- Warnings change no verdict and no exit code. One treatment can get both kinds, and a flock is
  named as it's first spelled in the treatments, or else in the stays. The transfers' warnings come
  last, one for each row.
