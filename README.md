# eggcheck

Checks egg batches against flock medication records, and rejects any that may have been laid during
a withdrawal period. The restriction follows the birds as they move between houses, and as flocks
are split, merged or renamed.

## Running it
Build it with `stet build`, and give it the five record files:

```sh
tmp/main --medicines example/medicines.csv --treatments example/treatments.csv \
  --stays example/stays.csv --batches example/batches.csv --houses example/houses.csv
```
```text
cleared   2026-03-01  North
cleared   2026-03-06  South
REJECTED  2026-03-07  South (laid 2026-03-06 to 2026-03-07)
    flock Reds was in this house while restricted by Wormer (treatments line 2) from 2026-03-02 through 2026-03-14
    flock Reds was in this house while restricted by Tonic (treatments line 3) from 2026-03-06 through 2026-03-08
REJECTED  2026-03-10  North (laid 2026-03-01 to 2026-03-10)
    flock Reds was in this house while restricted by Wormer (treatments line 2) from 2026-03-02 through 2026-03-14
    flock Reds was in this house while restricted by Tonic (treatments line 3) from 2026-03-06 through 2026-03-08
    no flock is recorded in this house on 2026-03-08
cleared   2026-03-13  North
REJECTED  2026-03-15  South (laid 2026-03-07 to 2026-03-15)
    flock Reds was in this house while restricted by Wormer (treatments line 2) from 2026-03-02 through 2026-03-14
    flock Reds was in this house while restricted by Tonic (treatments line 3) from 2026-03-06 through 2026-03-08
cleared   2026-03-16  South
7 batches: 4 cleared, 3 rejected
```

It exits with 0 if every batch is cleared, 1 if any is rejected, 2 if nothing could be checked, and
3 if the report couldn't be written. It changes no files.

If birds have passed from one flock to another, also give it `--transfers`, as shown below.

## The files
Each is a UTF-8 CSV file, as a spreadsheet saves it. example/ has a set to copy.

| File | Headings | What may be blank |
|-|-|-|
| medicines | `medicine,withdrawal_days` | Nothing |
| treatments | `flock,medicine,first_dose,last_dose`, and optionally `withdrawal_days` | `last_dose`, while dosing goes on. For a single dose, repeat the date. `withdrawal_days`, for the medicine's days |
| stays | `flock,house,moved_in,moved_out` | `moved_out`, while the flock is still there |
| batches | `house,collected,laid_from` | `laid_from`, if the house's previous collection is listed, or was the day before |
| houses | `house` | Nothing |
| transfers, which is optional | `from_flock,to_flock,date,birds` | Nothing |

The houses file lists every place where birds may be, including ones such as `off farm`. Listing one
twice is harmless.

If a vet's prescription has its own withdrawal, such as 28 days for a double dose, write that whole
number in the treatment's `withdrawal_days`. It counts for that treatment alone, in every flock that
carries it, and the medicine must still be listed. A blank, or a file without the column, means the
medicine's days. So does a number below the medicine's, since its period is never cut short.
**Check that heading's spelling: a misspelled one is ignored like any other column.**

Dates are YYYY-MM-DD. Rows and columns may be in any order, and other columns are ignored. Capitals
and extra spaces don't matter in names or headings, and nor do invisible characters, such as a
zero-width space. If a row is wrong, or names a medicine or a house that isn't listed, the command
says where and clears nothing.

A file is refused if any heading, even an ignored one, has digits in the form YYYY-MM-DD. That's how
a row looks when it has run on from the headings, for want of a newline.

Stays that put one flock in two houses at once are refused too, even if it was never treated. Two
stays clash if their houses differ and each begins before the other ends, and a blank `moved_out`
never ends. So a move on one shared date is fine, as are a same-day visit that's written as three
stays, and overlapping stays in one house. Each stay in a clash gets one line, in the file's order:

```text
eggcheck: stays.csv, line 2: flock Reds can't be in both North and Pen (stays line 3) at once
eggcheck: stays.csv, line 3: flock Reds can't be in both Pen and North (stays line 2) at once
```

## How days are counted
- **Laying days.** A batch may hold eggs from every day from its `laid_from` through its collection.
  A blank is the latest earlier collection that's listed for the house, however long ago and
  whatever its verdict. If there's none, it's the day before. A written date is believed, so write
  one if the file leaves out some collections. If the house was emptied of birds and eggs since its
  previous collection, write the day that the new flock moved in.
- **Final days.** A flock is restricted from its first dose through its last dose plus the
  withdrawal days, which are the medicine's, or the vet's if those are more. A last dose on March 4
  with 10 days restricts it through March 14, so with daily collections the first batch that can be
  cleared is March 16's. With no last dose, it stays restricted. Each treatment counts alone.
- **Moving days.** A flock is in both houses on the day that it moves. Write that one date in both
  rows, as the old stay's `moved_out` and the new one's `moved_in`.

A batch is rejected if, on any of its laying days:
- a restricted flock was in its house.
- a restricted flock was unaccounted for, and so could have been in any house. That's the days on
  both sides of any night that none of its stays covers, as when it moves out on March 6 and in on
  March 7. The night before its first stay is one, which matters if it's dosed on arrival. If it was
  sold, culled or still at the supplier, add a stay in a listed house such as `off farm`. A transfer
  can also account for a night, as described below.
- no flock is recorded in its house.

It's also rejected if its collection date is after today. Every other batch is cleared.

The verdicts are only as good as the records, so the command warns on standard error of three
possible typos: a first dose after today, a transfer after today, and a treatment whose flock has no
stay that begins on or before its first dose. Only the flock that was dosed is warned of.

## Splitting, merging and renaming flocks
A row of the transfers file says that birds left one flock, the giver, and joined another, the
receiver. `birds` is `some`, or `all` if the giver has none left, which ends it that day. To rename
a flock, give `all` of it to the new name. Stays still say where each flock lives.

In example/hospital/, some Reds go to a hospital pen on March 2, are dosed there, and come back on
March 10:

```text
flock,house,moved_in,moved_out
Reds,North,2026-01-05,
Sick,Pen,2026-03-02,2026-03-10

from_flock,to_flock,date,birds
Reds,Sick,2026-03-02,some
Sick,Reds,2026-03-10,all

flock,medicine,first_dose,last_dose
Sick,Wormer,2026-03-02,2026-03-04
```
```sh
cd example/hospital
../../tmp/main --medicines ../medicines.csv --treatments treatments.csv --stays stays.csv \
  --batches batches.csv --houses houses.csv --transfers transfers.csv
```
```text
REJECTED  2026-03-03  Pen (laid 2026-03-02 to 2026-03-03)
    flock Sick was in this house while restricted by Wormer (treatments line 2) from 2026-03-02 through 2026-03-14
cleared   2026-03-09  North
REJECTED  2026-03-10  North (laid 2026-03-09 to 2026-03-10)
    flock Reds was in this house while restricted by Wormer (treatments line 2) from 2026-03-10 through 2026-03-14, given to flock Sick and carried by transfers line 3
cleared   2026-03-16  North
4 batches: 2 cleared, 2 rejected
```

**A dose that's given before the birds leave belongs under the giver,** even on the day that they
go. Under the receiver, it might not count against the house that they left.

- **What birds carry.** The receiver carries each of the giver's treatments whose first dose is on
  or before the transfer's date. That restricts the whole receiver from that date through the
  treatment's own final day, even if the birds left mid-course. The giver keeps its treatments,
  and gets none from the receiver.
- **Passing it on.** A carried treatment counts like the flock's own, and passes on by any transfer
  on or after the day that it arrived. A reason names the flock that was dosed, and the transfer
  that first brought the treatment: the earliest, and then the one on the lowest line.
- **Gaps.** An ended flock needs no stay for the night after its last day, or later. The night
  before a flock's first stay is no gap if, on the day that the stay begins, it receives birds from
  a flock with a stay covering that night. But it's still a gap if the flock has a first dose of its
  own that's dated before that day.
- **Mistakes.** A transfer is refused if both flocks are the same, or either has no stay covering
  the date. So is an `all` whose giver has a stay that's open or ends later, has a later first dose,
  or receives birds that day. Once a pen's flock has ended, its next patients need a new name.
  Repeated rows are harmless, and several rows may end one flock on one day.

## What it can't see
Each of these slips can still clear medicated eggs, with no warning:
- **A wrong house that's on the list,** such as a stay in South for a flock that lives in North.
- **A wrong date within a flock's recorded life,** such as a dose that's typed a month early.
- **A misspelled `withdrawal_days` heading in the treatments.** The vet's days under it aren't read.
- **A written `laid_from` that's too late.** It's believed, even if the previous batch is earlier.
- **A same-day visit that's left out.** If a flock goes to another house and is back that night, its
  stays have no gap to show it.
- **A missing or misdated transfer.** Birds that join a flock without a row, or on another day than
  the row says, may bring it a treatment that the records don't.
- **A dose under the receiver that was given before the birds left.** It only gets a warning if it
  comes before all of the receiver's stays.

## What's proved
These hold for any input, on runs that end without a crash. They're about what the records say, and
they start once each heading is matched to its column, which is only tested. So if the treatments'
`withdrawal_days` heading isn't recognized, nothing here protects the vet's days.

**Reading the files** (src/sheet.stet, src/records.stet, src/clashes.stet, src/collections.stet,
src/transfers.stet)
- Each file is the one that its option names. Unless it's refused, it's valid CSV, and all its rows
  are read, in order, apart from blank ones.
- Once the files are split into rows, they're accepted exactly when none is damaged and every row is
  valid. A bad name, date or number, dates that run backward, an unlisted medicine or house, a line
  break in a cell or two rows that disagree about a medicine or a batch always stops the check. So
  do two stays that clash, and each of the mistakes in a transfer that are listed above.
- No batch is cleared while the stays have any flock spend one night in two houses.
- No batch is cleared while any stay or batch names a house that isn't listed.
- Every treatment and stay reaches the one flock that has its name, with its own dates. No flock is
  read with any other. Each batch row becomes one batch, and a blank `laid_from` is the house's
  latest earlier collection, or the day before if there's none. Each transfer row becomes one
  transfer, between the two flocks that it names.
- A treatment's withdrawal days are its medicine's, or those in its own row if they're more, in
  every flock that has it. So the days written for one never change another's final day.
- If the rows put a flock in a batch's house on a laying day when it was restricted, that batch
  isn't cleared, whatever the other rows say. With a blank `laid_from`, that covers every day from
  the house's previous listed collection through its own.
- Reaching back to the previous collection never clears a batch that would be rejected on its
  collection day and the day before alone.

**Following the birds** (src/birds.stet)
- No batch is cleared if a restricted hen can have been in its house on a laying day. She's followed
  from the flock that her treatment is listed under, along any chain of transfers in order of their
  dates, through the treatment's final day. That covers all of a vet's days.
- No batch is cleared if, on a laying day, a flock that can have a restricted hen is unaccounted
  for. Ending her flock doesn't hide her: she's followed into each flock that it gave `all` to.
- If a flock is dosed before the day that its first stay begins, and that dose still restricts it on
  that day, no batch with that laying day is cleared in any house, whatever the transfers say.
- A treatment restricts only the flock that was dosed, and those that a dosed hen can have reached
  by then.
- A flock keeps its own treatments and stays. Each treatment that it carries is marked with the
  flock that was dosed, and the first transfer that can bring it.

**Judging a batch** (src/verdict.stet, and the lookups by date behind src/index.stet)
- A batch is cleared exactly when none of the reasons under "How days are counted" applies.
- On each laying day of a cleared batch, some flock is on record in its house, and no restricted
  flock is.
- Each flock that was restricted on such a day is also on record somewhere the day before, that day
  and the next, unless a transfer formed it that day or had ended it by then.
- Leaving out a stay of one night or more never clears eggs that the flock laid there while it was
  restricted, as long as no other row puts it somewhere during that stay, and the stay isn't before
  a transfer formed the flock or after one ended it.
- Each treatment behind a rejection is among its reasons, with its flock, and every reason is true.

**The report and the exit code** (src/report.stet, src/main.stet)
- The report has one entry for each batch, in order and with its date and house, and then the right
  totals. An entry begins with `cleared` exactly when there's no reason to reject the batch, and
  otherwise with `REJECTED`.
- A rejection's text names each restricted flock and each treatment behind it.
- Once the command line is accepted, that report is all that goes to standard output. The exit code
  is 0 exactly when all of it was printed and every batch is cleared, and 1 when all of it was
  printed and some batch isn't. If a file or a row is refused, there's no report and the code is 2.

## What's only tested
- **Before the proofs begin:** the command line, which headings each file needs, matching headings
  to columns (the vet's days' too) whatever their invisible characters, and refusing one that's
  repeated or has a date, a line break or a control character. So it's only tested that a row that
  has run on from the headings is refused. So are tidying a cell's spaces, which spellings are the
  same name, line numbers, and that a sound file isn't called damaged. A row with any ASCII letter,
  digit or punctuation is proved not to count as blank, and the rest of that rule is tested.
- **Today's date,** in time zones on both sides of UTC.
- **The rest of a rejection's text:** its dates, which flock goes with which treatment, a carried
  treatment's ending, that each treatment is given once and in order, the reasons that name no
  treatment, and that it says nothing more. Tests compare the whole report with a simple model's, on
  generated farms with and without transfers, and on each way to move a treated flock.
- **Standard error:** the warnings, and the wording of refusals. The warnings of early treatments
  are compared with the model's too, as is the list of clashes, with its one line for each stay.
- **That it finishes and doesn't crash,** on files with a damaged byte and at full size. A script
  checks ten years of a 50-house farm, whose 168,000 batches take under a second and 65 MB.
  Another checks 67,200 batches with 7,180 transfers.
- **That the time grows in step with the records and the report.** A script runs farms of eight
  shapes at two sizes. Ten years of 50 houses with a busy hospital pen take about 2 s and 370 MB,
  most of which is their 338 MB report.
