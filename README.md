# eggcheck

After a hen is given medicine, her eggs can't be sold until its withdrawal period is over. eggcheck
is a command for a farm's manager. It reads the farm's records, marks each batch of eggs cleared or
rejected, and names the flocks and treatments behind each rejection. The restriction follows the
birds as they move between houses, and as flocks are split, merged or renamed.

## Running it
Run `stet build` in this folder, and give the command the five record files. In this example, the
Reds are wormed in North, and move to South before their eggs can be sold again.

```sh
tmp/main --medicines example/medicines.csv --treatments example/treatments.csv \
  --stays example/stays.csv --batches example/batches.csv --houses example/houses.csv
```
```text
cleared   2026-03-01  North
cleared   2026-03-06  South
REJECTED  2026-03-07  South (laid 2026-03-06 to 2026-03-07)
    flock Reds was in this house while restricted by Wormer (treatments line 2) from 2026-03-02 through 2026-03-14
    flock Reds was in this house while restricted by Tonic (treatments line 3) from 2026-03-06 through 2026-03-08
REJECTED  2026-03-10  North (laid 2026-03-01 to 2026-03-10)
    flock Reds was in this house while restricted by Wormer (treatments line 2) from 2026-03-02 through 2026-03-14
    flock Reds was in this house while restricted by Tonic (treatments line 3) from 2026-03-06 through 2026-03-08
    no flock is recorded in this house on 2026-03-08
cleared   2026-03-13  North
REJECTED  2026-03-15  South (laid 2026-03-07 to 2026-03-15)
    flock Reds was in this house while restricted by Wormer (treatments line 2) from 2026-03-02 through 2026-03-14
    flock Reds was in this house while restricted by Tonic (treatments line 3) from 2026-03-06 through 2026-03-08
cleared   2026-03-16  South
7 batches: 4 cleared, 3 rejected
```

Each batch row gets a verdict, in the file's order. The command exits with 0 if every batch is
cleared, 1 if any is rejected, 2 if nothing could be checked, and 3 if the report couldn't be
written. It changes no files.

If birds have passed from one flock to another, also give it `--transfers`, as shown below.

## The files
Each is a UTF-8 CSV file, as a spreadsheet saves it. example/ has a set to copy.

| File | Headings | What may be blank |
|-|-|-|
| medicines | `medicine,withdrawal_days` | Nothing |
| treatments | `flock,medicine,first_dose,last_dose`, and optionally `withdrawal_days` | `last_dose`, while dosing goes on. For a single dose, repeat the date. `withdrawal_days`, for the medicine's days |
| stays | `flock,house,moved_in,moved_out` | `moved_out`, while the flock is still there |
| batches | `house,collected,laid_from` | `laid_from`, if the house's previous collection is listed, or was the day before |
| houses | `house` | Nothing |
| transfers, which is optional | `from_flock,to_flock,date,birds` | Nothing |

The houses file lists every place where birds may be, including ones such as `off farm`. Listing one
twice is harmless.

If a vet's prescription has its own withdrawal, such as 28 days for a double dose, write that whole
number in the treatment's `withdrawal_days`. It counts for that treatment alone, in every flock that
carries it, and the medicine must still be listed. A blank, or a file without the column, means the
medicine's days. So does a number below the medicine's, since its period is never cut short.
**Check that heading's spelling: a misspelled one is ignored like any other column.**

Dates are YYYY-MM-DD. Rows and columns may be in any order, and other columns are ignored. Capitals
and extra spaces don't matter in names or headings, and nor do invisible characters, such as a
zero-width space. But capitals do matter for the Turkish dotless i, so `Kırmızı` isn't `KIRMIZI`. If
a row is wrong, or names a medicine or a house that isn't listed, the command says where and clears
nothing.

A file is refused if any heading, even an ignored one, has digits in the form YYYY-MM-DD, whether or
not they're a real date. That's how a row looks when it has run on from the headings, for want of a
newline.

Stays that put one flock in two houses at once are refused too, even if it was never treated. Two
stays clash if their houses differ and each begins before the other ends, and a blank `moved_out`
never ends. So a move on one shared date is fine, as are a same-day visit that's written as three
stays, and overlapping stays in one house. Each stay in a clash gets one line, in the file's order:

```text
eggcheck: stays.csv, line 2: flock Reds can't be in both North and Pen (stays line 3) at once
eggcheck: stays.csv, line 3: flock Reds can't be in both Pen and North (stays line 2) at once
```

## How days are counted
- **Laying days.** A batch may hold eggs from every day from its `laid_from` through its collection.
  A blank is the latest earlier collection that's listed for the house, however long ago and
  whatever its verdict. If there's none, it's the day before. A written date is believed, so write
  one if the file leaves out some collections. If the house was emptied of birds and eggs since its
  previous collection, write the day that the new flock moved in.
- **Final days.** A flock is restricted from its first dose through its last dose plus the
  withdrawal days, which are the medicine's, or the vet's if those are more. A last dose on March 4
  with 10 days restricts it through March 14, so with daily collections the first batch that can be
  cleared is March 16's. With 0 days, the days of the doses are still restricted. With no last dose,
  the flock stays restricted. Each treatment counts alone.
- **Moving days.** A flock is in both houses on the day that it moves. Write that one date in both
  rows, as the old stay's `moved_out` and the new one's `moved_in`.

A batch is rejected if, on any of its laying days:
- a restricted flock was in its house.
- a restricted flock was unaccounted for, and so could have been in any house. That's the days on
  both sides of any night that none of its stays covers, as when it moves out on March 6 and in on
  March 7. The night before its first stay is one, which matters if it's dosed on arrival. If it was
  sold, culled or still at the supplier, add a stay in a listed house such as `off farm`. A transfer
  can also account for a night, as described below.
- no flock is recorded in its house.

It's also rejected if its collection date is after today. Every other batch is cleared, so
sharing a house doesn't restrict the other flocks once the treated one has gone.

The verdicts are only as good as the records, so the command warns on standard error of three
possible typos: a first dose after today, a transfer after today, and a treatment whose flock has no
stay that begins on or before its first dose. Only the flock that was dosed is warned of.

## Splitting, merging and renaming flocks
A row of the transfers file says that birds left one flock, the giver, and joined another, the
receiver. `birds` is `some`, or `all` if the giver has none left, which ends it that day. To rename
a flock, give `all` of it to the new name. Stays still say where each flock lives.

In example/hospital/, some Reds go to a hospital pen on March 2, are dosed there, and come back on
March 10:

```text
flock,house,moved_in,moved_out
Reds,North,2026-01-05,
Sick,Pen,2026-03-02,2026-03-10

from_flock,to_flock,date,birds
Reds,Sick,2026-03-02,some
Sick,Reds,2026-03-10,all

flock,medicine,first_dose,last_dose
Sick,Wormer,2026-03-02,2026-03-04
```
```sh
cd example/hospital
../../tmp/main --medicines ../medicines.csv --treatments treatments.csv --stays stays.csv \
  --batches batches.csv --houses houses.csv --transfers transfers.csv
```
```text
REJECTED  2026-03-03  Pen (laid 2026-03-02 to 2026-03-03)
    flock Sick was in this house while restricted by Wormer (treatments line 2) from 2026-03-02 through 2026-03-14
cleared   2026-03-09  North
REJECTED  2026-03-10  North (laid 2026-03-09 to 2026-03-10)
    flock Reds was in this house while restricted by Wormer (treatments line 2) from 2026-03-10 through 2026-03-14, given to flock Sick and carried by transfers line 3
cleared   2026-03-16  North
4 batches: 2 cleared, 2 rejected
```

**A dose that's given before the birds leave belongs under the giver,** even on the day that they
go. Under the receiver, it might not count against the house that they left.

- **What birds carry.** The receiver carries each of the giver's treatments whose first dose is on
  or before the transfer's date. That restricts the whole receiver from that date through the
  treatment's own final day, even if the birds left mid-course. The giver keeps its treatments,
  and gets none from the receiver.
- **Passing it on.** A carried treatment counts like the flock's own, and passes on by any transfer
  on or after the day that it arrived. A reason names the flock that was dosed, and the transfer
  that first brought the treatment: the earliest, and then the one on the lowest line.
- **Gaps.** An ended flock needs no stay for the night after its last day, or later. The night
  before a flock's first stay is no gap if, on the day that the stay begins, it receives birds from
  a flock with a stay covering that night. But it's still a gap if the flock has a first dose of its
  own that's dated before that day.
- **Mistakes.** A transfer is refused if both flocks are the same, or either has no stay covering
  the date. So is an `all` whose giver has a stay that's open or ends later, has a later first dose,
  or receives birds that day. Once a pen's flock has ended, its next patients need a new name.
  Repeated rows are harmless, and several rows may end one flock on one day.

## What it can't see
Each of these slips can still clear medicated eggs, with no warning.

**In the treatments**
- A treatment is under the wrong flock, or a vet's days are typed too low.
- A date is wrong but within the flock's recorded life, such as a dose that's typed a month early.
- A dose that was given before the birds left is under the receiver. It only gets a warning if it
  comes before all of the receiver's stays.
- The `withdrawal_days` heading is misspelled, so the vet's days under it aren't read. A character
  that only looks blank, such as U+2800 or U+FFF9, counts as a misspelling.

**In the stays and the transfers**
- A house is wrong but on the list, such as a stay in South for a flock that lives in North.
- A move is dated after today, or on some other wrong day.
- A same-day visit is left out. If a flock goes to another house and is back that night, its stays
  have no gap to show it.
- A transfer is missing, misdated or written backward, or `--transfers` is forgotten. Birds may then
  bring a flock a treatment that the records don't.

**In the batches**
- The file starts partway, so a house's first batch reaches back only a day. **If you check a week
  at a time, write the `laid_from` of each house's first batch.**
- A written `laid_from` is too late. It's believed, even if the previous batch is earlier.

**In any file**
- The file is cut short, or one file is given as another, such as the stays for `--houses`.
- A row has run on from the headings with no date in the form YYYY-MM-DD, such as
  `Reds,Wormer,02/03/2026,04/03/2026,28`. That row is lost.

## What's proved
`stet prove` shows that these hold for any input, on runs that end without a crash. They're about
what the records say, and they start once each heading is matched to its column, which is only
tested. So if the treatments' `withdrawal_days` heading isn't recognized, nothing here protects the
vet's days.

**Medicated eggs aren't cleared.** A batch is never cleared if, on one of its laying days:
- A restricted hen can have been in its house, whatever the other rows say. She's followed from the
  flock that was dosed, along any transfers in order of their dates, through the treatment's final
  day. That covers all of a vet's days.
- A flock that can have a restricted hen is unaccounted for. Ending her flock doesn't hide her,
  since she's followed into each flock that it gave `all` to.
- A flock begins its first stay, in any house, while its own dose from an earlier day still
  restricts it. No transfer excuses that.
- No flock is on record in its house.

**A missing row doesn't easily hide them.**
- Half of a move isn't enough. A flock that's restricted on a cleared batch's laying day is on
  record the day before, that day and the next, unless a transfer formed it that day or had ended it
  by then.
- Leaving out a stay of one night or more never clears eggs that a restricted flock laid there. That
  holds if no other row puts the flock somewhere during the stay, and the stay isn't before a
  transfer formed the flock or after one ended it.

**Good eggs aren't rejected.**
- A batch is cleared exactly when none of the reasons under "How days are counted" applies.
- A treatment restricts only the flock that was dosed, and those that a dosed hen can have reached
  by then.

**The days are counted as described.**
- A treatment's withdrawal days are its medicine's, or its own row's if those are more, in every
  flock that has it. So the days written for one never change another's final day.
- A blank `laid_from` is the house's latest earlier collection, or the day before if there's none.
  Reaching back never clears a batch that its collection day and the day before would reject.

**No row is lost, and a bad one stops the check.**
- Each file is the one that its option names. Unless it's refused, it's valid CSV, and all its rows
  are read, in order, apart from blank ones.
- Every treatment, stay and transfer reaches just the flocks that it names, with its own dates, and
  no flock has any that the rows don't give it. A flock keeps its own treatments and stays, whatever
  birds it gives away. Each batch row becomes one batch.
- Once they're split into rows, the files are accepted exactly when none is damaged and no row has
  one of these mistakes:
  - a bad name, date or number, dates that run backward, or a line break in a cell
  - a medicine or a house that isn't listed
  - a disagreement with another row about a medicine or a batch
  - a clash with another stay, so no flock spends one night in two houses
  - a mistake in a transfer, as listed above

**The report and the exit code are true.**
- The report has one entry for each batch, in order and with its date and house, and then the right
  totals. An entry begins with `cleared` if the batch is, and otherwise with `REJECTED`.
- A rejection's text names each restricted flock and each treatment behind it. Every reason that's
  found is true, and a carried treatment is traced to the flock that was dosed and the first
  transfer that can bring it. How those are worded is only tested.
- Once the command line is accepted, the report is all that goes to standard output. The exit code
  is 0 exactly when all of it was printed and every batch is cleared, and 1 when all of it was
  printed and some batch isn't. If a file or a row is refused, there's no report and the code is 2.

## What's only tested
`stet test --scripts` tries these on chosen and generated cases.
- **The command line** is only tested, and so is today's date, in time zones on both sides of UTC.
- **Headings** are only tested. That covers which ones each file needs, and matching them to columns
  whatever their invisible characters. It also covers refusing one that's repeated or has a date, a
  line break or a control character, and so refusing a row that has run on from the headings.
- **Cells** are only tested for how their spaces are tidied and which spellings are the same name.
  So are line numbers, that a sound file isn't called damaged, and which rows are blank, though one
  with any ASCII letter, digit or punctuation is proved not to be.
- **The rest of a rejection's text** is compared with a simple model's, on generated farms with and
  without transfers. That covers its dates, which flock goes with which treatment, a carried
  treatment's ending, the reasons that name no treatment, and that nothing is repeated or added.
  Other tests check the reasons' order.
- **Warnings and the wording of refusals** are only tested. The warnings of early treatments and the
  list of clashes are compared with the model's too.
- **Finishing without a crash** is tested on files with a damaged byte, and at full size. Ten years
  of a 50-house farm, with 168,000 batches, take under a second and about 65 MB. Another farm has
  67,200 batches and 7,180 transfers.
- **The time grows in step with the records and the report,** on farms of eight shapes at two sizes.
  Ten years of 50 houses with a busy hospital pen take about 2 s and 370 MB, most of which is their
  338 MB report.

## Where the code is
| Path | What's there |
|-|-|
| src/main.stet | The command, which calls the rest |
| src/records.stet, src/records/ | A reader for each file, and in harms.stet the proofs from rows to verdicts |
| src/birds.stet | Following treatments from flock to flock |
| src/rules.stet, src/verdict.stet | The rules as the claims state them, and the code that judges a batch |
| src/report.stet | The report's wording |
| src/end_to_end/ | Tests of the whole command, by subject, and the model |
| test/ | Scripts that run the built program |
