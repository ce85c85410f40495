# Reviews

## 2027-01-06, at 9a22890
Two bugs. No verdict was wrong once the files' headings had been recognized.

Below, Wormer has 10 withdrawal days. Reds live in North from 2026-01-05, and get it from 2026-03-02
to 2026-03-04. A batch's `laid_from` is blank unless it's given.

### What was tried
All of it was on the built program.
- 6,000 random farms with moves, gaps, transfers and vet's days, against a day-by-day model that was
  written for this review. Every verdict, reason, exit code and count of warnings agreed, over
  238,508 batches and 481 refused farms.
- The first and final days of a vet's period, doses on and before a first stay's first day, odd and
  huge numbers, odd dates, look-alike names, time zones, and many ways to write a heading.
- Files that were cut short, joined to themselves, linked, piped, or in other encodings, the report
  piped back in, a full disk, and repeated options.
- Each gap that README.md and NOTES.md name, and ten years of several large farms.

### Bug 1: an invisible character in the heading loses the vet's days, and clears medicated eggs
Input: a batch `North,2026-03-20,` and these treatments. The last heading is spelled correctly, and
is followed by a zero-width space, as pasted text can be.

```sh
printf 'flock,medicine,first_dose,last_dose,withdrawal_days\342\200\213\n' > t.csv
printf 'Reds,Wormer,2026-03-02,2026-03-04,28\n' >> t.csv
```

- **Right answer:** rejected, since Reds are restricted through 2026-04-01 (NOTES.md, rule 18), or
  else the file is refused. The owner accepted that a *misspelled* heading is ignored, and README.md
  says to check its spelling, but this one passes that check. The same character doesn't count in a
  name, and after `last_dose` it stops the check.
- **What it did:** `cleared   2026-03-20  North`, exit code 0, and no warning. It does the same with
  a soft hyphen inside the heading, or U+FEFF before it. One byte-order mark at the very start of
  the file is fine, and so is a no-break space.

### Bug 2: ten years of a farm with a busy hospital pen take two minutes
Input: the files from `python3 pen.py 3650 28`. It's a farm of README.md's size, with 50 houses.
Each day, one house sends hens to the pen, where they're dosed with 28 vet's days, and they go back
a week later. That's 3,650 treatments, 7,300 transfers and 182,500 batches.

```python
import datetime, sys
days, vet = int(sys.argv[1]), sys.argv[2]
D = lambda n: datetime.date(2016, 1, 1) + datetime.timedelta(n)
def save(name, *rows): open(name + ".csv", "w").write("\n".join(rows) + "\n")
H, N = range(50), range(days)
save("m", "medicine,withdrawal_days", "Wormer,10")
save("h", "house", "Pen", *(f"H{h}" for h in H))
save("s", "flock,house,moved_in,moved_out", f"Sick,Pen,{D(-9)},",
     *(f"F{h},H{h},{D(-9)}," for h in H))
save("t", "flock,medicine,first_dose,last_dose,withdrawal_days",
     *(f"Sick,Wormer,{D(n)},{D(n + 2)},{vet}" for n in N))
save("x", "from_flock,to_flock,date,birds",
     *(f"F{n % 50},Sick,{D(n)},some\nSick,F{n % 50},{D(n + 7)},some" for n in N))
save("b", "house,collected,laid_from", *(f"H{h},{D(n)}," for n in N for h in H))
```

- **Right answer:** the report in about 10 s, since one year takes 1 s, and no treatment here
  matters for more than a month.
- **What it did:** 1 s for one year, 5 s for two, 32 s for five and 124 s for ten. The report only
  grows in step with the years, from 31 to 337 MB. With no vet's days, ten years take 53 s. The farm
  in test/large.sh took 8 s on the same machine, and 52 s when its flocks moved every week.

### For the owner to decide
1. **A vet's days below the medicine's are overruled, with no warning** (NOTES.md's open question).
   With 2 written, the ticket makes March 6 the final day. The program says March 14, and rejects
   North's batch of March 10. That's the safe side, but it isn't what the ticket asks. Nor does it
   catch a 2 that's typed for 28: March 20 is cleared. Should such a number be believed, warned of
   or refused?

Each of the rest clears eggs that may be medicated, with no warning. README.md's "What it can't
see" leaves out these four:

2. **A batches file that starts partway through.** North's batch of Monday March 16 is rejected if
   Friday's is listed, and cleared if it's alone. README.md gives the rule, but a manager who checks
   a week at a time meets this every week. Should a house's first batch need a `laid_from`?
3. **A treatment under the wrong flock.** If the Reds' dose is written under Whites, who live in
   South, North's March 10 is cleared.
4. **Forgetting `--transfers`.** If some Reds become Sick in the Pen on March 6, the Pen's March 10
   is rejected with the option, and cleared without it.
5. **A treatments file that's cut short** between rows, or in a row's last cell. If it ends
   `2026-03-04,2` or `2026-03-04,` in place of `2026-03-04,28`, March 20 is cleared.

It names the others, and each does as it says:

6. **A misspelled heading,** such as `withdrawal-days`, or a blank one, over the 28 clears March 20.
   A warning that names the treatments' ignored columns would show it.
7. **A wrong listed house, or a dose that's typed a month early,** clears North's March 10.
8. **A late `laid_from`** of March 15 clears March 16, though the previous collection is March 13.
9. **An unrecorded same-day visit, or a transfer that's dated a month early,** clears South's
   March 10.
10. **A dose under the receiver on the day that the birds left** clears the house that they left.

### Also noticed
- NOTES.md says that no heading may be repeated, but blank ones may be, which suits spreadsheets.
- If restricted hens pass through one new flock into a second on the same day, every house loses
  that day's batch, since the middle flock has no stay for the night before. Rule 12 says so.

## 2027-01-06, a second review, at 2cc3fa7
Three more bugs, of which only the first clears medicated eggs. The code is as it was above, so
bugs 1 and 2 stand. The numbers carry on from there, and so does the farm, with Whites in South.

### What was tried
All of it was on the built program, and all but what's listed below was sound.
- 2,000 random farms, each written plainly and then with shuffled rows and columns, extra columns,
  blank rows, quotes, CRLF, and other capitals and spaces. Verdicts, reasons, warnings, exit codes
  and the treatments' and stays' line numbers agreed.
- Rows with too many or too few cells, repeated headings, odd line endings, rows that were appended
  to a file with no final newline, names in other alphabets, and one file given as another.
- Empty and missing option values, closed, slow and non-blocking outputs, and signals during a run.
- Two slips in one flock's stays, and cuts in the files other than the treatments.
- Large farms of other shapes: daily moves, weekly renames, a row for each dose, courses and stays
  that are never closed, and 182,500 bad rows.

### Bug 3: a treatment that's appended to the headings' line is lost, and its eggs are cleared
Input: a batch `North,2026-03-10,` and a treatments file that was saved with only its headings and
no final newline, as many editors do. Its first treatment is then appended.

```sh
printf 'flock,medicine,first_dose,last_dose,withdrawal_days' > t.csv
echo 'Reds,Wormer,2026-03-02,2026-03-04,28' >> t.csv
```

- **Right answer:** the file is refused, since a record that can't be understood is never skipped
  (NOTES.md, rule 7). It is refused if the headings end at `last_dose`, or if the row runs on from
  another row. The owner accepted that a bad heading loses the vet's days, but this loses the whole
  treatment: March 10 is within Wormer's own days.
- **What it did:** `cleared   2026-03-10  North`, exit code 0, and no warning. It does the same with
  the 28 left blank, or with `notes` as the last heading, which loses a first transfer too. It's
  only noticed once a second row is added.

### Bug 4: if `moved_out` is never filled in, 100 KB of records make a 5.9 GB report
Input: the files from `python3 open.py 1460`. Four flocks go round four houses, a week in each, for
four years. The stays come from a log that has only the days on which they moved in.

```python
import datetime, sys
N, H = range(int(sys.argv[1])), range(4)
D = lambda n: datetime.date(2016, 1, 1) + datetime.timedelta(n)
def save(name, *rows): open(name + ".csv", "w").write("\n".join(rows) + "\n")
save("m", "medicine,withdrawal_days")
save("t", "flock,medicine,first_dose,last_dose")
save("h", "house", *(f"H{h}" for h in H))
save("s", "flock,house,moved_in,moved_out",
     *(f"F{h},H{(h + n // 7) % 4},{D(n - 1)}," for n in N[::7] for h in H))
save("b", "house,collected,laid_from", *(f"H{h},{D(n)}," for n in N for h in H))
```

- **Right answer:** the batches are rejected (rule 13) within a second or so, in a report that shows
  the manager what to mend. There are only 836 stays and 5,840 batches, and rule 5 asks for each
  flock to be named, not each pair of its stays.
- **What it did:** it rejected them, but gave the last batch alone 32,760 lines of "recorded in two
  houses at once". That took 41 s and 5.6 GB of memory. One year makes 93 MB, and two make 738 MB,
  so ten would need about 90 GB. That wasn't run.

### Bug 5: capitals matter in Turkish names
Input: stays that call the Reds `Kırmızı`, their treatment under `KIRMIZI`, and a batch
`South,2026-03-10,`.

- **Right answer:** cleared, since README.md says that capitals in names don't matter.
- **What it did:** it rejected the batch, since `KIRMIZI` "could have been in any house", and warned
  that the flock has no stay. A stay in `Ağıl` is refused if the houses file has `AĞIL`. Both err on
  the safe side, and say so. German and Greek names were fine.

### More on bug 2
It needs no pen and no transfers. Let flock `h` be in house `(h + day) % houses`, with a stay and a
batch for each day, and a three-day course every 90 days. With 20 houses, one year takes 0.2 s and
ten take 40 s, for a 6 MB report. With 50 houses, ten years were stopped after 280 s with nothing
printed. So a cure should be tried on this farm too.

### For the owner to decide
Each of these clears eggs that may be medicated, with no warning:

11. **Two half-written moves hide each other.** The Reds go to the Pen on March 6, and their North
    row is left open. They leave the Pen on March 7, and their South row is left out. South's
    March 10 is cleared, though it's rejected once the North row is closed. Rule 2 promises safety
    if half of a move isn't written down. Should a restricted flock that's been in two houses at
    once count as unaccounted for, or get a warning?
12. **A move that's dated after today gets no warning,** though a dose or a transfer does. If the
    Reds' move to South is typed 2027-03-06 in both rows, South's 2026-03-10 is cleared.
13. **A transfer that's written backward.** `Whites,Reds,2026-03-06,some`, for Reds that joined the
    Whites, clears South's March 10. "What it can't see" names only missing and misdated ones.
14. **Other files can be cut short too** (item 5). Medicines that end `Wormer,1` clear North's
    March 10. South's is cleared by transfers that lose their last row, or by stays that end
    `Reds,North,2026-01-05,` just before the date of their move to South.

### Also noticed
- The treatments file passes as `--medicines` if all its `withdrawal_days` are filled in and agree,
  and the stays file passes as `--houses`. Either defeats the check against that list.
- NOTES.md says that invisible characters in a name don't count, but a direction mark, such as
  U+200F, is refused as a control character.
- NOTES.md says that blank rows are skipped, but `,,` is refused if the file has four columns.
