# Reviews

## 2027-01-06, at 9a22890
Two bugs. No verdict was wrong once the files' headings had been recognized.

Below, Wormer has 10 withdrawal days. Reds live in North from 2026-01-05, and get it from 2026-03-02
to 2026-03-04. A batch's `laid_from` is blank unless it's given.

### What was tried
All of it was on the built program.
- 6,000 random farms with moves, gaps, transfers and vet's days, against a day-by-day model that was
  written for this review. Every verdict, reason, exit code and count of warnings agreed, over
  238,508 batches and 481 refused farms.
- The first and final days of a vet's period, doses on and before a first stay's first day, odd and
  huge numbers, odd dates, look-alike names, time zones, and many ways to write a heading.
- Files that were cut short, joined to themselves, linked, piped, or in other encodings, the report
  piped back in, a full disk, and repeated options.
- Each gap that README.md and NOTES.md name, and ten years of several large farms.

### Bug 1: an invisible character in the heading loses the vet's days, and clears medicated eggs
Input: a batch `North,2026-03-20,` and these treatments. The last heading is spelled correctly, and
is followed by a zero-width space, as pasted text can be.

```sh
printf 'flock,medicine,first_dose,last_dose,withdrawal_days\342\200\213\n' > t.csv
printf 'Reds,Wormer,2026-03-02,2026-03-04,28\n' >> t.csv
```

- **Right answer:** rejected, since Reds are restricted through 2026-04-01 (NOTES.md, rule 18), or
  else the file is refused. The owner accepted that a *misspelled* heading is ignored, and README.md
  says to check its spelling, but this one passes that check. The same character doesn't count in a
  name, and after `last_dose` it stops the check.
- **What it did:** `cleared   2026-03-20  North`, exit code 0, and no warning. It does the same with
  a soft hyphen inside the heading, or U+FEFF before it. One byte-order mark at the very start of
  the file is fine, and so is a no-break space.

### Bug 2: ten years of a farm with a busy hospital pen take two minutes
Input: the files from `python3 pen.py 3650 28`. It's a farm of README.md's size, with 50 houses.
Each day, one house sends hens to the pen, where they're dosed with 28 vet's days, and they go back
a week later. That's 3,650 treatments, 7,300 transfers and 182,500 batches.

```python
import datetime, sys
days, vet = int(sys.argv[1]), sys.argv[2]
D = lambda n: datetime.date(2016, 1, 1) + datetime.timedelta(n)
def save(name, *rows): open(name + ".csv", "w").write("\n".join(rows) + "\n")
H, N = range(50), range(days)
save("m", "medicine,withdrawal_days", "Wormer,10")
save("h", "house", "Pen", *(f"H{h}" for h in H))
save("s", "flock,house,moved_in,moved_out", f"Sick,Pen,{D(-9)},",
     *(f"F{h},H{h},{D(-9)}," for h in H))
save("t", "flock,medicine,first_dose,last_dose,withdrawal_days",
     *(f"Sick,Wormer,{D(n)},{D(n + 2)},{vet}" for n in N))
save("x", "from_flock,to_flock,date,birds",
     *(f"F{n % 50},Sick,{D(n)},some\nSick,F{n % 50},{D(n + 7)},some" for n in N))
save("b", "house,collected,laid_from", *(f"H{h},{D(n)}," for n in N for h in H))
```

- **Right answer:** the report in about 10 s, since one year takes 1 s, and no treatment here
  matters for more than a month.
- **What it did:** 1 s for one year, 5 s for two, 32 s for five and 124 s for ten. The report only
  grows in step with the years, from 31 to 337 MB. With no vet's days, ten years take 53 s. The farm
  in test/large.sh took 8 s on the same machine, and 52 s when its flocks moved every week.

### For the owner to decide
1. **A vet's days below the medicine's are overruled, with no warning** (NOTES.md's open question).
   With 2 written, the ticket makes March 6 the final day. The program says March 14, and rejects
   North's batch of March 10. That's the safe side, but it isn't what the ticket asks. Nor does it
   catch a 2 that's typed for 28: March 20 is cleared. Should such a number be believed, warned of
   or refused?

Each of the rest clears eggs that may be medicated, with no warning. README.md's "What it can't
see" leaves out these four:

2. **A batches file that starts partway through.** North's batch of Monday March 16 is rejected if
   Friday's is listed, and cleared if it's alone. README.md gives the rule, but a manager who checks
   a week at a time meets this every week. Should a house's first batch need a `laid_from`?
3. **A treatment under the wrong flock.** If the Reds' dose is written under Whites, who live in
   South, North's March 10 is cleared.
4. **Forgetting `--transfers`.** If some Reds become Sick in the Pen on March 6, the Pen's March 10
   is rejected with the option, and cleared without it.
5. **A treatments file that's cut short** between rows, or in a row's last cell. If it ends
   `2026-03-04,2` or `2026-03-04,` in place of `2026-03-04,28`, March 20 is cleared.

It names the others, and each does as it says:

6. **A misspelled heading,** such as `withdrawal-days`, or a blank one, over the 28 clears March 20.
   A warning that names the treatments' ignored columns would show it.
7. **A wrong listed house, or a dose that's typed a month early,** clears North's March 10.
8. **A late `laid_from`** of March 15 clears March 16, though the previous collection is March 13.
9. **An unrecorded same-day visit, or a transfer that's dated a month early,** clears South's
   March 10.
10. **A dose under the receiver on the day that the birds left** clears the house that they left.

### Also noticed
- NOTES.md says that no heading may be repeated, but blank ones may be, which suits spreadsheets.
- If restricted hens pass through one new flock into a second on the same day, every house loses
  that day's batch, since the middle flock has no stay for the night before. Rule 12 says so.
