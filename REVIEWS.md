# Reviews

## 2027-01-09, after "Take a sample file from each counting desk"

**No bug was found in the program.** One sentence of README.md promised too much (gap 1 below).

### What I tried
- 6,000 random checks of up to 28 ballots, against a separate calculation in exact fractions. They had
  blank and missing ballots, lines left out, and either no seed or a seed and up to four files. Every
  threshold, chance of stopping, workload, tally, verdict, pull list and exit code matched, as did the
  lines that no round calls for. For a tenth of the tables, I also tried every pile in which the winner
  tied or lost, and none stopped more often than the tie that's shown.
- Files that are empty, given twice, linked, unreadable, slow to arrive or 280 MB long, 3,000 files at
  once, odd and very long names, a closed standard input, a full disk, and the output piped back in.
- Odd line ends, byte-order marks and encodings in samples and boxes, odd numbers in the options, piles
  from 1 ballot to nearly 3 × 2^56, and rounds of up to 30,000 votes. Nothing panicked.

### Gaps for the owner to decide
These follow from rules in README.md or NOTES.md, but could hurt a team. The worst come first. Gaps 1
to 3 use `--winner 8 --loser 2 --rounds 2,2,3 --risk 10%`, and a `/` parts the sample's lines.

1. **Without a seed, a ballot that ends up in a comment can give a false CONFIRMED.**
   `1 winner / 2 winner / 5 loser / 3 winner / 10 winner` is NOT CONFIRMED, with 3 of 4. With
   `# 5 loser` as its third line, it's CONFIRMED, with 4 of 4. If the numbers are indented to line up,
   one stray `#` does that, though README.md said that no one key could. So does a lost line break, as
   in `2 winner # torn5 loser`. Should a comment that ends like a ballot get a warning?
2. **A sample is CONFIRMED even if it's the whole pile and shows that the winner lost.** Ballots 1 to 4
   as `winner` and 5 to 10 as `loser` exit with 0. The only hint is "Not used: 6 ballots".
3. **`other` for a lost ballot, as in an older sample, can confirm.**
   `1 winner / 2 winner / 5 other / 3 winner / 4 winner` is CONFIRMED, and with `5 missing` it isn't.
   The program can't tell, and only README.md warns of it.
4. **`--rounds 2,500` is rounds of 2 and 500, with no warning,** though the table itself writes 2500
   that way. The table shows both rounds, and the risk holds.
5. **README.md's step 6 hides a pull line if the sample's last line has no line break.** In its example,
   `check --list sample.txt >> sample.txt` then gives
   `18 loser # Late post, ballot 48 ? # North #2, ballot 5`. A vote that's typed over that `?` is
   skipped. Ballot 8 is asked for again, so no verdict is wrong.
6. **Two boxes can have names that look the same.** `Café` with a composed and with a decomposed accent
   are both accepted, as are `A` with and without a no-break space after it. The pull list then
   doesn't show which box is meant.
7. **A large table is built again on every run, even for `--list`.** On a busy machine, round 1's 100
   lines took four minutes with `--winner 26000 --loser 24000 --rounds 100,200,29700 --risk 5%`. The
   warning goes by votes alone, so 14,999 rounds of one, from a million ballots, took 160 s and 1.1 GB
   without it.
