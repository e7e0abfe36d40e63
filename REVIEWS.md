# Reviews

## 2027-01-09, after "Take a sample file from each counting desk"

**No bug was found in the program.** One sentence of README.md promised too much (gap 1 below).

### What I tried
- 6,000 random checks of up to 28 ballots, against a separate calculation in exact fractions. They had
  blank and missing ballots, lines left out, and either no seed or a seed and up to four files. Every
  threshold, chance of stopping, workload, tally, verdict, pull list and exit code matched, as did the
  lines that no round calls for. For a tenth of the tables, I also tried every pile in which the winner
  tied or lost, and none stopped more often than the tie that's shown.
- Files that are empty, given twice, linked, unreadable, slow to arrive or 280 MB long, 3,000 files at
  once, odd and very long names, a closed standard input, a full disk, and the output piped back in.
- Odd line ends, byte-order marks and encodings in samples and boxes, odd numbers in the options, piles
  from 1 ballot to nearly 3 × 2^56, and rounds of up to 30,000 votes. Nothing panicked.

### Gaps for the owner to decide
These follow from rules in README.md or NOTES.md, but could hurt a team. The worst come first. Gaps 1
to 3 use `--winner 8 --loser 2 --rounds 2,2,3 --risk 10%`, and a `/` parts the sample's lines.

1. **Without a seed, a ballot that ends up in a comment can give a false CONFIRMED.**
   `1 winner / 2 winner / 5 loser / 3 winner / 10 winner` is NOT CONFIRMED, with 3 of 4. With
   `# 5 loser` as its third line, it's CONFIRMED, with 4 of 4. If the numbers are indented to line up,
   one stray `#` does that, though README.md said that no one key could. So does a lost line break, as
   in `2 winner # torn5 loser`. Should a comment that ends like a ballot get a warning?
2. **A sample is CONFIRMED even if it's the whole pile and shows that the winner lost.** Ballots 1 to 4
   as `winner` and 5 to 10 as `loser` exit with 0. The only hint is "Not used: 6 ballots".
3. **`other` for a lost ballot, as in an older sample, can confirm.**
   `1 winner / 2 winner / 5 other / 3 winner / 4 winner` is CONFIRMED, and with `5 missing` it isn't.
   The program can't tell, and only README.md warns of it.
4. **`--rounds 2,500` is rounds of 2 and 500, with no warning,** though the table itself writes 2500
   that way. The table shows both rounds, and the risk holds.
5. **README.md's step 6 hides a pull line if the sample's last line has no line break.** In its example,
   `check --list sample.txt >> sample.txt` then gives
   `18 loser # Late post, ballot 48 ? # North #2, ballot 5`. A vote that's typed over that `?` is
   skipped. Ballot 8 is asked for again, so no verdict is wrong.
6. **Two boxes can have names that look the same.** `Café` with a composed and with a decomposed accent
   are both accepted, as are `A` with and without a no-break space after it. The pull list then
   doesn't show which box is meant.
7. **A large table is built again on every run, even for `--list`.** On a busy machine, round 1's 100
   lines took four minutes with `--winner 26000 --loser 24000 --rounds 100,200,29700 --risk 5%`. The
   warning goes by votes alone, so 14,999 rounds of one, from a million ballots, took 160 s and 1.1 GB
   without it.

## 2027-01-09, a second review of the same code

**One small bug was found, in a label.** It changes no verdict and no risk.

### Bug: a round that can't stop is shown with a threshold that nobody can reach
- **Input:** `--winner 850 --loser 338 --rounds 8,2 --risk 1%`.
- **Right answer:** round 2's row says "can't stop", as NOTES.md asks for a round that's too small to
  stop within its share of the risk. Round 1 stops at 8 of 8, so a check that goes on has at most 7, and
  at most 9 of 10 after round 2. Stopping at 9 would make the risk 1.146%. Of the 1,024 sequences of ten
  votes, round 2 stops none.
- **What it did:** the row says that 10 votes are needed, as if the round could confirm. A sample of one
  `loser` and then nine `winner`, the best that gets that far, is told "9 of 10 for the winner, 10
  needed". The only hint is that the "Stopped by now" columns repeat round 1's figures.
- I only saw it in later rounds of 1 to 3 votes, so it matters most to a team that checks after every
  ballot. With 100 rounds of one at 5%, 7 rows say "can't stop", and 53 more can't but show a number.

### What I tried
- Whether each threshold can be reached, in about 2,000 tables with small later rounds.
- Interrupting, ending and pausing a run, typing the sample at a terminal that then hangs up, slow and
  non-blocking pipes on all three streams, and 2,000 runs while the sample's file was being replaced. No
  partial or mixed sample was judged, and none of 100,000 refusals was lost.
- Every Unicode character in a desk's file name, names that look like options, and more ways to write
  the options. 5,000 odd box names were either refused, or gave pull lines that read back as a sample.
- The times of tables with up to 20,000 votes and piles of up to 155 million. With three running at
  once, they took up to about twice what README.md says. Two million ballots' lines took under a second.

### More gaps for the owner to decide
The worst come first. Gaps 8 to 11 use the options of README.md's "A whole check".

8. **Leaving `--seed` off can turn a full hand count into CONFIRMED.** A seeded sample may be in any
   order, such as by number: `3 winner / 8 winner / 10 winner / 14 other / 15 winner / 16 loser /
   17 loser / 18 loser / 19 loser`. That's FULL HAND COUNT with the seed, and CONFIRMED without it and
   `--boxes`. Should a sample whose numbers only rise get a warning when there's no seed?
9. **A mistyped number can stand in for a later round's ballot.** In step 6, type `10 winner` for
   `8 winner`. It's accepted as early, and 8 is asked for again, but 10 is on no pull list. The check
   ends in CONFIRMED, though it's FULL HAND COUNT if ballot 10 is really the loser's. Should the output
   name the ballots that were entered early?
10. **A sample that's piped in without `-` is ignored, and the exit code is that of CONFIRMED.**
    `check < sample.txt` exits with 0 for gap 8's sample. It prints no verdict, so a person would
    notice, but a script wouldn't.
11. **The boxes' file can go wrong without a warning.** If its lines are reversed after step 4, ballot 8
    becomes "North #2, ballot 2" and not 5, though the sample's comments still show the old places. If
    it's saved as Windows-1251, Cyrillic names are accepted, and each letter is printed as U+FFFD.
12. **A team is asked to draw on when no round can confirm any more.** With the options of "Make the
    table", 40 `loser` lines get "draw another 40 ballots", though round 3 needs 49 of 80.
13. **No claim says that the number of all ballots includes the blanks.** README.md says so only of the
    boxes, but the risk, the workload and the seed's draw rest on that number too. In a scratch clone I
    left `--other` out of `Contest.ballots`, and all 183 claims still held. The tests caught it, and the
    committed code is right.
