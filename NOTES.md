# Notes

## Open questions about the spec
None.

## Rules that must always hold
1. If the reported winner really tied or lost, then however many ballots are really blank or missing,
   the chance of stopping, over all rounds together, never exceeds the risk that's shown, which never
   exceeds the one that we chose.
2. The risk that we're shown is the table's exact risk, and rounding never makes it look smaller.
3. A threshold is the fewest votes that keep to three limits: the round's share of the risk, more
   than half of the votes drawn, and (2k − n)² × (T − 1) ≥ n × (T − n) for k votes out of n. T is the
   number of all ballots, rounded down to an even number.
4. A ballot entered twice is refused, and no ballot that we enter is dropped. None is moved, except
   into the order of a seed's draw.
5. The winner is confirmed only at the end of a round, with the votes that the table asks for.
6. A sample that never reaches the table's threshold always leads to a full hand count.
7. Entering a blank among a sample's votes never changes a round's count, and never leads to a
   confirmation that the votes alone wouldn't. With a seed, a round does wait for each blank that it
   calls for to be entered, and is then judged on its votes alone.
8. We're never asked to draw more ballots than are left, and a round that can't be finished leads to
   a full hand count.
9. With a seed, a round is judged only on exactly the ballots that it calls for. Reordering lines never
   changes the verdict, and leaving lines out of an accepted sample never gains a confirmation.
10. A pull list never names a ballot twice, outside the pile or already entered. Entering all its
    ballots as votes finishes the round.
11. Every ballot has exactly one place, within its box's count, and no two share one.
12. However an accepted sample's lines are shared among files, and in whatever order those are given,
    the verdict and the pull list are the same.
13. A warning never changes standard output, the verdict or the exit code.
14. A round shows a number of votes needed exactly when some check could stop there.

## Other rules
- `other` is a ballot that's in hand and is blank or spoiled. It's set aside, and takes no place in a
  round. `missing` is one that can't be found or agreed on, and counts exactly as `loser`. Both obey
  the other rules for lines, whether or not `--other` was given.
- A table is refused exactly when the winner has no more votes than the loser, or the rounds add up
  to more than their votes together.
- The refusal of a line that can't be read also names `missing`. Rounds that fit in the pile, but not
  in its votes, are told that the blanks are set aside.
- The tie that's shown has T/2 votes each, whatever `--other` says, and a round that goes past T adds
  nothing to its risk. `--exact` counts sequences of its votes, as long as all the rounds but at most T.
- The chances "as reported" are for drawing from the reported votes for the two. The workload
  includes the ballots that are set aside.
- Each round gets an equal share of the risk, and what a round can't use passes to the next.
- A round's size is its own votes, and not the total so far. It has no thousands comma, so
  `--rounds 2,500` is two rounds, and `1,050` is 1 and 50.
- A ballot is identified by its number in the pile, from 1 to the number of all ballots.
- A ballot entered twice spoils the whole sample, until the line is corrected.
- A comment may hold what reads as a ballot, as in `# 417 loser`, and it's skipped.
- A round ends at its last vote. After a confirming round or the table's last, "Not used" counts every
  ballot entered later, of any kind. A round that can't be finished gets no line, and no "Not used".
- Ballots entered after a confirming round never undo it, even if they're the whole pile and show that
  the winner lost. With a seed, they do have to be ballots that some round calls for.
- Today's speed is enough, so the table is built again each time that a sample is judged.
- A threshold is only judged once its round is complete. Ballots entered after the verdict don't
  change it, though a mistake among them still has the sample refused.
- A round at which no sequence of `winner` and `loser` votes stops, having passed the earlier ones, is
  shown as "can't stop", and in a judgment as "too few drawn to stop". The reported totals don't limit
  those sequences, since they may be wrong. Such a round is still drawn, and has its share of the risk.
- `007` and `7` are the same ballot, and a vote may be written in capitals.
- Lines end with LF or CR LF. A comment that holds another kind of line break, or any control
  character but a tab, has the sample refused, since it could hide a ballot. Tabs, carriage returns
  and form feeds at its very end are ignored.
- The risk needs its % sign, lies between 0% and 100%, and has at most 16 decimal places.
- An option that's given twice is refused.
- Risks are rounded up, to three more places than the accepted risk has. The chance of a full hand
  count is rounded up too, the chance of stopping as reported down, and the workload to the nearest
  tenth.
- If the rounds add up to 15,000 votes or more, standard error first says that it will take a while.
- The warning about rising numbers goes by every ballot's number, including those that are set aside or
  not used, and comes with any verdict. A `missing` ballot is one of its votes.

### With a seed
- A seed is 20 or more of the digits 0 to 9, and nothing else. It's hashed as typed, so leading zeros
  count.
- Try i picks ballot 1 + (SHA-256 of `SEED,i`, big-endian) mod (all ballots). A ballot that's picked
  again is skipped.
- A round calls for the draw's ballots from the first, until those not entered as `other` number its
  "Drawn in all". It's finished once they're all entered. If the pile runs out first, it calls for the
  whole pile and can't be finished. A blank that's entered early counts toward that at once.
- Ballots that are entered early wait for their round, but "Sample:" counts them. "Not used" counts
  those that come later in the draw than the last round that was judged. "Draw another" counts the
  pull list.
- The warning about an early ballot goes by what the round calls for now, so it ends once a blank makes
  room for that ballot. It names files and orders its lines as a refusal does.
- A ballot that no round calls for has the sample refused, with exit code 1. Those lines are named in
  the file's order, once every line can be read and the table has been built.
- With no sample, the pull list is round 1's. There's none after CONFIRMED or FULL HAND COUNT, and
  `--list` then prints nothing. `--list` changes no exit code, and leaves out `--exact`'s line.
- A box's count is digits alone, and white space parts it from the name. The name is trimmed of spaces,
  tabs, carriage returns and form feeds. One that's all white space, of any kind, is absent.
- Each line of the boxes' file that isn't valid UTF-8 is refused by its number, with exit code 2. In a
  sample, such bytes only matter outside a comment.
- Two boxes' names are the same only if they'd be printed the same, so capitals tell them apart.
- The boxes are read before the sample. Every wrong line is named, and the counts are only added up
  once there's none. A count of 2^63 or more is refused by its line, and not by the total.

### With several sample files
- Each file has its own byte-order mark, its own last line and its own line numbers, and may be empty.
  The ballots of all the files are one sample.
- A ballot that's in two files is entered twice, even with the same vote, or if one file is given
  twice. The later line is refused, in the order that the files were given.
- A refusal has the file's name before every line that it names, including the one where a ballot was
  first entered, even in the same file. It goes through the files in the order given.
- A name is shown as typed, without quotes, and `-` as `standard input`. The exceptions are control
  characters other than a tab, direction marks and bytes that aren't UTF-8. Those are escaped, as in
  `\x0a`, so that a name can't add a line that looks like a verdict.
- A file's tally counts its ballots of every kind, including those that are set aside, early or not
  used. `--list` leaves the tallies out. A single file gets no tally, and no name in a refusal.
- Every file is read before any line is looked at, so one that can't be read exits with 2, whatever the
  others hold. So do `-` given twice and several files without a seed, before anything is read.
