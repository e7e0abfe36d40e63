# Notes

## Open questions about the spec
- **Does "all other wording stays" cover two refusals that would now mislead?** Each keeps its words
  and gets an ending. A line that can't be read also names `missing`, or a lost ballot would be
  entered as `other`. Rounds that fit in the pile, but not in its votes, are told that the blanks
  are set aside.

## Rules that must always hold
1. If the reported winner really tied or lost, then however many ballots are really blank or missing,
   the chance of stopping, over all rounds together, never exceeds the risk that's shown, which never
   exceeds the one that we chose.
2. The risk that we're shown is the table's exact risk, and rounding never makes it look smaller.
3. A threshold is the fewest votes that keep to three limits: the round's share of the risk, more
   than half of the votes drawn, and (2k − n)² × (T − 1) ≥ n × (T − n) for k votes out of n. T is the
   number of all ballots, rounded down to an even number.
4. A ballot entered twice is refused, and no ballot that we enter is dropped or moved.
5. The winner is confirmed only at the end of a round, with the votes that the table asks for.
6. A sample that never reaches the table's threshold always leads to a full hand count.
7. Entering a blank among a sample's votes never changes a round's count, and never leads to a
   confirmation that the votes alone wouldn't.
8. We're never asked to draw more ballots than are left, and a round that can't be finished leads to
   a full hand count.

## Other rules
- `other` is a ballot that's in hand and is blank or spoiled. It's set aside, and takes no place in a
  round. `missing` is one that can't be found or agreed on, and counts exactly as `loser`. Both obey
  the other rules for lines, whether or not `--other` was given.
- A table is refused exactly when the winner has no more votes than the loser, or the rounds add up
  to more than their votes together.
- The tie that's shown has T/2 votes each, whatever `--other` says, and a round that goes past T adds
  nothing to its risk. `--exact` counts sequences of its votes, as long as all the rounds but at most T.
- The chances "as reported" are for drawing from the reported votes for the two. The workload
  includes the ballots that are set aside.
- Each round gets an equal share of the risk, and what a round can't use passes to the next.
- A round's size is its own votes, and not the total so far. It has no thousands comma, so
  `--rounds 2,500` is two rounds, and `1,050` is 1 and 50.
- A ballot is identified by its number in the pile, from 1 to the number of all ballots.
- A ballot entered twice spoils the whole sample, until the line is corrected.
- A comment may hold what reads as a ballot, as in `# 417 loser`, and it's skipped.
- A round ends at its last vote. After a confirming round or the table's last, "Not used" counts every
  ballot entered later, of any kind. A round that can't be finished gets no line, and no "Not used".
- Ballots entered after a confirming round never undo it, even if they're the whole pile and show that
  the winner lost.
- Today's speed is enough, so the table is built again each time that a sample is judged.
- A threshold is only judged once its round is complete. Ballots entered after the verdict don't
  change it, though a mistake among them still has the sample refused.
- A round that's too small to stop within its share of the risk is shown as "can't stop".
- `007` and `7` are the same ballot, and a vote may be written in capitals.
- Lines end with LF or CR LF. A comment that holds another kind of line break, or any control
  character but a tab, has the sample refused, since it could hide a ballot. Tabs, carriage returns
  and form feeds at its very end are ignored.
- The risk needs its % sign, lies between 0% and 100%, and has at most 16 decimal places.
- An option that's given twice is refused.
- Risks are rounded up, to three more places than the accepted risk has. The chance of a full hand
  count is rounded up too, the chance of stopping as reported down, and the workload to the nearest
  tenth.
- If the rounds add up to 15,000 votes or more, standard error first says that it will take a while.
