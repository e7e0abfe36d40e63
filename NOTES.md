# Notes

## Open questions about the spec
- **How is the risk shared among the rounds?** The spec only limits the total. Each round gets an
  equal share, and what a round can't use passes to the next.
- **What is a tie when some ballots are blank or spoiled, or their number is odd?** The first count
  may be wrong about blanks too, so a tie is the best that a wrong winner can do: half of all the
  ballots, rounded down. So a winner who was reported with no more than that gets no table.
- **Is a round's size its own ballots, or the total so far?** Its own.
- **How is a ballot identified?** By its number in the pile, from 1 to the number of ballots.
- **Does a ballot entered twice spoil the whole sample?** Yes, until the line is corrected. It may be
  a mistyped number, and skipping it would drop a ballot that was really drawn.

## Rules that must always hold
1. If the contest was really tied, or the reported winner really lost, the chance of stopping, over
   all rounds together, never exceeds the risk that we chose.
2. The risk that we're shown is the table's exact risk, and rounding never makes it look smaller.
3. We're never asked for more votes than a round's share of the risk requires, except that a winner
   is never confirmed without more than half of the sample.
4. A ballot entered twice is refused, and no ballot that we enter is dropped or moved.
5. The winner is confirmed only at the end of a round, with the votes that the table asks for.
6. A sample that never reaches the table's threshold always leads to a full hand count.

## Other rules
- A ballot entered as `other` (blank, spoiled or not found) takes its place in a round, and doesn't
  help the winner.
- A threshold is only judged once its round is complete. Ballots entered after the verdict don't
  change it, though a mistake among them still has the sample refused.
- A round that's too small to stop within its share of the risk is shown as "can't stop".
- `007` and `7` are the same ballot, and a vote may be written in capitals.
- Lines end with LF or CR LF. A comment that holds another kind of line break, or any control
  character but a tab, has the sample refused, since it could hide a ballot. Tabs, carriage returns
  and form feeds at its very end are ignored.
- The risk needs its % sign, lies between 0% and 100%, and has at most 16 decimal places.
- An option that's given twice is refused.
- Risks are rounded up, to three more places than the accepted risk has. The chance of a full hand
  count is rounded up too, the chance of stopping as reported down, and the workload to the nearest
  tenth.
- If the rounds add up to 15,000 ballots or more, standard error first says that it will take a while.
