# Notes

## Open questions about the spec
- **How is the risk shared among the rounds?** The spec only limits the total. Each round gets an
  equal share, and what a round can't use passes to the next.
- **What is a tie when some ballots are blank or spoiled, or their number is odd?** The first count
  may be wrong about blanks too, so a tie is the best that a wrong winner can do: half of all the
  ballots, rounded down. So a winner who was reported with no more than that gets no table.
- **Is a round's size its own ballots, or the total so far?** Its own.
- **How is a ballot identified?** By its number in the pile, from 1 to the number of ballots.
- **Does a ballot entered twice spoil the whole sample?** Yes, until the line is corrected. It may be
  a mistyped number, and skipping it would drop a ballot that was really drawn.

## Rules that must always hold
1. If the contest was really tied, the chance of stopping, over all rounds together, never exceeds
   the risk that we chose.
2. The risk that we're shown is the table's exact risk, and rounding never makes it look smaller.
3. We're never asked for more votes than a round's share of the risk requires, except that a winner
   is never confirmed without more than half of the sample.
4. A ballot entered twice is refused.
5. The winner is confirmed only at the end of a round, with the votes that the table asks for.
6. A sample that never reaches the table's threshold always leads to a full hand count.
