# Notes

## Open questions about the spec
- **How is the risk shared among the rounds?** The spec only limits the total. Each round gets an
  equal share, and what a round can't use passes to the next.
- **What is a tie when some ballots are blank or spoiled, or their number is odd?** The first count
  may be wrong about blanks too, so a tie is the best that a wrong winner can do: half of all the
  ballots, rounded down. So a winner who was reported with no more than that gets no table, even at
  450 to 50 with 500 blanks. Blanks also cost work: at 510 to 190, with rounds of 100,100,200 and a
  5% risk, 300 blanks take the chance of a full hand count from 0.1% to 89.2%. The alternative is to
  leave blanks out of the sample's count, and test the winner against the loser alone.
- **Is a round's size its own ballots, or the total so far?** Its own.
- **May a round's size have a thousands comma?** No. `--rounds 2,500` is two rounds, of 2 and 500,
  and `1,050` is 1 and 50, as the table then shows. The risk still holds. The alternative is another
  separator between rounds, since `20,200` could mean either.
- **How is a ballot identified?** By its number in the pile, from 1 to the number of ballots.
- **Does a ballot entered twice spoil the whole sample?** Yes, until the line is corrected. It may be
  a mistyped number, and skipping it would drop a ballot that was really drawn.
- **May a comment hold what reads as a ballot?** Yes, so that a line can be set aside, as in
  `# 417 loser`. But a ballot that gets there by mistake is skipped, and only the count of ballots
  entered shows it. That happens if two files are joined, and the first ends in a comment with no
  line break. The alternative is to refuse every comment that has a number followed by a vote.
- **Should ballots entered after a confirming round be able to undo it?** They can't, even if they
  are the whole pile and show that the winner lost. They're reported as "Not used". That is within
  the accepted risk. The alternative is a warning when the sample disproves the reported totals.
- **How large a sample has to be quick?** 20,000 draws take about half a minute and 40,000 about six
  minutes, each time that a sample is judged. The alternative is to save the table between runs.

## Rules that must always hold
1. If the contest was really tied, or the reported winner really lost, the chance of stopping, over
   all rounds together, never exceeds the risk that we chose.
2. The risk that we're shown is the table's exact risk, and rounding never makes it look smaller.
3. We're never asked for more votes than a round's share of the risk requires, except that a winner
   is never confirmed without more than half of the sample.
4. A ballot entered twice is refused, and no ballot that we enter is dropped or moved.
5. The winner is confirmed only at the end of a round, with the votes that the table asks for.
6. A sample that never reaches the table's threshold always leads to a full hand count.

## Other rules
- A ballot entered as `other` (blank, spoiled or not found) takes its place in a round, and doesn't
  help the winner.
- A threshold is only judged once its round is complete. Ballots entered after the verdict don't
  change it, though a mistake among them still has the sample refused.
- A round that's too small to stop within its share of the risk is shown as "can't stop".
- `007` and `7` are the same ballot, and a vote may be written in capitals.
- Lines end with LF or CR LF. A comment that holds another kind of line break, or any control
  character but a tab, has the sample refused, since it could hide a ballot. Tabs, carriage returns
  and form feeds at its very end are ignored.
- The risk needs its % sign, lies between 0% and 100%, and has at most 16 decimal places.
- An option that's given twice is refused.
- Risks are rounded up, to three more places than the accepted risk has. The chance of a full hand
  count is rounded up too, the chance of stopping as reported down, and the workload to the nearest
  tenth.
- If the rounds add up to 15,000 ballots or more, standard error first says that it will take a while.
