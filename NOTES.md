# Notes

## Open questions about the spec
None.

## Rules that must always hold
1. If the reported winner really tied or lost, then however many ballots are really blank or missing,
   the chance of stopping, over all rounds together, never exceeds the risk that's shown, which never
   exceeds the one that we chose. The risk that's shown is the table's exact risk, and rounding never
   makes it look smaller.
2. A threshold is the fewest votes that keep to three limits: the round's share of the risk, more
   than half of the votes drawn, and (2k − n)² × (T − 1) ≥ n × (T − n) for k votes out of n. T is the
   number of all ballots, rounded down to an even number. A round shows its threshold exactly when
   some check could stop there.
3. A ballot entered twice is refused, and no ballot that we enter is dropped. None is moved, except
   into the order of a seed's draw.
4. The winner is confirmed only at the end of a round, with the votes that the table asks for.
5. A sample that never reaches the table's threshold always leads to a full hand count. So does a round
   that can't be finished, and we're never asked to draw more ballots than are left.
6. Entering a blank among a sample's votes never changes a round's count, and never leads to a
   confirmation that the votes alone wouldn't.
7. With a seed, a round waits for all the ballots that it calls for, blanks included, and is judged on
   exactly the votes among those. Leaving lines out of an accepted sample never gains a confirmation.
8. With a seed, the verdict and the pull list are the same however an accepted sample's lines are
   ordered or shared among files, and in whatever order those files are given.
9. A pull list never names a ballot twice, outside the pile or already entered. Entering all its
   ballots as votes finishes the round.
10. Every ballot has exactly one place, within its box's count, and no two share one.
11. A warning never changes standard output, the verdict or the exit code.

## Other rules
These are the rules that neither SPEC.md nor README.md gives.

### The options and the table
- An option that's given twice is refused.
- The risk needs its % sign, lies between 0% and 100%, and has at most 16 decimal places. The table's
  risks have three more places than it has.
- Rounds that fit in the pile, but not in its votes, are told that the blanks are set aside.
- A round that goes past the tie's T votes adds nothing to the risk. `--exact` counts sequences of those
  votes, as long as all the rounds but at most T.
- Whether a round can stop doesn't go by the reported totals, since they may be wrong. One that can't
  still has its share of the risk.
- If the rounds add up to 15,000 votes or more, standard error first says that it will take a while.

### Reading the files
- The boxes are read first, and then every sample file, before any sample line is looked at. So wrong
  boxes or a file that can't be read exit with 2, whatever the samples hold. So do `-` given twice and
  several files without a seed, before anything is read. The sample's lines are checked before the table
  is built.
- Each file may begin with up to two byte-order marks. Lines end with LF or CR LF, and blank ones are
  skipped.
- A comment or a box's name is refused if it holds another kind of line break, or any control character
  but a tab, since it could hide a ballot. Tabs, carriage returns and form feeds at its very end are
  ignored.
- `007` and `7` are the same ballot, and a vote may be written in capitals. `other` may be entered
  whether or not `--other` was given. The refusal of a line that can't be read names all four words.
- In a sample, bytes that aren't UTF-8 only matter outside a comment.
- A ballot that's in two files is entered twice, even with the same vote, or if one file is given
  twice. The later line is the one that's refused.
- A box's count is digits alone, and white space parts it from the name. The name is trimmed of spaces,
  tabs, carriage returns and form feeds. One that's all white space, of any kind, is absent. Two names
  are the same only if they'd be printed the same, so capitals tell them apart.
- Every wrong line of the boxes' file is named, and the counts are only added up once there's none. A
  count of 2^63 or more is refused by its line, and not by the total.

### The judgment
- A round ends at its last vote. After a confirming round or the table's last, "Not used" counts every
  ballot, of any kind, that comes later in the draw. A round that can't be finished gets no line, and no
  "Not used".
- Ballots that come after the verdict never change it, even if they're the whole pile and show that the
  winner lost. A mistake among them still has the sample refused.
- "Sample:" and each file's tally count every entered ballot, including those that are early or not used.
- The warning about rising numbers comes with any verdict, and counts a `missing` ballot as a vote.

### With a seed
- If the pile runs out before a round is full, that round calls for the whole pile and can't be finished.
- A blank that's entered early makes room for another ballot at once. That can end the warning about an
  early ballot, which goes by what the round calls for now.
- The ballots that no round calls for are only named once every line can be read and the table has been
  built.
- "Draw another" counts the pull list.
- `--list` changes no exit code. It leaves out `--exact`'s line and the tallies, and prints nothing after
  CONFIRMED or FULL HAND COUNT.

### Naming files
- A single sample file is never named, and gets no tally. With several, the file's name comes before
  every line's number, including that of the line where a ballot was first entered, even in the same file.
- Tallies, refusals and warnings go through the files in the order given, and through each one's lines in
  order.
- A name is shown as typed, without quotes. The exceptions are control characters other than a tab,
  direction marks and bytes that aren't UTF-8. Those are escaped, as in `\x0a`, so that a name can't add
  a line that looks like a verdict.
