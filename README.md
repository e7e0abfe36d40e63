# Ballots Enough to Stop

A command for a team that checks the reported winner of a two-way contest by hand, on randomly drawn
postal ballots. It prints how many votes the winner needs after each round, and judges the sample
against that table. The risk of confirming a tie comes from counting every draw sequence, without
replacement and in whole numbers, so nothing is approximated or simulated.

To build it:

    stet release -o out/ballots-enough

## Make the table

    out/ballots-enough --winner 850 --loser 338 --other 12 --rounds 20,20,40 --risk 5%

    Reported: 850 for the winner, 338 for the loser, 12 blank or spoiled.
    Draw at random from 1,200 ballots, numbered from 1, and put none back.
    Set aside a blank or spoiled ballot, and draw another in its place.

                  Drawn      Winner's  Stopped by now  Stopped by now
    Round  Draw  in all  votes needed         if tied  if as reported
        1    20      20            16          0.558%           28.4%
        2    20      40            27          2.080%           78.4%
        3    40      80            49          3.831%           98.7%

    Risk of confirming a tie: 3.831% (accepted: 5%)
    Expected workload if the report is right: 57.6 ballots
    Chance of a full hand count if the report is right: 1.3%

`--other` is for blank and spoiled ballots, and `--rounds` says how many more votes each round draws,
not counting the ballots that are set aside. Write 2500 and not 2,500, which is two rounds. Add
`--exact` to see the risk as a fraction. The rounds get equal shares of the risk, and what one can't
use passes to the next. The workload is the average number of ballots looked at, including those set
aside, where a full hand count is the whole pile.

The first count may be wrong about blanks too, so the risk doesn't rely on `--other`. The tie that's
shown gives each side half of all the ballots, rounded down. A threshold always asks for a lead that's
clear enough for a tie with more blanks to stop no more often than that one.

Rounds that add up to 5,000 ballots take under a second, 10,000 about 5 seconds and 20,000 about 40.
Thousands of tiny rounds take longer: 10,000 rounds of one ballot need half a minute and 500 MB.

## Judge a sample

Write a line for each ballot that you draw, with its number in the pile and a word, as in
`417 winner`:

| Word | The ballot | How it counts |
|-|-|-|
| `winner`, `loser` | is a vote for that side | It takes a place in its round |
| `other` | is in your hand, and is blank or spoiled | It's set aside. Draw another in its place |
| `missing` | can't be found, or you can't agree on it | Exactly as `loser`. Don't draw another |

**Never write `other` for a ballot that you can't find or agree on.** It may be the loser's vote, and
setting it aside could confirm the wrong winner. `other` used to cover lost ballots too, so change
those to `missing` in an older sample.

A `#` starts a comment, which is never counted. A line that begins like `#417` could be either, so
it's refused. **Joining files can hide a ballot in a comment:** if one ends in a comment with no line
break, the next one's first ballot becomes part of it. So check the number of ballots entered.

Then give the same options and the file, or `-` for standard input:

    out/ballots-enough --winner 850 --loser 338 --other 12 --rounds 20,20,40 --risk 5% example/sample.txt

It prints the table again, and then:

    Sample: 41 ballots entered, 1 set aside.
    Round 1: 15 of 20 for the winner, 16 needed.
    Round 2: 28 of 40 for the winner, 27 needed.
    CONFIRMED: round 2 reached its threshold, so the check can stop.

| Exit code | Meaning |
|-|-|
| 0 | The winner is confirmed, or no sample was given |
| 1 | The sample was refused, as for a ballot entered twice. Each such line is named |
| 2 | The options allow no table, or the sample couldn't be read or the output written |
| 3 | Not confirmed yet. Draw more ballots, or else count them all |
| 4 | No round reached its threshold, and no other can be finished, so do a full hand count |

The risk only holds if you do three things that the program can't check. Fix the options before you
draw, and don't change them. Draw at random from the whole pile. Enter every ballot, in the order
that it was drawn, and with the right word.

## What's proved

The proofs cover every contest and sample, of any size, on runs that finish. They don't rule out a
crash or running out of memory.

- If the reported winner really tied or lost, by any margin and with any number of blank or missing
  ballots, the share of all sequences of votes that the table stops, over all rounds together, is at
  most the risk that's shown, and so at most the accepted one. That takes the total number of ballots
  to be right. src/draws.stet defines those sequences.
- The table's chances of stopping are exact, both for the two sides' reported votes and for the tie
  that's shown. So is the chance of a full hand count.
- The expected workload is the exact average of the votes drawn, at (ballots + 1) / (votes + 1)
  ballots for each, with a full hand count as the whole pile. That's also proved to be what a vote
  costs on average. The workload always lies between the first round and the whole pile.
- Each figure that's worked out for the table's rows and the three lines below it is the exact value,
  rounded by less than one in the last place. Risks and the chance of a full hand count go up, the
  chance of stopping as reported goes down, and the workload goes to the nearest tenth. The overall
  risk is never rounded past the accepted one, and the line for `--exact` has its true counts.
- The table has the rounds that were asked for. Each needs the fewest votes, k out of n, that keep to
  its share of the risk, are more than half, and have (2k − n)² × (T − 1) ≥ n × (T − n), where T is
  the number of votes in the tie that's shown.
- A table is refused exactly when the winner has no more votes than the loser, or the rounds add up to
  more than their votes together.
- A sample is refused as a whole exactly when a ballot's number is repeated or outside the pile, or a
  line can't be read. Otherwise it's the ballots on its lines, with none dropped, added, changed or
  moved. Nothing after a `#` is a ballot, so `# 417 loser` is skipped. src/entries.stet defines what
  a line means.
- Only `other` ballots are set aside. Entering one anywhere in a sample changes no round's votes, nor
  whether a round confirms the winner.
- The verdict is "confirmed" exactly when a finished round has the votes that it needs. It's "full
  hand count" exactly when none has, and no other round can be finished with the ballots not yet
  entered. Otherwise the round under way lacks no more votes than there are ballots left. The
  judgment's last line begins with CONFIRMED or FULL HAND COUNT in just those first two cases.
- Once the options are read, the table is built from them, and what's judged is the sample as it was
  read. A refused sample gets no table and no verdict. Given a sample, the program then exits with 0
  only for "confirmed", and with 4 only for "full hand count".

## What's only tested

- That src/draws.stet describes real drawing, and counts just the samples that get "confirmed".
  That includes that where the blanks fall has no bearing on the order of the votes. Tables,
  workloads and verdicts are checked against every shuffle of generated piles of up to 10 ballots,
  blanks included.
- Reading the command line, including the risk's digits and which file is opened. Of `--rounds`, it's
  proved that the sizes that are accepted are the numbers between its commas.
- That one stray key on a ballot's line can't make it vanish. It can still change its number.
- Repeating the reported totals and the accepted risk in the output.
- Laying the rows out under their headings, the commas and % signs in rounded figures, the rest of
  the wording, and writing it all to standard output. For 69 contests, with up to 2,020 draws and
  piles of up to 2^57 ballots, the whole printed table is compared with a separate calculation.
- The judgment's lines for each round, the numbers that it prints of ballots set aside, not used and
  still to draw, which lines a refusal names, and which of the exit codes 1, 2 and 3 is used.
