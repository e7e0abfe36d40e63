# Ballots Enough to Stop

A command for a team that checks the reported winner of a two-way contest by hand, on randomly drawn
postal ballots. It prints how many votes the winner needs after each round, and judges the sample
against that table. The risk of confirming a tie comes from counting every draw sequence, without
replacement and in whole numbers, so nothing is approximated or simulated.

To build it:

    stet release -o out/ballots-enough

## Make the table

    out/ballots-enough --winner 850 --loser 338 --other 12 --rounds 20,20,40 --risk 5%

    Reported: 850 for the winner, 338 for the loser, 12 blank or spoiled.
    Draw at random from 1,200 ballots, numbered from 1, and put none back.

                  Drawn      Winner's  Stopped by now  Stopped by now
    Round  Draw  in all  votes needed         if tied  if as reported
        1    20      20            16          0.558%           26.1%
        2    20      40            27          2.080%           75.2%
        3    40      80            49          3.831%           98.1%

    Risk of confirming a tie: 3.831% (accepted: 5%)
    Expected workload if the report is right: 65.5 ballots
    Chance of a full hand count if the report is right: 1.9%

`--other` is for blank and spoiled ballots, and `--rounds` says how many more ballots each round
draws. Write 2500 and not 2,500, which is two rounds. Add `--exact` to see the risk as a fraction.
The rounds get equal shares of the risk, and what one can't use passes to the next. The workload is
the average number of ballots looked at, where a full hand count is the whole pile.

Rounds that add up to 5,000 ballots take under a second, 10,000 about 5 seconds and 20,000 about 40.
Thousands of tiny rounds take longer: 10,000 rounds of one ballot need half a minute and 500 MB.

## Judge a sample

Write a line for each ballot, with its number in the pile and `winner`, `loser` or `other`, as in
`417 winner`. A `#` starts a comment, which is never counted. A line that begins like `#417` could be
either, so it's refused. Then give the same options and the file, or `-` for standard input:

    out/ballots-enough --winner 850 --loser 338 --other 12 --rounds 20,20,40 --risk 5% example/sample.txt

It prints the table again, and then:

    Sample: 40 ballots entered.
    Round 1: 15 of 20 for the winner, 16 needed.
    Round 2: 28 of 40 for the winner, 27 needed.
    CONFIRMED: round 2 reached its threshold, so the check can stop.

| Exit code | Meaning |
|-|-|
| 0 | The winner is confirmed, or no sample was given |
| 1 | The sample was refused, as for a ballot entered twice. Each such line is named |
| 2 | The options allow no table, or the sample couldn't be read or the output written |
| 3 | Not confirmed yet. Draw more ballots, or else count them all |
| 4 | No round reached its threshold, so do a full hand count |

The risk only holds if you do three things that the program can't check. Fix the options before you
draw, and don't change them. Draw at random from the whole pile. Enter every ballot, in the order
that it was drawn.

## What's proved

The proofs cover every contest and sample, of any size, on runs that finish. They don't rule out a
crash or running out of memory.

- If the reported winner really tied or lost, by any margin and with any number of blanks, the share
  of all draw sequences that the table stops, over all rounds together, is at most the accepted risk.
  That takes the total number of ballots to be right. src/draws.stet defines those sequences.
- The table's chances of stopping are exact, both for the reported totals and for the worst tie, in
  which the winner has half of all the ballots, rounded down. So are the chance of a full hand count
  and the expected workload, which always lies between the first round and the whole pile.
- Each figure that's worked out for the table's rows and the three lines below it is the exact value,
  rounded by less than one in the last place. Risks and the chance of a full hand count go up, the
  chance of stopping as reported goes down, and the workload goes to the nearest tenth. The overall
  risk is never rounded past the accepted one, and the line for `--exact` has its true counts.
- The table has the rounds that were asked for. Each needs more than half of the sample, and beyond
  that, the fewest votes that keep to its share of the risk.
- A table is refused only if the winner has no more than half of all the ballots, or the rounds draw
  more ballots than there are.
- A sample is refused as a whole exactly when a ballot's number is repeated or outside the pile, or a
  line can't be read. Otherwise it's the ballots on its lines, with none dropped, added, changed or
  moved. Nothing after a `#` is a ballot, so `# 417 loser` is skipped. src/entries.stet defines what
  a line means.
- The verdict is "confirmed" exactly when a finished round has the votes that it needs. It's "full
  hand count" exactly when every round is finished and none has. The judgment's last line begins
  with CONFIRMED or FULL HAND COUNT in just those cases.
- Once the options are read, the table is built from them, and what's judged is the sample as it was
  read. A refused sample gets no table and no verdict. Given a sample, the program then exits with 0
  only for "confirmed", and with 4 only for "full hand count".

## What's only tested

- That src/draws.stet describes real drawing, and counts just the samples that get "confirmed".
  Tables, workloads and verdicts are checked against every shuffle of generated piles of up to 10
  ballots.
- Reading the command line, including the risk's digits and which file is opened. Of `--rounds`, it's
  proved that the sizes that are accepted are the numbers between its commas.
- That one stray key on a ballot's line can't make it vanish. It can still change its number.
- Repeating the reported totals and the accepted risk in the output.
- Laying the rows out under their headings, the commas and % signs in rounded figures, the rest of
  the wording, and writing it all to standard output. For 67 contests, with up to 2,020 draws and
  piles of up to 2^57 ballots, the whole printed table is compared with a separate calculation.
- The judgment's lines for each round, how many more ballots it asks for, which lines a refusal
  names, and which of the exit codes 1, 2 and 3 is used.
