# Ballots Enough to Stop

This command is for a team that has counted the postal ballots of a two-way contest, and wants to check
the reported winner without counting them all again. The team draws ballots at random, in rounds, and
reads them by hand. The command prints how many votes the winner needs after each round, and then judges
the sample: the winner is confirmed, more ballots are needed, or there has to be a full hand count.

You choose the *risk*, which is the highest chance that you accept of confirming a winner who really
tied or lost. The command keeps to it by counting every sequence of votes that could be drawn, in whole
numbers, so nothing is approximated or simulated. That is [proved](#whats-proved).
If you give it a *seed*, which is a number that was rolled in public, it also draws the sample, so that
anyone can check which ballots belong in it.

To build it, run this in the project's folder:

    stet release -o out/ballots-enough

## A whole check

This contest has only 20 ballots, to keep the lists short. You can paste each command into a shell in
the project's folder.

**1. Fix the options and the ballots' order, and publish them, before you roll the seed.** The options
are the totals, the rounds and the risk. The order is that of the boxes, and of the ballots in each
box. Anyone who can change one of those once the seed is known can steer the result, and the risk no
longer holds. The program can't tell if that happened.

List the boxes in a file, each with its number of ballots and then its name:

```sh
cat example/boxes.txt
```
```text
3 Box A
11 North #2
6 Late post
```

All the ballots together, blanks included, are the *pile*. They're numbered from 1 through the boxes in
that order, so North #2 has 4 to 14. The counts have to add up to the whole pile, and each box needs a
name of its own. The file has no comments. Save it as UTF-8, since a line in another encoding is
refused. If the ballots already have numbers, you can leave `--boxes` out.

**2. Roll the seed in public.** It's 20 or more digits, from ten-sided dice. Keep any leading zeros,
and never roll again because of what it draws.

**3. Get the table and the first pull list,** which names the ballots to take out of their boxes. Every
run has to have the same options, so put them in a shell function. Here the count gave 15 votes to the
winner and 2 to the loser, and 3 ballots were blank. The team will draw up to two rounds of 4 votes.

```sh
check() {
  out/ballots-enough --winner 15 --loser 2 --other 3 --rounds 4,4 --risk 10% \
    --seed 03141592653589793238 --boxes example/boxes.txt "$@"
}
check
```
```text
Reported: 15 for the winner, 2 for the loser, 3 blank or spoiled.
Draw by seed 03141592653589793238 from 20 ballots, numbered from 1, and put none back.
Set aside a blank or spoiled ballot, and draw another in its place.

              Drawn      Winner's  Stopped by now  Stopped by now
Round  Draw  in all  votes needed         if tied  if as reported
    1     4       4             4          4.335%           57.3%
    2     4       8             7          4.811%           83.8%

Risk of confirming a tie: 4.811% (accepted: 10%)
Expected workload if the report is right: 8.4 ballots
Chance of a full hand count if the report is right: 16.2%

Pull list for round 1:
3 ? # Box A, ballot 3
14 ? # North #2, ballot 11
15 ? # Late post, ballot 1
18 ? # Late post, ballot 4
```

The winner needs 4 votes out of the first 4, or else 7 out of 8.

**4. Pull those ballots, and enter them.** `--list` prints only the pull list's lines, which start the
sample's file. Replace each `?` with `winner`, `loser`, `other` for a blank or spoiled ballot, or
`missing` for one that you can't find or agree on. A `?` that's left in is refused. You would do that in
an editor, and here `enter` does it for you.

```sh
enter() { sed "s/^$1 ?/$1 $2/" sample.txt > edited.txt && mv edited.txt sample.txt; }
check --list > sample.txt
enter 3 winner; enter 14 other; enter 15 winner; enter 18 loser
cat sample.txt
```
```text
3 winner # Box A, ballot 3
14 other # North #2, ballot 11
15 winner # Late post, ballot 1
18 loser # Late post, ballot 4
```

Put each ballot back in its place, or leave a marker there, so that the later ones keep their numbers.

**5. Judge the sample.** The table is printed again, and then the verdict. Ballot 14 was blank, so round
1 calls for another.

```sh
check sample.txt
```
```text
Sample: 4 ballots entered, 1 set aside.
NOT CONFIRMED: draw another 1 ballot to finish round 1, or else do a full hand count.

Pull list for round 1:
8 ? # North #2, ballot 5
```

**6. Add the next pull list, enter it and judge again, until the check ends.** Run `echo` first. It ends
the file's last line if your editor didn't, and otherwise adds a blank line, which does no harm.

```sh
echo >> sample.txt; check --list sample.txt >> sample.txt
enter 8 winner
check sample.txt
```
```text
Sample: 5 ballots entered, 1 set aside.
Round 1: 3 of 4 for the winner, 4 needed.
NOT CONFIRMED: draw another 4 ballots to finish round 2, or else do a full hand count.

Pull list for round 2:
10 ? # North #2, ballot 7
16 ? # Late post, ballot 2
17 ? # Late post, ballot 3
19 ? # Late post, ballot 5
```

Those four are all the winner's, which ends the check.

```sh
echo >> sample.txt; check --list sample.txt >> sample.txt
enter 10 winner; enter 16 winner; enter 17 winner; enter 19 winner
check sample.txt
```
```text
Sample: 9 ballots entered, 1 set aside.
Round 1: 3 of 4 for the winner, 4 needed.
Round 2: 7 of 8 for the winner, 7 needed.
CONFIRMED: round 2 reached its threshold, so the check can stop.
```

If the last round had fallen short too, the verdict would have been FULL HAND COUNT.

## The options and the table

`--winner` and `--loser` are the reported votes, and `--other` is the blank and spoiled ballots.
`--rounds` says how many more votes each round draws, not counting the blanks that are set aside. Write
2500 and not 2,500, which is two rounds. Add `--exact` to see the risk as a fraction. The options are
refused if the winner has no more votes than the loser, or the rounds add up to more than their votes
together.

The votes that a round needs are its *threshold*. The rounds get equal shares of the risk, and what one
can't use passes to the next. A round says "can't stop" if no check could stop there, because it's too
small, or because any check with enough votes would have stopped earlier. Its ballots still count toward
the later rounds.

The first count may be wrong about blanks too, so the risk doesn't rely on `--other`. The tie that's
shown gives each side half of the pile, rounded down. A threshold always asks for a lead that's clear
enough for a tie with more blanks to stop no more often than that one.

The other figures suppose that the reported totals are right. The workload is the average number of
ballots looked at, including those set aside, where a full hand count is the whole pile. Risks and the
chance of a full hand count are rounded up, the chance of stopping as reported down, and the workload to
the nearest tenth.

Every run builds the table again. Rounds that add up to 5,000 ballots take under a second, 10,000 about
5 seconds and 20,000 about 40. Thousands of tiny rounds take longer: 10,000 rounds of one ballot need
half a minute and 500 MB. A seed's draw adds little, however large the pile is.

## The sample

A sample has a line for each ballot, with its number in the pile and a word, as in `417 winner`. Give
its file after the options, or `-` for standard input, which is otherwise not read.

| Word | The ballot | How it counts |
|-|-|-|
| `winner`, `loser` | is a vote for that side | It takes a place in its round |
| `other` | is in your hand, and is blank or spoiled | It's set aside. Draw another in its place |
| `missing` | can't be found, or you can't agree on it | It counts exactly as `loser`. Don't draw another |

**Never write `other` for a ballot that you can't find or agree on.** It may be the loser's vote, and
setting it aside could confirm the wrong winner.

A `#` starts a comment, which is never counted, even if it reads like `# 417 loser`. A line that begins
like `#417` could be either, so it's refused. **Joining files can hide a ballot in a comment:** if one
ends in a comment with no line break, the next one's first ballot becomes part of it. So check the number
of ballots entered. With a seed, give the files separately instead.

The whole sample is refused if a line can't be read, or a ballot is entered twice or isn't in the pile.

| Exit code | Meaning |
|-|-|
| 0 | The winner is confirmed, or no sample was given |
| 1 | The sample was refused. Each wrong line is named |
| 2 | The options or the boxes were refused, or a file couldn't be read or the output written |
| 3 | The winner isn't confirmed yet. Draw more ballots, or else count them all |
| 4 | No round reached its threshold, and no other can be finished, so do a full hand count |

### With a seed

The lines may come in any order, and are judged in the order of the draw. A round calls for the draw's
ballots from the first, until those not entered as `other` number its "Drawn in all". It isn't judged
until they're all entered, so no ballot can be left out. One that's entered early waits for its round,
with a warning, and one that no round calls for has the sample refused.

The risk only holds if you do what the program can't check. Fix the options and the ballots' order
first, roll fairly, pull the ballots that are named and enter the right words.

### Without a seed

You can also draw the ballots yourself. The risk then only holds if you do three things that the program
can't check. Fix the options before you draw, and don't change them. Draw at random from the whole pile.
Enter every ballot, in the order that it was drawn, and with the right word.

```sh
out/ballots-enough --winner 850 --loser 338 --other 12 --rounds 20,20,40 --risk 5% example/sample.txt
```
```text
Reported: 850 for the winner, 338 for the loser, 12 blank or spoiled.
Draw at random from 1,200 ballots, numbered from 1, and put none back.
Set aside a blank or spoiled ballot, and draw another in its place.

              Drawn      Winner's  Stopped by now  Stopped by now
Round  Draw  in all  votes needed         if tied  if as reported
    1    20      20            16          0.558%           28.4%
    2    20      40            27          2.080%           78.4%
    3    40      80            49          3.831%           98.7%

Risk of confirming a tie: 3.831% (accepted: 5%)
Expected workload if the report is right: 57.6 ballots
Chance of a full hand count if the report is right: 1.3%

Sample: 41 ballots entered, 1 set aside.
Round 1: 15 of 20 for the winner, 16 needed.
Round 2: 28 of 40 for the winner, 27 needed.
CONFIRMED: round 2 reached its threshold, so the check can stop.
```

Leave the file out to get only the table, before you draw.

### At several desks

With a seed, each desk can type its own file. Give them all, in any order, and don't join them. Here two
desks share the sample of the whole check above.

```sh
grep -v 'Late post' sample.txt > north.txt
grep 'Late post' sample.txt > south.txt
check north.txt south.txt
```
```text
Sample: 9 ballots entered, 1 set aside.
  north.txt: 4 ballots
  south.txt: 5 ballots
```

Each desk can check its own tally, which counts ballots of every kind. The ballots of all the files are
judged together, so a blank at one desk may call for a ballot at another. The verdict, the pull list and
`--list` go by all of them.

A file may be empty, and its last line needs no line break. One of them may be `-`, which is shown as
`standard input`. A refusal says which desk to go back to, and counts each file's lines from 1:

    ballots-enough: south.txt: line 2: ballot 14 was already entered on north.txt: line 2

Several files are refused without a seed, since the order of the draw would be unknown.

## Warnings

A warning goes to standard error, after the output. It never changes the output, the verdict or the
exit code, and a sample that's refused gets none.

**If you leave `--seed` off,** a seeded sample is judged in the order of its lines, which can confirm a
check that failed. So without a seed, you're warned if a sample has 8 or more ballots of any kind, more
votes than round 1 draws, and numbers that only rise:

    ballots-enough: warning: the numbers only rise, so they may not be in the order drawn. If a seed drew them, give --seed

A true draw can rise too. A sample that's out of order in another way gets no warning, and that includes
one pull list after another.

**If you mistype a number** as that of a later round's ballot, no pull list will have that ballot, and it
would count without having been pulled. So with a seed, whenever the verdict is NOT CONFIRMED, you're
warned of each entered ballot that the round under way doesn't call for, also with `--list`:

    ballots-enough: warning: line 5: ballot 10 isn't called for yet. Check its number

With several files, the file's name comes first, as in `warning: south.txt: line 3:`. A slip to a number
that's already called for gets no warning. Correct a slip before you go on, since the warning ends once
that ballot's round is under way.

## Recompute a draw

An observer needs only the seed and the number of all ballots. For i = 1, 2, 3 and so on, take the
SHA-256 of the seed, a comma and i, with no line break:

```sh
printf '%s' 03141592653589793238,1 | sha256sum
```
```text
e577dd5fde182898aa5096c0c7c7675aea6560459d530f0cb16f26cba0647e2d  -
```

Read that as a hexadecimal number, divide it by the number of all ballots, and add 1 to the remainder.
Here the remainder by 20 is 17, so the first ballot is 18. Skip a ballot that's already been drawn.
This Python program does all of that:

    import hashlib
    seed, ballots, wanted = "03141592653589793238", 20, 9
    drawn, i = [], 0
    while len(drawn) < min(wanted, ballots):
        i += 1
        digest = hashlib.sha256(f"{seed},{i}".encode()).hexdigest()
        number = int(digest, 16) % ballots + 1
        if number not in drawn:
            drawn.append(number)
    print(drawn)

That prints `[18, 3, 14, 15, 8, 17, 16, 19, 10]`. The first four are the whole check's first pull list,
which shows them lowest first. Ballot 8 took the blank's place, and the last four are round 2.

## What's proved

The proofs cover every contest and sample, of any size, on runs that finish. They don't rule out a
crash or running out of memory.

It's proved that the number of all ballots is the sum of `--winner`, `--loser` and `--other`: in the
risk, in the workload, in the line that says what to draw from, in a seed's draw and in the boxes' total.

The table:

- If the reported winner really tied or lost, the chance that the table stops, over all rounds
  together, is at most the risk that's shown, and so at most the accepted one. That holds for any
  margin and any number of blank or missing ballots, as long as the number of all ballots is right. A
  chance is a share of all the sequences of votes that could be drawn, which src/draws.stet defines.
- The chances of stopping are exact, both if the report is right and for the tie that's shown. So is
  the chance of a full hand count.
- The expected workload is an exact average, in which a full hand count costs the whole pile. A check
  that stops costs (ballots + 1) / (votes + 1) ballots for each vote, which is what a vote takes on
  average, blanks included. The workload lies between the first round's size and the whole pile.
- The figures in the table's rows and the three lines below it are off by less than one in their last
  place. Risks and the chance of a full hand count are rounded up, the chance of stopping as reported
  down, and the workload to the nearest tenth. The overall risk is never rounded past the accepted
  one, and the counts for `--exact` are the true ones.
- The table has the rounds that were asked for. Each needs the fewest votes, k out of n, that keep to
  its share of the risk, are more than half, and have (2k − n)² × (T − 1) ≥ n × (T − n), where T is
  the number of votes in the tie that's shown.
- A round's row shows the votes needed exactly when some sequence of votes stops there, having passed
  the earlier rounds. Otherwise it says "can't stop", and no sample is confirmed in that round. The words
  "too few drawn to stop" are chosen by the same rule. Putting them on that round's line is only tested.
- A table is refused exactly when the winner has no more votes than the loser, or the rounds add up to
  more than their votes together.

Judging a sample:

- Without a seed, a sample is refused as a whole exactly when a ballot's number is repeated or outside
  the pile, or a line can't be read. Otherwise it's the ballots on its lines, with none dropped, added,
  changed or moved. Nothing after a `#` is a ballot, so `# 417 loser` is skipped. src/entries.stet
  defines what a line means.
- Only `other` ballots are set aside. Without a seed, entering one anywhere in a sample changes no
  round's votes, nor whether a round confirms the winner.
- Without a seed, the verdict is "confirmed" exactly when a finished round has the votes that it needs.
  It's "full hand count" exactly when none has, and no other round can be finished with the ballots not
  yet entered. Otherwise there are enough ballots left for the votes that the round under way lacks.
- The verdict's line begins with CONFIRMED only for "confirmed", and with FULL HAND COUNT only for
  "full hand count". When a sample is judged, the exit codes 0 and 4 are just for those two verdicts.
- The table is built from the options as they were read, and what's judged is the sample as it was
  read, from every file that's given. A sample that's refused or can't be read gets no table and no
  verdict.

With a seed, where src/call_rules.stet defines what a round calls for:

- A seed is accepted exactly when it's 20 or more digits, and is kept as typed. The draw is the one that
  "Recompute a draw" describes. It repeats no ballot, and stays inside the pile.
- The lines are read as they are without a seed. Beyond that, a sample is refused exactly when it has a
  ballot that the last round doesn't call for. Putting it in the draw's order drops and changes none.
- Rounds are judged in turn, each only once all the ballots that it calls for are entered, and on just
  those. The verdict is "confirmed" at the first that has the votes that it needs. It's "full hand
  count" if the rounds run out first, or the pile can't fill the next one.
- Putting the same ballots in another order doesn't change the verdict, the pull list or whether one
  of them is refused as not called for.
- Leaving ballots out of an accepted sample never gains a confirmation. If part of it is confirmed,
  then so is the whole, in the same round.
- Several files are only judged with a seed. Each is split into lines by itself, and the rules for lines
  then cover them all, so a ballot that's in two files is refused. The tally that's worked out for a
  file is the number of ballots on its lines.
- However an accepted sample's lines are shared among files, and in whatever order those are given, it's
  still accepted, and has the same verdict and pull list.
- There's a pull list exactly when a round is under way. It has just the ballots that the round calls
  for and that aren't entered, lowest first, so none is repeated or outside the pile. Entering them all
  as votes finishes that round, and the sample is still accepted.
- Boxes that are accepted have different names, though two may look alike. Their counts are above 0,
  and add up to all the ballots, blanks included.
- Each ballot has exactly one place, counting through the boxes in order. It's within its box's count,
  and no other ballot has the same box name and place.

The warnings:

- Without a seed, there's one exactly when the sample has 8 or more ballots, more votes than round 1
  draws, and numbers that only rise.
- With a seed, the ballots that are found to be early are just the entered ones that the round under way
  doesn't call for, in their lines' order, and there are as many warnings. There are none after CONFIRMED
  or FULL HAND COUNT.
- They come after all the output, and a refused sample gets none. The exit codes 0 and 4 go by the
  verdict alone.

The risk is proved for drawing at random. That fair dice and SHA-256 give such a draw is assumed.

## What's only tested

- That src/draws.stet describes real drawing, and counts just the samples that get "confirmed".
  That includes that where the blanks fall has no bearing on the order of the votes. Tables,
  workloads and verdicts are checked against every shuffle of generated piles of up to 10 ballots,
  blanks included.
- Reading the lines of the boxes' file, which of them are refused, as for not being UTF-8, and that the
  boxes keep its order.
- The warnings' words, with the ballot, file and line that each names, and writing them to standard error.
  The output and the exit code are the same if they can't be written.
- Writing the pull list's lines, with their boxes' names, and what `--list` leaves out. Whole checks are
  compared with a separate calculation, for piles of up to 3 × 2^56 ballots and up to 100,000 boxes.
- Writing each file's tally beside its name, and the files' names in a refusal. Samples are shared at
  random among up to 2,000 files, and the output is compared with that for one.
- Reading the command line, including the risk's digits and which files are opened. Of `--rounds`, it's
  proved that the sizes that are accepted are the numbers between its commas.
- That one stray key on a ballot's line can't make it vanish, unless the line is indented. A `#` in
  the indent can make it a comment. A stray key can also change the ballot's number.
- Repeating the reported totals, the seed and the accepted risk in the output.
- Laying the rows out under their headings, the commas and % signs in rounded figures, the rest of
  the wording, and writing it all to standard output. For 70 contests, with up to 2,020 draws and
  piles of up to 2^57 ballots, the whole printed table is compared with a separate calculation.
- The judgment's lines for each round, the numbers that it prints of ballots set aside, not used and
  still to draw, which lines a refusal names, and which of the exit codes 1, 2 and 3 is used.
