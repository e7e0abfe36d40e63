# Ballots Enough to Stop

This command is for a team that has counted the postal ballots of a two-way contest, and wants to check
the reported winner without counting them all again. The team draws ballots at random, in rounds, and
reads them by hand. The command prints how many votes the winner needs after each round, and then judges
the sample: the winner is confirmed, more ballots are needed, or there has to be a full hand count.

You choose the *risk*, which is the highest chance that you accept of confirming a winner who really
tied or lost. The command keeps to it by counting every sequence of votes that could be drawn, in whole
numbers, so nothing is approximated or simulated. That is [proved](#whats-proved-and-whats-only-tested).
If you give it a *seed*, which is a number that was rolled in public, it also draws the sample, so that
anyone can check which ballots belong in it.

To build it, run this in the project's folder:

    stet release -o out/ballots-enough

## A whole check

This contest has only 20 ballots, to keep the lists short. You can paste each command into a shell in
the project's folder.

**1. Fix the options and the ballots' order, and publish them, before you roll the seed.** The options
are the totals, the rounds and the risk. The order is that of the boxes, and of the ballots in each
box. Anyone who can change one of those once the seed is known can steer the result, and the risk no
longer holds. The program can't tell if that happened.

List the boxes in a file, each with its number of ballots and then its name:

```sh
cat example/boxes.txt
```
```text
3 Box A
11 North #2
6 Late post
```

All the ballots together, blanks included, are the *pile*. They're numbered from 1 through the boxes in
that order, so North #2 has 4 to 14. The counts have to add up to the whole pile, and each box needs a
name of its own. The file has no comments. Save it as UTF-8, since a line in another encoding is
refused. If the ballots already have numbers, you can leave `--boxes` out.

**2. Roll the seed in public.** It's 20 or more digits, from ten-sided dice. Keep any leading zeros,
and never roll again because of what it draws.

**3. Get the table and the first pull list,** which names the ballots to take out of their boxes. Every
run has to have the same options, so put them in a shell function. Here the count gave 15 votes to the
winner and 2 to the loser, and 3 ballots were blank. The team will draw up to two rounds of 4 votes.

```sh
check() {
  out/ballots-enough --winner 15 --loser 2 --other 3 --rounds 4,4 --risk 10% \
    --seed 03141592653589793238 --boxes example/boxes.txt "$@"
}
check
```
```text
Reported: 15 for the winner, 2 for the loser, 3 blank or spoiled.
Draw by seed 03141592653589793238 from 20 ballots, numbered from 1, and put none back.
Set aside a blank or spoiled ballot, and draw another in its place.

              Drawn      Winner's  Stopped by now  Stopped by now
Round  Draw  in all  votes needed         if tied  if as reported
    1     4       4             4          4.335%           57.3%
    2     4       8             7          4.811%           83.8%

Risk of confirming a tie: 4.811% (accepted: 10%)
Expected workload if the report is right: 8.4 ballots
Chance of a full hand count if the report is right: 16.2%

Pull list for round 1:
3 ? # Box A, ballot 3
14 ? # North #2, ballot 11
15 ? # Late post, ballot 1
18 ? # Late post, ballot 4
```

The winner needs 4 votes out of the first 4, or else 7 out of 8.

**4. Pull those ballots, and enter them.** `--list` prints only the pull list's lines, which start the
sample's file. Replace each `?` with `winner`, `loser`, `other` for a blank or spoiled ballot, or
`missing` for one that you can't find or agree on. A `?` that's left in is refused. You would do that in
an editor, and here `enter` does it for you.

```sh
enter() { sed "s/^$1 ?/$1 $2/" sample.txt > edited.txt && mv edited.txt sample.txt; }
check --list > sample.txt
enter 3 winner; enter 14 other; enter 15 winner; enter 18 loser
cat sample.txt
```
```text
3 winner # Box A, ballot 3
14 other # North #2, ballot 11
15 winner # Late post, ballot 1
18 loser # Late post, ballot 4
```

Put each ballot back in its place, or leave a marker there, so that the later ones keep their numbers.

**5. Judge the sample.** The table is printed again, and then the verdict. Ballot 14 was blank, so round
1 calls for another.

```sh
check sample.txt
```
```text
Sample: 4 ballots entered, 1 set aside.
NOT CONFIRMED: draw another 1 ballot to finish round 1, or else do a full hand count.

Pull list for round 1:
8 ? # North #2, ballot 5
```

**6. Add the next pull list, enter it and judge again, until the check ends.** Run `echo` first. It ends
the file's last line if your editor didn't, and otherwise adds a blank line, which does no harm.

```sh
echo >> sample.txt; check --list sample.txt >> sample.txt
enter 8 winner
check sample.txt
```
```text
Sample: 5 ballots entered, 1 set aside.
Round 1: 3 of 4 for the winner, 4 needed.
NOT CONFIRMED: draw another 4 ballots to finish round 2, or else do a full hand count.

Pull list for round 2:
10 ? # North #2, ballot 7
16 ? # Late post, ballot 2
17 ? # Late post, ballot 3
19 ? # Late post, ballot 5
```

Those four are all the winner's, which ends the check.

```sh
echo >> sample.txt; check --list sample.txt >> sample.txt
enter 10 winner; enter 16 winner; enter 17 winner; enter 19 winner
check sample.txt
```
```text
Sample: 9 ballots entered, 1 set aside.
Round 1: 3 of 4 for the winner, 4 needed.
Round 2: 7 of 8 for the winner, 7 needed.
CONFIRMED: round 2 reached its threshold, so the check can stop.
```

If the last round had fallen short too, the verdict would have been FULL HAND COUNT.

## The options and the table

`--winner` and `--loser` are the reported votes, and `--other` is the blank and spoiled ballots.
`--rounds` says how many more votes each round draws, not counting the blanks that are set aside. Write
2500 and not 2,500, which is two rounds. Add `--exact` to see the risk as a fraction. The options are
refused if the winner has no more votes than the loser, or the rounds add up to more than their votes
together.

The votes that a round needs are its *threshold*. The rounds get equal shares of the risk, and what one
can't use passes to the next. A round says "can't stop" if no check could stop there, because it's too
small, or because any check with enough votes would have stopped earlier. Its ballots still count toward
the later rounds.

The first count may be wrong about blanks too, so the risk doesn't rely on `--other`. The tie that's
shown gives each side half of the pile, rounded down. A threshold always asks for a lead that's clear
enough for a tie with more blanks to stop no more often than that one.

The other figures suppose that the reported totals are right. The workload is the average number of
ballots looked at, including those set aside, where a full hand count is the whole pile. Risks and the
chance of a full hand count are rounded up, the chance of stopping as reported down, and the workload to
the nearest tenth.

Every run builds the table again. Rounds that add up to 5,000 ballots take under a second, 10,000 about
5 seconds and 20,000 about 40. Thousands of tiny rounds take longer: 10,000 rounds of one ballot need
half a minute and 500 MB. A seed's draw adds little, however large the pile is.

## The sample

A sample has a line for each ballot, with its number in the pile and a word, as in `417 winner`. Give
its file after the options, or `-` for standard input, which is otherwise not read.

| Word | The ballot | How it counts |
|-|-|-|
| `winner`, `loser` | is a vote for that side | It takes a place in its round |
| `other` | is in your hand, and is blank or spoiled | It's set aside. Draw another in its place |
| `missing` | can't be found, or you can't agree on it | It counts exactly as `loser`. Don't draw another |

**Never write `other` for a ballot that you can't find or agree on.** It may be the loser's vote, and
setting it aside could confirm the wrong winner.

A `#` starts a comment, which is never counted, even if it reads like `# 417 loser`. A line that begins
like `#417` could be either, so it's refused. **Joining files can hide a ballot in a comment:** if one
ends in a comment with no line break, the next one's first ballot becomes part of it. So check the number
of ballots entered. With a seed, give the files separately instead.

The whole sample is refused if a line can't be read, or a ballot is entered twice or isn't in the pile.

| Exit code | Meaning |
|-|-|
| 0 | The winner is confirmed, or no sample was given |
| 1 | The sample was refused. Each wrong line is named |
| 2 | The options or the boxes were refused, or a file couldn't be read or the output written |
| 3 | The winner isn't confirmed yet. Draw more ballots, or else count them all |
| 4 | No round reached its threshold, and no other can be finished, so do a full hand count |

### With a seed

The lines may come in any order, and are judged in the order of the draw. A round calls for the draw's
ballots from the first, until those not entered as `other` number its "Drawn in all". It isn't judged
until they're all entered, so no ballot can be left out. One that's entered early waits for its round,
with a warning, and one that no round calls for has the sample refused.

The risk only holds if you do what the program can't check. Fix the options and the ballots' order
first, roll fairly, pull the ballots that are named and enter the right words.

### Without a seed

You can also draw the ballots yourself. The risk then only holds if you do three things that the program
can't check. Fix the options before you draw, and don't change them. Draw at random from the whole pile.
Enter every ballot, in the order that it was drawn, and with the right word.

```sh
out/ballots-enough --winner 850 --loser 338 --other 12 --rounds 20,20,40 --risk 5% example/sample.txt
```
```text
Reported: 850 for the winner, 338 for the loser, 12 blank or spoiled.
Draw at random from 1,200 ballots, numbered from 1, and put none back.
Set aside a blank or spoiled ballot, and draw another in its place.

              Drawn      Winner's  Stopped by now  Stopped by now
Round  Draw  in all  votes needed         if tied  if as reported
    1    20      20            16          0.558%           28.4%
    2    20      40            27          2.080%           78.4%
    3    40      80            49          3.831%           98.7%

Risk of confirming a tie: 3.831% (accepted: 5%)
Expected workload if the report is right: 57.6 ballots
Chance of a full hand count if the report is right: 1.3%

Sample: 41 ballots entered, 1 set aside.
Round 1: 15 of 20 for the winner, 16 needed.
Round 2: 28 of 40 for the winner, 27 needed.
CONFIRMED: round 2 reached its threshold, so the check can stop.
```

Leave the file out to get only the table, before you draw.

### At several desks

With a seed, each desk can type its own file. Give them all, in any order, and don't join them. Here two
desks share the sample of the whole check above.

```sh
grep -v 'Late post' sample.txt > north.txt
grep 'Late post' sample.txt > south.txt
check north.txt south.txt
```
```text
Sample: 9 ballots entered, 1 set aside.
  north.txt: 4 ballots
  south.txt: 5 ballots
```

Each desk can check its own tally, which counts ballots of every kind. The ballots of all the files are
judged together, so a blank at one desk may call for a ballot at another. The verdict, the pull list and
`--list` go by all of them.

A file may be empty, and its last line needs no line break. One of them may be `-`, which is shown as
`standard input`. A refusal says which desk to go back to, and counts each file's lines from 1:

    ballots-enough: south.txt: line 2: ballot 14 was already entered on north.txt: line 2

Several files are refused without a seed, since the order of the draw would be unknown.

## Warnings

A warning goes to standard error, after the output. It never changes the output, the verdict or the
exit code, and a sample that's refused gets none.

**If you leave `--seed` off,** a seeded sample is judged in the order of its lines, which can confirm a
check that failed. So without a seed, you're warned if a sample has 8 or more ballots of any kind, more
votes than round 1 draws, and numbers that only rise:

    ballots-enough: warning: the numbers only rise, so they may not be in the order drawn. If a seed drew them, give --seed

A true draw can rise too. A sample that's out of order in another way gets no warning, and that includes
one pull list after another.

**If you mistype a number** as that of a later round's ballot, no pull list will have that ballot, and it
would count without having been pulled. So with a seed, whenever the verdict is NOT CONFIRMED, you're
warned of each entered ballot that the round under way doesn't call for, also with `--list`:

    ballots-enough: warning: line 5: ballot 10 isn't called for yet. Check its number

With several files, the file's name comes first, as in `warning: south.txt: line 3:`. A slip to a number
that's already called for gets no warning. Correct a slip before you go on, since the warning ends once
that ballot's round is under way.

## Recompute a draw

An observer needs only the seed and the number of all ballots. For i = 1, 2, 3 and so on, take the
SHA-256 of the seed, a comma and i, with no line break:

```sh
printf '%s' 03141592653589793238,1 | sha256sum
```
```text
e577dd5fde182898aa5096c0c7c7675aea6560459d530f0cb16f26cba0647e2d  -
```

Read that as a hexadecimal number, divide it by the number of all ballots, and add 1 to the remainder.
Here the remainder by 20 is 17, so the first ballot is 18. Skip a ballot that's already been drawn.
This Python program does all of that:

    import hashlib
    seed, ballots, wanted = "03141592653589793238", 20, 9
    drawn, i = [], 0
    while len(drawn) < min(wanted, ballots):
        i += 1
        digest = hashlib.sha256(f"{seed},{i}".encode()).hexdigest()
        number = int(digest, 16) % ballots + 1
        if number not in drawn:
            drawn.append(number)
    print(drawn)

That prints `[18, 3, 14, 15, 8, 17, 16, 19, 10]`. The first four are the whole check's first pull list,
which shows them lowest first. Ballot 8 took the blank's place, and the last four are round 2.

## What's proved and what's only tested

These five promises are proved for every contest and sample, of any size.

1. **The risk holds.** If the reported winner really tied or lost, the chance that the table stops, over
   all rounds together, is at most the risk that's shown, and so at most the one that you accepted. That
   holds for any margin and any number of blank or missing ballots, as long as the number of all ballots
   is right.
2. **The table is exact.** Its chances and its workload are exact until they're rounded for printing, and
   rounding never makes a risk look smaller.
3. **A ballot that's entered twice is refused,** even in two files. In a sample that's accepted, no ballot
   is dropped, added or changed. A sample that's refused or can't be read gets no table and no verdict.
4. **The winner is confirmed only by a finished round that has the votes that it needs.** If none has, and
   no other can be finished, the verdict is a full hand count.
5. **With a seed, a round is judged on just the ballots that it calls for.** Reordering an accepted
   sample's lines or sharing them among files changes neither the verdict nor the pull list, and leaving
   some out never gains a confirmation.

The proofs are about runs that finish, so they don't rule out a crash or running out of memory. The risk
is proved for drawing at random, and it's assumed that fair dice and SHA-256 give such a draw.

A chance is a share of all the sequences of votes that could be drawn, which src/draws.stet defines. It's
only tested that this describes real drawing, that it counts just the samples that are confirmed, and
that where the blanks fall has no bearing on the order of the votes. For that, tables, workloads and
verdicts are checked against every shuffle of generated piles of up to 10 ballots, blanks included.

Reading the command line and the boxes' file, and wording and writing the output, are mostly only tested.
The rest of this section says where the proofs end in each part.

### The options and the table

It's proved that the table is built from the options as they were read, and is refused in just the two
cases given above. The number of all ballots is the sum of the three totals in the risk, the workload,
the line that says what to draw from, a seed's draw and the boxes' total. Each threshold is the fewest
votes that keep to NOTES.md's rule 2. A row shows it exactly when some sequence of votes stops there,
having passed the earlier rounds, and no sample is confirmed in a round that "can't stop". Each figure
is rounded as described above, by less than one in its last place, and the overall risk never past the
accepted one. The counts for `--exact` are the true ones. The workload lies between the first round's
size and the whole pile, and charges a check that stops (ballots + 1) / (votes + 1) ballots for each
vote, which is what a vote takes on average.

Reading the command line is only tested, including the risk's digits and which files are opened, though
it's proved that the accepted `--rounds` are the numbers between its commas. Printing is only tested
too. That covers repeating the totals, the seed and the accepted risk, the table's layout, its commas
and % signs, its other words and writing it out. For 70 contests, with up to 2,020 draws and piles of up
to 2^57 ballots, the whole printed table is compared with a separate calculation.

### The sample and the verdict

It's proved that what's judged is the sample as it was read, from every file that's given, and that
several are only judged with a seed. src/entries.stet defines what a line means. A sample is refused for
just the reasons given above, only `other` ballots are set aside, and each file's tally is of its own
ballots. Without a seed, no ballot is moved, a blank changes no round's votes nor whether it confirms, a
finished round that has its votes always confirms, and you're never asked for more ballots than are
left. The words CONFIRMED and FULL HAND COUNT at the start of the verdict, and the exit codes 0 and 4
for a judged sample, are just for those two verdicts.

The judgment's other lines are only tested. That covers each round's line, including putting "too few
drawn to stop" on it, the numbers set aside, not used and still to draw, and each tally's place beside
its file's name. It also covers the lines and files that a refusal names, and the exit codes 1, 2 and 3.
Samples are shared at random among up to 2,000 files, and the output is compared with that for one. It's
also only tested that one stray key can't make a ballot's line vanish, unless the line is indented. A
`#` in the indent can make it a comment, and a stray key can change the ballot's number.

### The seed and the boxes

It's proved that a seed is accepted exactly when it's 20 or more digits, and that its draw is the one in
"Recompute a draw". src/call_rules.stet defines what a round calls for. Rounds are judged in turn, and
the first that has its votes confirms. There's a pull list exactly when a round is under way. It has
just the ballots that the round calls for and that aren't entered, once each, lowest first and all
inside the pile. Entering them as votes finishes the round, and the sample is still accepted. Boxes that
are accepted have counts above 0 that add up to the pile, and different names, though two may look
alike. Each ballot has exactly one place, which is within its box's count and which no other ballot
shares.

Reading the boxes' lines is only tested, including which are refused and that the boxes keep their
order. So are writing the pull list's lines, with their boxes' names, and what `--list` leaves out.
Whole checks are compared with a separate calculation, for piles of up to 3 × 2^56 ballots and up to
100,000 boxes.

### The warnings

It's proved that the warning about rising numbers is given in just the case described above, and that
there are as many of the other kind as there are entered ballots that the round under way doesn't call
for. They come after all the output, a refused sample gets none, and the exit codes 0 and 4 go by the
verdict alone.

Their words are only tested, with the ballot, file and line that each names. So is writing them to
standard error, and that the output and the exit code are the same if that fails.

## Working on the program

src/main.stet runs the steps of a check, and is the place to start reading. NOTES.md has the rules that
must always hold. Each module's tests are beside it, src/end_to_end/ has the tests of whole commands by
subject, and the scripts in test/ run the built program, on this page's commands too. A change has to
pass these:

    stet prove --thorough
    stet test --thorough --scripts
