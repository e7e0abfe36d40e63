#!/usr/bin/env python3
"""Runs the built program on contests of a real size, and compares all that it prints.

The reference counts no paths. It goes a round at a time, by the hypergeometric distribution.
"""
import os
import random
import subprocess
import sys
from collections import Counter
from fractions import Fraction
from itertools import accumulate
from math import ceil, comb, floor, perm

sys.set_int_max_str_digits(0)


def run(options, sample=None):
    command = [os.environ["PROGRAM"], *options.split(), *([] if sample is None else ["-"])]
    return subprocess.run(command, input=sample, capture_output=True, text=True, timeout=300)


class Draws:
    """The samples from one pile that are still going, by the winner's votes."""

    def __init__(self, ballots, for_winner):
        self.ballots, self.for_winner = ballots, for_winner
        self.going, self.sets, self.drawn = {0: 1}, 1, 0

    def draw(self, size):
        after = Counter()
        for votes, ways in self.going.items():
            winner_left = self.for_winner - votes
            rest_left = self.ballots - self.drawn - winner_left
            for more in range(size + 1):
                after[votes + more] += ways * comb(winner_left, more) * comb(rest_left, size - more)
        self.going = +after
        self.sets *= comb(self.ballots - self.drawn, size)
        self.drawn += size

    def chance(self, votes):
        return self.share(self.going.get(votes, 0))

    def stop(self, needed):
        """Removes the samples that have these votes, and returns their chance."""
        return self.share(sum(self.going.pop(votes, 0) for votes in range(needed, self.drawn + 1)))

    def share(self, samples):
        return Fraction(samples, self.sets) if self.drawn <= self.ballots else Fraction(0)


def reference(ballots, sizes, risk):
    """Returns the thresholds, and the chance that each round confirms a tie."""
    even = ballots - ballots % 2
    tie, spent, needed, chances = Draws(even, even // 2), Fraction(0), [], []
    for number, size in enumerate(sizes, 1):
        tie.draw(size)
        votes = tie.drawn
        while (
            2 * votes > tie.drawn
            and (2 * votes - tie.drawn) ** 2 * (even - 1) >= tie.drawn * (even - tie.drawn)
            and spent + tie.chance(votes) <= risk * number / len(sizes)
        ):
            spent += tie.chance(votes)
            votes -= 1
        needed.append(votes + 1)
        chances.append(tie.stop(votes + 1))
    return needed, chances


def stopping_chances(ballots, for_winner, sizes, needed):
    draws, chances = Draws(ballots, for_winner), []
    for size, votes in zip(sizes, needed):
        draws.draw(size)
        chances.append(draws.stop(votes))
    return chances


def can_stop(sizes, needed):
    """Says of each round whether any sequence of votes stops there, having passed the earlier ones."""
    going, answers = {0}, []
    for size, votes in zip(sizes, needed):
        reached = {before + more for before in going for more in range(size + 1)}
        going = {total for total in reached if total < votes}
        answers.append(going != reached)
    return answers


def nearest(value):
    return floor(value + Fraction(1, 2))


def figure(value, places, rounding):
    whole, fraction = divmod(rounding(value * 10**places), 10**places)
    return f"{whole:,}.{fraction:0{places}}"


def expected_table(winner, loser, other, sizes, percent):
    """Returns the thresholds, and the text that --exact should print."""
    ballots, ends = winner + loser + other, list(accumulate(sizes))
    needed, tied = reference(ballots, sizes, Fraction(percent) / 100)
    reported = stopping_chances(winner + loser, winner, sizes, needed)
    places = len(percent.partition(".")[2]) + 3
    rows = [
        ["", "", "Drawn", "Winner's", "Stopped by now", "Stopped by now"],
        ["Round", "Draw", "in all", "votes needed", "if tied", "if as reported"],
    ]
    for number, (size, drawn, votes, stops) in enumerate(zip(sizes, ends, needed, can_stop(sizes, needed)), 1):
        rows.append([
            str(number), f"{size:,}", f"{drawn:,}", f"{votes:,}" if stops else "can't stop",
            figure(100 * sum(tied[:number]), places, ceil) + "%",
            figure(100 * sum(reported[:number]), 1, floor) + "%",
        ])
    widths = [max(map(len, column)) for column in zip(*rows)]
    hand_count = 1 - sum(reported)
    per_vote = 1 + Fraction(other, winner + loser + 1)
    workload = sum(chance * drawn * per_vote for chance, drawn in zip(reported, ends)) + hand_count * ballots
    even = ballots - ballots % 2
    sequences = perm(even, min(ends[-1], even))
    blanks = f", {other:,} blank or spoiled" if other else ""
    lines = [
        f"Reported: {winner:,} for the winner, {loser:,} for the loser{blanks}.",
        f"Draw at random from {ballots:,} ballots, numbered from 1, and put none back.",
        "Set aside a blank or spoiled ballot, and draw another in its place.",
        "",
        *("  ".join(map(str.rjust, row, widths)) for row in rows),
        "",
        f"Risk of confirming a tie: {figure(100 * sum(tied), places, ceil)}% (accepted: {percent}%)",
        f"Expected workload if the report is right: {figure(workload, 1, nearest)} ballots",
        f"Chance of a full hand count if the report is right: {figure(100 * hand_count, 1, ceil)}%",
        f"Exact risk, as draw sequences of a tie that stop over all of them: {sum(tied) * sequences}/{sequences}",
    ]
    return needed, "".join(f"{line}\n" for line in lines)


def options_for(winner, loser, other, sizes, percent):
    rounds = ",".join(map(str, sizes))
    return f"--winner {winner} --loser {loser} --other {other} --rounds {rounds} --risk {percent}%"


def check_table(*setup):
    done = run(f"{options_for(*setup)} --exact")
    assert (done.returncode, done.stderr) == (0, ""), (setup, done)
    needed, text = expected_table(*setup)
    assert done.stdout == text, f"{setup} printed:\n{done.stdout}\nin place of:\n{text}"
    return needed


def check_verdicts(*setup, blanks):
    """Enters samples that meet each round's threshold exactly, or miss every one by a vote, among some blanks."""
    winner, loser, other, sizes, _ = setup
    needed, ends = check_table(*setup), list(accumulate(sizes))
    numbers = random.Random(1).sample(range(1, winner + loser + other + 1), ends[-1] + blanks)
    for met in [*range(len(sizes)), None]:
        votes, lines = [], []
        for at, (size, drawn) in enumerate(zip(sizes, ends)):
            wanted = needed[at] if at == met else needed[at] - 1
            more = wanted - votes.count("winner")
            votes += ["winner"] * more + [["loser", "missing"][count % 2] for count in range(size - more)]
            lines.append(f"Round {at + 1}: {wanted:,} of {drawn:,} for the winner, {needed[at]:,} needed.")
            if at == met:
                lines.append(f"CONFIRMED: round {at + 1} reached its threshold, so the check can stop.")
                break
        else:
            lines.append("FULL HAND COUNT: no round reached its threshold, so count every ballot by hand.")
        for count in range(blanks):
            votes.insert(random.Random(count).randrange(len(votes)), "other")
        first = f"Sample: {len(votes):,} ballots entered{f', {blanks:,} set aside' if blanks else ''}."
        done = run(options_for(*setup), "".join(f"{number} {vote}\n" for number, vote in zip(numbers, votes)))
        assert done.returncode == (4 if met is None else 0), done
        assert done.stdout.split("\n\n")[-1].splitlines() == [first, *lines], done


check_verdicts(5600, 4300, 100, [200, 200, 400], "5", blanks=1200)
check_verdicts(26_000, 24_000, 0, [2000, 20], "5", blanks=0)
check_table(450, 50, 10**9, [10, 10], "5")
check_table(850, 338, 12, [20, 20, 40], "5")
check_table(130, 71, 0, [40, 60, 90], "0.25")
check_table(700_001, 300_000, 0, [20] * 10, "10")
check_table(850, 338, 0, [1] * 100, "5")
check_table(2**56, 2**55, 2**54, [50, 50], "1")
check_table(2**56, 2**56 - 1, 0, [3, 100], "0.0000000000000001")
check_table(101, 100, 0, [1, 100, 100], "99.9999999999999999")

generator = random.Random(2)
for _ in range(60):
    ballots = generator.randint(200, 10 ** generator.randint(3, 7))
    rest = generator.randint(ballots // 4, (ballots - 1) // 2)
    blanks = generator.choice([0, generator.randint(0, rest)])
    rounds = [generator.randint(1, 40) for _ in range(generator.randint(1, 5))]
    check_table(ballots - rest, rest - blanks, blanks, rounds, generator.choice(["0.01", "1", "2.5", "5", "50"]))

# A close contest, and a sample of 10,000 ballots.
close = "--winner 515000 --loser 485000 --rounds 2500,2500,5000 --risk 5%"
numbers = random.Random(1).sample(range(1, 1_000_001), 10_000)
tied = "".join(f"{number} {['winner', 'loser'][at % 2]}\n" for at, number in enumerate(numbers))
done = run(close, tied)
assert done.returncode == 4 and "FULL HAND COUNT" in done.stdout, done

done = run(close, tied + f"{numbers[0]} winner\n")
assert done.returncode == 1 and done.stdout == "" and "line 10001" in done.stderr, done
