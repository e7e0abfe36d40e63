#!/usr/bin/env python3
"""Runs the built program on contests of a real size.

The reference counts no paths. It goes a round at a time, by the hypergeometric distribution.
"""
import os
import random
import subprocess
import sys
from collections import Counter
from fractions import Fraction
from math import comb

sys.set_int_max_str_digits(0)


def run(options, sample=None):
    command = [os.environ["PROGRAM"], *options.split(), *([] if sample is None else ["-"])]
    return subprocess.run(command, input=sample, capture_output=True, text=True, timeout=300)


def thresholds(output):
    rows = [line.split() for line in output.splitlines() if line.lstrip()[:1].isdigit()]
    return [int(row[3].replace(",", "")) for row in rows]


def reference(ballots, sizes, risk):
    """Returns the thresholds, and the chance that they confirm a tie."""
    for_winner = ballots // 2
    going, sets, drawn, spent, needed = {0: 1}, 1, 0, Fraction(0), []
    for number, size in enumerate(sizes, 1):
        after = Counter()
        for votes, ways in going.items():
            winner_left, rest_left = for_winner - votes, ballots - for_winner - (drawn - votes)
            for more in range(size + 1):
                after[votes + more] += ways * comb(winner_left, more) * comb(rest_left, size - more)
        sets *= comb(ballots - drawn, size)
        drawn += size
        votes = drawn
        while 2 * votes > drawn and spent + Fraction(after[votes], sets) <= risk * number / len(sizes):
            spent += Fraction(after.pop(votes, 0), sets)
            votes -= 1
        needed.append(votes + 1)
        going = +after
    return needed, spent


def check_table(winner, loser, other, sizes, percent):
    rounds = ",".join(map(str, sizes))
    done = run(f"--winner {winner} --loser {loser} --other {other} --rounds {rounds} --risk {percent}% --exact")
    assert done.returncode == 0, done.stderr
    needed, risk = reference(winner + loser + other, sizes, Fraction(percent) / 100)
    assert thresholds(done.stdout) == needed, (thresholds(done.stdout), needed)
    assert Fraction(done.stdout.split()[-1]) == risk


check_table(5600, 4300, 100, [200, 200, 400], "5")
check_table(130, 71, 0, [40, 60, 90], "0.25")
check_table(700_001, 300_000, 0, [20] * 10, "10")
check_table(2**56, 2**55, 2**54, [50, 50], "1")

# A close contest, and a sample of 10,000 ballots.
close = "--winner 515000 --loser 485000 --rounds 2500,2500,5000 --risk 5%"
numbers = random.Random(1).sample(range(1, 1_000_001), 10_000)
tied = "".join(f"{number} {['winner', 'loser'][at % 2]}\n" for at, number in enumerate(numbers))
done = run(close, tied)
assert done.returncode == 4 and "FULL HAND COUNT" in done.stdout, done

done = run(close, tied + f"{numbers[0]} winner\n")
assert done.returncode == 1 and done.stdout == "" and "line 10001" in done.stderr, done
