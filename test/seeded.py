#!/usr/bin/env python3
"""Runs whole checks from a seed through the built program, and recomputes them as an observer would."""
import hashlib
import os
import random
import re
import subprocess
import tempfile
from bisect import bisect_left
from itertools import accumulate, count


def run(options, lines, files=("-",), stderr=subprocess.PIPE):
    command = [os.environ["PROGRAM"], *options.split(), *files]
    return subprocess.run(command, input="".join(lines), stdout=subprocess.PIPE, stderr=stderr, text=True, timeout=300)


def draw(seed, ballots):
    drawn = set()
    for i in count(1):
        if len(drawn) == ballots:
            return
        number = int(hashlib.sha256(f"{seed},{i}".encode()).hexdigest(), 16) % ballots + 1
        if number not in drawn:
            drawn.add(number)
            yield number


def called_for(seed, ballots, entered, votes):
    """Returns None if the pile runs out."""
    called = []
    for number in draw(seed, ballots):
        called.append(number)
        votes -= entered.get(number) != "other"
        if votes == 0:
            return called


def check_desks(options, lines, desk_count, folder):
    """Shares the lines among desks at random. That may only add the tallies to the output."""
    dealer = random.Random(len(lines))
    desks = {name: [] for name in ["-", *(f"{folder}/desk {desk}.txt" for desk in range(1, desk_count))]}
    names = dealer.sample(list(desks), desk_count)
    for line in lines:
        desks[dealer.choice(names)].append(line)

    texts, tallies = {}, ""
    for name in names:
        text = "".join(desks[name]).removesuffix(dealer.choice(["", "\n"]))
        texts[name] = dealer.choice(["", "\ufeff"]) + text.replace("\n", dealer.choice(["\n", "\r\n"]))
        tally = len(desks[name])
        tallies += f"  {'standard input' if name == '-' else name}: {tally:,} ballot{'' if tally == 1 else 's'}\n"
        if name != "-":
            with open(name, "wb") as file:
                file.write(texts[name].encode())

    joined, shared = run(options, lines), run(options, [texts["-"]], names)
    expected = re.sub(r"(?m)^Sample: .*\n", lambda found: found[0] + tallies, joined.stdout)
    assert (shared.returncode, shared.stdout, shared.stderr) == (joined.returncode, expected, ""), (options, shared)


def check(generator, winner, loser, other, sizes, weights, box_count, folder):
    """Works through the pull lists, with votes in these proportions, until there's a verdict."""
    ballots, ends = winner + loser + other, list(accumulate(sizes))
    seed = "".join(generator.choices("0123456789", k=generator.randint(20, 70)))
    edges = [0, *sorted(generator.sample(range(1, ballots), box_count - 1)), ballots]
    with open(f"{folder}/boxes.txt", "w") as file:
        file.writelines(f"{edges[box + 1] - edges[box]} Box #{box}\n" for box in range(box_count))
    plain = f"--winner {winner} --loser {loser} --other {other} --rounds {','.join(map(str, sizes))} --risk 10%"
    seeded = f"{plain} --seed {seed} --boxes {folder}/boxes.txt"

    entered, lines = {}, []
    while (done := run(f"{seeded} --list", lines)).returncode == 3:
        calls = (called_for(seed, ballots, entered, votes) for votes in ends)
        wanted = next(absent for call in calls if (absent := sorted(set(call) - entered.keys())))
        boxes = [bisect_left(edges, number) - 1 for number in wanted]
        expected = [f"{number} ? # Box #{box}, ballot {number - edges[box]}\n" for number, box in zip(wanted, boxes)]
        assert done.stdout == "".join(expected), (seeded, done)
        for number, line in zip(wanted, expected):
            [entered[number]] = generator.choices(["winner", "loser", "missing", "other"], weights)
            lines.append(line.replace("?", entered[number]))
        generator.shuffle(lines)
        check_desks(seeded, lines, 2 + len(lines) % 3, folder)

    # The judgment is the one that the same ballots get without a seed, in the order of the draw.
    assert (done.stdout, done.stderr) == ("", ""), (seeded, done)
    in_order = [f"{number} {entered[number]}\n" for number, _ in zip(draw(seed, ballots), entered)]
    without, judged = run(plain, in_order), run(seeded, lines)
    assert done.returncode == judged.returncode == without.returncode, (seeded, judged, without)
    assert judged.stdout == without.stdout.replace("at random", f"by seed {seed}"), (seeded, judged, without)


def check_whole_pile(ballots, folder):
    """Enters so many blanks that the draw has to find every ballot."""
    seed = "7" * 20
    options = f"--winner {ballots} --loser 0 --rounds 10 --risk 5% --seed {seed} --list"
    order = list(draw(seed, ballots))
    done = run(options, [f"{number} other\n" for number in sorted(order[:-10])])
    expected = "".join(f"{number} ?\n" for number in sorted(order[-10:]))
    assert (done.returncode, done.stdout) == (3, expected), done.stderr[:500]
    done = run(options, [f"{number} other\n" for number in sorted(order[9:])])
    assert (done.returncode, done.stdout) == (4, ""), done.stderr[:500]
    lines = [f"{number} other\n" for number in order[:-10]]
    for desk_count in (2, 2000):
        check_desks(options.removesuffix(" --list"), lines, desk_count, folder)


def check_warnings(ballots):
    """Enters nearly the whole pile early. The warnings follow the output, and losing them changes nothing."""
    seed = "7" * 20
    options = f"--winner {ballots} --loser 0 --rounds 10,10 --risk 5% --seed {seed} --list"
    order = list(draw(seed, ballots))
    early = sorted(order[10:-10])
    lines = [f"{number} other\n" for number in early]
    output = "".join(f"{number} ?\n" for number in sorted(order[:10]))
    warnings = "".join(
        f"ballots-enough: warning: line {line}: ballot {number} isn't called for yet. Check its number\n"
        for line, number in enumerate(early, 1)
    )
    done = run(options, lines, stderr=subprocess.STDOUT)
    assert (done.returncode, done.stdout) == (3, output + warnings), done.stdout[:500]

    reader, writer = os.pipe()
    os.close(reader)
    with open(writer, "w") as closed_pipe, open(os.devnull) as read_only:
        for broken in (closed_pipe, read_only):
            done = run(options, lines, stderr=broken)
            assert (done.returncode, done.stdout) == (3, output), done


with tempfile.TemporaryDirectory() as folder:
    generator = random.Random(3)
    check(generator, 5600, 4300, 100, [200, 200, 400], [49, 48, 1, 2], 40, folder)
    check(generator, 515_000, 485_000, 9000, [1000, 1000], [54, 45, 0, 1], 100_000, folder)
    check(generator, 2**56, 2**56 - 1, 2**56, [50, 50], [5, 3, 1, 3], 1000, folder)
    for _ in range(60):
        winner = generator.randint(12, 30)
        sizes = [generator.randint(1, 4) for _ in range(generator.randint(1, 3))]
        weights = [generator.randint(1, 20), 1, 1, generator.randint(0, 20)]
        check(generator, winner, generator.randint(0, 3), generator.randint(0, 3), sizes, weights, 3, folder)

    check_whole_pile(100_000, folder)
    check_warnings(100_000)
