#!/usr/bin/env python3
"""Runs the built program on a wide tree and a very deep one, and checks what it saves with a
reader and exact arithmetic of its own. An argument sets the number of tips."""
import os
import random
import re
import subprocess
import sys
from decimal import Decimal, getcontext

TIPS = int(sys.argv[1]) if len(sys.argv) > 1 else 100_000
getcontext().prec = 100
rng = random.Random(1)


def length():
    return rng.choice([f":{rng.random():.17f}", f":{rng.random():.3e}", f":-0.{rng.randrange(99)}"])


def bushy(low, high):
    if high - low == 1:
        return f"Sp_{low}{length()}"
    middle = rng.randrange(low + 1, high)
    return f"({bushy(low, middle)},{bushy(middle, high)}){rng.randrange(100)}{length()}"


def ladder():
    rungs = (f",Sp_{tip}{length()}){length()}" for tip in range(1, TIPS))
    return "(" * (TIPS - 1) + "Sp_0:1" + "".join(rungs)


def read(text):
    """Returns each node's parent and distance from the root, and each tip's name and node."""
    parents, lengths, tips, forks = [], [], [], [None]
    for token in re.findall(r"\(|\)|Sp_\d+|:[^,();]+", text):
        if token == ")":
            node = forks.pop()
        elif token[0] == ":":
            lengths[node] = Decimal(token[1:])
        else:
            node = len(parents)
            parents.append(forks[-1])
            lengths.append(Decimal(0))
            if token == "(":
                forks.append(node)
            else:
                tips.append((token, node))
    for node in range(1, len(parents)):
        lengths[node] += lengths[parents[node]]
    return parents, lengths, tips


def distance(parents, depths, a, b):
    total = depths[a] + depths[b]
    while a != b:
        a, b = min(a, b), parents[max(a, b)]
    return total - 2 * depths[a]


# Of each ten names, two are withdrawn, and one is a synonym of the one before it.
with open("list.csv", "w") as table:
    table.write("name,status,accepted_name\n")
    for tip in range(TIPS):
        status = {1: f"merged,Sp {tip - 1}", 4: "withdrawn", 5: "withdrawn"}.get(tip % 10, "accepted")
        table.write(f"Sp {tip},{status}\n")

for before in [bushy(0, TIPS) + ";\n", ladder() + ";\n"]:
    with open("tree.nwk", "w") as file:
        file.write(before)
    command = [os.environ["PROGRAM"], "list.csv", "tree.nwk"]
    report = subprocess.run(command, check=True, capture_output=True, text=True).stdout
    with open("tree.nwk") as file:
        after = file.read()

    old_parents, old_depths, old_tips = read(before)
    new_parents, new_depths, new_tips = read(after)
    kept = []
    for tip, (_, node) in enumerate(old_tips):
        is_merged = tip % 10 == 1 and old_parents[node] == old_parents[old_tips[tip - 1][1]]
        if tip % 10 not in (4, 5) and not is_merged:
            kept.append((f"Sp_{tip - 1 if tip % 10 == 1 else tip}", node))

    assert [name for name, _ in new_tips] == [name for name, _ in kept]
    assert len(new_parents) == 2 * len(kept) - 1, "every fork has two children"
    assert report.count("which is withdrawn") == TIPS // 5

    pairs = [(at - 1, at) for at in range(1, len(kept))]
    pairs += [(rng.randrange(len(kept)), rng.randrange(len(kept))) for _ in range(20)]
    for a, b in pairs:
        old = distance(old_parents, old_depths, kept[a][1], kept[b][1])
        assert old == distance(new_parents, new_depths, new_tips[a][1], new_tips[b][1])
