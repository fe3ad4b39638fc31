#!/usr/bin/env python3
"""Runs the built program on a wide tree, a very deep one, two NEXUS files and a tree to be
numbered, and checks what it saves with a reader and exact arithmetic of its own. An argument sets
the number of tips."""
import os
import random
import re
import subprocess
import sys
from decimal import Decimal, getcontext

TIPS = int(sys.argv[1]) if len(sys.argv) > 1 else 100_000
getcontext().prec = 100
rng = random.Random(1)


def length():
    return rng.choice([f":{rng.random():.17f}", f":{rng.random():.3e}", f":-0.{rng.randrange(99)}"])


def bushy(low, high):
    if high - low == 1:
        return f"Sp_{low}{length()}"
    middle = rng.randrange(low + 1, high)
    return f"({bushy(low, middle)},{bushy(middle, high)}){rng.randrange(100)}{length()}"


def ladder():
    rungs = (f",Sp_{tip}{length()}){length()}" for tip in range(1, TIPS))
    return "(" * (TIPS - 1) + "Sp_0:1" + "".join(rungs)


def read(text):
    """Returns each node's parent and distance from the root, and each tip's name and node."""
    parents, lengths, tips, forks = [], [], [], [None]
    for token in re.findall(r"\(|\)|Sp_\d+|:[^,();]+", text):
        if token == ")":
            node = forks.pop()
        elif token[0] == ":":
            lengths[node] = Decimal(token[1:])
        else:
            node = len(parents)
            parents.append(forks[-1])
            lengths.append(Decimal(0))
            if token == "(":
                forks.append(node)
            else:
                tips.append((token, node))
    for node in range(1, len(parents)):
        lengths[node] += lengths[parents[node]]
    return parents, lengths, tips


def distance(parents, depths, a, b):
    total = depths[a] + depths[b]
    while a != b:
        a, b = min(a, b), parents[max(a, b)]
    return total - 2 * depths[a]


def run(before, *options):
    """Returns the new text and the report."""
    with open("trees", "w") as file:
        file.write(before)
    command = [os.environ["PROGRAM"], *options, "list.csv", "trees"]
    report = subprocess.run(command, check=True, capture_output=True, text=True).stdout
    with open("trees") as file:
        return file.read(), report


def synonyms_together(tree):
    parents, _, tips = read(tree)
    forks = [parents[node] for _, node in tips]
    return {tip for tip in range(1, len(tips), 10) if forks[tip] == forks[tip - 1]}


def check_tree(before, after, merged, renames):
    old_parents, old_depths, old_tips = read(before)
    new_parents, new_depths, new_tips = read(after)
    kept = []
    for tip, (_, node) in enumerate(old_tips):
        if tip % 10 not in (4, 5) and tip not in merged:
            kept.append((f"Sp_{tip - 1 if renames and tip % 10 == 1 else tip}", node))

    assert [name for name, _ in new_tips] == [name for name, _ in kept]
    assert len(new_parents) == 2 * len(kept) - 1, "every fork has two children"

    pairs = [(at - 1, at) for at in range(1, len(kept))]
    pairs += [(rng.randrange(len(kept)), rng.randrange(len(kept))) for _ in range(20)]
    for a, b in pairs:
        old = distance(old_parents, old_depths, kept[a][1], kept[b][1])
        assert old == distance(new_parents, new_depths, new_tips[a][1], new_tips[b][1])


def declarations(tips):
    labels = "".join(f"  Sp_{tip}\n" for tip in tips)
    keys = ",\n".join(f"  k{tip} Sp_{tip}" for tip in tips)
    taxa = f"begin taxa;\ndimensions ntax={len(tips)};\ntaxlabels\n{labels};\nend;\n"
    return f"#NEXUS\n{taxa}begin trees;\ntranslate\n{keys};\n"


# Of each ten names, two are withdrawn, and one is a synonym of the one before it.
with open("list.csv", "w") as table:
    table.write("name,status,accepted_name\n")
    for tip in range(TIPS):
        status = {1: f"merged,Sp {tip - 1}", 4: "withdrawn", 5: "withdrawn"}.get(tip % 10, "accepted")
        table.write(f"Sp {tip},{status}\n")

for before in [bushy(0, TIPS) + ";\n", ladder() + ";\n"]:
    after, report = run(before)
    check_tree(before, after, synonyms_together(before), renames=True)
    assert report.count("which is withdrawn") == TIPS // 5

# One NEXUS file has very many names, and the other has very many trees.
for size in [TIPS // 20 * 10, 100]:
    trees = [bushy(0, size) + ";\n" for _ in range(TIPS // size)]
    commands = "".join("tree t = " + tree.replace("Sp_", "k") for tree in trees)
    after, report = run(declarations(range(size)) + commands + "end;\n")
    merged = set.intersection(*map(synonyms_together, trees))
    head, *new_trees = after.split("tree t = ")
    assert head == declarations([t for t in range(size) if t % 10 not in (4, 5) and t not in merged])
    assert len(new_trees) == len(trees)
    for old, new in zip(trees, new_trees):
        check_tree(old, new.replace("k", "Sp_"), merged, renames=False)
    assert report.count("which is withdrawn") == size // 5
    assert report.count("kept the name") == size // 10 - len(merged)

# Half of these tips are one synonym, and the other half already have the even numbers.
synonyms = ["Sp_1"] * (TIPS // 2)
evens = [f"Sp_0_{2 * at + 2}" for at in range(len(synonyms))]
odds = [f"Sp_0_{2 * at + 1}" for at in range(1, len(synonyms))]
after, report = run(f"({','.join(synonyms + evens)});", "--unique")
assert after == f"({','.join(['Sp_0'] + odds + evens)});"
assert report.count("renamed Sp 1 to Sp 0 ") == len(odds)
