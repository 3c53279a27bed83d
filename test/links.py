#!/usr/bin/env python3
"""Runs the built program on a town whose files are links, and checks all that it prints."""
import os
import random
import shutil
import subprocess

FILES = {
    "junctions.csv": "junction\nA\nB\n",
    "roads.csv": "from,to,minutes\nA,B,1\n",
    "parking.csv": "junction\nA\n",
    "fleet.csv": "trucks\n2\n",
}


def run(*arguments):
    done = subprocess.run([os.environ["PROGRAM"], *arguments], capture_output=True, text=True, timeout=60)
    return done.returncode, done.stdout, done.stderr


def link_out(name):
    advice = "Remove the link, and copy the file in"
    return 2, "", f"standby: {name}: it's a link out of the folder. {advice}\n"


def run_linked(name, target, arguments):
    """Runs the program while a link to `target` stands in for one of the town's files."""
    os.remove(f"town/{name}")
    os.symlink(target, f"town/{name}")
    found = run(*arguments)
    os.remove(f"town/{name}")
    shutil.copy(f"town/sub/{name}", "town")
    return found


def expect(name, target, expected, arguments=("town",)):
    found = run_linked(name, target, arguments)
    assert found == expected, (name, target, arguments, found)


for folder in "town", "town/sub", "town2":
    os.mkdir(folder)
    for name, text in FILES.items():
        with open(f"{folder}/{name}", "w") as file:
            file.write(text)

report = run("town")
assert report[0] == 0, report

expect("roads.csv", "sub/roads.csv", report)
expect("roads.csv", "../town2/roads.csv", link_out("roads.csv"))
expect("roads.csv", "../nowhere/roads.csv", link_out("roads.csv"))
expect("fleet.csv", "../town2/fleet.csv", report, ("--trucks", "2", "town"))

# These links don't leave the folder, and are wrong in other ways.
for target, problem in [
    ("nowhere", "no such file or folder"),
    ("sub", "it's a folder"),
    ("roads.csv", "the path or the operation is invalid"),
    ("fleet.csv/../../town2/roads.csv", "it isn't a folder"),
]:
    expect("roads.csv", target, (2, "", f"standby: town/roads.csv: {problem}\n"))

os.mkdir("town/sub/deep")
os.symlink("sub/deep", "town/deep")
os.symlink(".", "town/here")
os.symlink("../town2", "town/away")
os.symlink("town", "alias")
for given in "alias", "alias/", os.path.abspath("alias"):
    expect("roads.csv", os.path.abspath("alias/sub/roads.csv"), report, (given,))

# Another folder has the same name. Where only the runtime can tell them apart, its advice comes first.
shutil.copytree("town/sub", "shared/town/sub")
shutil.copy("town/roads.csv", "shared/town")
expect("roads.csv", os.path.abspath("shared/town/roads.csv"), link_out("roads.csv"))
code, out, err = run_linked("roads.csv", os.path.abspath("shared/town/sub/roads.csv"), ["town"])
assert (code, out, err.splitlines(keepends=True)[-1]) == link_out("roads.csv"), err

# Ways from the town's folder to a folder that has the files, and whether each leaves the town's.
WAYS = [
    ("sub", "town/sub", False),
    (".//sub/../sub", "town/sub", False),
    ("here/here/sub", "town/sub", False),
    ("deep/../../sub", "town/sub", False),
    ("../town/sub", "town/sub", True),
    ("../town2", "town2", True),
    ("away", "town2", True),
    ("here/../town2", "town2", True),
]

# Draws chains of links. One that ever leaves the folder is refused, and any other is followed.
rng = random.Random(1)
for chain in range(500):
    name = rng.choice(list(FILES))
    ways = rng.choices(WAYS, [3, 3, 3, 3, 1, 1, 1, 1], k=rng.randint(1, 3))
    names = [f"link-{chain}-{hop}" for hop in range(len(ways) - 1)] + [name]
    folder, targets = "town", []
    for (way, next_folder, _), next_name in zip(ways, names):
        top = rng.choice([os.path.abspath("town"), os.path.relpath("town", folder)])
        targets.append(f"{top}/{way}/{next_name}")
        folder = next_folder
    for (_, folder, _), link, target in zip(ways, names, targets[1:]):
        os.symlink(target, f"{folder}/{link}")

    given = rng.choice(["town", "town/", "alias", "town/sub/..", os.path.abspath("town")])
    leaves = any(leaves for _, _, leaves in ways)
    expect(name, targets[0], link_out(name) if leaves else report, (given,))
