#!/usr/bin/env python3
"""Runs the built program on a town whose files are links, and checks all that it prints."""
import os
import random
import shutil
import subprocess

FILES = {
    "junctions.csv": "junction\nA\nB\n",
    "roads.csv": "from,to,minutes\nA,B,1\n",
    "parking.csv": "junction\nA\n",
    "fleet.csv": "trucks\n2\n",
}


def run(*arguments, cwd="."):
    command = [os.environ["PROGRAM"], *arguments]
    done = subprocess.run(command, cwd=cwd, capture_output=True, text=True, timeout=60)
    return done.returncode, done.stdout, done.stderr


def refusal(name, reason):
    return 2, "", f"standby: {name}: {reason}. Remove the link, and copy the file in\n"


def link_out(name):
    return refusal(name, "it's a link out of the folder")


def full_path(name):
    return refusal(name, 'it\'s reached by a link whose target starts with "/"')


def expect(name, target, expected, arguments=("town",), cwd="."):
    """Runs the program while a link to `target` stands in for one of the town's files."""
    os.remove(f"town/{name}")
    os.symlink(target, f"town/{name}")
    found = run(*arguments, cwd=cwd)
    os.remove(f"town/{name}")
    shutil.copy(f"town/sub/{name}", "town")
    assert found == expected, (name, target, arguments, cwd, found)


for folder in "town", "town/sub", "town2":
    os.mkdir(folder)
    for name, text in FILES.items():
        with open(f"{folder}/{name}", "w") as file:
            file.write(text)

report = run("town")
assert report[0] == 0, report

expect("roads.csv", "sub/roads.csv", report)
expect("roads.csv", "../town2/roads.csv", link_out("roads.csv"))
expect("roads.csv", "../nowhere/roads.csv", link_out("roads.csv"))
expect("fleet.csv", "../town2/fleet.csv", report, ("--trucks", "2", "town"))

# These links don't leave the folder, and are wrong in other ways.
for target, problem in [
    ("nowhere", "no such file or folder"),
    ("sub", "it's a folder"),
    ("roads.csv", "the path or the operation is invalid"),
    ("fleet.csv/../../town2/roads.csv", "it isn't a folder"),
]:
    expect("roads.csv", target, (2, "", f"standby: town/roads.csv: {problem}\n"))

os.mkdir("town/sub/deep")
os.symlink("sub/deep", "town/deep")
os.symlink(".", "town/here")
os.symlink("../town2", "town/away")
os.symlink("town", "alias")
os.symlink("/", "town/top")
expect("roads.csv", "top" + os.path.abspath("town2/roads.csv"), full_path("roads.csv"), ["."], "town")
for given in "alias", "alias/", os.path.abspath("alias"):
    expect("roads.csv", os.path.abspath("alias/sub/roads.csv"), full_path("roads.csv"), [given])
expect("roads.csv", os.path.abspath("alias/sub/roads.csv"), full_path("roads.csv"), ["."], "alias")

# Another folder has the same name.
shutil.copytree("town/sub", "shared/town/sub")
shutil.copy("town/roads.csv", "shared/town")
for target in "shared/town/roads.csv", "shared/town/sub/roads.csv":
    expect("roads.csv", os.path.abspath(target), full_path("roads.csv"))

# Ways from the town's folder to a folder that has the files, and whether each leaves the town's.
WAYS = [
    ("sub", "town/sub", False),
    (".//sub/../sub", "town/sub", False),
    ("here/here/sub", "town/sub", False),
    ("deep/../../sub", "town/sub", False),
    ("../town/sub", "town/sub", True),
    ("../town2", "town2", True),
    ("away", "town2", True),
    ("here/../town2", "town2", True),
]

# Draws chains of links. One that ever leaves the folder is refused, and any other is followed.
rng = random.Random(1)
for chain in range(500):
    name = rng.choice(list(FILES))
    ways = rng.choices(WAYS, [3, 3, 3, 3, 1, 1, 1, 1], k=rng.randint(1, 3))
    names = [f"link-{chain}-{hop}" for hop in range(len(ways) - 1)] + [name]
    folder, targets = "town", []
    for (way, next_folder, _), next_name in zip(ways, names):
        top = rng.choice([os.path.abspath("town"), os.path.relpath("town", folder)])
        targets.append(f"{top}/{way}/{next_name}")
        folder = next_folder
    for (_, folder, _), link, target in zip(ways, names, targets[1:]):
        os.symlink(target, f"{folder}/{link}")

    given = rng.choice(["town", "town/", "alias", "town/sub/..", os.path.abspath("town")])
    leaves = any(leaves for _, _, leaves in ways)
    expect(name, targets[0], link_out(name) if leaves else report, (given,))
