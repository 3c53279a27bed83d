#!/usr/bin/env python3
"""Runs the built program on a town whose files are links, and checks all that it prints."""
import os
import random
import shutil
import subprocess

FILES = {
    "junctions.csv": "junction\nA\nB\n",
    "roads.csv": "from,to,minutes\nA,B,1\n",
    "parking.csv": "junction\nA\n",
    "fleet.csv": "trucks\n2\n",
}


def run(*arguments, cwd="."):
    command = [os.environ["PROGRAM"], *arguments]
    done = subprocess.run(command, cwd=cwd, capture_output=True, text=True, timeout=60)
    return done.returncode, done.stdout, done.stderr


def refusal(name, reason):
    return 2, "", f"standby: {name}: {reason}. Remove the link, and copy the file in\n"


def link_out(name):
    return refusal(name, "it's a link out of the folder")


def full_path(name):
    return refusal(name, 'it\'s reached by a link whose target starts with "/"')


def expect(name, target, expected, arguments=("town",), cwd="."):
    """Runs the program while a link to `target` stands in for one of the town's files."""
    os.remove(f"town/{name}")
    os.symlink(target, f"town/{name}")
    found = run(*arguments, cwd=cwd)
    os.remove(f"town/{name}")
    shutil.copy(f"town/sub/{name}", "town")
    assert found == expected, (name, target, arguments, cwd, found)


for folder in "town", "town/sub", "town2":
    os.mkdir(folder)
    for name, text in FILES.items():
        with open(f"{folder}/{name}", "w") as file:
            file.write(text)

report = run("town")
assert report[0] == 0, report

expect("roads.csv", "sub/roads.csv", report)
expect("roads.csv", "../town2/roads.csv", link_out("roads.csv"))
expect("roads.csv", "../nowhere/roads.csv", link_out("roads.csv"))
expect("fleet.csv", "../town2/fleet.csv", report, ("--trucks", "2", "town"))

# These links don't leave the folder, and are wrong in other ways.
for target, problem in [
    ("nowhere", "no such file or folder"),
    ("sub", "it's a folder"),
    ("roads.csv", "the path or the operation is invalid"),
    ("fleet.csv/../../town2/roads.csv", "it isn't a folder"),
]:
    expect("roads.csv", target, (2, "", f"standby: town/roads.csv: {problem}\n"))

os.mkdir("town/sub/deep")
os.symlink("sub/deep", "town/deep")
os.symlink(".", "town/here")
os.symlink("../town2", "town/away")
os.symlink("town", "alias")
os.symlink("/", "town/top")
expect("roads.csv", "top" + os.path.abspath("town2/roads.csv"), full_path("roads.csv"), ["."], "town")
for given in "alias", "alias/", os.path.abspath("alias"):
    expect("roads.csv", os.path.abspath("alias/sub/roads.csv"), full_path("roads.csv"), [given])
expect("roads.csv", os.path.abspath("alias/sub/roads.csv"), full_path("roads.csv"), ["."], "alias")

# Another folder has the same name.
shutil.copytree("town/sub", "shared/town/sub")
shutil.copy("town/roads.csv", "shared/town")
for target in "shared/town/roads.csv", "shared/town/sub/roads.csv":
    expect("roads.csv", os.path.abspath(target), full_path("roads.csv"))

# Ways from the town's folder to a folder that has the files, and the refusal that each gets.
os.symlink(os.path.abspath("town/sub"), "town/pinned")
os.symlink(b"/", b"town/\xff")
WAYS = [
    ("sub", "town/sub", None),
    (".//sub/../sub", "town/sub", None),
    ("here/here/sub", "town/sub", None),
    ("deep/../../sub", "town/sub", None),
    ("../town/sub", "town/sub", link_out),
    ("../town2", "town2", link_out),
    ("away", "town2", link_out),
    ("here/../town2", "town2", link_out),
    ("pinned", "town/sub", full_path),
    ("here/pinned/../sub", "town/sub", full_path),
    ("top" + os.path.abspath("town/sub"), "town/sub", full_path),
    (os.fsdecode(b"\xff") + os.path.abspath("town2"), "town2", full_path),
]

# Ways to give the town's folder, each with the working folder that it's given from.
SPELLINGS = [
    *((given, ".") for given in ["town", "town/", "alias", "town/sub/..", "town/here"]),
    *((os.path.abspath(given), ".") for given in ["town", "alias"]),
    *((given, "alias") for given in [".", "../alias", "top" + os.path.abspath("town")]),
    ("..", "town/sub"),
]

# Draws chains of links. The first step that leaves the folder or starts with "/" is refused, and a
# chain with none is followed, however the folder is given.
rng = random.Random(1)
for chain in range(500):
    name = rng.choice(list(FILES))
    ways = rng.choices(WAYS, [1 if refused else 6 for *_, refused in WAYS], k=rng.randint(1, 3))
    names = [f"link-{chain}-{hop}" for hop in range(len(ways) - 1)] + [name]
    folder, targets, refused = "town", [], None
    for (way, next_folder, way_refused), next_name in zip(ways, names):
        top = os.path.relpath("town", folder)
        if rng.random() < 0.15:
            top = rng.choice(["", "/"]) + os.path.abspath(rng.choice(["town", "alias"]))
            way_refused = full_path
        targets.append(f"{top}/{way}/{next_name}")
        folder, refused = next_folder, refused or way_refused
    for (_, folder, _), link, target in zip(ways, names, targets[1:]):
        os.symlink(target, f"{folder}/{link}")

    for given, cwd in rng.sample(SPELLINGS, 3):
        expect(name, targets[0], refused(name) if refused else report, [given], cwd)
