#!/usr/bin/env python3
"""Runs the built program on a town whose files are links, and checks all that it prints."""
import os
import shutil
import subprocess

FILES = {
    "junctions.csv": "junction\nA\nB\n",
    "roads.csv": "from,to,minutes\nA,B,1\n",
    "parking.csv": "junction\nA\n",
    "fleet.csv": "trucks\n2\n",
}


def run(*arguments):
    done = subprocess.run([os.environ["PROGRAM"], *arguments], capture_output=True, text=True, timeout=60)
    return done.returncode, done.stdout, done.stderr


def link_out(name):
    advice = "Remove the link, and copy the file in"
    return 2, "", f"standby: {name}: it's a link out of the folder. {advice}\n"


def expect(name, target, expected, arguments=("town",)):
    """Runs the program while a link to `target` stands in for one of the town's files."""
    os.remove(f"town/{name}")
    os.symlink(target, f"town/{name}")
    found = run(*arguments)
    assert found == expected, (name, target, arguments, found)
    os.remove(f"town/{name}")
    shutil.copy(f"town/sub/{name}", "town")


for folder in "town", "town/sub", "town2":
    os.mkdir(folder)
    for name, text in FILES.items():
        with open(f"{folder}/{name}", "w") as file:
            file.write(text)

report = run("town")
assert report[0] == 0, report

expect("roads.csv", "sub/roads.csv", report)
expect("roads.csv", "../town2/roads.csv", link_out("roads.csv"))
