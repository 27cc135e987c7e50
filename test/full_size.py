#!/usr/bin/env python3
"""Runs the built program, $PROGRAM, on ten million stays from 400 ranches.

The digests are of what it printed before it was tuned, when it followed every stay of every animal.
"""
import hashlib
import os
import subprocess
import time

import ranches

lists = ranches.ranch_lists(400)
paths = ranches.write_files("ranches", lists)


def run(title, arguments):
    start = time.monotonic()
    command = [os.environ["PROGRAM"], *paths, "--sick", lists[0][0][0], *arguments.split()]
    output = subprocess.run(command, check=True, stdout=subprocess.PIPE, timeout=60).stdout
    print(f"{title}: {len(output):,} bytes in {time.monotonic() - start:.2f} s")
    return output


def check(title, arguments, digest):
    assert hashlib.sha256(run(title, arguments)).hexdigest() == digest


check(
    "twelve assumptions",
    "--herds-only --since 2024-02-01 --since 2025-01-15 --since 2026-03-01"
    " --linger 0 --linger 7 --linger 30 --linger 90",
    "38cd5c66eb9e5b57418e32a8e8e285ed1af3eb21e33241f202c58f4725335d8d",
)
check(
    "every chain",
    "--since 2024-02-01 --linger 7",
    "608a4fe3f9356f8a8211eb865a0f6f65921908db6e5a1964cd23fcf4b2701aab",
)

dozen = (
    "--since 2024-02-01 --since 2025-01-15 --linger 0 --linger 7"
    " --incubation 0 --incubation 7 --incubation 30 --until 2025-03-15"
)
for title, arguments in [("twelve incubating", dozen), ("twelve direct", dozen + " --direct-only")]:
    herds = run(title, arguments + " --herds-only")
    paragraphs = run("and their chains", arguments).rstrip().split(b"\n\n")
    assert len(paragraphs) == 3 * 12
    del paragraphs[2::3]
    assert herds.rstrip().split(b"\n\n") == paragraphs

# One more ranch uses every tag for an animal of its own.
tags = list(dict.fromkeys(tag for own in lists for tag, _ in own))
with open("copycat.csv", "w") as file:
    file.write("animal,herd,paddock,arrived,left\n")
    file.writelines(f"{tag},Copycat,Copycat home,2024-01-01,\n" for tag in tags)

command = [os.environ["PROGRAM"], *paths, "copycat.csv", "--sick", tags[0], "--linger", "0"]
refused = subprocess.run(command, capture_output=True, text=True, timeout=60)
assert (refused.returncode, refused.stdout) == (1, "")
assert refused.stderr.startswith("pasture: 200,000 tags are in two herds at once")
assert refused.stderr.count('"Copycat"') == 20
