#!/usr/bin/env python3
"""Checks that the built program, $PROGRAM, holds neither its input nor a row that has swallowed it."""
import os
import shutil

INPUT_MB = 100
LIMIT_MB = 40  # It takes under 15, but the measure includes what this script had when it forked.


def peak_mb(start, repeated, end):
    with open("in.csv", "wb") as file:
        file.write(start)
        for _ in range(INPUT_MB):
            file.write(repeated * (1_000_000 // len(repeated)))
        file.write(end)

    command = [os.environ["PROGRAM"], "in.csv", "--rules", "rules.json", "--job", "job", "--pause-after", "0"]
    _, status, usage = os.wait4(os.spawnv(os.P_NOWAIT, command[0], command), 0)
    assert status == 0, status
    assert sum(os.path.getsize(f"job/{name}") for name in os.listdir("job")) > INPUT_MB * 1_000_000
    shutil.rmtree("job")
    return usage.ru_maxrss // 1024


with open("rules.json", "w") as file:
    file.write('{"header": false, "columns": [{"name": "a", "type": "text"}]}')

inputs = {
    "good rows": (b"", b"a" * 99 + b"\n", b""),
    "bad rows": (b"", b"a" * 98 + b",\n", b""),
    "a quote that's never closed": (b'"', b"a\n", b""),
    "text after a closing quote": (b'"', b"a\n", b'"a\nb\n'),
    "two stray quotes": (b'"', b"a\n", b'"\nb\n'),
    "two stray quotes around carriage returns": (b'"', b"a\r", b'"'),
    "lines that end with carriage returns": (b"", b"a" * 99 + b"\r", b""),
}
for name, parts in inputs.items():
    peak = peak_mb(*parts)
    assert peak < LIMIT_MB, f"{name}: {peak} MB"
    print(f"{name}: {peak} MB")
