#!/usr/bin/env python3
"""Kills the built program, $PROGRAM, again and again as it converts a large input.

The result has to match an uninterrupted run's, and what Python's own CSV reader makes of the input.
"""
import csv
import decimal
import filecmp
import json
import os
import random
import signal
import subprocess
import time

ROWS = 400_000
MAX_LINES = 40_001
rng = random.Random(1)


def write_input():
    notes = ["", "plain", 'two\nlines, "quoted"', "7,1.00,looks like a row\r\n8,2.00,too", "Zoë"]
    with open("in.csv", "w", newline="", encoding="utf-8") as file:
        writer = csv.writer(file)
        writer.writerow(["id", "amount", "note"])
        for row in range(1, ROWS + 1):
            amount = "n/a" if rng.random() < 0.05 else f"{rng.randrange(10**7) / 100:.2f}"
            note = "longer than a block\n" * 40_000 if row % 100_000 == 0 else rng.choice(notes)
            if row % 100_000 == 50_000:
                note = "one line too many\n" * MAX_LINES
            writer.writerow([row, amount, note])

    columns = [
        {"name": "id", "type": "integer"},
        {"name": "amount", "type": "decimal"},
        {"name": "note", "type": "text", "optional": True},
    ]
    with open("rules.json", "w") as file:
        json.dump({"columns": columns, "max_lines": MAX_LINES}, file)


def start(job, *options):
    command = [os.environ["PROGRAM"], "in.csv", "--rules", "rules.json", "--job", job, "--pause-after", "0", *options]
    return subprocess.Popen(command, stderr=subprocess.DEVNULL)


def saved_offset(job):
    try:
        with open(f"{job}/checkpoint.json") as file:
            return json.load(file)["progress"]["offset"]
    except FileNotFoundError:
        return 0


def convert_with_kills(job):
    """Returns the number of kills. Most wait for a new checkpoint, so that a slow machine ends too."""
    kills = 0
    while True:
        offset = saved_offset(job)
        process = start(job, "--checkpoint-every", rng.choice(["10K", "100K", "600K"]))
        if rng.random() < 0.8:
            while process.poll() is None and saved_offset(job) == offset:
                time.sleep(0.0005)
        time.sleep(rng.random() * 0.003)
        kind = rng.choice([signal.SIGKILL, signal.SIGKILL, signal.SIGTERM])
        process.send_signal(kind)
        if process.wait() == 0:
            return kills
        assert process.returncode == -kind, process.returncode
        kills += 1


def check_against_python(job):
    csv.field_size_limit(1 << 30)
    with (
        open("in.csv", newline="", encoding="utf-8") as source,
        open(f"{job}/records.jsonl", encoding="utf-8") as records,
        open(f"{job}/rejects.csv", newline="", encoding="utf-8") as reject_file,
    ):
        rows, rejects = csv.reader(source), csv.DictReader(reject_file)
        next(rows)
        line = 2
        for number, amount, note in rows:
            if amount == "n/a" or note.count("\n") >= MAX_LINES:
                reject = next(rejects)
                assert (reject["row"], reject["line"]) == (number, str(line)), reject
                assert list(csv.reader([reject["text"]])) == [[number, amount, note]], reject
            else:
                record = json.loads(next(records), parse_float=decimal.Decimal)
                assert record == {"id": int(number), "amount": decimal.Decimal(amount), "note": note or None}
            line = rows.line_num + 1
        assert next(records, None) is None and next(rejects, None) is None


write_input()
assert start("whole").wait() == 0
check_against_python("whole")

kills = convert_with_kills("killed")
assert kills > 0
for name in ["records.jsonl", "rejects.csv", "checkpoint.json"]:
    assert filecmp.cmp(f"whole/{name}", f"killed/{name}", shallow=False), name
print(f"the same bytes after {kills} kills")
