#!/usr/bin/env python3
"""Has the built program, $PROGRAM, convert exports in random styles, whose cells are valid or nearly so.

A model rewrites each export in the standard form, as README.md describes the settings. Converting that
with no settings has to give the same bytes in the records, and reject the same cells.
"""
import csv
import filecmp
import json
import os
import random
import re
import shutil
import subprocess

EXPORTS, ROWS = 100, 1000
rng = random.Random(1)

TYPES = ["text", "integer", "decimal", "float", "boolean", "date", "timestamp"]

# For each setting: its default, and the types that it fits.
SETTINGS = {
    "trim": (False, TYPES),
    "null_words": ([], TYPES),
    "true_words": (["true", "1"], ["boolean"]),
    "false_words": (["false", "0"], ["boolean"]),
    "thousands": ("", ["integer", "decimal", "float"]),
    "decimal_mark": (".", ["decimal", "float"]),
    "date_format": ("YYYY-MM-DD", ["date", "timestamp"]),
    "assume_offset": ("", ["timestamp"]),
}
WRONG = "?"  # No type but text accepts this.


def random_settings(kind=None):
    joiner = rng.choice(["-", "/", ".", ""])
    fields = ["YYYY", *(letter * (rng.choice([1, 2]) if joiner else 2) for letter in "MD")]
    values = {
        "trim": rng.choice([False, True]),
        "null_words": rng.sample(["NULL", "\\N", "-1", "0", "f"], rng.randrange(3)),
        "true_words": rng.sample(["t", "Wahr", "1", "sí"], 2),
        "false_words": rng.sample(["f", "FALSCH", "0", "-"], 2),
        "thousands": rng.choice(["", ",", ".", "'", " "]),
        "decimal_mark": rng.choice(".,"),
        "date_format": joiner.join(rng.sample(fields, 3)),
        "assume_offset": rng.choice(["", "Z", "+05:30", "-08:00", "-00:00", "+23:59"]),
    }
    fitting = [name for name, (_, kinds) in SETTINGS.items() if kind is None or kind in kinds]
    return {name: values[name] for name in fitting if rng.random() < 0.5}


def random_rules():
    """Returns valid rules, and each column's resulting settings."""
    while True:
        shared = random_settings()
        columns = [{"name": kind, "type": kind, "optional": rng.random() < 0.8, **random_settings(kind)} for kind in TYPES]
        styles = {
            column["type"]: {
                name: column.get(name, shared.get(name, default)) if column["type"] in kinds else default
                for name, (default, kinds) in SETTINGS.items()
            }
            for column in columns
        }
        if all(styles[kind]["thousands"] != styles[kind]["decimal_mark"] for kind in ["decimal", "float"]):
            return {**shared, "columns": columns}, styles


def valid_cell(kind, style):
    if kind == "text":
        return rng.choice(["a b", 'é "\n'])
    if kind == "boolean":
        return rng.choice([str, str.lower, str.title])(rng.choice(style["true_words"] + style["false_words"]))
    if kind in ["date", "timestamp"]:
        parts = {"Y": rng.randrange(10000), "M": rng.randint(1, 12), "D": rng.randint(1, 31)}
        date = re.sub("Y+|M+|D+", lambda field: str(parts[field[0][0]]).zfill(len(field[0])), style["date_format"])
        offset = rng.choice(["Z", "-05", "+01:30", "" if style["assume_offset"] else "z"])
        return date if kind == "date" else date + rng.choice([" 23:59:59", "T00:00:00.25"]) + offset

    whole = f"{rng.randrange(10 ** rng.randint(1, 19)):,}".replace(",", rng.choice([style["thousands"]] * 3 + [""]))
    fraction = "" if kind == "integer" else rng.choice(["", style["decimal_mark"] + "500"])
    return rng.choice(["", "+", "-"]) + whole + fraction + (rng.choice(["", "e-3"]) if kind == "float" else "")


def make_cell(kind, style):
    """Returns a cell's value, and whether it's quoted."""
    cell = rng.choice(["", "NULL", "\\N", "-1", "0"]) if rng.random() < 0.05 else valid_cell(kind, style)
    while rng.random() < 0.1:
        at = rng.randrange(len(cell) + 1)
        cell = cell[:at] + rng.choice(["", "", *"0019+-.,' \t/:eTZ٣"]) + cell[at + rng.randrange(2) :]
    if rng.random() < (0.5 if style["trim"] else 0.02):
        cell = rng.choice(["", " ", "\t "]) + cell + rng.choice(["", " ", " \t"])
    return cell, bool(re.search('[,"\n]', cell)) or rng.random() < 0.2


def standard_number(cell, style):
    thousands, mark = style["thousands"], style["decimal_mark"]
    grouped = rf"[1-9]\d{{0,2}}(?:{re.escape(thousands)}\d{{3}})+"
    found = re.fullmatch(rf"([+-]?)({grouped}|\d*)({re.escape(mark)}\d*)?([eE][+-]?\d+)?", cell, re.ASCII)
    if not found:
        return WRONG
    sign, whole, fraction, exponent = found.groups("")
    return sign + whole.replace(thousands, "") + fraction.replace(mark, ".") + exponent


def standard_date(cell, style):
    """Also rewrites a timestamp."""
    digits = {1: "{1,2}", 2: "{2}", 4: "{4}"}
    date = re.sub("Y+|M+|D+", lambda field: rf"(?P<{field[0][0]}>\d{digits[len(field[0])]})", re.escape(style["date_format"]))
    found = re.fullmatch(rf"{date}((?P<time>[Tt ]\d\d:\d\d:\d\d(\.\d+)?)(?P<offset>.*))?", cell, re.ASCII)
    if not found:
        return WRONG
    time = found["time"] + (found["offset"] or style["assume_offset"]) if found["time"] else ""
    return f"{found['Y']}-{found['M']:0>2}-{found['D']:0>2}{time}"


def standard_cell(kind, style, cell, is_quoted):
    if style["trim"]:
        cell = cell.strip(" \t")
    if cell == "" or (cell in style["null_words"] and not is_quoted):
        return ""
    if kind == "text":
        return cell
    if kind == "boolean":
        words = {word.encode().lower(): value for value in ["true", "false"] for word in style[f"{value}_words"]}
        return words.get(cell.encode().lower(), WRONG)
    return standard_date(cell, style) if kind in ["date", "timestamp"] else standard_number(cell, style)


def convert(job, rules, rows):
    """Returns each reject's row and reasons, without what they say was expected."""
    with open("rules.json", "w") as file:
        json.dump({**rules, "header": False}, file)
    with open("in.csv", "w", newline="", encoding="utf-8") as file:
        for row in rows:
            print(*('"' + cell.replace('"', '""') + '"' if is_quoted else cell for cell, is_quoted in row), sep=",", file=file)

    # The second run has to find the same settings in the checkpoint.
    shutil.rmtree(job, ignore_errors=True)
    command = [os.environ["PROGRAM"], "in.csv", "--rules", "rules.json", "--job", job, "--pause-after", "0"]
    for _ in range(2):
        subprocess.run(command, check=True, stderr=subprocess.DEVNULL)
    with open(f"{job}/rejects.csv", newline="", encoding="utf-8") as file:
        return [(reject["row"], re.sub("expected [^;]*", "expected", reject["reason"])) for reject in csv.DictReader(file)]


rejected = 0
for _ in range(EXPORTS):
    rules, styles = random_rules()
    rows = [[make_cell(kind, styles[kind]) for kind in TYPES] for _ in range(ROWS)]
    standard_rules = {"columns": [{key: column[key] for key in ["name", "type", "optional"]} for column in rules["columns"]]}
    standard_rows = [[(standard_cell(kind, styles[kind], *cell), True) for kind, cell in zip(TYPES, row)] for row in rows]

    rejects, expected = convert("styled", rules, rows), convert("standard", standard_rules, standard_rows)
    assert rejects == expected, (rules, [(rows[int(row) - 1], reason) for row, reason in set(rejects) ^ set(expected)][:4])
    assert filecmp.cmp("styled/records.jsonl", "standard/records.jsonl", shallow=False), rules
    assert 0 < len(rejects) < ROWS, rules
    rejected += len(rejects)
print(f"{rejected} of {EXPORTS * ROWS} rows rejected")
