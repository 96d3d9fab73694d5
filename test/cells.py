#!/usr/bin/env python3
"""Has the built program, $PROGRAM, convert rows whose cells are valid or nearly so.

Each row has to be kept or rejected, and each value written, as README.md's table of types says.
"""
import csv
import datetime
import decimal
import json
import math
import os
import random
import re
import subprocess

ROWS = 60_000
rng = random.Random(1)


def match(pattern, cell):
    found = re.fullmatch(pattern, cell, re.ASCII | re.IGNORECASE)
    if not found:
        raise ValueError(cell)
    return found


def integer(cell):
    number = int(match(r"[+-]?\d+", cell)[0])
    if not -(2**63) <= number < 2**63:
        raise ValueError(cell)
    return number


def exact_decimal(cell):
    return decimal.Decimal(match(r"[+-]?(\d+|\d*\.\d+)", cell)[0]).as_tuple()


def finite_float(cell):
    number = float(match(r"[+-]?(\d+\.?\d*|\.\d+)(e[+-]?\d+)?", cell)[0])
    if math.isinf(number):
        raise ValueError(cell)
    return number


def boolean(cell):
    return match("true|false|1|0", cell)[0].lower() in ["true", "1"]


def date(cell):
    # Python has no year 0, whose calendar is that of the year 400.
    year, month, day = map(int, match(r"(\d{4})-(\d\d)-(\d\d)", cell).groups())
    datetime.date(year or 400, month, day)
    return cell


def timestamp(cell):
    clock = r"(\d{4})-(\d\d)-(\d\d)[T ](\d\d):(\d\d):(\d\d)"
    offset = r"(?:Z|([+-])([01]\d|2[0-3])(?::?([0-5]\d))?)"
    *parts, fraction, sign, hours, minutes = match(rf"{clock}(\.\d+)?{offset}", cell).groups("")
    ahead = datetime.timedelta(hours=int(hours or 0), minutes=int(minutes or 0))
    utc = datetime.datetime(*map(int, parts)) - (-ahead if sign == "-" else ahead)
    return utc.isoformat() + fraction[:10].rstrip("0").rstrip(".") + "Z"


# For each type: what a cell should become, how to read that from the record, and some valid cells.
TYPES = {
    "text": (str, lambda value: value, ["a", 'é "\\\n\x01']),
    "integer": (integer, int, ["0", "-12", "+007", "9223372036854775807", "-9223372036854775808"]),
    "decimal": (exact_decimal, decimal.Decimal.as_tuple, ["12.50", "-.5", "+00", "98765432109876543210.01"]),
    "float": (finite_float, float, ["1.5e3", "-0.1", "1.7976931348623157E308", "5e-324", "9007199254740993"]),
    "boolean": (boolean, lambda value: value, ["true", "FALSE", "1", "0"]),
    "date": (date, str, ["2024-02-29", "1900-02-28", "2027-12-31"]),
    "timestamp": (
        timestamp,
        str,
        ["2027-01-01T00:00:00+05:30", "2024-02-29 23:59:59.123456789-0800", "1969-12-31t10:00:00.50z"],
    ),
}


def make_cell(samples):
    cell = rng.choice(samples)
    while rng.random() < 0.2:
        at = rng.randrange(len(cell) + 1)
        cell = cell[:at] + rng.choice(["", *"0123456789+-.:eZ _,x٣"]) + cell[at + rng.randrange(2) :]
    return cell


def expected_values(row):
    """Returns the values of the good cells, and the names of the bad ones."""
    values, bad = {}, []
    for (name, (convert, _, _)), cell in zip(TYPES.items(), row):
        try:
            values[name] = convert(match("(?s).+", cell)[0])
        except ValueError:
            bad.append(name)
    return values, bad


rows = [[make_cell(samples) for _, _, samples in TYPES.values()] for _ in range(ROWS)]
with open("in.csv", "w", newline="", encoding="utf-8") as file:
    csv.writer(file).writerows([list(TYPES), *rows])
with open("rules.json", "w") as file:
    json.dump({"columns": [{"name": name, "type": name} for name in TYPES]}, file)

subprocess.run([os.environ["PROGRAM"], "in.csv", "--rules", "rules.json", "--job", "job"], check=True)

with open("job/records.jsonl", "rb") as records, open("job/rejects.csv", newline="", encoding="utf-8") as file:
    rejects = csv.DictReader(file)
    for number, row in enumerate(rows, 1):
        values, bad = expected_values(row)
        if bad:
            reject = next(rejects)
            assert reject["row"] == str(number), (row, bad)
            assert [reason.split(":")[0] for reason in reject["reason"].split("; ")] == bad, reject
        else:
            record = json.loads(next(records), parse_int=decimal.Decimal, parse_float=decimal.Decimal)
            assert {name: TYPES[name][1](value) for name, value in record.items()} == values, (row, record)
    assert next(records, None) is None and next(rejects, None) is None
