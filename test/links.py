#!/usr/bin/env python3
"""Checks that the built program, $PROGRAM, reads through any link, and writes through none."""
import itertools
import os
import pathlib
import shutil
import subprocess

FILES = {"in.csv": "id\n1\nx\n3\n", "rules.json": '{"columns": [{"name": "id", "type": "integer"}]}'}
JOB_FILES = ["checkpoint.json", "records.jsonl", "rejects.csv"]
top = pathlib.Path("top").resolve()
job, elsewhere = top / "job", top / "elsewhere"


def start_afresh():
    shutil.rmtree(top, ignore_errors=True)
    job.mkdir(parents=True)
    elsewhere.mkdir()
    for name, text in FILES.items():
        (elsewhere / name).write_text(text)


def outside_the_job():
    found = {}
    for folder, folders, files in os.walk(top):
        folders[:] = [name for name in folders if pathlib.Path(folder, name) != job]
        for path in [pathlib.Path(folder), *(pathlib.Path(folder, name) for name in files)]:
            stat = path.lstat()
            found[path] = (stat.st_ino, stat.st_ctime_ns, path.is_file() and path.read_bytes())
    return found


def convert(working_folder, source, rules, *options):
    def spelled(path):
        return path if working_folder is None else os.path.relpath(path, working_folder)

    before = outside_the_job()
    command = [os.environ["PROGRAM"], spelled(source), "--rules", spelled(rules), "--job", spelled(job), *options]
    result = subprocess.run(command, cwd=working_folder, stderr=subprocess.PIPE, text=True)
    assert outside_the_job() == before, result
    return result


def link(at, target):
    at.parent.mkdir(exist_ok=True)
    at.symlink_to(target)
    return at


# Each of these returns a path that leads to the file of this name in `elsewhere`.
ROUTES = {
    "no link": lambda name: elsewhere / name,
    "a link outside the job": lambda name: link(top / name, f"elsewhere/{name}"),
    "a relative link": lambda name: link(job / name, f"../elsewhere/{name}"),
    "an absolute link": lambda name: link(job / name, elsewhere / name),
    "a link in a subfolder": lambda name: link(job / "sub" / name, elsewhere / name),
    "a linked folder": lambda name: link(job / f"{name}.d", "../elsewhere") / name,
    "out through two links": lambda name: link(job / name, link(top / name, elsewhere / name)),
    "in and out again": lambda name: link(top / name, link(job / name, elsewhere / name)),
}

for input_route, rules_route, working_folder in itertools.product(ROUTES, ROUTES, [None, top, job]):
    start_afresh()
    paths = ROUTES[input_route]("in.csv"), ROUTES[rules_route]("rules.json")
    for options, code in [(["--pause-after", "1"], 3), (["--continue-after", "2"], 0)]:
        result = convert(working_folder, *paths, *options)
        assert result.returncode == code, (input_route, rules_route, result)
    assert (job / "records.jsonl").read_text() == '{"id":1}\n{"id":3}\n'

# None of the job's own files may be a link, even to what it should hold, or to a name that's free.
paths = elsewhere / "in.csv", elsewhere / "rules.json"
for name, has_begun, is_dangling in itertools.product(JOB_FILES, [False, True], [False, True]):
    start_afresh()
    if has_begun:
        assert convert(top, *paths, "--pause-after", "1").returncode == 3
    else:
        (job / name).touch()
    (job / name).rename(elsewhere / name)
    link(job / name, elsewhere / ("free" if is_dangling else name))
    result = convert(top, *paths, "--continue-after", "2")
    is_stray_output = not has_begun and name != "checkpoint.json"
    code, message = (4, f"{name} is there") if is_stray_output else (1, "link")
    assert result.returncode == code and message in result.stderr, (name, has_begun, is_dangling, result)
    assert (job / name).is_symlink()

# A link that leads back to one of the outputs doesn't get that trimmed.
for route, name in itertools.product(ROUTES, JOB_FILES[1:]):
    start_afresh()
    (elsewhere / "in.csv").rename(job / name)
    link(elsewhere / "in.csv", job / name)
    result = convert(top, ROUTES[route]("in.csv"), elsewhere / "rules.json")
    assert result.returncode == 2 and f"can't be the job's own {name}" in result.stderr, (route, result)
    assert (job / name).read_text() == FILES["in.csv"]
