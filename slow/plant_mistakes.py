#!/usr/bin/env python3
"""Plants each mistake of mistakes.txt in a copy of the project, and expects its tests to fail.

No claim covers a view or the downloaded file, so this is what shows that their tests are enough.
Run it from the project's top. With a word, it plants only the mistakes whose first line has it.
"""
import pathlib
import re
import shutil
import subprocess
import sys
import tempfile


def read_mistakes():
    text = pathlib.Path(__file__).with_name("mistakes.txt").read_text()
    found = re.findall(r"^(\S+), (\S+): (.+)\n- (.+)\n\+ (.+)$", text, re.MULTILINE)
    assert len(found) == text.count("\n- "), "a mistake can't be read"
    return found


def stet(project, command, name):
    """Returns whether the command passed."""
    run = subprocess.run(["stet", command, f"site/src/{name}"], cwd=project, capture_output=True)
    return run.returncode == 0


def plant(project, name, tests, right, wrong):
    path = project / "site/src" / name
    source = path.read_text()
    if source.count(right) != 1:
        return "STALE, since the right text isn't there just once"
    path.write_text(source.replace(right, wrong))
    try:
        if not stet(project, "check", name):
            return "STALE, since it doesn't compile"
        return "MISSED" if stet(project, "test", tests) else "caught"
    finally:
        path.write_text(source)


def main(word=""):
    mistakes = [mistake for mistake in read_mistakes() if word in " ".join(mistake[:3])]
    with tempfile.TemporaryDirectory() as folder:
        project = pathlib.Path(folder) / "project"
        shutil.copytree(".", project, ignore=shutil.ignore_patterns(".git", "tmp", "out", "dist"))
        for tests in sorted({mistake[1] for mistake in mistakes}):
            if not stet(project, "test", tests):
                sys.exit(f"{tests} fails before anything is planted.")
        caught = 0
        for name, tests, harm, right, wrong in mistakes:
            verdict = plant(project, name, tests, right, wrong)
            caught += verdict == "caught"
            print(f"{name}: {harm}: {verdict}", flush=True)
    print(f"{caught} of {len(mistakes)} were caught.")
    sys.exit(caught < len(mistakes))


main(*sys.argv[1:])
