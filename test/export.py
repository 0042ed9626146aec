#!/usr/bin/env python3
"""Checks that an export of a million rows gives the very picture and index that the built program
gives for the same budget, cut down by hand."""
import csv
import filecmp
import os
import random
import subprocess

ROWS = 1_000_000
HEADER = "Ref,Value,Title,Notes,Department,Faculty,Status,Funder,Notes,,Start,2026/27".split(",")
FACULTIES = ["Science", "Law School", "Law\u00a0School", "Médecine", "Arts"]
OPTIONS = [
    *"--group Faculty --group Department --name Title --amount Value --currency £".split(),
    *"--only Faculty=Science --only Faculty=Médecine --only".split(), "Faculty=Law School",
    *"--skip Status=Rejected --skip Status=".split(),
]

rng, kept = random.Random(1), 0
with (open("export.csv", "w", newline="", encoding="utf-8-sig") as export_file,
      open("budget.csv", "w", newline="", encoding="utf-8-sig") as budget_file):
    export, budget = csv.writer(export_file), csv.writer(budget_file)
    export.writerow(HEADER)
    budget.writerow(["Faculty", "Department", "Award", "Amount"])
    for number in range(ROWS):
        faculty, department = rng.choice(FACULTIES), f"Department {rng.randrange(6)}"
        status = rng.choices(["Active", "Closed", "Rejected", ""], [10, 8, 1, 1])[0]
        title, pence = f"Award {number}, on sensors", int(rng.lognormvariate(14, 2))
        plain, spaced = f"{pence // 100}.{pence % 100:02}", f"{pence // 100:,}.{pence % 100:02}"
        value = rng.choice([f"£{spaced}", f"£ {plain}", spaced, plain])
        if faculty != "Arts" and status in ("Active", "Closed"):
            budget.writerow([faculty, department, title, plain])
            kept += 1
        else:
            value = rng.choice([value, "TBC", "$400", "-1"])
        note = rng.choice(["", "", 'see "R1",\nR2,5'])
        export.writerow([f"R{number}", value, title, note, department, faculty, status, "Trust", "",
                         "x", "2026-10-01", "7.00"])


def draw(name, *arguments, **streams):
    command = [os.environ["PROGRAM"], *arguments, "-o", f"{name}.png", "--index", f"{name}.txt"]
    run = subprocess.run(command, capture_output=True, timeout=60, **streams)
    return run.returncode, run.stderr.decode()


assert draw("by_hand", "budget.csv") == (0, "")
count = f"kept {kept} of {ROWS} rows\n"
assert draw("file", *OPTIONS, "export.csv") == (0, count)
with open("export.csv", "rb") as file:
    assert draw("pipe", *OPTIONS, input=file.read()) == (0, count)
for name in ("file", "pipe"):
    for kind in ("png", "txt"):
        assert filecmp.cmp(f"{name}.{kind}", f"by_hand.{kind}", shallow=False)

# A mistake in the last row is given its line in the export, and nothing is written.
with open("export.csv", "r+b") as file:
    line = sum(1 for _ in file) + 1
    file.write(b"R,$400,Opera,,Music,Science,Active,,,,,\r\n")
message = f"cushion-map: line {line}: expected an amount such as 1200 or 1200.50\n"
assert draw("refused", "export.csv", *OPTIONS) == (1, message)
assert not any("refused" in name for name in os.listdir())
