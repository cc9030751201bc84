#!/usr/bin/env python3
"""Runs the built program on a national gazetteer and a year's notices, and on one huge cell."""
import itertools
import os
import shutil
import subprocess

example = os.path.join(os.path.dirname(__file__), "..", "example", "grammar")
shutil.copytree(example, "grammar")
endings = ["".join(letters) for letters in itertools.product("abdeimnorstuwy", repeat=4)]
with open("grammar/places.csv", "a", encoding="utf-8") as places:
    places.writelines(f"Fort {ending},Caer {ending}\n" for ending in endings)


def run(rows):
    with open("data.csv", "w", encoding="utf-8") as data:
        data.write("notice,road,town,reason,contractor,date,from,until,diversion\n")
        for town, diversion in rows:
            data.write(f"road-closure,A487,{town},resurfacing,X,2027-03-01,07:00,11:00,{diversion}\n")
    command = [os.environ["PROGRAM"], "grammar", "data.csv"]
    return subprocess.run(command, capture_output=True, encoding="utf-8", timeout=120)


known = [(f"Fort {ending}", "Bala") for ending in endings[:10_000]]
unknown = [(f"Nowhere {ending}", "Bala") for ending in endings[:10_000]]
result = run(known + unknown)
assert result.returncode == 1, result.stderr[:500]
assert result.stdout.count("Cau ffordd yng Nghaer ") == 10_000
assert "Nowhere" not in result.stdout
assert result.stderr.count("give its Welsh in places.csv") == 10_000

result = run([("Bangor", ";".join(f"Fort {ending}" for ending in endings))])
assert result.returncode == 0, result.stderr[:500]
assert result.stdout.count("Fort") == len(endings)
assert result.stdout.count("Gaer") == 1 and result.stdout.count("Chaer") == 1
