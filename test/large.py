#!/usr/bin/env python3
"""Runs the built program on a national gazetteer and a year's notices, on one huge cell, and
on deeply nested passages."""
import itertools
import os
import shutil
import subprocess

example = os.path.join(os.path.dirname(__file__), "..", "example", "grammar")
shutil.copytree(example, "grammar")
endings = ["".join(letters) for letters in itertools.product("abdeimnorstuwy", repeat=4)]
with open("grammar/places.csv", "a", encoding="utf-8") as places:
    places.writelines(f"Fort {ending},Caer {ending}\n" for ending in endings)


def run(rows):
    with open("data.csv", "w", encoding="utf-8") as data:
        data.write("notice,road,town,reason,contractor,date,from,until,diversion\n")
        for town, diversion in rows:
            data.write(f"road-closure,A487,{town},resurfacing,X,2027-03-01,07:00,11:00,{diversion}\n")
    command = [os.environ["PROGRAM"], "grammar", "data.csv"]
    return subprocess.run(command, capture_output=True, encoding="utf-8", timeout=120)


known = [(f"Fort {ending}", "Bala") for ending in endings[:10_000]]
unknown = [(f"Nowhere {ending}", "Bala") for ending in endings[:10_000]]
result = run(known + unknown)
assert result.returncode == 1, result.stderr[:500]
assert result.stdout.count("CAU FFORDD YNG NGHAER ") == 10_000
assert "nowhere" not in result.stdout.lower()
assert result.stderr.count("give its Welsh in places.csv") == 10_000

result = run([("Bangor", ";".join(f"Fort {ending}" for ending in endings))])
assert result.returncode == 0, result.stderr[:500]
assert result.stdout.count("Fort") == len(endings)
assert result.stdout.count("Gaer") == 1 and result.stdout.count("Chaer") == 1

# A blank diversion chooses other wording, in the same run as rows that have one.
result = run([(town, "Bala" if at % 2 else "") for at, (town, _) in enumerate(known)])
assert result.returncode == 0, result.stderr[:500]
assert result.stdout.count("Ffoniwch") == 10_000 and result.stdout.count("Dilynwch") == 5_000

depth = 100_000
with open("grammar/templates.txt", encoding="utf-8") as templates:
    text = templates.read()
nested = "{diversion?" * depth + "{diversion}" + "|x}" * depth
with open("grammar/templates.txt", "w", encoding="utf-8") as templates:
    templates.write(text.replace("{diversion}", nested))
result = run([("Bangor", "Bethesda")])
assert result.returncode == 0, result.stderr[:500]
assert "Dilynwch y gwyriad drwy Fethesda." in result.stdout

# One cell of many figures, to which each language joins a different unit.
with open("grammar/templates.txt", "w", encoding="utf-8") as templates:
    templates.write("[road-closure]\ncontractor = name\ncy: tua £{contractor}°C\nen: £{contractor}°F\n")
with open("data.csv", "w", encoding="utf-8") as data:
    data.write("notice,contractor\nroad-closure," + "5 -1½m² 7-9-£3 " * 30_000 + "5\n")
result = subprocess.run(
    [os.environ["PROGRAM"], "grammar", "data.csv"], capture_output=True, encoding="utf-8", timeout=120
)
assert result.returncode == 1 and "has to have the same figures" in result.stderr
