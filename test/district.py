#!/usr/bin/env python3
"""Runs the built program on the district example, and on ten such districts in one kitchen.

It then checks the rules from nothing but the kitchen file, the instructions and the papers.
"""
import collections
import json
import os
import pathlib
import re
import resource
import subprocess
import time

EXAMPLES = pathlib.Path(__file__).resolve().parent.parent / "examples"


def minute(text):
    return int(text[:2]) * 60 + int(text[3:])


def read_record(text):
    """Returns a tray's id, dish and school, its moves, and its readings by the minute."""
    label = re.match(r"(T\d+) (.+) for (.+?):", text).groups()
    moves = [(minute(at), to) for at, to in re.findall(r"^  (\S+)  (?:to )?(\w.*)", text, re.M)]
    readings = {}
    for first, row in re.findall(r"^  (\S+)    probe(.*)", text, re.M):
        for offset, shown in enumerate(row.split()):
            if shown != "-":
                readings[minute(first) + offset] = int(shown)
    return label, moves, readings


def check_temperatures(printed, inside):
    """Each temperature that staff are told suits all that the records put in that oven then."""
    told = re.findall(r"^(\S+)  Load (.+) at (\d+)°C from", printed, re.M)
    assert told
    for at, oven, celsius in told:
        dishes = inside[oven, minute(at)]
        assert dishes, (at, oven)
        assert all(d["oven_min_c"] <= int(celsius) <= d["oven_max_c"] for d in dishes), (at, oven)


def check_cooking(kitchen, folder, printed):
    """Returns the ids of the trays that reached a van, by school and dish."""
    dishes = {dish["name"]: dish for dish in kitchen["dishes"]}
    ovens = {oven["name"] for oven in kitchen["ovens"]}
    racks = {each["name"]: each["racks"] for each in kitchen["ovens"] + kitchen["cabinets"]}
    inside = collections.defaultdict(list)
    recorded = collections.Counter()
    sent = collections.defaultdict(list)
    for file in folder.glob("*-cooking.txt"):
        for record in file.read_text().split("\n\n")[1:]:
            (tray, name, school), moves, readings = read_record(record)
            dish = dishes[name]
            recorded[school, name] += dish["portions_per_tray"]
            for (start, place), (end, after) in zip(moves, moves[1:]):
                for at in range(start, end):
                    inside[place, at].append(dish)
                if place in ovens and after not in ("the bench", "left behind"):
                    hold = range(end - dish["hold_minutes"], end + 1)
                    assert all(at > start and readings[at] >= dish["core_c"] for at in hold), tray
            if moves[-1][1].endswith(" van"):
                sent[school, name].append(tray)

    for (place, at), trays in inside.items():
        assert place == "the bench" or len(trays) <= racks[place], (place, at)
        if place in ovens:
            present = {allergen for dish in trays for allergen in dish["contains"]}
            assert not any(present & set(dish["free_from"]) for dish in trays), (place, at)
            assert max(d["oven_min_c"] for d in trays) <= min(d["oven_max_c"] for d in trays)

    check_temperatures(printed, inside)
    for school in (school for van in kitchen["vans"] for school in van["schools"]):
        for name in dishes:
            ordered = sum(each["portions"] for each in school["classes"] if name in each["meal"])
            assert recorded[school["name"], name] >= ordered, (school["name"], name)
    return sent


def check_loading(kitchen, folder, sent):
    """Returns the portions that were hot, substituted and missing."""
    per_tray = {dish["name"]: dish["portions_per_tray"] for dish in kitchen["dishes"]}
    lists = "".join(file.read_text() for file in folder.glob("*-loading.txt"))
    in_all = [0, 0, 0]
    for school in (school for van in kitchen["vans"] for school in van["schools"]):
        heading, load, rows = lists[lists.index(f"\n{school['name']}: "):].split("\n\n", 3)[:3]
        ordered, *totals = map(int, re.findall(r"\d+", heading.split(":")[1]))
        assert ordered == sum(totals) == sum(each["portions"] for each in school["classes"])

        trays = {name: sent[school["name"], name] for name in per_tray}
        assert sorted(re.findall(r"T\d+", load)) == sorted(sum(trays.values(), []))
        shares = [list(map(int, re.split(r"  +", row)[3:6])) for row in rows.splitlines()[1:]
                  if row.startswith("  ")]
        assert [sum(column) for column in zip(*shares)] == totals
        assert [sum(share) for share in shares] == [each["portions"] for each in school["classes"]]
        for name in (meal["name"] for meal in kitchen["cold_meals"]):
            to_load = re.findall(rf"^  {name} +(\d+) +0  cold", load, re.M)
            given = re.findall(rf"(\d+) {name}", rows)
            assert sum(map(int, to_load)) == sum(map(int, given)), (school["name"], name)
        for name in per_tray:
            eaten = sum(s[0] for s, each in zip(shares, school["classes"]) if name in each["meal"])
            assert eaten <= len(trays[name]) * per_tray[name], (school["name"], name)
        in_all = [before + more for before, more in zip(in_all, totals)]
    return in_all


def run(name, kitchen, *options):
    pathlib.Path(f"{name}.json").write_text(json.dumps(kitchen))
    folder = pathlib.Path(name)
    command = [os.environ["PROGRAM"], f"{name}.json", "--out", name, *options]
    with subprocess.Popen(command, stdout=subprocess.PIPE) as program:
        # Nothing reads the instructions until every paper is saved, and the largest run's
        # instructions don't fit in the pipe.
        deadline = time.monotonic() + 50
        while len(list(folder.glob("van-*.txt"))) < 2 * len(kitchen["vans"]):
            assert time.monotonic() < deadline, "the papers weren't saved"
            time.sleep(0.05)
        printed = program.communicate()[0].decode()

    hot, cold, missing = check_loading(kitchen, folder, check_cooking(kitchen, folder, printed))
    assert program.returncode == (1 if missing else 0)
    return hot, cold, missing


def seconds_used():
    usage = resource.getrusage(resource.RUSAGE_CHILDREN)
    return usage.ru_utime + usage.ru_stime


def run_quickly(name, kitchen, *options):
    """The district has to take less than a second, counted in processor time."""
    before = seconds_used()
    portions = run(name, kitchen, *options)
    assert seconds_used() - before < 1, name
    return portions


def renamed(things, copy):
    return [{**thing, "name": f"{thing['name']}.{copy}"} for thing in things]


district = json.loads((EXAMPLES / "district.json").read_text())
trouble = ["--seed", "1", "--trouble", str(EXAMPLES / "district-trouble.json")]
assert run_quickly("calm", district) == (4262, 0, 0)
assert run_quickly("troubled", district, *trouble) == (4174, 88, 0)
assert min(run_quickly("overloaded", {**district, "ovens": district["ovens"][:3]}, *trouble)) > 0

brief_stops = [{**van, "arrives": van["leaves"]} for van in district["vans"]]
assert run_quickly("brief", {**district, "vans": brief_stops}, "--seed", "1") == (4262, 0, 0)

fresh = {**district, "dishes": [{**dish, "max_warm_minutes": 45} for dish in district["dishes"]]}
for seed in "123":
    assert run_quickly(f"fresh-{seed}", fresh, "--seed", seed) == (4262, 0, 0)

large = json.loads(json.dumps(district))
for copy in range(1, 10):
    large["ovens"] += renamed(district["ovens"], copy)
    large["cabinets"] += renamed(district["cabinets"], copy)
    for van in renamed(district["vans"], copy):
        large["vans"].append({**van, "schools": renamed(van["schools"], copy)})
assert run("large", large, *trouble)[2] == 0
