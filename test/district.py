#!/usr/bin/env python3
"""Runs the built program on the district example, and on ten such districts in one kitchen.

Every run is audited: the rules are checked from nothing but the kitchen file, the instructions and
the papers. The days are at the end, first those whose totals are required, and then those whose
totals are just a record.
"""
import collections
import json
import os
import pathlib
import re
import resource
import subprocess
import time

EXAMPLES = pathlib.Path(__file__).resolve().parent.parent / "examples"

Portions = collections.namedtuple("Portions", "hot cold missing")


def minute(text):
    return int(text[:2]) * 60 + int(text[3:])


def read_record(text):
    """Returns a tray's id, dish and school, its moves, and its readings by the minute."""
    label = re.match(r"(T\d+) (.+) for (.+?):", text).groups()
    moves = [(minute(at), to) for at, to in re.findall(r"^  (\S+)  (?:to )?(\w.*)", text, re.M)]
    readings = {}
    for first, row in re.findall(r"^  (\S+)    probe(.*)", text, re.M):
        for offset, shown in enumerate(row.split()):
            if shown != "-":
                readings[minute(first) + offset] = int(shown)
    return label, moves, readings


def check_temperatures(printed, inside):
    """Each temperature that staff are told suits all that the records put in that oven then."""
    told = re.findall(r"^(\S+)  Load (.+) at (\d+)°C from", printed, re.M)
    assert told
    for at, oven, celsius in told:
        dishes = inside[oven, minute(at)]
        assert dishes, (at, oven)
        assert all(d["oven_min_c"] <= int(celsius) <= d["oven_max_c"] for d in dishes), (at, oven)


def check_limits(record, dish, leaves):
    """A tray that left passed no limit, going by its moves and readings, and its record agrees."""
    _, moves, readings = read_record(record)
    hold = range(dish["hold_minutes"] + 1)
    done = [at for at in readings if all(readings.get(at - n, 0) >= dish["core_c"] for n in hold)]
    loaded = max(at for at, place in moves if place.startswith("Oven"))
    stays = [(place, end - start) for (start, place), (end, _) in zip(moves, moves[1:])]
    used = {
        "cook": min(at for at in done if at > loaded) - loaded,
        "bench": sum(minutes for place, minutes in stays if place == "the bench"),
        "warm": leaves - min(done),
    }
    for kind, minutes in used.items():
        if (limit := dish.get(f"max_{kind}_minutes")) is not None:
            assert minutes <= limit, record
            assert f"Used {minutes} of {limit} minutes of its {kind} limit" in record, record


def check_reserves(kitchen, folder):
    """Each replacement and its own thrown-away tray name each other, and the stock covers them."""
    records = "\n\n".join(file.read_text() for file in folder.glob("*-cooking.txt"))
    heading = r"^(T\d+) (.+) for (.+?): "
    reserves = re.findall(heading + r".*\n  Replaces (T\d+)", records, re.M)
    lost = re.findall(heading + r"THROWN AWAY.*\n(?:  Replaces.*\n)?  Replaced by (T\d+)", records, re.M)
    assert sorted(reserves) == sorted((new, dish, school, old) for old, dish, school, new in lost)
    for dish in kitchen["dishes"]:
        assert sum(each[1] == dish["name"] for each in reserves) <= dish.get("reserve_trays", 0)


def check_departures(kitchen, folder, printed):
    """Returns when each van left, which is from its time to its deadline, and as its list says."""
    lists = "".join(file.read_text() for file in folder.glob("*-loading.txt"))
    left_at = {}
    for van in kitchen["vans"]:
        name = van["name"]
        [(at, ending)] = re.findall(rf"^(\S+)  The {re.escape(name)} van leaves(.*)", printed, re.M)
        late = minute(at) - minute(van["leaves"])
        assert 0 <= late <= van.get("max_wait_minutes", 0), name
        assert ending == {0: "", 1: ", 1 minute late"}.get(late, f", {late} minutes late"), name
        assert printed.count(f"  Hold the {name} van for: ") == (late > 0), name
        assert f"Loading list for the {name} van, leaving at {at}{ending}\n" in lists, name
        left_at[f"the {name} van"] = minute(at)
    return left_at


def check_cooking(kitchen, folder, printed):
    """Returns the ids of the trays that reached a van, by school and dish."""
    dishes = {dish["name"]: dish for dish in kitchen["dishes"]}
    ovens = {oven["name"] for oven in kitchen["ovens"]}
    racks = {each["name"]: each["racks"] for each in kitchen["ovens"] + kitchen["cabinets"]}
    leaves = check_departures(kitchen, folder, printed)
    inside = collections.defaultdict(list)
    recorded = collections.Counter()
    sent = collections.defaultdict(list)
    for file in folder.glob("*-cooking.txt"):
        for record in file.read_text().split("\n\n")[1:]:
            (tray, name, school), moves, readings = read_record(record)
            dish = dishes[name]
            recorded[school, name] += dish["portions_per_tray"]
            for (start, place), (end, after) in zip(moves, moves[1:]):
                for at in range(start, end):
                    inside[place, at].append(dish)
                if place in ovens and after not in ("the bench", "left behind", "thrown away"):
                    hold = range(end - dish["hold_minutes"], end + 1)
                    assert all(at > start and readings[at] >= dish["core_c"] for at in hold), tray
            if moves[-1][1].endswith(" van"):
                sent[school, name].append(tray)
                check_limits(record, dish, leaves[moves[-1][1]])

    for (place, at), trays in inside.items():
        assert place == "the bench" or len(trays) <= racks[place], (place, at)
        if place in ovens:
            present = {allergen for dish in trays for allergen in dish["contains"]}
            assert not any(present & set(dish["free_from"]) for dish in trays), (place, at)
            assert max(d["oven_min_c"] for d in trays) <= min(d["oven_max_c"] for d in trays)

    check_temperatures(printed, inside)
    check_reserves(kitchen, folder)
    for school in (school for van in kitchen["vans"] for school in van["schools"]):
        for name in dishes:
            ordered = sum(each["portions"] for each in school["classes"] if name in each["meal"])
            assert recorded[school["name"], name] >= ordered, (school["name"], name)
    return sent


def check_loading(kitchen, folder, sent):
    """Returns the portions that were hot, substituted and missing."""
    per_tray = {dish["name"]: dish["portions_per_tray"] for dish in kitchen["dishes"]}
    lists = "".join(file.read_text() for file in folder.glob("*-loading.txt"))
    in_all = [0, 0, 0]
    for school in (school for van in kitchen["vans"] for school in van["schools"]):
        heading, load, rows = lists[lists.index(f"\n{school['name']}: "):].split("\n\n", 3)[:3]
        ordered, *totals = map(int, re.findall(r"\d+", heading.split(":")[1]))
        assert ordered == sum(totals) == sum(each["portions"] for each in school["classes"])

        trays = {name: sent[school["name"], name] for name in per_tray}
        assert sorted(re.findall(r"T\d+", load)) == sorted(sum(trays.values(), []))
        shares = [list(map(int, re.split(r"  +", row)[3:6])) for row in rows.splitlines()[1:]
                  if row.startswith("  ")]
        assert [sum(column) for column in zip(*shares)] == totals
        assert [sum(share) for share in shares] == [each["portions"] for each in school["classes"]]
        for name in (meal["name"] for meal in kitchen["cold_meals"]):
            to_load = re.findall(rf"^  {name} +(\d+) +0  cold", load, re.M)
            given = re.findall(rf"(\d+) {name}", rows)
            assert sum(map(int, to_load)) == sum(map(int, given)), (school["name"], name)
        for name in per_tray:
            eaten = sum(s[0] for s, each in zip(shares, school["classes"]) if name in each["meal"])
            assert eaten <= len(trays[name]) * per_tray[name], (school["name"], name)
        in_all = [before + more for before, more in zip(in_all, totals)]
    return in_all


def run(name, kitchen, *options):
    pathlib.Path(f"{name}.json").write_text(json.dumps(kitchen))
    folder = pathlib.Path(name)
    command = [os.environ["PROGRAM"], f"{name}.json", "--out", name, *options]
    with subprocess.Popen(command, stdout=subprocess.PIPE) as program:
        # Nothing reads the instructions until every paper is saved, and the largest run's
        # instructions don't fit in the pipe.
        deadline = time.monotonic() + 50
        while len(list(folder.glob("van-*.txt"))) < 2 * len(kitchen["vans"]):
            assert time.monotonic() < deadline, "the papers weren't saved"
            time.sleep(0.05)
        printed = program.communicate()[0].decode()

    hot, cold, missing = check_loading(kitchen, folder, check_cooking(kitchen, folder, printed))
    assert program.returncode == (1 if missing else 0)
    return Portions(hot, cold, missing)


def seconds_used():
    usage = resource.getrusage(resource.RUSAGE_CHILDREN)
    return usage.ru_utime + usage.ru_stime


def run_quickly(name, kitchen, *options):
    """The district has to take less than a second, counted in processor time."""
    before = seconds_used()
    portions = run(name, kitchen, *options)
    assert seconds_used() - before < 1, name
    return portions


def with_limits(kitchen, **fields):
    return {**kitchen, "dishes": [{**dish, **fields} for dish in kitchen["dishes"]]}


def with_waits(kitchen):
    return {**kitchen, "vans": [{**van, "max_wait_minutes": 60} for van in kitchen["vans"]]}


def seed(number):
    return ["--seed", str(number)]


def trouble_file(name, **trouble):
    """Returns the options for a day with this trouble."""
    pathlib.Path(f"{name}-trouble.json").write_text(json.dumps(trouble))
    return ["--trouble", f"{name}-trouble.json"]


def slow_trays(count, step, percent):
    """Returns the options for a day on which every `step`th tray is slow."""
    slow = [{"tray": f"T{number:03}", "percent": percent} for number in range(1, count + 1, step)]
    return trouble_file(f"slow-{count}-{step}-{percent}", slow_trays=slow)


def renamed(things, copy):
    return [{**thing, "name": f"{thing['name']}.{copy}"} for thing in things]


def ten_districts():
    large = json.loads(json.dumps(DISTRICT))
    for copy in range(1, 10):
        large["ovens"] += renamed(DISTRICT["ovens"], copy)
        large["cabinets"] += renamed(DISTRICT["cabinets"], copy)
        for van in renamed(DISTRICT["vans"], copy):
            large["vans"].append({**van, "schools": renamed(van["schools"], copy)})
    return large


def ten_thousand_trays():
    """Returns a kitchen with the largest class and the largest reserve, and a tray for each child."""
    [usual] = (dish for dish in DISTRICT["dishes"] if dish["name"] == "Carrots")
    dish = {**usual, "portions_per_tray": 1, "max_bench_minutes": 2, "reserve_trays": 10_000}
    everyone = {"name": "All", "portions": 10_000, "meal": [dish["name"]], "avoids": []}
    return {
        **DISTRICT,
        "ovens": [{"name": "Oven 1", "racks": 10_000}],
        "dishes": [dish],
        "vans": [{"name": "North", "arrives": "07:15", "leaves": "07:40",
                  "schools": [{"name": "Hillside", "classes": [everyone]}]}],
    }


DISTRICT = json.loads((EXAMPLES / "district.json").read_text())
FRESH = with_limits(DISTRICT, max_warm_minutes=45)
STRICT = with_limits(DISTRICT, max_cook_minutes=54, max_bench_minutes=30, reserve_trays=5)
STRICT_FRESH = with_limits(STRICT, max_warm_minutes=45)
BAD_DAY = ["--trouble", str(EXAMPLES / "district-trouble.json")]
ALL_HOT = Portions(hot=4262, cold=0, missing=0)


# Requirements. If one of these fails, the program is wrong.

def everyone_eats_hot_with_no_trouble():
    assert run_quickly("calm", DISTRICT) == ALL_HOT
    for number in 1, 2, 3:
        assert run_quickly(f"calm-{number}", DISTRICT, *seed(number)) == ALL_HOT
        assert run_quickly(f"fresh-{number}", FRESH, *seed(number)) == ALL_HOT

    assert run_quickly("reordered", {**DISTRICT, "ovens": DISTRICT["ovens"][::-1]}) == ALL_HOT
    brief_stops = [{**van, "arrives": van["leaves"]} for van in DISTRICT["vans"]]
    assert run_quickly("brief", {**DISTRICT, "vans": brief_stops}, *seed(1)) == ALL_HOT


def everyone_eats_hot_after_an_early_failure():
    failure = trouble_file("early", failed_ovens=[{"oven": "Oven 1", "from": "07:50"}])
    assert run_quickly("early-failure", DISTRICT, *failure) == ALL_HOT


def the_largest_reserve_is_recooked():
    """All 10,000 trays come out of a failed oven, are thrown away, and are replaced."""
    outage = trouble_file("outage", failed_ovens=[{"oven": "Oven 1", "from": "07:18", "until": "07:22"}])
    assert run("recooked", ten_thousand_trays(), *outage) == Portions(10_000, 0, 0)


def a_van_waits_for_all_its_trays():
    held = with_waits({**ten_thousand_trays(), "opens": "07:20"})
    assert run("held", held, *seed(1), *slow_trays(10_000, 1, 400)) == Portions(10_000, 0, 0)


def the_rules_hold_on_hopeless_days():
    overloaded = {**DISTRICT, "ovens": DISTRICT["ovens"][:3]}
    portions = run_quickly("overloaded", overloaded, *seed(1), *BAD_DAY)
    assert min(portions) > 0, "this day is meant to have hot, cold and missing portions to audit"
    run_quickly("waiting-too-long", with_waits(FRESH), *seed(1), *slow_trays(423, 5, 300))


# Records of what today's plan achieves. It's greedy and can't foresee trouble, so a sound change to
# it may move these. Find out why one has moved before you record its new figure.

def troubled_days_have_their_recorded_totals():
    for name, kitchen, trouble, recorded in [
        ("troubled", DISTRICT, BAD_DAY, Portions(hot=4174, cold=88, missing=0)),
        # The trays that happen to be in the ovens that fail cost the last van dearly.
        ("strict-fresh-1", STRICT_FRESH, BAD_DAY, Portions(hot=3552, cold=580, missing=130)),
        ("waiting", with_waits(DISTRICT), slow_trays(423, 5, 300), Portions(hot=4227, cold=35, missing=0)),
        ("waiting-fresh", with_waits(FRESH), BAD_DAY, Portions(hot=4074, cold=188, missing=0)),
    ]:
        portions = run_quickly(name, kitchen, *seed(1), *trouble)
        assert portions == recorded, f"{name} was recorded as {recorded}, and is now {portions}"


def other_troubled_days_go_as_well_as_recorded():
    assert run_quickly("strict", STRICT, *seed(1), *BAD_DAY).missing == 0
    for number in 2, 3:
        assert run_quickly(f"strict-fresh-{number}", STRICT_FRESH, *seed(number), *BAD_DAY).missing == 0

    large = ten_districts()
    assert run("large", large, *seed(1), *BAD_DAY).missing == 0
    assert run("large-waiting", with_waits(large), *seed(1), *slow_trays(4230, 5, 300)).hot > 40_000


everyone_eats_hot_with_no_trouble()
everyone_eats_hot_after_an_early_failure()
the_largest_reserve_is_recooked()
a_van_waits_for_all_its_trays()
the_rules_hold_on_hopeless_days()
troubled_days_have_their_recorded_totals()
other_troubled_days_go_as_well_as_recorded()
