#!/usr/bin/env python3
"""Deals a large month with the built program, and checks the spec's rules on what it prints.

The optional arguments are the number of inquiries, and the hours that one may be held for.
"""
import collections, datetime, decimal, json, os, random, subprocess, sys, time

COUNT = int(sys.argv[1]) if len(sys.argv) > 1 else 200_000
HOLD = int(sys.argv[2]) if len(sys.argv) > 2 else 0
GRACE = 2
NEIGHBORHOODS, AGENTS = 500, 2_000
START = datetime.datetime.fromisoformat("2027-01-01T00:00:00-06:00")
WEEK = ["mon", "tue", "wed", "thu", "fri", "sat", "sun"]
rng = random.Random(1)


def stamp(second):
    return (START + datetime.timedelta(seconds=second)).isoformat()


def make_agent():
    start = rng.randrange(25) * 86_400
    return {
        "languages": rng.choice([["en"], ["en", "es"]]),
        "hours": [{"days": rng.sample(WEEK, 6), "from": "07:00", "until": "22:00"}],
        "daily_cap": rng.randint(1, 3 + COUNT // 20_000),
        "absences": [{"kind": rng.choice(["pause", "outage"]), "from": stamp(start),
                      "until": stamp(start + 4 * 86_400)}],
    }


# Each neighborhood overlaps the next in one of its five areas.
neighborhoods = {f"n{n}": [f"z{4 * n + k}" for k in range(5)] for n in range(NEIGHBORHOODS)}
agents = {f"a{n}": make_agent() for n in range(AGENTS)}
shares = [{"agent": agent, "neighborhood": name, "percent": rng.randint(2, 10), "price": 500}
          for name in neighborhoods for agent in rng.sample(list(agents), 10)]
inquiries = [(f"q{n}", rng.randrange(31 * 86_400), f"b{rng.randrange(COUNT * 2)}",
              f"z{rng.randrange(4 * NEIGHBORHOODS)}", rng.choice("ABBCCC"),
              rng.choice(["en", "en", "es", ""])) for n in range(COUNT)]

# One buyer in ten is from an earlier month, and most of those have an agent who has since left.
former = [f"f{n}" for n in range(COUNT // 20)]
everyone = list(agents) + former
earlier = {f"b{n}": rng.choice(everyone) for n in range(0, COUNT * 2, 10)}

# With a hold, December left leads for the first two mornings.
from_december = [(rng.choice(everyone[:AGENTS + 10]), rng.randrange(2))
                 for _ in range(COUNT // 20 if HOLD else 0)]

with open("plan.json", "w") as file:
    json.dump({"month": "2027-01", "time_zone": "America/Chicago", "grades": {"A": 5, "B": 2, "C": 1},
               "neighborhoods": neighborhoods, "agents": agents, "shares": shares,
               "buyers": earlier, "former_agents": former,
               "held_over": [{"agent": agent, "at": stamp(day * 86_400 + 7 * 3600)}
                             for agent, day in from_december],
               "hold": {"hours": HOLD, "grace": GRACE}}, file)
with open("inquiries.csv", "w") as file:
    file.write("id,at,buyer,area,grade,language\n")
    for name, second, *rest in inquiries:
        file.write(",".join([name, stamp(second), *rest]) + "\n")

command = [os.environ["PROGRAM"], "plan.json", "inquiries.csv"]
began = time.monotonic()
printed = subprocess.run(command + ["--json"], stdout=subprocess.PIPE, check=True).stdout
print(f"dealt {COUNT} inquiries in {time.monotonic() - began:.1f} s")
report = json.loads(printed, parse_float=decimal.Decimal)

listed = [item["inquiry"]["id"] for item in report["assignments"] + report["unassigned"]]
assert sorted(listed) == sorted(inquiry[0] for inquiry in inquiries)

given = {item["inquiry"]["id"]: item["agent"] for item in report["assignments"]}
kept = {item["inquiry"]["id"] for item in report["assignments"] if item["is_kept"]}
held = {item["inquiry"]["id"]: datetime.datetime.fromisoformat(item["held_until"]) - START
        for item in report["assignments"] if "held_until" in item}
assert bool(held) == (HOLD > 0)
held_over = [{"agent": item["agent"], "at": item["held_until"]} for item in report["assignments"]
             if "held_until" in item and held[item["inquiry"]["id"]].days >= 31]
assert report.get("held_over", []) == held_over and bool(held_over) == (HOLD > 0)
daily = collections.Counter(from_december)
usual = {buyer: agent for buyer, agent in earlier.items() if agent in agents}
times_by_area = collections.defaultdict(list)
agents_by_area = collections.defaultdict(set)
for share in shares:
    for area in neighborhoods[share["neighborhood"]]:
        agents_by_area[area].add(share["agent"])

# From here on, a time is a number of seconds into the month.
away = {name: [int((datetime.datetime.fromisoformat(agent["absences"][0][end]) - START).total_seconds())
               for end in ("from", "until")] for name, agent in agents.items()}


def absence_at(name, at):
    return agents[name]["absences"][0]["kind"] if away[name][0] <= at < away[name][1] else None


def is_available(name, at):
    day, second = divmod(at, 86_400)
    return (7 * 3600 <= second < 22 * 3600 and absence_at(name, at) is None
            and WEEK[(START.weekday() + day) % 7] in agents[name]["hours"][0]["days"]
            and daily[name, day] < agents[name]["daily_cap"])


# Absences end at midnight, so an agent who isn't available at once can only open at 07:00.
def opening(name, at):
    if absence_at(name, at) == "pause":
        return None
    mornings = range(at + (7 * 3600 - at) % 86_400, at + HOLD * 3600 + 1, 86_400)
    return next((then for then in [at, *mornings] if is_available(name, then)), None)


for name, at, buyer, area, _, language in sorted(inquiries, key=lambda inquiry: inquiry[1]):
    agent = given.get(name)
    handover = int(held[name].total_seconds()) if name in held else at
    times_by_area[area].append(at)
    if buyer in usual and opening(usual[buyer], at) is not None:
        assert agent == usual[buyer] and name in kept, name
    else:
        assert name not in kept, name
        if not agent or name in held:
            openings = {opening(other, at) for other in agents_by_area[area]
                        if language in ["", *agents[other]["languages"]]} - {None}
            if agent:
                assert at < min(openings) and handover <= min(openings) + GRACE * 3600, name
            else:
                assert not openings, name
    if agent:
        assert handover == opening(agent, at) and (name in held) == (handover > at), name
        daily[agent, handover // 86_400] += 1
        usual[buyer] = agent

assert report["buyers"] == usual
for share, statement in zip(shares, report["statements"], strict=True):
    counted = sum(absence_at(share["agent"], at) != "pause"
                  for area in neighborhoods[share["neighborhood"]] for at in times_by_area[area])
    assert sum(grade["earned"] for grade in statement["grades"]) * 100 == counted * share["percent"]
    assert 0 <= statement["credit"] <= share["price"]
assert report["total_credit"] == sum(statement["credit"] for statement in report["statements"])

# The tables have a line for each inquiry and share, two lines above each table, and two blank ones.
tables = subprocess.run(command, stdout=subprocess.PIPE, check=True).stdout
assert tables.count(b"\n") == COUNT + len(shares) + 8


def note(name):
    notes = ["returning buyer"] if name in kept else []
    if name in held:
        notes.append(f"held until {START + held[name]:%Y-%m-%d %H:%M}")
    return ", ".join(notes)


# They name the same agents, shares, handovers and credits as the JSON.
assigned, unassigned, credits = ([line.split() for line in table.splitlines()[2:]]
                                 for table in tables.decode().split("\n\n"))
assert [(row[0], row[4], row[5], " ".join(row[6:])) for row in assigned] == [
    (item["inquiry"]["id"], item["agent"], item.get("neighborhood") or "-", note(item["inquiry"]["id"]))
    for item in report["assignments"]]
assert [row[0] for row in unassigned] == [item["inquiry"]["id"] for item in report["unassigned"]]
assert [(row[0], row[3], decimal.Decimal(row[5])) for row in credits] == [
    (share["agent"], share["neighborhood"], statement["credit"])
    for share, statement in zip(shares, report["statements"])]
