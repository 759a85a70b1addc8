#!/usr/bin/env python3
"""Runs the built program on 200 people, with ten years of past duty and two years to mend."""
import os
import random
import subprocess
from datetime import datetime, timedelta

PEOPLE = 200
NOW = datetime(2027, 1, 6)
SHIFT = timedelta(hours=8)
rng = random.Random(1)


def stamp(time):
    return f"{time:%Y-%m-%dT%H:%MZ}"


def run(lines):
    arguments = ["-", "--now", stamp(NOW), "--until", stamp(NOW + timedelta(days=1095))]
    done = subprocess.run(
        [os.environ["PROGRAM"], *arguments],
        input="\n".join(lines), stdout=subprocess.PIPE, text=True, check=True, timeout=120,
    )
    return done.stdout.splitlines()


team = [f"handover {stamp(NOW)} 8h"]
for person in range(PEOPLE):
    hours = rng.randint(-11, 12)
    team.append(f"person p{person} {hours:+03}:00")
    if person % 10 == 0:
        team.append(f"leaves p{person} 2027-02-01")
    if person % 10 == 1:
        team.append(f"trainee p{person} 2030-12-31")
    for year in range(2017, 2030):
        team.append(f"clock p{person} {year}-03-28 {hours + 1:+03}:00")
        team.append(f"clock p{person} {year}-10-28 {hours:+03}:00")
        for _ in range(10):
            first = datetime(year, 1, 1) + timedelta(days=rng.randrange(365))
            team.append(f"away p{person} {first:%F} {first + timedelta(days=rng.randrange(7)):%F}")
            team.append(f"holiday {first + timedelta(days=20):%F} p{person}")

past, future = [], []
for shift in range(-3 * 3650, 3 * 730):
    start = NOW + shift * SHIFT
    for role, person in zip(["primary", "backup"], rng.sample(range(PEOPLE), 2)):
        turn = f"{role} p{person} {stamp(start)} {stamp(start + SHIFT)}"
        (past if shift < 0 else future).append(turn)

lines = team + past + future
rng.shuffle(lines)
first = run(lines)
assert first[: len(past)] == past, "past duty was rewritten"
assert not any(line.startswith("gap") for line in first), "a gap was left"
trainees = {line.split()[1] for line in team if line.startswith("trainee")}
gains = set()
for line in first[first.index("") :]:
    if ": burden" in line:
        name = line.split()[1].rstrip(":")
    elif line.startswith("#   +") and name in trainees:
        gains.add(line.split()[2])
assert gains == {"backup"}, f"trainees were given {gains}"

second = run(team + first)
assert second[: second.index("")] == first[: first.index("")], "a second run changed the calendar"
assert second.count("#   no changes") == PEOPLE
