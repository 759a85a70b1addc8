#!/usr/bin/env python3
"""Plans ten years of daily shifts for six people, which has to take under a second."""
import os
import subprocess

TEAM = [f"person p{person} Z" for person in range(6)]


def warnings(lines):
    arguments = ["-", "--now", "2027-01-01T00:00Z", "--until", "2037-01-01T00:00Z"]
    before = os.times()
    done = subprocess.run(
        [os.environ["PROGRAM"], *arguments],
        input="\n".join(TEAM + lines), stdout=subprocess.PIPE, text=True, check=True, timeout=120,
    )
    # This is processor time, so a busy machine doesn't fail it.
    seconds = os.times().children_user - before.children_user
    assert seconds < 1, f"{lines} took {seconds} seconds"
    return [line.split() for line in done.stdout.splitlines() if "no rest" in line]


newcomers = [f"joins p{person} {2027 + person}-07-01" for person in range(3, 6)]
assert warnings(["rest 48h 1d"] + newcomers) == []

# Nobody is ever off for a year, so each person has one spell, with all of their duty in it.
spells = warnings(["rest 48h 365d"])
assert len(spells) == 6
assert sum(int(words[7].strip("(h")) for words in spells) == 2 * 24 * 3653
