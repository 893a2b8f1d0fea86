#!/usr/bin/env python3
"""Asks a server that's short of memory for the merged plans that are longest, or most work to find."""
import sys
import time

sys.dont_write_bytecode = True
from harness import (
    SMALL, add_shot, call, expect, frames, last_revision, link, longest_name, publish_in_edits, two_servers,
)

START = -10**9
WHOLE = frames(START, START + 10**6)


def step(label, span):
    return {"object": longest_name(label), "frames": span}


def singles(count, offset=0, gap=2):
    return [frames(START + offset + gap * i, START + offset + gap * i) for i in range(count)]


def shot_with(title, pairs):
    """Each child follows its parent throughout. Returns the shot and its newest revision."""
    shot = add_shot(title)
    publish_in_edits(shot, [link(longest_name(child), longest_name(parent), **WHOLE) for child, parent in pairs])
    return shot, last_revision(shot)


def move(shot, label, ranges):
    for at in range(0, len(ranges), 100):
        expect(201, "POST", f"{shot}/revisions", {"object": longest_name(label), "ranges": ranges[at:at + 100]})


def merged_plan(shot, after):
    began = time.monotonic()
    status, plan = call("GET", f"{shot}/plan?after={after}", copy=SMALL)
    assert status == 200, (status, plan)
    print(f"{time.monotonic() - began:.2f} s: {shot}/plan?after={after}, {sum(map(len, plan['stages']))} steps")
    return plan["through"] - after, plan["stages"]


def ask_for_the_longest(is_chain, size=499, lifts=298):
    """The hook's followers change stage at both ends of each of the crane's ranges."""
    pairs = [("hook", "crane")] + [(i, i - 1 if is_chain and i > 0 else "hook") for i in range(size)]
    shot, after = shot_with(f"longest {is_chain}", pairs)
    move(shot, "hook", [WHOLE])
    move(shot, "crane", singles(lifts, offset=1))

    covered, stages = merged_plan(shot, after)
    assert covered == 4 and sum(map(len, stages)) == lifts + (size + 1) * (2 * lifts + 1) > 298_000

    # This range takes it past 150,000 pieces.
    move(shot, "crane", [frames(START + 9999, START + 9999)])
    assert merged_plan(shot, after)[0] == 2


def cut_up_a_cup(links=49):
    """A cup has thousands of ranges, and as many from the links above it. A long chain moves too."""
    rope = [f"rope {i:02}" for i in range(links)] + ["cup"]
    chain = range(1001 - links)
    shot, after = shot_with("cut up", list(zip(rope[1:], rope)) + list(zip(chain[1:], chain)))
    move(shot, 0, [WHOLE])
    pulls = [singles(100, offset=4 * (i * 17 % links), gap=4 * links) for i in range(links)]
    own = singles(5000, offset=2, gap=4)
    for label, ranges in zip(rope, pulls + [own]):
        move(shot, label, ranges)

    covered, stages = merged_plan(shot, after)
    assert covered == 100 and len(stages) == len(chain)
    cup = [[each["frames"] for each in stage if each["object"] == longest_name("cup")] for stage in stages]
    assert cup[:links + 1] == [own] + pulls[::-1] and not any(cup[links + 1:])


def slide_a_hundred_holds(edits=99):
    """Each edit moves all of the cup's attachments, and so has as many `changed` as an edit can."""
    shot, _ = shot_with("sliding", [("hand", "arm")] + [(i + 1, i) for i in range(899)])

    def holds(turn):
        return [frames(START + 1000 * i + 2 * turn, START + 1000 * i + 2 * turn + 500) for i in range(100)]

    ids = publish_in_edits(shot, [link(longest_name("cup"), longest_name("hand"), **span) for span in holds(0)])
    after = last_revision(shot)
    for turn in range(1, edits + 1):
        expect(201, "POST", f"{shot}/edits", {"retime": [{"id": id, "frames": span} for id, span in zip(ids, holds(turn))]})
    move(shot, 0, [WHOLE])

    covered, stages = merged_plan(shot, after)
    assert covered == 100 and [len(stage) for stage in stages] == [201] + [1] * 899


def fall_far_behind_in_a_full_shot():
    """Merged whole, these movements would make nine million steps."""
    shot, after = shot_with("far behind", [])
    move(shot, 0, singles(9000))
    publish_in_edits(shot, [link(longest_name(i + 1), longest_name(i), **WHOLE) for i in range(1000)])

    # The chain isn't there for the first 90, so only a plan that covers its edits is long.
    assert merged_plan(shot, 0) == (50, [[step(0, at) for at in singles(5000)]])


with two_servers():
    ask_for_the_longest(is_chain=True)
    ask_for_the_longest(is_chain=False)
    cut_up_a_cup()
    slide_a_hundred_holds()
    fall_far_behind_in_a_full_shot()
