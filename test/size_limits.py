#!/usr/bin/env python3
"""Fills shots, and asks for the largest refusals and the longest plans of one revision."""
import sys
import urllib.parse

sys.dont_write_bytecode = True
from harness import SMALL, add_shot, call, expect, frames, link, longest_name, publish_in_edits, two_servers


def fill_a_shot(half=500):
    """A long chain hangs from a hook that's picked up many times, which makes every reply long."""
    shot = add_shot("full")
    end = 2 * half

    crane = longest_name("crane")
    chain = [longest_name(i) for i in range(half + 1)]
    for i in range(half):
        expect(201, "POST", f"{shot}/attachments", link(chain[i + 1], chain[i], 1, end))
    for i in range(1, half + 1):
        expect(201, "POST", f"{shot}/attachments", link(chain[0], crane, 2 * i, 2 * i))

    assert expect(409, "POST", f"{shot}/attachments", link("a", "b", 1, 2))["code"] == "shot_full"
    expect(200, "PUT", f"{shot}/attachments/{half}/frames", frames(0, end))

    lifts = [frames(2 * i, 2 * i) for i in range(1, half + 1)]
    refused = expect(409, "POST", f"{shot}/attachments", link(crane, chain[-1], 1, end))
    assert [each["frames"] for each in refused["conflicts"]] == lifts
    assert len(refused["attachments"]) == end

    query = urllib.parse.urlencode({"object": chain[-1], **frames(1, end)})
    stretches = expect(200, "GET", f"{shot}/drivers?{query}")["stretches"]
    assert [each["driver"] for each in stretches] == [chain[0], crane] * half
    objects = expect(200, "GET", f"{shot}/frames/{end}")["objects"]
    assert [each["driver"] for each in objects] == [crane] * (half + 2)

    whole = frames(-10**9, 10**9)
    plan = expect(201, "POST", f"{shot}/revisions", {"object": crane, "ranges": [whole] * 100})
    assert plan["stages"][0] == [{"object": crane, "frames": whole}]
    assert plan["stages"][1:] == [[{"object": name, "frames": lift} for lift in lifts] for name in chain]
    assert expect(200, "GET", f"{shot}/revisions/{plan['revision']['number']}") == plan


def ask_for_the_longest_plan(depth=549):
    """The movement's own 100 ranges cut each object's frames further, to 303,000 steps and 139 MB."""
    shot = add_shot("longest")
    crane = longest_name("crane")
    chain = [longest_name(i) for i in range(depth + 1)]
    start, end = -10**9, -10**9 + 5000
    cuts = [frames(start + 2 * i, start + 2 * i) for i in range(1000 - depth + 99)]
    last_lift = cuts[-100]["first"]

    for i in range(depth):
        expect(201, "POST", f"{shot}/attachments", link(chain[i + 1], chain[i], start, end))
    for lift in cuts[:-100] + [frames(last_lift, end)]:
        expect(201, "POST", f"{shot}/attachments", link(chain[0], crane, **lift))

    ranges = [frames(start, last_lift)] + cuts[-99:]
    plan = expect(201, "POST", f"{shot}/revisions", {"object": crane, "ranges": ranges})
    assert plan["stages"][1:] == [[{"object": name, "frames": cut} for cut in cuts] for name in chain]


def send_the_largest_edits():
    """Every name is as long as allowed, and the refusals have as many conflicts as can be."""
    shot = add_shot("crowded")
    cup, hand, tray = (letter * 100 for letter in "éèê")
    publish_in_edits(shot, [link(cup, hand, 2 * i, 2 * i) for i in range(1000)])
    refused = expect(409, "POST", f"{shot}/edits", {"publish": [link(cup, tray, 0, 2000)] * 100})
    assert len(refused["conflicts"]) == 100 * 1000 + 100 * 99 // 2 and len(refused["attachments"]) == 1100

    # Each lift closes a circle round a long chain, and the edit's other attachments hang from it.
    shot = add_shot("knotted")
    chain = [longest_name(i) for i in range(600)]
    lifts = [frames(2 * i, 2 * i) for i in range(500)]
    publish_in_edits(shot, [link(chain[i + 1], chain[i], 0, 1000) for i in range(500)])
    publish_in_edits(shot, [link(chain[0], "crane", **lift) for lift in lifts])
    closing = [link(name, chain[500], 0, 1000) for name in ["crane"] + chain[501:]]
    refused = expect(409, "POST", f"{shot}/edits", {"publish": closing})
    assert [each["frames"] for each in refused["conflicts"]] == lifts
    assert {len(each["attachment_ids"]) for each in refused["conflicts"]} == {502}


def ask_for_the_longest_plan_of_an_edit(lifts=403, retimed=97):
    """A chain hangs from a hook, and changes stage at each end of a lift or of a retiming's frames."""
    shot = add_shot("longest edit")
    crane, mast, arm, hook = (longest_name(name) for name in ("crane", "mast", "arm", "hook"))
    rope = [hook] + [longest_name(f"rope {i}") for i in range(retimed)]
    chain = [longest_name(i) for i in range(1000 - lifts - retimed - 1)]
    middle = -10**9 + 5000
    whole = frames(middle - 2000, middle + 2000)

    def span(reach):
        return frames(middle - reach, middle + 2 * lifts + reach)

    ids = publish_in_edits(shot, [
        link(crane, mast, **whole),
        *(link(rope[i + 1], rope[i], **span(2 * i + 2)) for i in range(retimed)),
        *(link(arm, crane, middle + 2 * i, middle + 2 * i) for i in range(lifts)),
        *(link(chain[i + 1], chain[i], **whole) for i in range(len(chain) - 1)),
    ])
    edit = {
        "publish": [link(hook, arm, **whole), link(chain[0], rope[-1], **whole)],
        "retime": [{"id": ids[i + 1], "frames": span(2 * i + 1)} for i in range(retimed)],
        "withdraw": [ids[0]],
    }

    tried = expect(200, "POST", f"{shot}/edits", {**edit, "dry_run": True})["stages"]
    number = expect(201, "POST", f"{shot}/edits", edit)["revision"]
    status, plan = call("GET", f"{shot}/revisions/{number}", copy=SMALL)
    assert status == 200 and plan["stages"] == tried

    # A merged plan covers its first revision however long that is, and then no more.
    expect(201, "POST", f"{shot}/revisions", {"object": "hat", "ranges": [whole]})
    status, plan = call("GET", f"{shot}/plan?after={number - 1}", copy=SMALL)
    assert status == 200 and plan == {"through": number, "last_revision": number + 1, "stages": tried}

    # The end of the chain is recomputed once on every frame.
    cuts = sorted((*step["frames"].values(),) for stage in tried for step in stage if step["object"] == chain[-1])
    assert [first for first, _ in cuts] + [whole["last"] + 1] == [whole["first"]] + [last + 1 for _, last in cuts]
    assert len(cuts) == 2 * lifts + 4 * retimed + 1
    assert sum(map(len, tried)) > 685_000


with two_servers():
    fill_a_shot()
    ask_for_the_longest_plan()
    send_the_largest_edits()
    ask_for_the_longest_plan_of_an_edit()
