#!/usr/bin/env python3
"""Races two real copies of the server on one database, and then asks for the largest replies."""
import random
import sys
import urllib.parse
from concurrent.futures import ThreadPoolExecutor

sys.dont_write_bytecode = True
from harness import (
    SMALL, add_account, add_shot, call, expect, frames, last_revision, link, longest_name, new_token,
    publish_in_edits, read_list, two_servers,
)


def race_round_a_ring(name, size=24):
    """Every link of a ring is published at once, so just the last to arrive has to be refused."""
    shot = add_shot(name)

    def publish(i):
        body = link(f"bead {i}", f"bead {(i + 1) % size}", i, 100 + i)
        return call("POST", f"{shot}/attachments", body, copy=i % 2)

    with ThreadPoolExecutor(size) as pool:
        replies = sorted(pool.map(publish, range(size)), key=lambda reply: reply[0])

    assert [status for status, _ in replies] == [201] * (size - 1) + [409], replies
    assert [each["frames"] for each in replies[-1][1]["conflicts"]] == [frames(size - 1, 100)]
    feed = expect(200, "GET", f"{shot}/revisions")
    assert [each["number"] for each in feed["items"]] == list(range(1, size))


PROPS = ["cup", "hand", "arm", "rail", "cart"]
FRAMES = range(12)


def chains(attachments):
    """What each object follows on each frame, nearest first. Fails on a circle or a double hold."""
    parents = {}
    for each in attachments:
        for frame in range(each["frames"]["first"], each["frames"]["last"] + 1):
            assert (each["child"], frame) not in parents, ("a double hold", attachments)
            parents[each["child"], frame] = each["parent"]

    def climb(name, frame, below=()):
        assert name not in below, ("a circle", attachments)
        parent = parents.get((name, frame))
        return [] if parent is None else [parent] + climb(parent, frame, (*below, name))

    return {(name, frame): climb(name, frame) for name in PROPS for frame in FRAMES}


def animate(shot, seed, turns=40):
    """Makes random changes to anyone's attachments."""
    rng = random.Random(seed)
    for _ in range(turns):
        copy = rng.randrange(2)
        standing = call("GET", f"{shot}/attachments", copy=copy)[1]["items"]
        chains(standing)
        ends = sorted(rng.choices(FRAMES, k=2))
        kind = rng.choice(["publish", "retime", "retime", "withdraw", "edit", "edit"]) if len(standing) > 3 else "publish"
        if kind == "publish":
            status, reply = call("POST", f"{shot}/attachments", link(*rng.sample(PROPS, 2), *ends), copy)
        elif kind == "edit":
            retimed, withdrawn = rng.sample(standing, 2)
            status, reply = call("POST", f"{shot}/edits", {
                "publish": [link(withdrawn["child"], rng.choice(PROPS), **withdrawn["frames"])],
                "retime": [{"id": retimed["id"], "frames": frames(*ends)}],
                "withdraw": [withdrawn["id"]],
            }, copy)
        else:
            path = f"{shot}/attachments/{rng.choice(standing)['id']}"
            method, tail, body = ("PUT", "/frames", frames(*ends)) if kind == "retime" else ("DELETE", "", None)
            status, reply = call(method, path + tail, body, copy)

        # Another animator may have got in the way, or withdrawn the attachment just before.
        outcome = reply["code"] if status == 409 else status
        assert outcome in {
            "publish": (201, "circle", "already_attached"),
            "retime": (200, 404, "circle", "already_attached"),
            "withdraw": (204, 404),
            "edit": (201, 404, "circle", "already_attached"),
        }[kind], (kind, status, reply)


def follow_while_animators_work(animators=8):
    """The pipeline keeps its own copy of every chain, from nothing but the feed's plans."""
    shot = add_shot("busy")
    plans = []
    baked, stale = chains([]), set()
    with ThreadPoolExecutor(animators) as pool:
        work = [pool.submit(animate, shot, seed) for seed in range(animators)]
        while True:
            is_quiet = all(each.done() for each in work)
            listing = call("GET", f"{shot}/attachments", copy=len(plans) % 2)[1]
            while len(plans) < listing["revision"]:
                feed = call("GET", f"{shot}/revisions?after={len(plans)}&limit=1", copy=len(plans) % 2)[1]
                assert [each["number"] for each in feed["items"]] == [len(plans) + 1], feed
                plans.append(call("GET", f"{shot}/revisions/{len(plans) + 1}", copy=len(plans) % 2)[1])
                for step in sum(plans[-1]["stages"], []):
                    first, last = step["frames"]["first"], step["frames"]["last"]
                    stale |= {(step["object"], frame) for frame in range(first, last + 1)}

            # It recomputes only what it was told to, and then nothing may be out of date.
            now = chains(listing["items"])
            while stale:
                key = stale.pop()
                baked[key] = now[key]
            assert baked == now, listing
            if is_quiet:
                break

    for each in work:
        each.result()
    assert {plan["revision"]["cause"] for plan in plans} == {"attached", "retimed", "withdrawn", "edited"}
    for plan in plans:
        assert expect(200, "GET", f"{shot}/revisions/{plan['revision']['number']}") == plan


def work_in(stages):
    """Each object and frame in a plan, as often as it's there."""
    return [
        (step["object"], frame)
        for stage in stages for step in stage
        for frame in range(step["frames"]["first"], step["frames"]["last"] + 1)
    ]


def catch_up_while_animators_work(animators=8):
    """The pipeline passes `through` back, and each reply has just the work of its revisions' plans."""
    shot = add_shot("behind")
    after, replies = 0, []
    with ThreadPoolExecutor(animators) as pool:
        work = [pool.submit(animate, shot, seed) for seed in range(animators)]
        while True:
            is_quiet = all(each.done() for each in work)
            status, plan = call("GET", f"{shot}/plan?after={after}", copy=len(replies) % 2)
            assert status == 200 and plan["through"] == min(after + 100, plan["last_revision"]), plan
            replies.append((after, plan))
            after = plan["through"]
            if is_quiet and after == plan["last_revision"]:
                break

    for each in work:
        each.result()
    assert after == last_revision(shot)
    for after, plan in replies:
        covered = [expect(200, "GET", f"{shot}/revisions/{number + 1}") for number in range(after, plan["through"])]
        assert sorted(work_in(plan["stages"])) == sorted({key for own in covered for key in work_in(own["stages"])})


def race_to_issue_tokens(size=12, rounds=20):
    """The staff each add an account at once, and then all issue a token for the same one."""
    name = longest_name()  # There are enough of these accounts to fill pages.
    ids = [add_account("staff", name) for _ in range(size)]
    tokens = [new_token(id) for id in ids]

    def all_post(path, body=None):
        with ThreadPoolExecutor(size) as pool:
            replies = list(pool.map(lambda i: call("POST", path, body, i % 2, tokens[i]), range(size)))
        assert [status for status, _ in replies] == [201] * size, replies
        return [reply for _, reply in replies]

    for _ in range(rounds):
        added = [reply["id"] for reply in all_post("/accounts", {"name": name, "role": "pipeline"})]
        issued = [reply["token"] for reply in all_post(f"/accounts/{added[0]}/token")]
        statuses = [call("GET", f"/accounts/{added[0]}", token=token)[0] for token in issued]
        assert sorted(statuses) == [200] + [401] * (size - 1), statuses

        listed = {item["id"]: item for item in read_list("/accounts")}
        assert [listed[id]["added_by"] for id in added] == ids
        assert listed[added[0]]["token_issued_by"] == ids[statuses.index(200)]


def fill_a_shot(half=500):
    """A long chain hangs from a hook that's picked up many times, which makes every reply long."""
    shot = add_shot("full")
    end = 2 * half

    crane = longest_name("crane")
    chain = [longest_name(i) for i in range(half + 1)]
    for i in range(half):
        expect(201, "POST", f"{shot}/attachments", link(chain[i + 1], chain[i], 1, end))
    for i in range(1, half + 1):
        expect(201, "POST", f"{shot}/attachments", link(chain[0], crane, 2 * i, 2 * i))

    assert expect(409, "POST", f"{shot}/attachments", link("a", "b", 1, 2))["code"] == "shot_full"
    expect(200, "PUT", f"{shot}/attachments/{half}/frames", frames(0, end))

    lifts = [frames(2 * i, 2 * i) for i in range(1, half + 1)]
    refused = expect(409, "POST", f"{shot}/attachments", link(crane, chain[-1], 1, end))
    assert [each["frames"] for each in refused["conflicts"]] == lifts
    assert len(refused["attachments"]) == end

    query = urllib.parse.urlencode({"object": chain[-1], **frames(1, end)})
    stretches = expect(200, "GET", f"{shot}/drivers?{query}")["stretches"]
    assert [each["driver"] for each in stretches] == [chain[0], crane] * half
    objects = expect(200, "GET", f"{shot}/frames/{end}")["objects"]
    assert [each["driver"] for each in objects] == [crane] * (half + 2)

    whole = frames(-10**9, 10**9)
    plan = expect(201, "POST", f"{shot}/revisions", {"object": crane, "ranges": [whole] * 100})
    assert plan["stages"][0] == [{"object": crane, "frames": whole}]
    assert plan["stages"][1:] == [[{"object": name, "frames": lift} for lift in lifts] for name in chain]
    assert expect(200, "GET", f"{shot}/revisions/{plan['revision']['number']}") == plan


def ask_for_the_longest_plan(depth=549):
    """The movement's own 100 ranges cut each object's frames further, to 303,000 steps and 139 MB."""
    shot = add_shot("longest")
    crane = longest_name("crane")
    chain = [longest_name(i) for i in range(depth + 1)]
    start, end = -10**9, -10**9 + 5000
    cuts = [frames(start + 2 * i, start + 2 * i) for i in range(1000 - depth + 99)]
    last_lift = cuts[-100]["first"]

    for i in range(depth):
        expect(201, "POST", f"{shot}/attachments", link(chain[i + 1], chain[i], start, end))
    for lift in cuts[:-100] + [frames(last_lift, end)]:
        expect(201, "POST", f"{shot}/attachments", link(chain[0], crane, **lift))

    ranges = [frames(start, last_lift)] + cuts[-99:]
    plan = expect(201, "POST", f"{shot}/revisions", {"object": crane, "ranges": ranges})
    assert plan["stages"][1:] == [[{"object": name, "frames": cut} for cut in cuts] for name in chain]


def send_the_largest_edits():
    """Every name is as long as allowed, and the refusals have as many conflicts as can be."""
    shot = add_shot("crowded")
    cup, hand, tray = (letter * 100 for letter in "éèê")
    publish_in_edits(shot, [link(cup, hand, 2 * i, 2 * i) for i in range(1000)])
    refused = expect(409, "POST", f"{shot}/edits", {"publish": [link(cup, tray, 0, 2000)] * 100})
    assert len(refused["conflicts"]) == 100 * 1000 + 100 * 99 // 2 and len(refused["attachments"]) == 1100

    # Each lift closes a circle round a long chain, and the edit's other attachments hang from it.
    shot = add_shot("knotted")
    chain = [longest_name(i) for i in range(600)]
    lifts = [frames(2 * i, 2 * i) for i in range(500)]
    publish_in_edits(shot, [link(chain[i + 1], chain[i], 0, 1000) for i in range(500)])
    publish_in_edits(shot, [link(chain[0], "crane", **lift) for lift in lifts])
    closing = [link(name, chain[500], 0, 1000) for name in ["crane"] + chain[501:]]
    refused = expect(409, "POST", f"{shot}/edits", {"publish": closing})
    assert [each["frames"] for each in refused["conflicts"]] == lifts
    assert {len(each["attachment_ids"]) for each in refused["conflicts"]} == {502}


def ask_for_the_longest_plan_of_an_edit(lifts=403, retimed=97):
    """A chain hangs from a hook, and changes stage at each end of a lift or of a retiming's frames."""
    shot = add_shot("longest edit")
    crane, mast, arm, hook = (longest_name(name) for name in ("crane", "mast", "arm", "hook"))
    rope = [hook] + [longest_name(f"rope {i}") for i in range(retimed)]
    chain = [longest_name(i) for i in range(1000 - lifts - retimed - 1)]
    middle = -10**9 + 5000
    whole = frames(middle - 2000, middle + 2000)

    def span(reach):
        return frames(middle - reach, middle + 2 * lifts + reach)

    ids = publish_in_edits(shot, [
        link(crane, mast, **whole),
        *(link(rope[i + 1], rope[i], **span(2 * i + 2)) for i in range(retimed)),
        *(link(arm, crane, middle + 2 * i, middle + 2 * i) for i in range(lifts)),
        *(link(chain[i + 1], chain[i], **whole) for i in range(len(chain) - 1)),
    ])
    edit = {
        "publish": [link(hook, arm, **whole), link(chain[0], rope[-1], **whole)],
        "retime": [{"id": ids[i + 1], "frames": span(2 * i + 1)} for i in range(retimed)],
        "withdraw": [ids[0]],
    }

    tried = expect(200, "POST", f"{shot}/edits", {**edit, "dry_run": True})["stages"]
    number = expect(201, "POST", f"{shot}/edits", edit)["revision"]
    status, plan = call("GET", f"{shot}/revisions/{number}", copy=SMALL)
    assert status == 200 and plan["stages"] == tried

    # A merged plan covers its first revision however long that is, and then no more.
    expect(201, "POST", f"{shot}/revisions", {"object": "hat", "ranges": [whole]})
    status, plan = call("GET", f"{shot}/plan?after={number - 1}", copy=SMALL)
    assert status == 200 and plan == {"through": number, "last_revision": number + 1, "stages": tried}

    # The end of the chain is recomputed once on every frame.
    cuts = sorted((*step["frames"].values(),) for stage in tried for step in stage if step["object"] == chain[-1])
    assert [first for first, _ in cuts] + [whole["last"] + 1] == [whole["first"]] + [last + 1 for _, last in cuts]
    assert len(cuts) == 2 * lifts + 4 * retimed + 1
    assert sum(map(len, tried)) > 685_000


with two_servers():
    for turn in range(5):
        race_round_a_ring(f"ring {turn}")
    follow_while_animators_work()
    catch_up_while_animators_work()
    race_to_issue_tokens()
    fill_a_shot()
    ask_for_the_longest_plan()
    send_the_largest_edits()
    ask_for_the_longest_plan_of_an_edit()
