#!/usr/bin/env python3
"""Races animators, the pipeline and the staff on two real copies of the server."""
import random
import sys
from concurrent.futures import ThreadPoolExecutor

sys.dont_write_bytecode = True
from harness import (
    add_account, add_shot, call, expect, frames, last_revision, link, longest_name, new_token, read_list,
    two_servers,
)


def race_round_a_ring(name, size=24):
    """Every link of a ring is published at once, so just the last to arrive has to be refused."""
    shot = add_shot(name)

    def publish(i):
        body = link(f"bead {i}", f"bead {(i + 1) % size}", i, 100 + i)
        return call("POST", f"{shot}/attachments", body, copy=i % 2)

    with ThreadPoolExecutor(size) as pool:
        replies = sorted(pool.map(publish, range(size)), key=lambda reply: reply[0])

    assert [status for status, _ in replies] == [201] * (size - 1) + [409], replies
    assert [each["frames"] for each in replies[-1][1]["conflicts"]] == [frames(size - 1, 100)]
    feed = expect(200, "GET", f"{shot}/revisions")
    assert [each["number"] for each in feed["items"]] == list(range(1, size))


PROPS = ["cup", "hand", "arm", "rail", "cart"]
FRAMES = range(12)


def chains(attachments):
    """What each object follows on each frame, nearest first. Fails on a circle or a double hold."""
    parents = {}
    for each in attachments:
        for frame in range(each["frames"]["first"], each["frames"]["last"] + 1):
            assert (each["child"], frame) not in parents, ("a double hold", attachments)
            parents[each["child"], frame] = each["parent"]

    def climb(name, frame, below=()):
        assert name not in below, ("a circle", attachments)
        parent = parents.get((name, frame))
        return [] if parent is None else [parent] + climb(parent, frame, (*below, name))

    return {(name, frame): climb(name, frame) for name in PROPS for frame in FRAMES}


def animate(shot, seed, turns=40):
    """Makes random changes to anyone's attachments."""
    rng = random.Random(seed)
    for _ in range(turns):
        copy = rng.randrange(2)
        standing = call("GET", f"{shot}/attachments", copy=copy)[1]["items"]
        chains(standing)
        ends = sorted(rng.choices(FRAMES, k=2))
        kind = rng.choice(["publish", "retime", "retime", "withdraw", "edit", "edit"]) if len(standing) > 3 else "publish"
        if kind == "publish":
            status, reply = call("POST", f"{shot}/attachments", link(*rng.sample(PROPS, 2), *ends), copy)
        elif kind == "edit":
            retimed, withdrawn = rng.sample(standing, 2)
            status, reply = call("POST", f"{shot}/edits", {
                "publish": [link(withdrawn["child"], rng.choice(PROPS), **withdrawn["frames"])],
                "retime": [{"id": retimed["id"], "frames": frames(*ends)}],
                "withdraw": [withdrawn["id"]],
            }, copy)
        else:
            path = f"{shot}/attachments/{rng.choice(standing)['id']}"
            method, tail, body = ("PUT", "/frames", frames(*ends)) if kind == "retime" else ("DELETE", "", None)
            status, reply = call(method, path + tail, body, copy)

        # Another animator may have got in the way, or withdrawn the attachment just before.
        outcome = reply["code"] if status == 409 else status
        assert outcome in {
            "publish": (201, "circle", "already_attached"),
            "retime": (200, 404, "circle", "already_attached"),
            "withdraw": (204, 404),
            "edit": (201, 404, "circle", "already_attached"),
        }[kind], (kind, status, reply)


def follow_while_animators_work(animators=8):
    """The pipeline keeps its own copy of every chain, from nothing but the feed's plans."""
    shot = add_shot("busy")
    plans = []
    baked, stale = chains([]), set()
    with ThreadPoolExecutor(animators) as pool:
        work = [pool.submit(animate, shot, seed) for seed in range(animators)]
        while True:
            is_quiet = all(each.done() for each in work)
            listing = call("GET", f"{shot}/attachments", copy=len(plans) % 2)[1]
            while len(plans) < listing["revision"]:
                feed = call("GET", f"{shot}/revisions?after={len(plans)}&limit=1", copy=len(plans) % 2)[1]
                assert [each["number"] for each in feed["items"]] == [len(plans) + 1], feed
                plans.append(call("GET", f"{shot}/revisions/{len(plans) + 1}", copy=len(plans) % 2)[1])
                for step in sum(plans[-1]["stages"], []):
                    first, last = step["frames"]["first"], step["frames"]["last"]
                    stale |= {(step["object"], frame) for frame in range(first, last + 1)}

            # It recomputes only what it was told to, and then nothing may be out of date.
            now = chains(listing["items"])
            while stale:
                key = stale.pop()
                baked[key] = now[key]
            assert baked == now, listing
            if is_quiet:
                break

    for each in work:
        each.result()
    assert {plan["revision"]["cause"] for plan in plans} == {"attached", "retimed", "withdrawn", "edited"}
    for plan in plans:
        assert expect(200, "GET", f"{shot}/revisions/{plan['revision']['number']}") == plan


def work_in(stages):
    """Each object and frame in a plan, as often as it's there."""
    return [
        (step["object"], frame)
        for stage in stages for step in stage
        for frame in range(step["frames"]["first"], step["frames"]["last"] + 1)
    ]


def catch_up_while_animators_work(animators=8):
    """The pipeline passes `through` back, and each reply has just the work of its revisions' plans."""
    shot = add_shot("behind")
    after, replies = 0, []
    with ThreadPoolExecutor(animators) as pool:
        work = [pool.submit(animate, shot, seed) for seed in range(animators)]
        while True:
            is_quiet = all(each.done() for each in work)
            status, plan = call("GET", f"{shot}/plan?after={after}", copy=len(replies) % 2)
            assert status == 200 and plan["through"] == min(after + 100, plan["last_revision"]), plan
            replies.append((after, plan))
            after = plan["through"]
            if is_quiet and after == plan["last_revision"]:
                break

    for each in work:
        each.result()
    assert after == last_revision(shot)
    for after, plan in replies:
        covered = [expect(200, "GET", f"{shot}/revisions/{number + 1}") for number in range(after, plan["through"])]
        assert sorted(work_in(plan["stages"])) == sorted({key for own in covered for key in work_in(own["stages"])})


def race_to_issue_tokens(size=12, rounds=20):
    """The staff each add an account at once, and then all issue a token for the same one."""
    name = longest_name()  # There are enough of these accounts to fill pages.
    ids = [add_account("staff", name) for _ in range(size)]
    tokens = [new_token(id) for id in ids]

    def all_post(path, body=None):
        with ThreadPoolExecutor(size) as pool:
            replies = list(pool.map(lambda i: call("POST", path, body, i % 2, tokens[i]), range(size)))
        assert [status for status, _ in replies] == [201] * size, replies
        return [reply for _, reply in replies]

    for _ in range(rounds):
        added = [reply["id"] for reply in all_post("/accounts", {"name": name, "role": "pipeline"})]
        issued = [reply["token"] for reply in all_post(f"/accounts/{added[0]}/token")]
        statuses = [call("GET", f"/accounts/{added[0]}", token=token)[0] for token in issued]
        assert sorted(statuses) == [200] + [401] * (size - 1), statuses

        listed = {item["id"]: item for item in read_list("/accounts")}
        assert [listed[id]["added_by"] for id in added] == ids
        assert listed[added[0]]["token_issued_by"] == ids[statuses.index(200)]


with two_servers():
    for turn in range(5):
        race_round_a_ring(f"ring {turn}")
    follow_while_animators_work()
    catch_up_while_animators_work()
    race_to_issue_tokens()
