#!/usr/bin/env python3
"""Ends tokens that are in use, on two real copies of the server."""
import contextlib
import itertools
import os
import random
import sys
import threading
import time
from concurrent.futures import ThreadPoolExecutor

sys.dont_write_bytecode = True
from harness import (
    TOKEN, add_account, add_shot, call, frames, last_revision, link, new_token, publish_in_edits, read_list,
    send, two_servers,
)

TRIES = int(os.environ.get("TRIES", 2))
IDLE = 1  # Lists are read from this copy, which isn't kept busy.


def end_a_token_while_it_writes(writers=24):
    """Changes are queued for the shot when their token is ended, and none may be saved afterward."""
    shot = add_shot("dismissed")
    account = add_account("animator")
    token = new_token(account)

    def revise_until_refused(i):
        """Returns how many revisions it was told were saved."""
        body = {"object": "cup", "ranges": [frames(1, 9)]}
        for saved in range(1000):
            status, reply = call("POST", f"{shot}/revisions", body, i % 2, token)
            if status == 401:
                return saved
            if status != 201:
                # The token ended between saving this revision and showing its plan.
                assert (status, reply["code"]) == (409, "already_done"), reply
                return saved + 1
        raise AssertionError("the token was never refused")

    with ThreadPoolExecutor(writers) as pool:
        work = [pool.submit(revise_until_refused, i) for i in range(writers)]
        while last_revision(shot) < 2 * writers and not any(each.done() for each in work):
            time.sleep(0.01)
        new_token(account)
        when_ended = last_revision(shot)

    assert sum(each.result() for each in work) == last_revision(shot) == when_ended >= 2 * writers


def add_large_shot():
    shot = add_shot("large")
    publish_in_edits(shot, [link(f"c{i + 1}", f"c{i}", 1, 1000) for i in range(499)])
    publish_in_edits(shot, [link("c0", "crane", 2 * i, 2 * i) for i in range(1, 501)])
    return shot


@contextlib.contextmanager
def busy(large_shot, connections=8):
    is_over = threading.Event()

    def keep_asking():
        while not is_over.is_set():
            assert send("GET", f"{large_shot}/drivers?object=c499&first=1&last=1000")[0] == 200

    with ThreadPoolExecutor(connections) as pool:
        work = [pool.submit(keep_asking) for _ in range(connections)]
        try:
            yield
        finally:
            is_over.set()
    for each in work:
        each.result()


def dismiss(account, ender, requests, path):
    """Ends a token while it sends these in turn. Returns how many were saved, and the list at `path`."""
    token, statuses = new_token(account), []

    def send_until_refused():
        for target, body in requests:
            statuses.append(call("POST", target, body, token=token)[0])
            if statuses[-1] != 201:
                return

    with ThreadPoolExecutor(1) as pool:
        sending = pool.submit(send_until_refused)
        while not statuses and not sending.done():
            time.sleep(0.001)
        time.sleep(random.uniform(0, 0.05))
        new_token(account, *ender)
        when_ended = read_list(path, IDLE)

    sending.result()
    assert read_list(path, IDLE) == when_ended
    assert set(statuses) <= {201, 401}, statuses
    return statuses.count(201), when_ended


def dismiss_busy_staff(large_shot):
    """The admin does it on each copy, and so does another of the staff."""
    colleague = new_token(add_account("staff"))
    enders = [(0, TOKEN), (1, TOKEN), (0, colleague), (1, colleague)] * TRIES
    leavers = [add_account("staff") for _ in enders]
    for _ in range(500):
        add_account("pipeline")
    spares = [add_account("staff") for _ in range(60)]

    with busy(large_shot):
        for leaver, ender in zip(leavers, enders):
            saved, accounts = dismiss(leaver, ender, [(f"/accounts/{id}/token", None) for id in spares], "/accounts")
            assert [each["id"] for each in accounts if each["token_issued_by"] == leaver] == spares[:saved]

            more = itertools.repeat(("/accounts", {"name": "spare", "role": "staff"}))
            saved, accounts = dismiss(leaver, ender, more, "/accounts")
            assert sum(each["added_by"] == leaver for each in accounts) == saved

            more = (("/shots", {"name": f"by {leaver}: {i}"}) for i in itertools.count())
            saved, shots = dismiss(leaver, ender, more, "/shots")
            assert sum(each["name"].startswith(f"by {leaver}:") for each in shots) == saved


def end_a_token_that_waits_for_a_shot(large_shot, publishes=10):
    """The publishes take turns, and each takes a while to find its circles."""
    account = add_account("animator")
    token = new_token(account)

    def publish(_):
        status, reply = send("POST", f"{large_shot}/attachments", link("crane", "c499", 1, 1000), token=token)
        assert status == 401 or (status == 409 and b'"code":"circle"' in reply), (status, reply[:300])
        return status, time.monotonic()

    with ThreadPoolExecutor(publishes) as pool:
        replies = pool.map(publish, range(publishes))
        time.sleep(0.03)
        new_token(account)
        ended = time.monotonic()

    # One was being worked out while the token stood, and the last two may still be on their way.
    late = [at - ended for status, at in replies if status == 409 and at > ended]
    assert len(late) <= 3, late


def add_shots_to_retime(token, count=128):
    """Returns each one's path for edits. Its attachments are 1 to 100."""
    def add(i):
        path = f"{add_shot(f'retimed {i}')}/edits"
        assert send("POST", path, {"publish": [link(f"bead {n}", "string", 1, 1) for n in range(100)]}, token=token)[0] == 201
        return path

    with ThreadPoolExecutor(4) as pool:
        return list(pool.map(add, range(count)))


LAST_FRAMES = itertools.count(2)


def end_a_token_that_keeps_editing(account, paths, copy):
    """Each connection may save the edit that it had sent, and one that overtakes the ending."""
    token, saved = new_token(account), [0] * len(paths)

    def revisions():
        return sum(shot["last_revision"] for shot in read_list("/shots", IDLE))

    def edit_until_refused(i):
        for _ in range(200):
            wanted = frames(1, next(LAST_FRAMES))
            status, _ = send("POST", paths[i], {"retime": [{"id": n + 1, "frames": wanted} for n in range(100)]}, token=token)
            if status != 201:
                return status
            saved[i] += 1

    before = revisions()
    with ThreadPoolExecutor(len(paths)) as pool:
        statuses = pool.map(edit_until_refused, range(len(paths)))
        time.sleep(1)
        answered, began = sum(saved), time.monotonic()
        new_token(account, copy)
        took, when_ended = time.monotonic() - began, revisions()

    print(f"{took:.2f} s: an ending, with {sum(saved) - answered} more edits saved")
    assert set(statuses) == {401}
    assert sum(saved) - answered <= 2 * len(paths)
    assert before + sum(saved) == when_ended == revisions()


with two_servers():
    end_a_token_while_it_writes()

    animator = add_account("animator")
    retimed = add_shots_to_retime(new_token(animator))
    for turn in range(2 * TRIES):
        end_a_token_that_keeps_editing(animator, retimed, copy=turn % 2)

    large = add_large_shot()
    for _ in range(TRIES):
        end_a_token_that_waits_for_a_shot(large)
    dismiss_busy_staff(large)
