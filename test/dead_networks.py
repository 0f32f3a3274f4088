#!/usr/bin/env python3
"""Tries the built server with players whose networks go dead. PROGRAM has its path."""
import contextlib
import itertools
import math
import time

from players import Player, join, run_together, server, start_race

NEVER = math.inf


def a_race_pauses_when_every_network_is_dead():
    with server(turn_seconds=180) as port:
        races = {seconds: start_race(port, f"room{seconds}") for seconds in range(10, 61, 10)}
        time.sleep(1)
        for players in races.values():
            for player in players:
                player.lose_network()
        lost_at = time.monotonic()

        # A rejoin shows whether there was a pause, but also ends it, so each try has its own race.
        for seconds, (ann, _, _) in races.items():
            time.sleep(max(lost_at + seconds - time.monotonic(), 0))
            if Player(port, ann.rejoin_line).read_board() == (1, 180):
                return
        raise AssertionError("the clock was still running after 60 seconds")


def a_dead_network_stops_holding_up_turns():
    with server(turn_seconds=4) as port:
        ann, bob, cat = start_race(port)
        time.sleep(1)
        cat.lose_network()
        lost_at = time.monotonic()

        # They wait out the turn in which she's cut off, and the clock may end it a second late.
        while (began_at := time.monotonic()) <= lost_at + 60 + 4 + 1:
            ann.type("done")
            bob.type("done")
            ann.read_board()
            if time.monotonic() - began_at < 1:
                return
        raise AssertionError("the others are still waiting out every turn")


# The rest use a room before its race, since there the others are told at once who has gone. When
# somebody joins, the server has something to send.


def is_cut_off(port, room, outage, quiet_before, first_sent_after, watch_for):
    """Whether cat loses her seat within `watch_for` of losing her network. All are in seconds."""
    ann, cat = join(port, room, "ann"), join(port, room, "cat")
    ann.read_until("ann, cat")
    time.sleep(quiet_before)
    cat.lose_network()
    lost_at = time.monotonic()

    latecomers = []
    events = [
        (first_sent_after, lambda: latecomers.append(join(port, room, "bob"))),
        (outage, cat.regain_network),
        (watch_for, lambda: None),
    ]
    for when, act in sorted(events, key=lambda event: event[0]):
        if when > watch_for:
            break
        with contextlib.suppress(TimeoutError):
            ann.read_until(r": ann(, bob)?\.", lost_at + when - time.monotonic())
            return True
        act()
    return False


def a_dead_network_is_cut_off_within_60_seconds(port, room, quiet_before, first_sent_after):
    assert is_cut_off(port, room, NEVER, quiet_before, first_sent_after, watch_for=60)


def an_outage_of_10_seconds_cuts_nobody_off(port, room, quiet_before, first_sent_after):
    assert not is_cut_off(port, room, 10, quiet_before, first_sent_after, watch_for=35)


def a_dead_network_is_cut_off_whatever_was_typed(port, room, typed, times):
    ann, cat = join(port, room, "ann"), join(port, room, "cat")
    ann.read_until("ann, cat")
    cat.socket.sendall(typed * times)
    cat.lose_network()
    ann.read_until(r": ann\.", seconds=60)


with server() as shared_port:
    rooms = (f"room{number}" for number in itertools.count())
    run_together([
        (a_race_pauses_when_every_network_is_dead,),
        (a_dead_network_stops_holding_up_turns,),
        *[
            (a_dead_network_is_cut_off_within_60_seconds, shared_port, next(rooms), quiet, sent)
            for quiet in [0, 3]
            for sent in [*range(60), NEVER]
        ],
        *[
            (an_outage_of_10_seconds_cuts_nobody_off, shared_port, next(rooms), quiet, sent)
            for quiet in range(0, 16, 2)
            for sent in [0, 1, 3, 5, 9, NEVER]
        ],
        *[
            (a_dead_network_is_cut_off_whatever_was_typed, shared_port, next(rooms), typed, times)
            for typed, times in [(b"half a line", 1), (b"help\n", 1), (b"help\n", 5000)]
        ],
    ])
