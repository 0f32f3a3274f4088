#!/usr/bin/env python3
"""Tries the built server with players whose networks go dead. PROGRAM has its path."""
import time

from players import Player, run_together, server, start_race


def a_race_pauses_when_every_network_is_dead():
    with server(turn_seconds=180) as port:
        races = {seconds: start_race(port, f"room{seconds}") for seconds in range(10, 61, 10)}
        time.sleep(1)
        for players in races.values():
            for player in players:
                player.lose_network()
        lost_at = time.monotonic()

        # A rejoin shows whether there was a pause, but also ends it, so each try has its own race.
        for seconds, (ann, _, _) in races.items():
            time.sleep(max(lost_at + seconds - time.monotonic(), 0))
            if Player(port, ann.rejoin_line).read_board() == (1, 180):
                return
        raise AssertionError("the clock was still running after 60 seconds")


def a_dead_network_stops_holding_up_turns():
    with server(turn_seconds=4) as port:
        ann, bob, cat = start_race(port)
        time.sleep(1)
        cat.lose_network()
        lost_at = time.monotonic()

        # They wait out the turn in which she's cut off, and the clock may end it a second late.
        while (began_at := time.monotonic()) <= lost_at + 60 + 4 + 1:
            ann.type("done")
            bob.type("done")
            ann.read_board()
            if time.monotonic() - began_at < 1:
                return
        raise AssertionError("the others are still waiting out every turn")


run_together([
    (a_race_pauses_when_every_network_is_dead,),
    (a_dead_network_stops_holding_up_turns,),
])
