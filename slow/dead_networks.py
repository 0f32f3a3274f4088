#!/usr/bin/env python3
"""Dead networks and quiet players, in races with long turns. It takes five minutes:

    stet build && PROGRAM=tmp/main slow/dead_networks.py
"""
import pathlib
import sys
import time

sys.path.append(str(pathlib.Path(__file__).resolve().parent.parent / "test"))
from players import Player, run_together, server, start_race


def board_after_the_router_fails(turn_seconds):
    with server(turn_seconds) as port:
        players = start_race(port)
        time.sleep(1)
        for player in players:
            player.lose_network()
        time.sleep(300)
        return Player(port, players[0].rejoin_line).read_board()


def a_race_waits_for_a_failed_router():
    assert board_after_the_router_fails(turn_seconds=180) == (1, 180)


def a_quick_race_loses_at_most_a_minute():
    turn, _ = board_after_the_router_fails(turn_seconds=10)
    assert turn <= 7


def a_dead_network_holds_up_one_turn():
    with server(turn_seconds=70) as port:
        ann, bob, cat = start_race(port)
        time.sleep(1)
        cat.lose_network()
        for turn in range(1, 5):
            began_at = time.monotonic()
            ann.type("done")
            bob.type("done")
            assert ann.read_board(seconds=75)[0] == turn + 1
            waited = time.monotonic() - began_at
            assert waited > 65 if turn == 1 else waited < 2, f"turn {turn} took {waited} seconds"

        laptop = Player(port, cat.rejoin_line)
        assert laptop.read_board()[0] == 5
        for player in [ann, bob]:
            player.type("done\nrules")
            player.read_until("You run a post office")
        laptop.type("look\ndone")
        assert [laptop.read_board()[0], laptop.read_board()[0]] == [5, 6]


def typing_nothing_cuts_nobody_off():
    with server(turn_seconds=600) as port:
        ann, bob, cat = start_race(port)
        bob.socket.sendall(b"lo")  # Nor does stopping halfway through a line.
        time.sleep(300)
        for player, rest in [(ann, "look"), (bob, "ok"), (cat, "look")]:
            player.type(rest)
            player.read_until(r"\A\n===== Turn 1 of 24")


def boards_go_on_after_a_short_outage():
    with server(turn_seconds=10) as port:
        _ann, _bob, cat = start_race(port)
        time.sleep(8)
        cat.lose_network()
        time.sleep(10)
        cat.regain_network()
        for turn in range(2, 13):
            assert cat.read_board(seconds=20)[0] == turn


run_together([
    (a_race_waits_for_a_failed_router,),
    (a_quick_race_loses_at_most_a_minute,),
    (a_dead_network_holds_up_one_turn,),
    (typing_nothing_cuts_nobody_off,),
    (boards_go_on_after_a_short_outage,),
])
