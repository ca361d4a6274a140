#!/usr/bin/env python3
"""Wanders at random through a tab's history, and plays a little wherever it finds the game.

By whatever route the player comes back, the game has to be as they last left it.
"""
import random
import sys
from functools import partial

sys.dont_write_bytecode = True
from support.chromium import run_cases, wait_for
from support.player import is_muted, lamps_lit, open_at_the_first_lead, play


def game_shown(tab):
    """Gets to the fields, and returns all that the tab should keep."""
    if not tab.texts("#first"):
        tab.click(*tab.texts("button.primary"))
    wait_for("the fields", lambda: tab.texts("#first"))
    typed = tab.run("document.getElementById('first').value")
    return tab.texts("header p, h2, #score text"), lamps_lit(tab), is_muted(tab), typed


def play_a_little(tab, rng):
    made_up = "".join(rng.choices("BCDFG", k=5))
    if rng.random() < 0.3:
        play(tab, f"{made_up} {made_up}S")
        tab.click("Lead again")
    if rng.random() < 0.5:
        tab.click("Mute")
    tab.type("first", made_up)


def travel(tab, rng):
    history = tab.send("Page.getNavigationHistory")
    jumps = [at - history["currentIndex"] for at in range(1, len(history["entries"]))]
    way = rng.choice(rng.choice([["/", "/index.html", "away", "away"], jumps]))
    match way:
        case "away":
            tab.visit_another_site()
        case str():
            tab.visit(way)
        case 0:
            tab.reload()
        case _:
            tab.go(way)
    return way


def wander(tab, rng):
    left, route = game_shown(tab), []
    for _ in range(14):
        route.append(travel(tab, rng))
        if tab.texts("main"):
            found = game_shown(tab)
            assert found == left, f"after {route}, the game should be {left}, not {found}"
            play_a_little(tab, rng)
            left = game_shown(tab)


walks = [partial(wander, rng=random.Random(seed)) for seed in range(2)]
run_cases(walks, prepare=open_at_the_first_lead)
