#!/usr/bin/env python3
"""Presses Back and Forward on the built page, since a page test's browser keeps no old pages."""
import os
import sys

sys.dont_write_bytecode = True
from support.chromium import open_tab, wait_for
from support.player import is_muted, lamps_lit, play, start_leading

CARRY_ON = "Carry on where you left off"
THREE_LAMPS = ("The big band is playing", 3, True)


def expect_to_show(tab, expected):
    shown = (*tab.texts("header p"), lamps_lit(tab), is_muted(tab))
    assert shown == expected, f"the band, lamps and Mute should be {expected}, not {shown}"


def reach_three_lamps_and_mute(tab):
    tab.click(CARRY_ON)
    play(tab, "SING SANG")
    tab.click("Call in the big band")
    tab.click("Lead again")
    play(tab, "CAT DOG")
    tab.click("Mute")
    expect_to_show(tab, THREE_LAMPS)


def back_from_the_same_site_keeps_the_newer_evening(tab):
    tab.visit("/index.html")
    reach_three_lamps_and_mute(tab)
    tab.go(-1)
    expect_to_show(tab, THREE_LAMPS)
    tab.click(CARRY_ON)
    play(tab, "RAT RATS")
    tab.reload()
    tab.click(CARRY_ON)
    tab.click("Play the fanfare")
    calls = wait_for("the program", lambda: tab.texts("[aria-label=Program] b:first-child"))
    assert calls == ["TAP → TAPE", "SING → SANG", "CAT → DOG", "RAT → RATS"], calls
    tab.go(1)
    expect_to_show(tab, ("The big band is playing", 4, True))


def back_through_another_site_keeps_the_newer_evening(tab):
    tab.visit_another_site()
    tab.visit("/")
    reach_three_lamps_and_mute(tab)
    tab.go(-1)
    tab.go(-1)
    expect_to_show(tab, THREE_LAMPS)
    tab.reload()
    expect_to_show(tab, THREE_LAMPS)


def back_does_not_undo_starting_over(tab):
    tab.visit("/index.html")
    for label in [CARRY_ON, "Start over", "Start afresh"]:
        tab.click(label)
    wait_for("the new evening", lambda: lamps_lit(tab) == 0)
    tab.go(-1)
    expect_to_show(tab, ("The village band is playing", 0, False))
    assert tab.texts("button.primary") == ["Strike up the band"]


for case in [
    back_from_the_same_site_keeps_the_newer_evening,
    back_through_another_site_keeps_the_newer_evening,
    back_does_not_undo_starting_over,
]:
    with open_tab(os.environ["SITE"]) as tab:
        tab.visit("/")
        start_leading(tab)
        case(tab)
