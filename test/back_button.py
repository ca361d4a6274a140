#!/usr/bin/env python3
"""Presses Back and Forward on the built page, since a page test's browser keeps no old pages."""
import sys

sys.dont_write_bytecode = True
from support.chromium import run_cases, wait_for
from support.player import carry_on, is_muted, lamps_lit, open_at_the_first_lead, play, start_over

THREE_LAMPS = ("The big band is playing", 3, True)


def expect_to_show(tab, expected):
    shown = (*tab.texts("header p"), lamps_lit(tab), is_muted(tab))
    assert shown == expected, f"the band, lamps and Mute should be {expected}, not {shown}"


def reach_three_lamps_and_mute(tab):
    carry_on(tab)
    play(tab, "SING SANG")
    tab.click("Call in the big band")
    tab.click("Lead again")
    play(tab, "CAT DOG")
    tab.click("Mute")
    expect_to_show(tab, THREE_LAMPS)


def back_from_the_same_site_keeps_the_newer_evening(tab):
    tab.visit("/index.html")
    reach_three_lamps_and_mute(tab)
    tab.go(-1)
    expect_to_show(tab, THREE_LAMPS)
    carry_on(tab)
    play(tab, "RAT RATS")
    tab.reload()
    carry_on(tab)
    tab.click("Play the fanfare")
    calls = wait_for("the program", lambda: tab.texts("[aria-label=Program] b:first-child"))
    assert calls == ["TAP → TAPE", "SING → SANG", "CAT → DOG", "RAT → RATS"], calls
    tab.go(1)
    expect_to_show(tab, ("The big band is playing", 4, True))


def back_through_another_site_keeps_the_newer_evening(tab):
    tab.visit_another_site()
    tab.visit("/")
    reach_three_lamps_and_mute(tab)
    tab.go(-1)
    tab.go(-1)
    expect_to_show(tab, THREE_LAMPS)
    tab.reload()
    expect_to_show(tab, THREE_LAMPS)


def back_does_not_undo_starting_over(tab):
    tab.visit("/index.html")
    carry_on(tab)
    start_over(tab)
    wait_for("the new evening", lambda: lamps_lit(tab) == 0)
    tab.go(-1)
    expect_to_show(tab, ("The village band is playing", 0, False))
    assert tab.texts("button.primary") == ["Strike up the band"]


run_cases([
    back_from_the_same_site_keeps_the_newer_evening,
    back_through_another_site_keeps_the_newer_evening,
    back_does_not_undo_starting_over,
], prepare=open_at_the_first_lead)
