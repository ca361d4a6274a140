#!/usr/bin/env python3
"""Presses Mute before any sound, during a tune and before a reload, and listens to the built page."""
import sys

sys.dont_write_bytecode = True
from support.chromium import run_cases, wait_for
from support.hearing import AUDIBLE, fit_ear, hear_after, let_pass, peak, peak_during, visit
from support.player import start_over


def muting_works_before_and_after_the_first_sound(tab):
    visit(tab, 32_000)
    tab.click("Mute")
    tab.click("Strike up the band")
    assert peak_during(tab, 1.5) == 0, "a page that starts muted should be silent"
    tab.click("Mute")
    tab.click("Replay")
    wait_for("the sound to come back", lambda: peak_during(tab, 0.5) > AUDIBLE)
    tab.click("Mute")
    let_pass(tab, 0.6)
    tab.click("Replay")
    assert peak_during(tab, 1.5) == 0, "muting should silence the band"


def muting_lasts_through_a_reload_and_a_new_evening(tab):
    visit(tab, 32_000)
    hear_after(tab, "Strike up the band", 0.1)
    tab.click("Mute")
    visit(tab, 24_000)
    tab.click("Strike up the band")
    assert peak_during(tab, 1.5) == 0, "a page that was muted should be silent after a reload"
    start_over(tab)
    tab.click("Strike up the band")
    assert peak_during(tab, 1.5) == 0, "starting over shouldn't bring the sound back"
    tab.click("Mute")
    visit(tab, 32_000)
    left, _ = hear_after(tab, "Strike up the band", 1.0)
    assert peak(left) > AUDIBLE, "a page that was unmuted should be heard after a reload"


run_cases([
    muting_works_before_and_after_the_first_sound,
    muting_lasts_through_a_reload_and_a_new_evening,
], prepare=fit_ear)
