#!/usr/bin/env python3
"""Presses Mute at all sorts of moments, in a random order.

Whatever came before, a piece is silent if it begins with Mute on, and otherwise as loud as ever.
"""
import random
import sys

sys.dont_write_bytecode = True
from support.chromium import open_tab, wait_for
from support.hearing import AUDIBLE, fit_ear, let_pass, listen, peak, visit

MOMENTS = ["in a note", "in its echo", "in a silence", "in a note that's suspended"]
LETTER_SECONDS = 1.5  # With its echo, and a little to spare.


def play_a_letter(tab):
    tab.type("first", " ")
    tab.run("ear.forget()")
    tab.type("first", "p")
    wait_for("the band to play", lambda: tab.run("ear.piecesBegun()"))


def peak_of_a_letter(tab):
    play_a_letter(tab)
    return max(map(peak, listen(tab, tab.run("ear.seconds()") + LETTER_SECONDS)))


def press_mute(tab, moment, times):
    play_a_letter(tab)
    let_pass(tab, {"in its echo": 0.5, "in a silence": 2.0}.get(moment, 0.02))
    is_suspended = moment.endswith("suspended")
    if is_suspended:
        tab.run("ear.suspend()")
    tab.send("HeapProfiler.collectGarbage")  # The browser may tidy away old pieces at any time.
    for _ in range(times):
        tab.click("Mute")
    if not is_suspended:
        let_pass(tab, LETTER_SECONDS)


with open_tab() as tab:
    fit_ear(tab)
    visit(tab, 44_100)
    tab.click("Strike up the band")
    let_pass(tab, 4)
    usual = peak_of_a_letter(tab)
    assert usual > AUDIBLE

    rng, wrong = random.Random(0), []
    for muted_at, unmuted_at in zip(rng.sample(MOMENTS, 4), rng.sample(MOMENTS, 4)):
        for moment, expected in [(muted_at, 0), (unmuted_at, usual)]:
            press_mute(tab, moment, times=rng.choice([1, 1, 3]))
            if (heard := peak_of_a_letter(tab)) != expected:
                wrong.append(f"after Mute {moment}, the peak was {heard} and not {expected}")
    assert not wrong, wrong
