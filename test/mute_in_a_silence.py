#!/usr/bin/env python3
"""Presses Mute in a silence, and listens to what the built page plays next."""
import sys
from concurrent.futures import ProcessPoolExecutor

sys.dont_write_bytecode = True
from support.chromium import open_tab, wait_for
from support.hearing import fit_ear, hear_after, let_pass, listen, peak, visit
from support.player import start_leading

RATE = 44_100


def press_mute_in_a_silence(tab):
    let_pass(tab, 5)
    tab.click("Mute")
    let_pass(tab, 2)


def peak_while_muted(move):
    with open_tab() as tab:
        fit_ear(tab)
        visit(tab, RATE)
        if move == "Play the fanfare":
            start_leading(tab)
        else:
            tab.click("Strike up the band")
        press_mute_in_a_silence(tab)
        tab.run("ear.forget()")
        if move == "a letter":
            tab.type("first", "p")
        else:
            tab.click(move)
        wait_for("the band to play", lambda: tab.run("ear.piecesBegun()"))
        return max(map(peak, listen(tab, tab.run("ear.seconds()") + 0.5)))


def opening_of_pin(was_muted):
    with open_tab() as tab:
        fit_ear(tab)
        visit(tab, RATE)
        if was_muted:
            tab.click("Mute")
        tab.click("Strike up the band")
        if was_muted:
            press_mute_in_a_silence(tab)
        else:
            let_pass(tab, 5)
        _, right = hear_after(tab, "PIN", 0.25)
        return right[:RATE // 4]


if __name__ == "__main__":
    # Each case needs a new browser, and mostly waits.
    with ProcessPoolExecutor(3) as browsers:
        moves = ["Play the fanfare", "PIN", "Replay", "Pass", "a letter"]
        peaks = browsers.map(peak_while_muted, moves)
        usual, unmuted = browsers.map(opening_of_pin, [False, True])
    heard = {move: loudest for move, loudest in zip(moves, peaks) if loudest > 0}
    difference = max(abs(one - other) for one, other in zip(usual, unmuted))
    print(f"heard while muted: {heard}; PIN differs after unmuting by: {difference}")
    assert not heard, "nothing should be heard while Mute is on"
    assert difference <= 1, "a note should be as loud as ever, from its start, once Mute is off"
