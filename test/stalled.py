#!/usr/bin/env python3
"""Times the built page while its server holds back every request."""
import os
import random
import sys
import time

sys.dont_write_bytecode = True
from support.chromium import run_cases, wait_for
from support.player import download_wav, lamps_lit, play, start_leading, wait_for_wav
from support.timing import expect_soon


def wait_for_fanfare(tab):
    wait_for("the fanfare", lambda: tab.texts("button.primary") == ["Stop"])


def begin_fanfare(tab):
    tab.click("Play the fanfare")
    wait_for_fanfare(tab)


def a_lead_gets_one_reply(tab):
    with tab.server.stalled():
        start_leading(tab)
        expect_soon("a lead", play, tab, "RAT RATS")
        reply = tab.texts("h2")
        assert lamps_lit(tab) == 2
    time.sleep(2)  # The server's late answer arrives.
    assert lamps_lit(tab) == 2 and tab.texts("h2") == reply


def the_fanfare_begins_and_is_saved(tab):
    with tab.server.stalled():
        start_leading(tab)
        expect_soon("the fanfare", begin_fanfare, tab)
        expect_soon("the file", lambda: download_wav(tab).unlink())
    time.sleep(2)
    assert os.listdir(tab.downloads) == ["profile"], "the file shouldn't be saved twice"


def lead(tab):
    lamps = lamps_lit(tab)
    play(tab, f"{'Z' * lamps}A {'Z' * lamps}AS")
    assert lamps_lit(tab) == lamps + 1
    tab.click("Lead again")


def save_while_the_fanfare_is_made(tab):
    """This takes two workers at once."""
    tab.run("""{
      const press = label =>
        [...document.querySelectorAll("button")].find(it => it.textContent.trim() == label).click()
      press("Play the fanfare")
      setTimeout(() => press("Save as WAV"))
    }""")
    wait_for_wav(tab).unlink()
    wait_for_fanfare(tab)
    tab.click("Keep talking")


def leave_the_fanfare_and_come_back(tab):
    """A worker that's stopped is ended, so this may take a new one."""
    tab.click("Play the fanfare")
    tab.click("Keep talking")
    begin_fanfare(tab)
    tab.click("Keep talking")


def no_move_waits_whenever_the_stall_begins(tab):
    moves = [lead, save_while_the_fanfare_is_made, leave_the_fanfare_and_come_back]
    rng = random.Random(1)
    start_leading(tab)
    for earlier in rng.sample(moves, 2):
        earlier(tab)
        with tab.server.stalled():
            for move in rng.sample(moves, 3):
                expect_soon(move.__name__, move, tab)


run_cases([
    no_move_waits_whenever_the_stall_begins,
    a_lead_gets_one_reply,
    the_fanfare_begins_and_is_saved,
], prepare=lambda tab: tab.visit("/"))
