#!/usr/bin/env python3
"""Times the built page while its server holds back every request."""
import os
import sys
import time

sys.dont_write_bytecode = True
from support.chromium import open_tab
from support.player import begin_fanfare, download_wav, lamps_lit, play, start_leading

LONGEST_WAIT_SECONDS = 6


def seconds_to(move, *arguments):
    began = time.monotonic()
    move(*arguments)
    return round(time.monotonic() - began, 1)


def expect_soon(move, *arguments):
    seconds = seconds_to(move, *arguments)
    assert seconds <= LONGEST_WAIT_SECONDS, f"{move.__name__} took {seconds} s"


def a_lead_gets_one_reply(tab):
    with tab.server.stalled():
        start_leading(tab)
        expect_soon(play, tab, "RAT RATS")
        reply = tab.texts("h2")
        assert lamps_lit(tab) == 2
    time.sleep(2)  # The server's late answer arrives.
    assert lamps_lit(tab) == 2 and tab.texts("h2") == reply


def the_fanfare_begins_and_is_saved(tab):
    with tab.server.stalled():
        start_leading(tab)
        expect_soon(begin_fanfare, tab)
        expect_soon(lambda: download_wav(tab).unlink())
    time.sleep(2)
    assert os.listdir(tab.downloads) == ["profile"], "the file shouldn't be saved twice"


for case in [a_lead_gets_one_reply, the_fanfare_begins_and_is_saved]:
    with open_tab(os.environ["SITE"]) as tab:
        tab.visit("/")
        case(tab)
