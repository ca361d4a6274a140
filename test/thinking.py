#!/usr/bin/env python3
"""Times the saucer's replies on the built page, since a page test's clock is simulated."""
import sys
import time

sys.dont_write_bytecode = True
from support.chromium import open_tab, wait_for

# The band takes 2.2 seconds to play a lead, and the saucer should be ready by then. The rest is
# for a slow machine.
LONGEST_WAIT_SECONDS = 6

# Repeated letters give a lead thousands of simplest recipes. These had the most that a search
# could find, among leads that gain three letters, two, one and none.
LEADS = [
    "AAAAA AAAAAAAA", "SSSS SSSSSSS",
    "SSSSSE ESSSSSSS", "SSSSE ESSSSSS",
    "SSSSASA SSAASSSS", "SSSESE EESSSSS",
    "SSSSSEEE SSEEESSS", "SSEESE EESSES",
]

# The big band's slowest, with some that lose letters, and one whose long search finds nothing.
BIG_BAND_LEADS = [
    "AAAAA AAAAAAAA", "AAAAAAAA AAAAA", "SSSSASA SSAASSSS", "SSSAESS SASEESSS",
    "SSSSSEEE SSEEESSS", "SSSSSSSE EESSSSS", "ABCDEFGH BADCFEGH", "TRIANGLE INTEGRAL",
]


def seconds_to_reply(tab, lead):
    for field, word in zip(["first", "second"], lead.split()):
        tab.type(field, word)
    tab.click("Play it to the saucer")
    began = time.monotonic()
    reaction = "/The saucer (replies|has no reply)/.exec(document.body.textContent)?.[1]"
    has_replied = wait_for("the saucer", lambda: tab.run(reaction)) == "replies"
    seconds = time.monotonic() - began
    if has_replied:
        tab.click("Lead again")
    return seconds


def seconds_to_reload(tab):
    """A reload deals the calls again, and judges every exchange."""
    began = time.monotonic()
    tab.reload()
    return time.monotonic() - began


def time_an_evening(band, leads, big_band_leads=()):
    with open_tab() as tab:
        tab.visit("/")
        tab.run(f"document.querySelector('[aria-label=\"{band}\"]').click()")
        for label in ["Strike up the band", "Pass", "Next call", "Skip to leading"]:
            tab.click(label)
        waits = {lead: round(seconds_to_reply(tab, lead), 1) for lead in leads}
        if big_band_leads:
            seconds_to_reply(tab, "BLACK WHITE")
            tab.click("Call in the big band")
            wait_for("the remark", lambda: tab.run("/more than 3/.test(document.body.textContent)"))
            band = "The big band"
            waits |= {lead: round(seconds_to_reply(tab, lead), 1) for lead in big_band_leads}
        waits["a reload"] = round(seconds_to_reload(tab), 1)
        assert tab.run("document.querySelector('header p').textContent") == f"{band} is playing"
        print(band, waits)
        assert max(waits.values()) <= LONGEST_WAIT_SECONDS, f"the saucer is too slow: {waits}"


time_an_evening("The village band", LEADS)
time_an_evening("The big band", BIG_BAND_LEADS)
time_an_evening("The village band", LEADS[:2], BIG_BAND_LEADS[1:4])
