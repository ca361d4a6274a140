#!/usr/bin/env python3
"""Presses Back in a browser that keeps an old page, even though it was asked to drop it."""
import os
import sys
import time

sys.dont_write_bytecode = True
from support.chromium import open_tab, wait_for
from support.player import is_muted, lamps_lit, play, start_leading


def visit_and_come_back(tab, steps):
    tab.run("window.wasKept = true")
    tab.visit("/index.html")
    steps()
    tab.go(-1)
    assert tab.run("window.wasKept"), "the browser should have kept the page"


def a_woken_page_takes_up_what_a_later_one_saved_even_during_a_lead(tab):
    def start_afresh():
        for label in ["Carry on where you left off", "Start over", "Start afresh"]:
            tab.click(label)
        tab.click("Strike up the band")
        tab.click("Mute")
        tab.type("first", "zorp")

    tab.click("TUBA → TUBAS")
    visit_and_come_back(tab, start_afresh)
    time.sleep(3)  # The lead would have ended by now.
    assert tab.texts("button.primary") == ["Strike up the band"]
    assert lamps_lit(tab) == 0 and is_muted(tab)
    tab.click("Strike up the band")
    fields = "[...document.querySelectorAll('.pair input')].map(it => it.value)"
    assert wait_for("the fields", lambda: tab.run(fields)) == ["zorp", ""]


def an_evening_that_could_not_be_saved_is_not_replaced_by_its_last_save(tab):
    tab.run("Storage.prototype.setItem = () => { throw new DOMException('', 'QuotaExceededError') }")
    play(tab, "RAT RATS")
    tab.click("Mute")
    visit_and_come_back(tab, lambda: None)
    assert lamps_lit(tab) == 2 and is_muted(tab)


for case in [
    a_woken_page_takes_up_what_a_later_one_saved_even_during_a_lead,
    an_evening_that_could_not_be_saved_is_not_replaced_by_its_last_save,
]:
    with open_tab(os.environ["SITE"]) as tab:
        send_nothing = "BroadcastChannel.prototype.postMessage = () => {}"
        tab.send("Page.addScriptToEvaluateOnNewDocument", source=send_nothing)
        tab.visit("/")
        start_leading(tab)
        case(tab)
