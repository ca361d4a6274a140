#!/usr/bin/env python3
"""Presses Back in a browser that keeps an old page, even though it was asked to drop it."""
import sys
import time

sys.dont_write_bytecode = True
from support.chromium import run_cases, wait_for
from support.player import carry_on, is_muted, lamps_lit, open_at_the_first_lead, play, start_over


def open_a_page_that_drops_no_others(tab):
    send_nothing = "BroadcastChannel.prototype.postMessage = () => {}"
    tab.send("Page.addScriptToEvaluateOnNewDocument", source=send_nothing)
    open_at_the_first_lead(tab)


def visit_and_come_back(tab, steps):
    tab.run("window.wasKept = true")
    tab.visit("/index.html")
    steps()
    tab.go(-1)
    assert tab.run("window.wasKept"), "the browser should have kept the page"


def a_woken_page_takes_up_what_a_later_one_saved_even_during_a_lead(tab):
    def start_afresh():
        carry_on(tab)
        start_over(tab)
        tab.click("Strike up the band")
        tab.click("Mute")
        tab.type("first", "zorp")

    tab.click("TUBA → TUBAS")
    visit_and_come_back(tab, start_afresh)
    time.sleep(3)  # The lead would have ended by now.
    assert tab.texts("button.primary") == ["Strike up the band"]
    assert lamps_lit(tab) == 0 and is_muted(tab)
    tab.click("Strike up the band")
    fields = "[...document.querySelectorAll('.pair input')].map(it => it.value)"
    assert wait_for("the fields", lambda: tab.run(fields)) == ["zorp", ""]


def an_evening_that_could_not_be_saved_is_not_replaced_by_its_last_save(tab):
    tab.run("Storage.prototype.setItem = () => { throw new DOMException('', 'QuotaExceededError') }")
    play(tab, "RAT RATS")
    tab.click("Mute")
    visit_and_come_back(tab, lambda: None)
    assert lamps_lit(tab) == 2 and is_muted(tab)


run_cases([
    a_woken_page_takes_up_what_a_later_one_saved_even_during_a_lead,
    an_evening_that_could_not_be_saved_is_not_replaced_by_its_last_save,
], prepare=open_a_page_that_drops_no_others)
