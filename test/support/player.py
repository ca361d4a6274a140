"""Moves of the game that the scripts share."""
import json
from pathlib import Path

from .chromium import wait_for

CARRY_ON = "Carry on where you left off"


def lamps_lit(tab):
    return len(tab.texts(".lamp.lit"))


def is_muted(tab):
    return bool(tab.texts("[aria-label=Mute][aria-pressed=true]"))


def play(tab, pair):
    """Answers or leads with a pair such as "PIN PINE", and waits for the saucer to react."""
    for field, word in zip(["first", "second"], pair.split()):
        tab.type(field, word)
    tab.click(*tab.texts("#play"))
    wait_for("the saucer", lambda: tab.texts(".recipe, .remark"))


def start_leading(tab):
    """Answers the first call, and skips the rest."""
    tab.click("Strike up the band")
    play(tab, "PIN PINE")
    tab.click("Next call")
    tab.click("Skip to leading")


def open_at_the_first_lead(tab):
    tab.visit("/")
    start_leading(tab)


def carry_on(tab):
    tab.click(CARRY_ON)


def start_over(tab, button="Start over"):
    """Goes back to the welcome sheet. The page asks first just when a lamp is lit."""
    will_ask = lamps_lit(tab) > 0
    tab.click(button)
    if will_ask:
        tab.click("Start afresh")


def longest_evening():
    """Twelve exchanges of eight-letter words, as the page saves them."""
    answer = {"first": "STRESSED", "second": "DESSERTS"}
    leads = [letter + "TAPINGO" for letter in "BCDEFHJKLMRS"]
    calls = [{"first": lead, "second": lead[::-1]} for lead in leads]
    entries = [{"call": call, "answer": answer, "band_led": True} for call in calls]
    return json.dumps({"seed": 1, "calls_left": 0, "entries": entries})


def wait_for_wav(tab):
    path = Path(tab.downloads, "saucer-fanfare.wav")
    wait_for("the download", lambda: path.exists() and path.stat().st_size)
    return path


def download_wav(tab):
    tab.click("Save as WAV")
    return wait_for_wav(tab)
