"""Moves of the game that the scripts share."""
from .chromium import wait_for


def lamps_lit(tab):
    return len(tab.texts(".lamp.lit"))


def is_muted(tab):
    return bool(tab.texts("[aria-label=Mute][aria-pressed=true]"))


def play(tab, pair):
    """Answers or leads with a pair such as "PIN PINE", and waits for the saucer to react."""
    for field, word in zip(["first", "second"], pair.split()):
        tab.type(field, word)
    tab.click(*tab.texts("#play"))
    wait_for("the saucer", lambda: tab.texts(".recipe, .remark"))


def start_leading(tab):
    """Answers the first call, and skips the rest."""
    tab.click("Strike up the band")
    play(tab, "PIN PINE")
    tab.click("Next call")
    tab.click("Skip to leading")
