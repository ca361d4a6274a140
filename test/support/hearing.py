"""Hears what the page sends to the sound card, by way of ear.js.

Time is counted in samples that were heard, so a slow machine only makes this take longer.
"""
from pathlib import Path

from .chromium import wait_for

# Samples are 16-bit, as they are in a WAV file.
AUDIBLE = 3000


def fit_ear(tab):
    tab.send("Page.setBypassCSP", enabled=True)  # The ear's worklet isn't one of the site's files.
    ear = Path(__file__).with_name("ear.js").read_text()
    tab.send("Page.addScriptToEvaluateOnNewDocument", source=f"{{ {ear} }}")


def visit(tab, rate):
    tab.visit(f"/?rate={rate}")
    tab.run("ear.ready")


def wait_to_have_heard(tab, seconds):
    wait_for("the sound card to run", lambda: tab.run("ear.seconds()") >= seconds)


def listen(tab, seconds):
    wait_to_have_heard(tab, seconds)
    return tab.run("ear.channel(0)"), tab.run("ear.channel(1)")


def hear_after(tab, label, seconds):
    """Both channels of the sound that a click starts, from the block in which it begins."""
    tab.run("ear.forget()")
    tab.click(label)
    wait_for(f"a sound after {label}", lambda: tab.run("ear.skipSilence()"))
    return listen(tab, seconds)


def peak(samples):
    return max(map(abs, samples))


def peak_during(tab, seconds):
    tab.run("ear.forget()")
    return max(map(peak, listen(tab, seconds)))


def let_pass(tab, seconds):
    tab.run("ear.forget()")
    wait_to_have_heard(tab, seconds)
