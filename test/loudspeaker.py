#!/usr/bin/env python3
"""Listens to what the built page sends to the sound card, which a page test can't hear."""
import array
import cmath
import json
import sys
import wave

sys.dont_write_bytecode = True
from support.chromium import wait_for
from support.hearing import (
    AUDIBLE, hear_after, let_pass, open_tab_with_ear, peak, peak_during, visit,
)
from support.player import download_wav, longest_evening

BAR_SECONDS = 8 * 0.115


def level(samples, rate, seconds, frequency):
    """How strong a frequency is during the tenth of a second from `seconds`."""
    window = samples[int(seconds * rate):][:rate // 10]
    turn = 2j * cmath.pi * frequency / rate
    return abs(sum(sample * cmath.exp(turn * at) for at, sample in enumerate(window)))


def the_saucer_and_the_band_are_heard(tab):
    rate = 48_000  # This isn't the rate that the page synthesizes at.
    visit(tab, rate)
    left, right = hear_after(tab, "Strike up the band", 3.3)
    assert peak(left) > peak(right) > AUDIBLE, "the saucer should be heard from the left"
    assert peak_during(tab, 0.3) == 0, "the call should end"

    left, right = hear_after(tab, "PIN", 1.0)
    assert peak(right) > peak(left) > AUDIBLE, "the band should be heard from the right"
    for seconds, frequency in [(0.08, 523.3), (0.35, 466.2), (0.62, 349.2)]:
        nearby = [frequency * 2 ** (semitones / 12) for semitones in (-1, 0, 1)]
        flat, in_tune, sharp = (level(right, rate, seconds, it) for it in nearby)
        assert in_tune > 3 * max(flat, sharp), f"PIN should have {frequency} Hz at {seconds} s"


def muting_works_before_and_after_the_first_sound(tab):
    visit(tab, 32_000)
    tab.click("Mute")
    tab.click("Strike up the band")
    assert peak_during(tab, 1.5) == 0, "a page that starts muted should be silent"
    tab.click("Mute")
    tab.click("Replay")
    wait_for("the sound to come back", lambda: peak_during(tab, 0.5) > AUDIBLE)
    tab.click("Mute")
    let_pass(tab, 0.6)
    tab.click("Replay")
    assert peak_during(tab, 1.5) == 0, "muting should silence the band"


def muting_lasts_through_a_reload_and_a_new_evening(tab):
    visit(tab, 24_000)
    tab.click("Strike up the band")
    assert peak_during(tab, 1.5) == 0, "a page that was muted should be silent after a reload"
    tab.click("Start over")
    tab.click("Strike up the band")
    assert peak_during(tab, 1.5) == 0, "starting over shouldn't bring the sound back"
    tab.click("Mute")
    visit(tab, 32_000)
    left, _ = hear_after(tab, "Strike up the band", 1.0)
    assert peak(left) > AUDIBLE, "a page that was unmuted should be heard after a reload"


def save_wav(tab, rate):
    with wave.open(str(download_wav(tab))) as file:
        assert (file.getnchannels(), file.getsampwidth(), file.getframerate()) == (2, 2, rate)
        samples = array.array("h", file.readframes(file.getnframes()))
    return samples[0::2], samples[1::2]


def the_longest_fanfare_is_heard_as_it_is_saved_and_can_be_stopped(tab):
    rate = 44_100
    tab.run(f"sessionStorage.evening = {json.dumps(longest_evening())}")
    visit(tab, rate)
    heard = hear_after(tab, "Carry on where you left off", 7.0)
    tab.click("Stop")
    let_pass(tab, 0.6)
    assert peak_during(tab, 1.0) == 0, "Stop should silence the fanfare"

    bar_count, bar_size = 2 + 4 * 12 + 3, round(BAR_SECONDS * rate)
    for played, saved in zip(heard, save_wav(tab, rate)):
        difference = max(abs(one - other) for one, other in zip(played, saved))
        assert difference <= 1, "the file should be what was heard"
        assert len(saved) // bar_size == bar_count, "the file should hold the whole march"
        for bar in range(bar_count):
            loudest = peak(saved[bar * bar_size:(bar + 1) * bar_size])
            assert AUDIBLE < loudest < 32_000, f"bar {bar} should be audible, and shouldn't clip"


def a_new_piece_ends_the_one_that_was_playing(tab):
    hear_after(tab, "Play it again", 0.5)
    tab.click("New evening")
    tab.click("Start afresh")
    tab.click("Strike up the band")
    wait_for("the first call", lambda: tab.run("document.body.textContent.includes('Call 1 of 6')"))
    let_pass(tab, 1.0)
    for _ in range(12):
        if peak_during(tab, 0.5) == 0:
            return
    raise AssertionError("the fanfare should end when the first call begins")


with open_tab_with_ear() as tab:
    the_saucer_and_the_band_are_heard(tab)
    muting_works_before_and_after_the_first_sound(tab)
    muting_lasts_through_a_reload_and_a_new_evening(tab)
    the_longest_fanfare_is_heard_as_it_is_saved_and_can_be_stopped(tab)
    a_new_piece_ends_the_one_that_was_playing(tab)
