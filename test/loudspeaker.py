#!/usr/bin/env python3
"""Listens to what the built page sends to the sound card, which a page test can't hear."""
import array
import cmath
import json
import sys
import wave

sys.dont_write_bytecode = True
from support.chromium import run_cases, wait_for
from support.hearing import AUDIBLE, fit_ear, hear_after, let_pass, peak, peak_during, visit
from support.player import CARRY_ON, download_wav, longest_evening, start_over

BAR_SECONDS = 8 * 0.115


def level(samples, rate, seconds, frequency):
    """How strong a frequency is during the tenth of a second from `seconds`."""
    window = samples[int(seconds * rate):][:rate // 10]
    turn = 2j * cmath.pi * frequency / rate
    return abs(sum(sample * cmath.exp(turn * at) for at, sample in enumerate(window)))


def the_saucer_and_the_band_are_heard(tab):
    rate = 48_000  # This isn't the rate that the page synthesizes at.
    visit(tab, rate)
    left, right = hear_after(tab, "Strike up the band", 3.3)
    assert peak(left) > peak(right) > AUDIBLE, "the saucer should be heard from the left"
    assert peak_during(tab, 0.3) == 0, "the call should end"

    left, right = hear_after(tab, "PIN", 1.0)
    assert peak(right) > peak(left) > AUDIBLE, "the band should be heard from the right"
    for seconds, frequency in [(0.08, 523.3), (0.35, 466.2), (0.62, 349.2)]:
        nearby = [frequency * 2 ** (semitones / 12) for semitones in (-1, 0, 1)]
        flat, in_tune, sharp = (level(right, rate, seconds, it) for it in nearby)
        assert in_tune > 3 * max(flat, sharp), f"PIN should have {frequency} Hz at {seconds} s"


def save_wav(tab, rate):
    with wave.open(str(download_wav(tab))) as file:
        assert (file.getnchannels(), file.getsampwidth(), file.getframerate()) == (2, 2, rate)
        samples = array.array("h", file.readframes(file.getnframes()))
    return samples[0::2], samples[1::2]


def open_the_longest_evening(tab, rate):
    visit(tab, rate)
    tab.run(f"sessionStorage.evening = {json.dumps(longest_evening())}")
    visit(tab, rate)


def the_longest_fanfare_is_heard_as_it_is_saved_and_can_be_stopped(tab):
    rate = 44_100
    open_the_longest_evening(tab, rate)
    heard = hear_after(tab, CARRY_ON, 7.0)
    tab.click("Stop")
    let_pass(tab, 0.6)
    assert peak_during(tab, 1.0) == 0, "Stop should silence the fanfare"

    bar_count, bar_size = 2 + 4 * 12 + 3, round(BAR_SECONDS * rate)
    for played, saved in zip(heard, save_wav(tab, rate)):
        difference = max(abs(one - other) for one, other in zip(played, saved))
        assert difference <= 1, "the file should be what was heard"
        assert len(saved) // bar_size == bar_count, "the file should hold the whole march"
        for bar in range(bar_count):
            loudest = peak(saved[bar * bar_size:(bar + 1) * bar_size])
            assert AUDIBLE < loudest < 32_000, f"bar {bar} should be audible, and shouldn't clip"


def a_new_piece_ends_the_one_that_was_playing(tab):
    open_the_longest_evening(tab, 44_100)
    hear_after(tab, CARRY_ON, 0.5)
    tab.click("Stop")
    let_pass(tab, 0.6)
    hear_after(tab, "Play it again", 0.5)
    start_over(tab, "New evening")
    tab.click("Strike up the band")
    wait_for("the first call", lambda: tab.run("document.body.textContent.includes('Call 1 of 6')"))
    let_pass(tab, 1.0)
    for _ in range(12):
        if peak_during(tab, 0.5) == 0:
            return
    raise AssertionError("the fanfare should end when the first call begins")


run_cases([
    the_saucer_and_the_band_are_heard,
    the_longest_fanfare_is_heard_as_it_is_saved_and_can_be_stopped,
    a_new_piece_ends_the_one_that_was_playing,
], prepare=fit_ear)
