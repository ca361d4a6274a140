"""Times moves on the built page, since a page test's clock is simulated."""
import time

from .player import play

# The band takes 2.2 seconds to play a lead, and the saucer should be ready by then. A stalled
# connection can take as long. The rest is for a slow machine.
LONGEST_WAIT_SECONDS = 6

# Repeated letters give a lead thousands of simplest recipes. These had the most that a search
# could find, among leads that gain three letters, two, one and none.
VILLAGE_LEADS = [
    "AAAAA AAAAAAAA", "SSSS SSSSSSS",
    "SSSSSE ESSSSSSS", "SSSSE ESSSSSS",
    "SSSSASA SSAASSSS", "SSSESE EESSSSS",
    "SSSSSEEE SSEEESSS", "SSEESE EESSES",
]

# The big band's slowest, with some that lose letters, and one whose long search finds nothing.
BIG_BAND_LEADS = [
    "AAAAA AAAAAAAA", "AAAAAAAA AAAAA", "SSSSASA SSAASSSS", "SSSAESS SASEESSS",
    "SSSSSEEE SSEEESSS", "SSSSSSSE EESSSSS", "ABCDEFGH BADCFEGH", "TRIANGLE INTEGRAL",
]


def expect_soon(what, move, *arguments):
    began = time.monotonic()
    move(*arguments)
    seconds = round(time.monotonic() - began, 1)
    print(f"{what}: {seconds} s")
    assert seconds <= LONGEST_WAIT_SECONDS, f"{what} took {seconds} s"


def skip_to_leading(tab, band):
    tab.visit("/")
    tab.run(f"document.querySelector('[aria-label=\"{band}\"]').click()")
    for label in ["Strike up the band", "Pass", "Next call", "Skip to leading"]:
        tab.click(label)


def expect_quick_replies(tab, leads):
    for lead in leads:
        expect_soon(lead, play, tab, lead)
        reaction = " ".join(tab.texts("h2, p.remark"))
        if reaction.startswith("The saucer replies"):
            tab.click("Lead again")
        else:
            assert "The saucer has no reply" in reaction, reaction


def expect_a_quick_reload(tab, band):
    """A reload deals the calls again, and judges every exchange."""
    expect_soon("a reload", tab.reload)
    assert tab.texts("header p") == [f"{band} is playing"]
