#!/usr/bin/env python3
"""Times hard leads before and after the big band is called in, and then a reload."""
import sys

sys.dont_write_bytecode = True
from support.chromium import open_tab, wait_for
from support.player import play
from support.timing import (
    BIG_BAND_LEADS, VILLAGE_LEADS, expect_a_quick_reload, expect_quick_replies, skip_to_leading,
)

with open_tab() as tab:
    skip_to_leading(tab, "The village band")
    expect_quick_replies(tab, VILLAGE_LEADS[:2])
    play(tab, "BLACK WHITE")
    tab.click("Call in the big band")
    wait_for("the remark", lambda: "more than 3" in "".join(tab.texts("p.remark")))
    expect_quick_replies(tab, BIG_BAND_LEADS[1:4])
    expect_a_quick_reload(tab, "The big band")
