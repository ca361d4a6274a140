#!/usr/bin/env python3
"""Times the big band's hardest known leads on the built page, and then a reload."""
import sys

sys.dont_write_bytecode = True
from support.chromium import open_tab
from support.timing import BIG_BAND_LEADS, expect_a_quick_reload, expect_quick_replies, skip_to_leading

with open_tab() as tab:
    skip_to_leading(tab, "The big band")
    expect_quick_replies(tab, BIG_BAND_LEADS)
    expect_a_quick_reload(tab, "The big band")
