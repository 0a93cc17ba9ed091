#!/usr/bin/env python3
"""What was saved five seconds before the browser was killed is there when it starts again."""
import os
import sys
import tempfile
import time

sys.dont_write_bytecode = True
import chromium
from chromium import Browser


def expect(found, wanted):
    assert found == wanted, f"found {found}, and not {wanted}"


def add_scrap(tab, scrap):
    tab.click("Frame number")
    tab.type("input.stamped", scrap)
    tab.click("Add scrap")


def let_chromium_flush():
    """It writes the first change to localStorage after five seconds, and the next a minute later."""
    time.sleep(7)


def a_closed_case_and_the_bench_survive(site, profile):
    with Browser(profile) as browser:
        tab = browser.open(site)
        add_scrap(tab, "KA3197")
        tab.click("Shelve this wreck")
        tab.wait_to_see("shelved as W1.")
        let_chromium_flush()
        add_scrap(tab, "TD2391")
        tab.click("See the finding", "Mark as recovered", "Take it off")
        tab.wait_to_see("W2 is closed.")
        tab.click("Frame", "Diamond")
        expect(tab.texts(".note strong"), ["Diamond"])
        time.sleep(5)

    with Browser(profile) as browser:
        tab = browser.open(site + "?screen=yard")
        expect(tab.texts("tbody tr > :is(:nth-child(1), :nth-child(4))"), ["W2", "Closed", "W1", "Shelved"])
        tab.wait_to_see("Bike 4567, recovered on")
        tab.click("Missing bikes")
        tab.wait_to_see("59 missing, 1 recovered")
        tab.click("Identify")
        expect(tab.texts(".note strong"), ["Diamond"])
        tab.click("Shelve this wreck")
        tab.wait_to_see("shelved as W3.")


if __name__ == "__main__":
    if not chromium.PROGRAM:
        with open(os.environ["SKIP_FILE"], "w") as reason:
            reason.write("Chromium wasn't found")
        sys.exit()

    site = chromium.serve(os.environ["SITE"])
    for scenario in [a_closed_case_and_the_bench_survive]:
        with tempfile.TemporaryDirectory(ignore_cleanup_errors=True) as profile:
            scenario(site, profile)
