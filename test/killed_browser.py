#!/usr/bin/env python3
"""What was saved five seconds before the browser was killed is there when it starts again."""
import json
import os
import sys
import tempfile
import time

sys.dont_write_bytecode = True
import chromium
from chromium import Browser

# An address that shares the page's storage.
NOT_THE_PAGE = "missing"


def expect(found, wanted):
    assert found == wanted, f"found {found}, and not {wanted}"


def add_scrap(tab, scrap):
    tab.click("Frame number")
    tab.type("input.stamped", scrap)
    tab.click("Add scrap")


def let_chromium_flush():
    """It writes localStorage to disk after five seconds, and then not for a minute."""
    time.sleep(7)


def hold_up_the_disk(browser, site):
    """Keeps the site's databases busy for two seconds, as a slow disk would."""
    browser.open(site + NOT_THE_PAGE).run("""(async () => {
        const until = Date.now() + 2000
        for (const { name } of await indexedDB.databases()) {
            const request = indexedDB.open(name)
            await new Promise(opened => request.onsuccess = opened)
            const names = [...request.result.objectStoreNames]
            const store = request.result.transaction(names, "readwrite").objectStore(names[0])
            const keepBusy = () => { if (Date.now() < until) store.count().onsuccess = keepBusy }
            keepBusy()
        }
    })()""")


def a_closed_case_and_the_bench_survive(site, profile):
    with Browser(profile) as browser:
        tab = browser.open(site)
        add_scrap(tab, "KA3197")
        tab.click("Shelve this wreck")
        tab.wait_to_see("shelved as W1.")
        let_chromium_flush()
        add_scrap(tab, "TD2391")
        tab.click("See the finding", "Mark as recovered", "Take it off")
        tab.wait_to_see("W2 is closed.")
        tab.click("Frame", "Diamond")
        expect(tab.texts(".note strong"), ["Diamond"])
        time.sleep(5)

    with Browser(profile) as browser:
        # The very first rows that show have to be right, however long they take to come.
        hold_up_the_disk(browser, site)
        tab = browser.open(site + "?screen=yard")
        tags_and_states = tab.texts("tbody tr > :is(:nth-child(1), :nth-child(4))")
        expect(tags_and_states, ["W2", "Closed", "W1", "Shelved"])
        tab.wait_to_see("Bike 4567, recovered on")
        tab.click("Missing bikes")
        tab.wait_to_see("59 missing, 1 recovered")
        tab.click("Identify")
        expect(tab.texts(".note strong"), ["Diamond"])
        tab.click("Shelve this wreck")
        tab.wait_to_see("shelved as W3.")


def work_on_a_large_older_save_survives(site, profile):
    with Browser(profile) as browser:
        tab = browser.open(site + NOT_THE_PAGE)
        tab.run(f"localStorage.fleet = {json.dumps(older_save())}")
        browser.quit()

    with Browser(profile) as browser:
        browser.open(site + NOT_THE_PAGE).run("localStorage.flushed = 1")
        let_chromium_flush()
        tab = browser.open(site)
        tab.click("Frame", "Diamond", "Shelve this wreck")
        tab.wait_to_see("shelved as W8.")
        time.sleep(5)

    with Browser(profile) as browser:
        tab = browser.open(site)
        tab.click("Frame", "Diamond", "Shelve this wreck")
        tab.wait_to_see("shelved as W9.")


def older_save():
    """Seven tags have been given. A bike's last dock pads it to over half of the storage."""
    welds = "beam bowed_stays gusset long_slot eye_lug closed_hole cable_ports rack one_leg".split()
    built = welds + ["handle_saddle", "crate", "keypad_lock"]
    batch = {"code": "TD", "name": "Tollgate Mule", "year": 2025, "built": built}
    bike = {"plate": 1, "batch": "TD", "serial": "23915", "lost_on": "2020-01-01"}
    fleet = {"batches": [batch], "bikes": [{**bike, "last_dock": "x" * 3_000_000}]}
    return json.dumps({"stet_version": 2, "fleet": fleet, "last_tag": 7})


if __name__ == "__main__":
    if not chromium.PROGRAM:
        with open(os.environ["SKIP_FILE"], "w") as reason:
            reason.write("Chromium wasn't found")
        sys.exit()

    site = chromium.serve(os.environ["SITE"])
    for scenario in [a_closed_case_and_the_bench_survive, work_on_a_large_older_save_survives]:
        with tempfile.TemporaryDirectory(ignore_cleanup_errors=True) as profile:
            scenario(site, profile)
