#!/usr/bin/env -S python3 -B
# The room outlasts a browser that's killed, or a laptop whose battery runs out.
import time
from chromium import Browser, new_profile

pillars = "document.querySelectorAll('#plan .pillar').length"
with new_profile() as profile:
    with Browser(profile) as browser:
        browser.click("New")
        browser.click("Empty room")

        # Chromium puts its first few seconds of local storage on disk, and then waits a minute.
        for _ in range(16):
            browser.click("Add pillar")
            time.sleep(0.5)
        assert browser.becomes_true(f"{pillars} == 16")
        time.sleep(5)

    with Browser(profile) as browser:
        assert browser.becomes_true(f"{pillars} == 16"), f"{browser.evaluate(pillars)} of 16 pillars were kept"
