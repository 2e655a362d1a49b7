#!/usr/bin/env -S python3 -B
# The browser's own Print gives the same sheets as the page's button, and just as dark.
import base64, re
from chromium import first_visit


def print_to_pdf(browser):
    """Returns the number of A4 pages, and each opacity that's used on them."""
    pdf = base64.b64decode(browser.call("Page.printToPDF", paperWidth=8.27, paperHeight=11.69)["data"])
    opacities = {float(it) for it in re.findall(rb"/ca ([0-9.]+)", pdf)}
    return len(re.findall(rb"/Type /Page\b", pdf)), sorted(opacities)


with first_visit() as browser:
    browser.click("Stand at spot 1")
    assert browser.becomes_true("document.querySelectorAll('#reserved li').length == 8")
    assert print_to_pdf(browser)[0] == 2, "the town hall needs one page, and one more for its signs"
    browser.click("Undo")
    browser.click("New")
    browser.click("Example: hotel ballroom")
    browser.click("Stand at spot 1")
    assert browser.becomes_true("document.querySelectorAll('#reserved li').length == 12")
    from_menu = print_to_pdf(browser)
    browser.click("Print plan")
    assert browser.becomes_true("document.querySelector('#sheet') && !document.getAnimations().length")
    from_button = print_to_pdf(browser)

# The plan takes one page and its close-ups another, and the twelve signs go eight to a page.
assert from_button[0] == 4, f"the button printed {from_button[0]} pages"
assert from_menu == from_button, f"the menu printed {from_menu}, and the button {from_button}"
