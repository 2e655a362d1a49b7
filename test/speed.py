#!/usr/bin/env -S python3 -B
# With 1,000 chairs and 8 parties, the page answers within half a second, even during a search.
import statistics
from chromium import arena, first_visit

# Nudges the interpreter, and returns the milliseconds until that's drawn.
nudge = """(async () => {
    const start = performance.now(), place = () => document.querySelector('#plan .interpreter').getAttribute('transform')
    const before = place(), key = new KeyboardEvent('keydown', {key: 'ArrowRight', bubbles: true})
    document.querySelector('[aria-label="Move Interpreter"]').dispatchEvent(key)
    do await new Promise(done => requestAnimationFrame(() => setTimeout(done))); while (place() == before)
    return performance.now() - start
})()"""
is_searching = "document.querySelector('#spots').ariaBusy == 'true'"

with first_visit() as browser:
    browser.open_room(arena)
    assert browser.evaluate("document.querySelector('#outcome').textContent.trim()") == "21 seats reserved"
    browser.evaluate(nudge)
    assert browser.evaluate(is_searching), "a move had to wait for the search to end"
    assert browser.becomes_true(f"!({is_searching})", seconds=60)

    # The other scripts run beside this one, and may hold up any one move.
    times = [browser.evaluate(nudge) for _ in range(9)]
    assert statistics.median(times) < 500, f"the moves took {times} ms"

# It does with every chair kept too, though most are rejected and have to be named.
every_chair = [dict(row=row, column=column) for row in range(25) for column in range(40)]
with first_visit() as browser:
    browser.open_room(dict(arena, blocks=[dict(arena["blocks"][0], kept=every_chair)], requested=1000))
    assert browser.evaluate("document.querySelectorAll('#plan .padlock').length") == 1000
    times = [browser.evaluate(nudge) for _ in range(9)]
    assert statistics.median(times) < 500, f"with every chair kept, the moves took {times} ms"
