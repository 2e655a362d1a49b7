#!/usr/bin/env -S python3 -B
# No control is covered or cut off at any width from 360 px up, with touch or a mouse.
from chromium import first_visit

# The layout is at its tightest just above each width at which it changes.
widths = sorted({*range(360, 1300, 40), 375, 390, 412, 468, 481, 484, 644, 660, 769, 801, 810, 820, 834, 844, 860, 1020, 1036, 1201, 1352, 1440, 1920})

# It has long words for every control: a shortfall, remedies, parties, and many kept seats that fail.
kept = [dict(row=9, column=column) for column in range(10, 24)]
busy = dict(
    name="Annual conference of the regional associations", width=3000, depth=2000, has_riser=True, riser_height=20,
    lectern=dict(x=1400, y=1100), interpreter=dict(x=1520, y=1070), requested=100,
    windows=[dict(span=dict(wall="front", start=1400, width=200))], screen=dict(span=dict(wall="front", start=1200, width=400)),
    blocks=[dict(at=dict(x=1500, y=1400), rows=10, per_row=24, row_pitch=60, kept=kept, removed=[dict(row=8, column=0)])],
    parties=[dict(name="The Wolfeschlegelsteinhausen family", deaf=2, companions=1), dict(deaf=8, companions=4)],
)

# Returns what's wrong with each control outside the plan's drawing, or in the dialog or menu that's open.
find_faults = """width => {
    const faults = [], scope = document.querySelector('dialog[open], [role=menu]:popover-open') ?? document.body
    const is_inside = (inner, outer) => inner.left > outer.left - 1 && inner.right < outer.right + 1
        && inner.top > outer.top - 1 && inner.bottom < outer.bottom + 1
    if (document.documentElement.scrollWidth > width) faults.push('the page is too wide')

    // Otherwise the plan would change its size under a drag, each time that the spots were found.
    const spots = document.querySelector('#spots')
    if (spots && spots.offsetHeight > parseFloat(getComputedStyle(spots).minHeight) + 1) faults.push('the spots outgrow their room')

    const controls = [...scope.querySelectorAll('button, input, select, label, [role=tab], [role=menuitem]')]
        .filter(it => it.checkVisibility({visibilityProperty: true, opacityProperty: true}) && it.offsetWidth > 1)
        .filter(it => !it.closest('tbody > :nth-child(n + 3)'))
    if (controls.length == 0) faults.push('no controls were found')
    for (const control of controls) {
        const name = control.ariaLabel ?? control.textContent.trim()
        control.scrollIntoView({block: 'center', inline: 'nearest', behavior: 'instant'})
        const box = control.getBoundingClientRect()
        if (!is_inside(box, new DOMRect(0, 0, width, innerHeight))) faults.push(`${name} is off the screen`)

        const texts = document.createTreeWalker(control, NodeFilter.SHOW_TEXT), range = new Range()
        while (texts.nextNode()) {
            range.selectNode(texts.currentNode)
            const shows = texts.currentNode.parentElement.offsetWidth > 1
            if (shows && ![...range.getClientRects()].every(line => is_inside(line, box))) faults.push(`${name} is cut off`)
        }

        if (control.disabled) continue
        for (const [across, down] of [[.1, .5], [.5, .5], [.9, .5], [.5, .15], [.5, .85]]) {
            const top = document.elementFromPoint(box.x + across * box.width, box.y + down * box.height)
            if (!(control.closest('label') ?? control).contains(top)) faults.push(`${name} is covered by ${top?.className}`)
        }
    }
    return [...new Set(faults)]
}"""
faults = []


def check(browser, state, has_touch, sizes):
    assert browser.becomes_true("document.querySelector('#spots')?.ariaBusy != 'true'", seconds=120)
    for width, height in sizes:
        browser.call("Emulation.setDeviceMetricsOverride", width=width, height=height, deviceScaleFactor=1, mobile=has_touch)
        browser.evaluate("new Promise(done => requestAnimationFrame(() => requestAnimationFrame(done)))")
        browser.evaluate("document.getAnimations().forEach(it => it.finish())")
        for fault in browser.evaluate(f"({find_faults})({width})"):
            faults.append(f"{state}, {width} × {height}, {'touch' if has_touch else 'mouse'}: {fault}")


every_size = [(width, 900) for width in widths] + [(844, 390), (1280, 600)]
few_sizes = [(360, 740), (844, 390), (1440, 900)]
for has_touch in [False, True]:
    with first_visit() as browser:
        browser.call("Emulation.setTouchEmulationEnabled", enabled=has_touch)
        assert browser.evaluate("matchMedia('(pointer: coarse)').matches") == has_touch
        check(browser, "the town hall", has_touch, every_size)
        browser.open_room(busy)

        # A notice lies over the corner of the page until it fades.
        assert browser.becomes_true("!document.body.textContent.includes('Undo brings back')")
        assert browser.becomes_true("!!document.querySelector('#spots em') && !!document.querySelector('#remedies small')", seconds=120)
        for buttons, sizes in [
            (["Chair block 1"], every_size), (["Every seat", "Parties"], every_size), (["Attendee"], few_sizes),
            (["Help"], few_sizes), (["Close", "Print plan"], few_sizes), (["Close", "New", "Empty room"], few_sizes),
        ]:
            for button in buttons:
                browser.click(button)
            check(browser, f"after {buttons[-1]}", has_touch, sizes)

assert not faults, f"{len(faults)} faults:\n" + "\n".join(faults)
