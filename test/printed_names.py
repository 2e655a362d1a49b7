#!/usr/bin/env -S python3 -B
# On A4, each seat that's given out can be found on a drawing by its name.
from chromium import arena, first_visit

# Returns each sign's seat, with the largest size in points at which its whole name is drawn.
sizes = """[...document.querySelectorAll('#signs b')].map(sign => {
    const name = sign.textContent.replace('Seat ', '')
    const drawn = [...document.querySelectorAll('dialog .chair text')].filter(text => {
        const box = text.getBoundingClientRect(), frame = text.ownerSVGElement.getBoundingClientRect()
        return text.textContent.trim() == name && box.left >= frame.left && box.right <= frame.right
            && box.top >= frame.top && box.bottom <= frame.bottom
    })
    return [name, Math.max(0, ...drawn.map(text => text.getAttribute('font-size') * text.getScreenCTM().a * 0.75))]
})"""

# This one is just small enough for one drawing, which the parties' lines then try to squeeze.
classroom = dict(arena, width=1200, depth=1000, lectern=dict(x=500, y=200), interpreter=dict(x=620, y=170),
                 blocks=[dict(at=dict(x=600, y=600), rows=4, per_row=18, is_staggered=True)],
                 parties=[dict(deaf=1, companions=1)] * 8, requested=1)

for room, seats, least in [(arena, 29, 9), (classroom, 17, 6)]:
    with first_visit() as browser:
        browser.open_room(room)
        browser.click("Print plan")
        assert browser.becomes_true("document.querySelector('#sheet') && !document.getAnimations().length")

        # That's A4 inside its margins.
        browser.call("Emulation.setDeviceMetricsOverride", width=688, height=1017, deviceScaleFactor=1, mobile=False)
        browser.call("Emulation.setEmulatedMedia", media="print")
        found = browser.evaluate(sizes)
        assert len(found) == seats and all(size >= least for _, size in found), found
