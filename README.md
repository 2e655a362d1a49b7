# Where the Interpreter Stands

A meeting room planner that finds the seats from which a Deaf attendee can see the interpreter's
hands, the speaker and the screen in one glance. It runs in the browser, with no server.

1. Enter the venue's measurements, and drag the lectern, screen, windows, pillars, chairs and
   interpreter into place. Say whether there's a riser, and how many seats are wanted.
2. Try a suggested standing spot. If there are still too few seats, the page says whether a riser,
   blinds or staggered rows would help.
3. Click any seat to see the room from it, with its reasons if it's rejected.
4. Print the plan, with the set-up for the venue and a sign for each reserved seat.

The room is kept in the browser, and can be saved to a file. Changes can be undone until the page is
reloaded.

    stet run --watch    # serves it at http://127.0.0.1:8080
    stet prove          # proves the claims
    stet test           # runs the tests, some of them in Chromium
    stet release        # writes the site to site/dist

It's written in Stet, whose pages are experimental. It has only been tried in Chromium.

## Open questions

- **How wide is one glance?** The brief doesn't say. The page starts at 25° from the interpreter to
  the speaker and 40° to the screen, a head turn of 60°, and 10 m. These and the body sizes below
  are estimates, and no standard or Deaf attendee has vetted them. The limits and the heights can be
  changed on the page.
- **Should reserved seats be together?** They needn't be. Seats whose view would survive someone
  leaning 15 cm are taken first, and of those the ones that use the least of the limits.

## The rules

- A recommended seat has a clear view of the interpreter from waist to head, with every other seat
  occupied.
- Each rejected seat gives its reasons.
- The page reserves exactly the number requested, or states the shortfall.

A seat is also rejected if:

- a bright window, at any height, is behind the signing space or within 5° of it;
- the speaker's face is hidden;
- a head covers the middle of the screen, or anything else reaches a quarter of the way up it;
- a swing, the head turn or the distance, rounded up, is over its limit; or
- the signing space overlaps a wall, a chair, a pillar, the lectern or the speaker.

### What "clear" takes for granted

The floor is level and the room is a rectangle, up to 50 m each way, with up to 1,000 chairs. People
and furniture are upright cylinders. A head is 20 cm across, shoulders 46 and the lectern 60.
Everyone in the audience is the same height, and sits still. The signing space is 80 cm across, and
starts at three fifths of the interpreter's height. A stage lifts only the speaker and the lectern,
so if the interpreter shares it, enter it as their riser too. A chair that would be in a wall or in
something else is left off the plan, and the page says how many were.

## What's proved

These hold for every room, of any plan that's worked out without a panic.

- **The view is clear.** From a recommended seat, no straight line from the eye to any centimetre of
  the signing space touches a head or shoulders in another seat, a pillar, the lectern or the
  speaker. [promises.stet](site/src/rules/promises.stet) states this apart from the code that it
  judges. Working out where the chairs are is only tested.
- **The reasons are complete.** A seat's reasons are exactly the faults that were found, and a seat
  with none is recommended. Finding glare, a hidden speaker or screen and a lack of standing room
  is only tested, as are measuring the angles, and that a head that's blamed really is in the way.
- **The count is right.** The number reserved is the number requested, or every recommended seat if
  there are fewer, and the shortfall is the difference. No rejected seat is reserved, and none is
  reserved twice.
- **The search's shortcut is safe.** It accepts a seat exactly when the full check would.

## What's only tested

- The sight formula against walking along the lines, and glare against trying each centimetre of a
  window, on generated inputs.
- The choice and order of reserved seats and standing spots, and that a spot or a remedy gives the
  seats that it says. Spots are tried every 25 cm within 5 m of the lectern, so one in between may
  be better.
- All that the page shows and prints, and dragging, typing, undo, files, two tabs at once and a
  phone's width. The printout's page breaks and screen readers aren't tested.

## The code

| In site/src | |
|-|-|
| rules/ | The geometry, the verdicts and the wording, with no state. Start at plan.stet |
| planner.stet, selection.stet, search.stet | The saved room and its history, what's chosen, and the search in the background |
| views/, app.stet | What's drawn |

It uses Stet's look, data table, zoomable frame, undo, tabs, menus, dialogs, toasts, tooltips,
shortcuts, file button and icons. It leaves extra/panes, since the three columns have to restack on
a tablet or a phone, where panes would scroll sideways.
