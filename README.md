# Where the Interpreter Stands

A meeting room planner that finds the seats from which a Deaf attendee can see the interpreter's
hands, the speaker and the screen in one glance. It runs in the browser, with no server.

1. Enter the venue's measurements, and drag the lectern, screen, windows, pillars, chairs and
   interpreter into place. Say which wall the speaker and the interpreter face, whether there's a
   riser, which parties are coming, and how many single seats are wanted.
2. Try a suggested standing spot. If there are still too few seats, the page says whether a riser,
   blinds or staggered rows would help.
3. Click any seat to see the room from it, with its reasons if it's rejected, to mark it as taken,
   or to keep it for an attendee who has asked for it.
4. Print the plan, with the set-up for the venue and a sign for each seat that's given out.

The browser keeps one room, which all its tabs share, and it can be saved to a file. The last 200
changes can be undone, until the page is reloaded or another tab changes the room. New and Open ask
before they replace the room, unless it's exactly an example or the empty room, and offer to save it
first. The page can't tell whether the browser then kept the file. A saved room with no facing faces
the back wall, and a limit that it lacks has its starting value. One that was saved before there
were parties, taken seats or kept seats has none.

    stet run --watch    # serves it at http://127.0.0.1:8080
    stet prove          # proves the claims
    stet test           # runs the tests, some of them in Chromium
    stet test --scripts # also prints, times, resizes and kills the browser, with Python 3
    stet release        # writes the site to site/dist

It's written in Stet, whose pages are experimental. It has only been tried in Chromium.

## The rules

- A recommended seat has a clear view of the interpreter from waist to head, with every other seat
  occupied.
- Each rejected seat gives its reasons, and is never reserved for a Deaf attendee.
- The page reserves exactly the number requested, or states the shortfall.
- A party sits side by side, or is named as unseated. No seat is given twice, and no taken seat is
  given.
- Nobody is left out when moving the parties ahead of them would make room.
- A kept seat is reserved whenever it passes the checks. When it doesn't, the page says so.

A seat is also rejected if:

- a bright window, at any height, is behind the signing space or within 5° of it;
- the speaker's face is hidden, for which the interpreter counts as 80 cm across, from the floor to
  the top of their head;
- a head covers the middle of the screen, or anything else reaches a quarter of the way up it, where
  the interpreter's head and body count, but not their hands;
- a swing, the head turn or the distance, rounded up, is over its limit;
- it's too far round from the way that the interpreter faces, or from straight in front of the
  screen's middle, on the floor plan and rounded up; or
- the signing space overlaps a wall, a chair, a pillar, the lectern or the speaker.

Heads may cover all of the screen but its middle.

The limits start at 25° from the interpreter to the speaker and 40° to the screen, a head turn of
60°, a distance of 10 m, 75° round the interpreter and 60° round the screen. A seat passes at its
limit. These and the body sizes below are estimates, and no standard or Deaf attendee has vetted
them. The limits and the heights can be changed on the page, each angle from 5° to 90°.

The speaker and the interpreter both face one wall, which starts as the back wall. The speaker
stands 50 cm behind the lectern, away from that wall.

A recommended seat is flagged if its view of the signing space would be blocked by a head that leans
15 cm, or by someone 10 cm taller than assumed who sits upright. Its card says which, and the
printout names the reserved seats that are flagged. After any kept seats, those with no flag are
reserved first, and then those that use the least of the limits on the swings, the head turn and the
distance. Single seats needn't be together.

### Parties and taken seats

A room has up to 8 parties, each with 1 to 8 Deaf members, 0 to 4 companions and a name of up to 40
characters (Unicode code points). One with a blank name is called by its position, as "Party 1".
Single seats are for Deaf attendees outside any party.

A party gets one run of neighbouring chairs, in one row of one block, or nothing. A missing, taken
or kept chair breaks a run. Its Deaf members get the run's best recommended seats. Its companions
get the rest, which may be rejected seats, and their signs promise no view. Most important first:

1. Going down the list, a party is seated if it fits along with all those seated above it, even if
   they must move.
2. As many single seats as possible are reserved, up to the number asked for, even if parties must
   move.
3. Each party in turn gets its best run that keeps 1 and 2. That's the one with the fewest flagged
   seats for its Deaf members, then the fewest recommended seats for companions, then the least
   total of the limits used by its Deaf members, then the first by block, row and number.
4. Singles get the kept seats, and then the best recommended seats that are left.

The headline and the shortfall count Deaf attendees only. Companions' seats are counted beside them.

A seat that's marked as taken is still occupied and judged, but is never given out or counted as
recommended. The mark belongs to a place in a block, so it moves with the block, and is still there
if the chair is taken away and put back. It's dropped if the block loses that row or column.

Spots go by the least shortfall, then the fewest kept seats left unreserved, then the most
recommended seats, then the nearest to the lectern. A remedy is offered exactly when it cuts the
shortfall, though of the risers only the best is shown. Each spot and remedy gives the shortfall
that it would leave, and names the kept seats that it would leave unreserved, even those that aren't
reserved now. If there are more than four, it names three and counts the rest.

The printout says that no other seat passes only when there's a shortfall and no free seat does. If
the names of the seats that are given out would print smaller than 6 points on A4, it adds close-ups
of those seats after the plan. A pin that would cover a person, a label or another pin stands aside,
with a line to its spot.

### Kept seats

Any recommended seat can be kept, whether it's spare, reserved or a companion's. It's then one of
the single seats, however good the others are, and no party has it. The number of single seats goes
up to the number kept, and can't be set below it. Spots and remedies count with the kept seats in
place. A padlock marks them on the plan, in the list and in the table. The printout names them and
asks the venue not to swap them, and their signs are like any single's.

The mark belongs to a place in a block, so it moves with the block. A seat is released by its
switch, by marking it as taken, or by taking its chair away, which includes its block losing that
row or column. That leaves the number of single seats as it is.

A move can leave a kept seat rejected, or its chair off the plan for lack of room. It isn't reserved
then, and gets no sign, and the best seat that's left is reserved in its place. The page and the
printout name it and say why. It's still kept: it counts in the number kept, no party has it, and
it's reserved again as soon as it passes. The page's warning has a button to release it.

### Changing the room

A press on a seat's card, or on a button that releases a seat, acts on the chair that was shown as
it was pressed. An entry that was still being typed counts first, even if it renames that chair.

A drag goes only by where it ends, so one that comes back to where it began changes nothing. A
window or the screen goes to the nearest wall. If a drop, a key or an entry leaves it on a wall
that's too short, it's cut to fit, and the page says so.

Two fingers on the plan zoom it, whatever they land on, and a second finger anywhere abandons a
drag. One finger drags a block from between its chairs, once it's been picked by a tap there or in
the list. Any other swipe over the chairs scrolls the page, or pans a plan that's zoomed in.

### What "clear" takes for granted

The floor is level and the room is a rectangle, up to 50 m each way, with up to 1,000 chairs. People
and furniture are upright cylinders. A head is 20 cm across, shoulders 46 and the lectern 60.
Everyone in the audience is the same height, and sits still. The signing space is 80 cm across, and
starts at three fifths of the interpreter's height. A chair that would be in a wall or in
something else is left off the plan, and the page says how many were. The lectern stays 75 cm from
the walls and the interpreter 40, and the page says if an entry pushes anything else inside them.

A stage has a height but no outline. It lifts only the speaker and the lectern and hides nothing,
and the page can't tell whether a spot is on it. If the interpreter shares it, enter it as their
riser too. In a room with a stage, the printout and the list of spots give the height that's assumed
for the interpreter's feet, and say to check the spot against the stage's edge.

## What's proved

These hold for every room. [promises.stet](site/src/rules/promises.stet) says what "clear", "hidden"
and "the room's chairs" mean in plain measurements, apart from the code that it judges, and
[party_promises.stet](site/src/rules/party_promises.stet) does the same for who sits where.

The proofs are about the answers that the page works out. What it draws and prints, and what a click
or an entry does, are only tested. So is the measuring that those answers rest on: where each chair
stands, how big each angle is, and whether a window is behind the interpreter.

- **The seats are the room's chairs.** None is made up or listed twice, and no two share a name. A
  chair is missing only if it was taken away or doesn't fit, and those that don't fit are counted.
  A seat is taken, or kept, exactly when it's marked so.
- **The view is clear.** From a recommended seat, no straight line from the eye to the signing space
  touches a head or shoulders in another seat, a pillar, the lectern or the speaker. The speaker's
  face and the screen show too, by the rules above, and the interpreter has room to sign.
- **No recommended seat has glare, or is over a limit.**
- **The reasons are complete, and fair.** A seat's reasons are exactly its faults, and a seat with
  none is recommended. A person or a thing is blamed exactly when it's in the way, except that
  something standing up to 10 cm clear of the screen may be blamed for hiding it. The distance is
  right. Each reason gets a sentence, whose words are only tested.
- **A party sits side by side, or not at all.** It gets a run of neighbouring chairs in one row of
  one block: one for each person, with a recommended seat for each Deaf member. That doesn't say how
  close the chairs are, and a pillar may stand between two. No seat is given twice, and no taken
  seat is given.
- **A kept seat is reserved if it passes the checks, and no party has it.** That needs a single seat
  for each kept one, and the number is raised to that and no further. Counting the kept seats, and
  that this is done after every change, are only tested.
- **A kept seat that isn't reserved gets a warning,** even if its chair no longer fits on the plan.
  The warning's words are only tested. It's just for seats that are still kept. A seat is released,
  with no warning, if it's marked as taken or its chair, row, column or block is removed. Nor is
  there a warning when a change to an earlier block renumbers a kept seat.
- **No party is left out that could sit together.** An unseated party wouldn't fit round the taken
  and kept seats, however the parties seated above it moved. No other way of seating the same
  parties gives more single seats.
- **The count is right.** The number reserved is the seated parties' Deaf members, plus the single
  seats requested, or every recommended seat that's left if there are fewer. The shortfall is the
  rest of the Deaf attendees. No rejected seat is reserved for one of them. The headline has those
  numbers, and each list of names has just its seats. Counting the companions is only tested.
- **The best runs and seats go first.** No party could have a better run without moving a party
  above it, unseating one or losing a single seat. Which of two runs is better is only tested. Deaf
  members get the best seats in their run. Singles get the kept seats, and then the best that are
  left.
- **The flags are right.** A recommended seat is flagged exactly when a leaning or a taller
  neighbour would block the signing space. The list of flagged seats has just those that are
  reserved.
- **A spot or a remedy gives the number of seats and the shortfall that it says, and leaves
  unreserved exactly the kept seats that it lists.** The last needs a single seat for each kept one,
  as above, and putting the list into words is only tested. Each spot has room to sign. Of the spots
  tried that give a seat, the first suggestion has the least shortfall, then the fewest kept seats
  left unreserved, and then the most seats.
- **The usual remedies are all tried,** with the interpreter where they stand. If blinds, staggered
  rows or a riser of 20, 40, 60 or 80 cm would cut the shortfall, one of that kind is offered that
  cuts it as far, and none is offered that doesn't cut it. Other heights, and two remedies together,
  may do better. That each remedy makes the change that it's named for is only tested.
- **"No other seat passes" is only said in a shortfall,** and only when every seat that passes is
  given out or taken.
- **Judging the seats and choosing who sits where never crash.** That isn't proved of editing the
  room, the search for spots and remedies, or the wording.

## What's only tested

- Chair positions against a tape measure, the angles against the law of cosines, and glare against
  trying each centimetre of a window, on generated inputs. An angle within 0.0001° above a whole
  degree counts as that degree.
- That no recommended seat is behind the interpreter, or really further round them or the screen
  than its limit, on generated rooms with chairs all round.
- That New and Open replace the coordinator's own room only with consent, on generated visits.
- Which spots are tried, and the choice of the second and third. They're tried every 25 cm within
  5 m of the lectern, so one in between may be better. In two of the three examples, a place near
  the first suggestion gives one more seat.
- That the search follows the attendee's limits and heights, and never shows an earlier room's
  answer, and that a remedy does what its button says.
- Who sits where, against trying every way, for up to four parties in generated rows of chairs, with
  and without kept seats.
- The order of seats that tie, and of the reserved names.
- That the labels and the pins cover neither each other nor the people, and that each seat that's
  given out is in a close-up when there are any, on generated inputs.
- All that the page shows and prints. A hall of 126 chairs is read back from the floor plan, each
  seat's card, the table, the printout and the signs.
- That the printout places each block by the chairs that it really has, and that the picture from a
  seat has the whole signing space in it, on generated rooms.
- That a press on a seat's card acts on the chair shown, in the middle of five kinds of entry. That
  a drag goes by where it ends, for each kind of piece, by generated detours. That a pinch zooms and
  changes nothing, with the fingers on each pair of things on the plan. Touch is only emulated.
- That no control is covered or cut off, at about 40 widths from 360 px up, with touch and with a
  mouse. A notice can lie over a corner of the page for a few seconds.
- Dragging, typing, undo, files, two tabs at once, and keeping the pieces inside the walls. The
  scripts in test/ check that the room outlasts a killed browser, that a PDF has the right number of
  pages at full strength, that seat names can be read on A4, and that a move among 1,000 chairs and
  8 parties takes under half a second. That room has 29 recommended seats. With limits so wide that
  nearly all 1,000 pass, a move takes about 1.5 s. A pen and screen readers aren't tested.

## What's checked as it runs

Each measurement, and each party's name and numbers, is checked against its range when it's typed,
or read from a file or the browser's storage. So is the limit of 8 parties. The limit of 1,000
chairs is checked at each change, and when a file is opened.

## Known limits

- In high contrast mode, the key's swatches are empty and the chosen spot's count can't be read.
- Keeping a seat can shift the card, so that a second click there marks it as taken.
- The printout doesn't flag spare seats, or say "riser" in a room with a stage.
- The table's search doesn't find "Kept".
- A very long event name may give no file on Save.
- A press on a spot is lost if it ends an entry that reorders the spots.

## The code

| In site/src | |
|-|-|
| rules/ | The geometry, the verdicts, who sits where and the wording, with no state. Start at plan.stet |
| planner.stet, selection.stet, search.stet | The saved room and its history, what's chosen, and the search in the background |
| views/, app.stet | What's drawn |

It uses Stet's look, data table, sortable list, zoomable frame, undo, tabs, menus, dialogs, toasts,
tooltips, shortcuts, file button and icons. It leaves extra/panes, since the three columns have to
restack on a tablet or a phone, where panes would scroll sideways.
