# Where the Interpreter Stands

This is a meeting room planner for an interpreting agency's coordinator. She enters a venue's
measurements, and places the lectern, screen, windows, pillars, chairs and interpreter. The page
finds the seats from which a Deaf attendee can see the interpreter's hands, the speaker and the
screen in one glance. It suggests where the interpreter should stand, and prints a plan of the seats
to reserve. It runs in the browser, with no server.

A seat is *recommended* if it passes every check, and *rejected* if it doesn't. A *party* is a group
of Deaf attendees and their companions, and a *single seat* is for a Deaf attendee outside any
party. The coordinator marks a seat as *taken* if it's someone else's, and as *kept* if an attendee
has asked for it.

## The rules that must always hold

1. A recommended seat has a clear view of the interpreter from waist to head, with every other seat
   occupied.
2. Each rejected seat gives its reasons, and is never reserved for a Deaf attendee.
3. The page reserves exactly the number requested, or states the shortfall.
4. A party sits side by side, or is named as unseated. No seat is given twice, and no taken seat is
   given.
5. Nobody is left out when moving the parties ahead of them would make room.
6. A kept seat is reserved whenever it passes the checks. When it doesn't, the page says so.

## Running it

The page is written in Stet, whose pages are experimental, and it has only been tried in Chromium.
Run these commands in this folder.

| Command | What it does |
|-|-|
| `stet run --watch` | It serves the page at http://127.0.0.1:8080. |
| `stet prove` | It proves the claims. |
| `stet test` | It runs the tests, some of them in Chromium. |
| `stet test --scripts` | It also runs the scripts in test/, which need Python 3. |
| `stet release` | It writes the site to site/dist. |

## An example

This plans the town hall, which is the room that a first visit shows. If your browser has another
room, press **New** and choose **Example: town hall**.

1. Run `stet run --watch`, and open http://127.0.0.1:8080. Eight single seats are wanted, and the
   page says "7 short: 1 of 8 seats reserved" and "1 of 60 seats recommended".
2. Look under "Where to stand", below the plan. Spot 1 says "12 seats" and "no shortfall", and is
   "4.50 m from left" and "0.50 m from front".
3. Press spot 1. The interpreter moves there, and the page says "8 seats reserved" and "12 of 60
   seats recommended". It lists A3, A4, A5, A6, A7, A8, A9 and C7.
4. Click seat B5 on the plan. Its card shows the room from that seat, and says "Rejected" and "The
   speaker’s face is hidden by the person in A5."
5. Suppose that an attendee has asked for A10. Click it, and its card says "Recommended". Turn on
   **Keep this seat**, and the list has "A10 kept" in place of A9.
6. Press **Print plan**. The sheet says "8 seats reserved", "A3, A4, A5, A6, A7, A8, A10 and C7" and
   "Kept at an attendee’s request: A10. Please don’t swap it for another seat." Under the drawing,
   it tells the venue how to set up the room, starting with the interpreter at "4.50 m from the left
   wall, 0.50 m from the front, on a 40 cm riser." A sign follows for each of the eight seats.
7. Press **Print**, and the browser prints the plan on one A4 page and the signs on another.

## The other rules

### The room

The floor is level and the room is a rectangle, up to 50 m each way, with up to 1,000 chairs. No two
seats share a name. A chair that would be in a wall or in something else is left off the plan, and
the page says how many were.

People and furniture are upright cylinders. A head is 20 cm across, shoulders are 46 and the lectern
is 60. Everyone in the audience is the same height, and sits still. The *signing space* is 80 cm
across, and starts at three fifths of the interpreter's height. The speaker and the interpreter both
face one wall, which starts as the back wall. The speaker stands 50 cm behind the lectern, away from
that wall.

A stage has a height but no outline. It lifts only the speaker and the lectern and hides nothing,
and the page can't tell whether a spot is on it. If the interpreter shares it, enter it as their
riser too. In a room with a stage, the printout and the list of spots give the height that's assumed
for the interpreter's feet, and say to check the spot against the stage's edge.

### Judging a seat

Besides failing rule 1, a seat is rejected if:

- a bright window, at any height, is behind the signing space or within 5° of it;
- the speaker's face is hidden, for which the interpreter counts as 80 cm across, from the floor to
  the top of their head;
- a head covers the middle of the screen, though heads may cover all the rest of it;
- anything else reaches a quarter of the way up the screen, where the interpreter's head and body
  count, but not their hands;
- the signing space overlaps a wall, a chair, a pillar, the lectern or the speaker; or
- it's over one of these limits.

| The limit on | Starts at |
|-|-|
| The eyes' swing from the interpreter to the speaker | 25° |
| The eyes' swing from the interpreter to the screen | 40° |
| The head's turn to the interpreter | 60° |
| The distance to the interpreter | 10 m |
| How far round the seat is from the way that the interpreter faces, on the floor plan | 75° |
| How far round it is from straight in front of the screen's middle, on the floor plan | 60° |

Each measurement is rounded up, though an angle within 0.0001° above a whole degree counts as that
degree. A seat passes at its limit. The limits and the heights can be changed on the page, each
angle from 5° to 90°. The limits and the body sizes are estimates, and no standard or Deaf attendee
has vetted them.

A recommended seat is *flagged* if its view of the signing space would be blocked by a head that
leans 15 cm, or by someone 10 cm taller than assumed who sits upright. Its card says which.

### Who sits where

A room has up to 8 parties, each with 1 to 8 Deaf members, 0 to 4 companions and a name of up to 40
characters (Unicode code points). One with a blank name is called by its position, as "Party 1".

A seated party has a *run* of neighbouring chairs, one for each person, in one row of one block. A
missing, taken or kept chair breaks a run, but a wide gap or a pillar between two chairs doesn't.
The party's Deaf members get the run's best recommended seats. Its companions get the rest, which
may be rejected seats. The best seats are those with no flag, and then those that use the least of
the limits on the swings, the head turn and the distance.

The page settles who sits where in four steps, of which the most important comes first.

1. Going down the list, it seats each party that fits along with all those seated above it.
2. It reserves as many single seats as possible, up to the number asked for, even if parties must
   move.
3. It gives each party in turn its best run that keeps steps 1 and 2. That's the one with the fewest
   flagged seats for its Deaf members, then the fewest recommended seats for companions, then the
   least total of the limits used by its Deaf members, and then the first by block, row and number.
4. It gives the singles the kept seats, and then the best recommended seats that are left. Single
   seats needn't be together.

The headline and the shortfall count Deaf attendees only. Companions' seats are counted beside them.

### Taken and kept seats

Either mark belongs to a chair, so it moves with the chair's block. It's dropped if the block loses
that row or column.

A taken seat is still occupied and judged, but isn't counted as recommended. It's still taken if its
chair is taken away and put back.

Any recommended seat can be kept, whether it's spare, reserved or a companion's. The number of
single seats goes up to the number kept, and can't be set below it. A padlock marks a kept seat on
the plan, in the list and in the table. A seat is released by its switch, by marking it as taken, or
by taking its chair away. However it's released, there's no warning, and the number of single seats
stays as it is. Nor is there a warning when a change to an earlier block renumbers a kept seat.

A move can leave a kept seat rejected, or its chair off the plan for lack of room. The seat has then
*lapsed*. It gets no sign, and the best seat that's left is reserved instead. It's still kept, so it
counts in the number kept, no party has it, and it comes back as soon as it passes. The page and the
printout name it and say why, and the page's warning has a button to release it.

### Spots and remedies

The page tries a standing spot every 25 cm within 5 m of the lectern, wherever there's room to sign.
It suggests spots by the least shortfall, then the fewest lapsed seats, then the most recommended
seats, and then the nearest to the lectern. A place between two spots may be better. In two of the
three examples, a place near the first suggestion gives one more seat.

In a shortfall, the page also tries some *remedies*, with the interpreter where they stand. They
include blinds, staggered rows and risers of 20, 40, 60 and 80 cm. A remedy is offered exactly when
it cuts the shortfall, though of the risers only the best is shown. Other heights, or two remedies
together, may do better.

Spots and remedies count with the kept seats in place. Each gives the shortfall that it would leave,
and names the kept seats that it would leave unreserved, even those that have lapsed already. If
there are more than four, it names three and counts the rest.

### The printout

The printout has the plan, the set-up for the venue and a sign for each seat that's given out. A
companion's sign promises no view, and a kept seat's is like any single's. The printout names the
reserved seats that are flagged. It also names the kept seats, and asks the venue not to swap them.
It says that no other seat passes only when there's a shortfall and no free seat does. If the names
of the seats that are given out would print smaller than 6 points on A4, it adds close-ups of those
seats after the plan.

### Changing the room

A press on a seat's card, or on a button that releases a seat, acts on the chair that was shown as
it was pressed. An entry that was still being typed counts first, even if it renames that chair.

A drag goes only by where it ends, so one that comes back to where it began changes nothing. A
window or the screen goes to the nearest wall. If a drop, a key or an entry leaves it on a wall
that's too short, it's cut to fit, and the page says so. The lectern stays 75 cm from the walls and
the interpreter 40, and the page says if an entry pushes anything else inside them. A spot's pin
that would cover a person, a label or another pin stands aside, with a line to its spot.

Two fingers on the plan zoom it, whatever they land on, and a second finger anywhere abandons a
drag. One finger drags a block from between its chairs, once it's been picked by a tap there or in
the list. Any other swipe over the chairs scrolls the page, or pans a plan that's zoomed in.

### Saving the room

The browser keeps one room, which all its tabs share, and it can be saved to a file. The last 200
changes can be undone, until the page is reloaded or another tab changes the room. New and Open ask
before they replace the room, unless it's exactly an example or the empty room, and offer to save it
first. The page can't tell whether the browser then kept the file.

A saved room with no facing faces the back wall, and a limit that it lacks has its starting value.
One that was saved before there were parties, taken seats or kept seats has none.

Each measurement, and each party's name and numbers, is checked against its range when it's typed,
or read from a file or the browser's storage. So is the number of parties. The number of chairs is
checked at each change, and when a file is opened.

## What's proved

The proofs hold for every room, and are about the answers that the page works out.
[promises.stet](site/src/rules/promises.stet) says what "clear", "hidden" and "the room's chairs"
mean in plain measurements, apart from the code that it judges, and
[party_promises.stet](site/src/rules/party_promises.stet) does the same for who sits where.

- **The six rules that must always hold are proved of those answers.** In rule 1, "clear" means that
  no straight line from the eye to the signing space touches a head or shoulders in another seat, a
  pillar, the lectern or the speaker. Rule 6 needs a single seat for each kept one, and the number
  is raised to that and no further. Counting the kept seats, and that this is done after every
  change, are only tested.
- **The seats are the room's chairs.** None is made up, listed twice, named twice or wrongly marked.
  A chair is missing only if it was taken away or doesn't fit, and those that don't fit are counted.
- **A seat's reasons are exactly its faults,** as listed under "Judging a seat", and it's flagged
  exactly as described there. A person or a thing is blamed exactly when it's in the way, except
  that something standing up to 10 cm clear of the screen may be blamed for hiding it. The distance
  is right, and each reason gets a sentence.
- **The four steps of who sits where are followed,** and Deaf members get the best seats in their
  run. Which of two runs is better is only tested.
- **The headline has the right numbers, and each list of names has just its seats.** Every lapsed
  seat gets a warning, even if it's off the plan, and "No other seat passes" is said only when it's
  true. Counting the companions is only tested.
- **A spot or a remedy gives the number of seats and the shortfall that it says.** With a single
  seat for each kept one, it leaves unreserved just the kept seats that it lists.
- **The first spot is the best of those tried,** by all but its distance from the lectern, and each
  spot has room to sign.
- **No remedy that's named above is kept back.** If it would cut the shortfall, one of its kind is
  offered that cuts it as far, and none is offered that doesn't cut it. That a remedy makes the
  change that it's named for is only tested.
- **Judging the seats and choosing who sits where never crash.** That isn't proved of editing the
  room, the search for spots and remedies, or the wording.

## What's only tested

- **The measuring that the proofs rest on is only tested,** on generated inputs. Chair positions are
  compared with a tape measure, the angles with the law of cosines, and glare with trying each
  centimetre of a window. Rooms with chairs all round check the two limits on how far round a seat
  is.
- **So are the words, and all that the page draws and prints.** An auditorium of 126 chairs is read
  back from the floor plan, each seat's card, the table, the printout and the signs. Generated rooms
  check the labels, the pins, the close-ups, the picture from a seat, and where the printout puts
  each block. The example above is a test too.
- **So is what a click or an entry does.** That covers typing, undo, files, two tabs at once and
  keeping the pieces inside the walls. A seat's card is pressed in the middle of five kinds of
  entry, each kind of piece is dragged by generated detours, and New and Open are tried on generated
  visits. Pinches land on each pair of things on the plan, though touch is only emulated.
- **So are the finer points of the search.** They are which spots are tried, the choice of the
  second and third, that it follows the attendee's limits and heights, and that it never shows an
  earlier room's answer.
- **So is the order of seats that tie, and of the reserved names.** Who sits where is also compared
  with trying every way, for up to four parties in generated rows of chairs.
- **The scripts in test/ check the built page.** The room outlasts a killed browser, a PDF has the
  right number of pages at full strength, and seat names can be read on A4. No control is covered or
  cut off at about 40 widths from 360 px up, with touch or a mouse, though a notice can lie over a
  corner for a few seconds. A move among 1,000 chairs and 8 parties takes under half a second. Only
  24 of those seats are recommended, and if nearly all of them are, a move can take about 1.5 s.

A pen and screen readers aren't tested.

## Known limits

- In high contrast mode, the key's swatches are empty and the chosen spot's count can't be read.
- Keeping a seat can shift the card, so that a second click there marks it as taken.
- The printout doesn't flag spare seats, or say "riser" in a room with a stage.
- The table's search doesn't find "Kept".
- A very long event name may give no file on Save.
- A press on a spot is lost if it ends an entry that reorders the spots.

## The code

The code is in site/src, and uses the words above. A *chair* is known by its `ChairId`, and a *seat*
is a chair that's on the plan. A seat is *available* if it's recommended and not taken. A *place* is
a point on the floor, and a *piece* is anything on the plan that can be picked up.

| Look in | For |
|-|-|
| rules/plan.stet | Everything that's worked out from a room. Start here. |
| rules/room.stet, rules/editing.stet | The saved room with its ranges, and the changes to it |
| rules/seating.stet, rules/verdict.stet | Setting out the chairs, and judging a seat |
| rules/reservation.stet | The four steps of who sits where |
| rules/spots.stet, rules/remedies.stet | The spots and the remedies |
| rules/wording.stet, rules/instructions.stet | The words |
| rules/*_proof.stet | The longer proofs, none of which runs |
| planner.stet, selection.stet, search.stet | The saved room and its history, what's chosen, and the search in the background |
| app.stet, views/ | What's drawn. Any new control for a seat should come from views/presses.stet. |

The tests of the rules are in rules/, and start from the rooms in rules/samples.tests. The tests of
the page are in site/src, in a file for each subject, and share page_helpers.tests. Keep the spec
functions, the two promises files and the tests' slow models apart from the code that they check,
even where they look like copies.

The page uses Stet's look, data table, sortable list, zoomable frame, undo, tabs, menus, dialogs,
toasts, tooltips, shortcuts, file button and icons. It leaves extra/panes, since the three columns
have to restack on a tablet or a phone, where panes would scroll sideways.
