# Reviews

## 2027-01-09, at 2beef93

A place is (from the left wall, from the front wall), in metres. "The hall" is the town hall example
with the interpreter at (4.5, 0.5), which is its spot 1, and 2 single seats.

### What was tried

All of it was on the built page, in Chromium. Nothing was tried on paper or a real phone.

- 600 generated rooms with parties, taken seats and kept seats, against a model that was written
  for this review. The floor plan, the printout, the signs and the shortfall all agreed, as did 563
  suggested spots and 159 remedies.
- Double clicks, held keys, odd numbers and names, and printing or clicking in the middle of an
  entry. Two tabs, with one frozen or brought back by Back. Files that were empty, cut short,
  doubled or marked chairs that don't exist.
- 1,000 chairs with 8 parties. A move took under 0.3 s. The search for spots took 5 s with the
  starting limits, and a minute with limits so wide that 911 seats passed.

### Bugs

**1. "Keep this seat" can keep a different seat from the one on the card.**

- Input: set up the hall without clicking any seat, so the card shows "Seat A4". Type 4 in "Single
  seats". Without pressing Enter or Tab, click or tap "Keep this seat".
- Right answer: 4 seats are reserved and A4 is kept, since it was A4's switch that she pressed.
- What it did: it kept A3, and the card changed to A3, with no warning. The printout says "Kept at
  an attendee's request: A3". A4 isn't kept, so a later change can give it away. In the same way,
  "Taken by someone else" marks A3, and "Take this chair away" removes A3.

**2. On a phone with a touch screen, "Print plan" runs off the edge.** This one is slight.

- Input: open the page at 360, 375, 390 or 412 px wide, with touch emulated.
- Right answer: the page fits, as README.md says it does at a phone's width.
- What it did: the page is about 420 px wide, and scrolls sideways. At 390 px the button reads
  "Print pla", and at 360 px half of it is off the screen.

### For the owner to decide

1. **Should a spot say that it would spoil a kept seat?** The ticket says that spots and remedies
   allow for kept seats, and README.md says that they go by the shortfall alone. In the town hall
   example as it opens, keep A1 and ask for 2 single seats. Spots 1 and 2 both say "no shortfall".
   Spot 2 leaves A1 reserved. Spot 1, which is offered as the best, rejects it, and the warning only
   comes after the click.
2. **Should a kept seat's name change without a word?** In the hall, keep A9, and give chair block 1
   seven chairs in a row. The kept seat is now A10, and A9 is the chair beside it, which anyone may
   have. Remove block 1 instead, and it's A3. The mark stays on its chair, as the ticket asks, but
   an attendee who was told "A9" will go to the wrong one.
3. **Should shrinking a block release a kept seat without a word?** In the hall, keep A9. Type 2 for
   block 2's chairs in a row, as by a slip, and then 6 again. Every chair is back, A9 is neither
   kept nor reserved, and nothing said so. README.md gives this rule.
4. **Is a kept seat that fails the checks a shortfall?** This goes with README.md's open question.
   In the hall, keep A9 and move the interpreter to (4.5, 0.75). A4 is reserved in its place, and
   the headline still says "2 seats reserved", above the warning. The printout doesn't say which
   seat is now for that attendee.
5. **Should the card's switches stay still?** In the town hall example at spot 1, with its 8 seats,
   in a window of 1440 × 900, click A9 and then "Keep this seat". The list above grows by a line,
   which puts "Taken by someone else" under the pointer. A second click there, to turn the switch
   off again, marks A9 as taken. A quick double click doesn't.
6. **Is a party side by side with a pillar between them?** In an empty 10 × 10 m room, put the
   lectern at (6.2, 1.5) and the interpreter at (5, 1.5). Add a row of two chairs 100 cm apart at
   (5, 5), and a 50 cm pillar at (5, 5.1). A party of two gets both chairs, with no warning.

## 2027-01-09, at 261144f

A second review of the same code, so the two bugs above still stand. Here "the hall" has its own 8
single seats, which are A3 to A9 and C7.

### What was tried

All of it was on the built page, in Chromium with no window. Touch and high contrast were emulated.

- Pinches, swipes and taps on a phone, upright and on its side, and on a tablet. Drags that change
  wall, leave the plan, or meet a key on the way. Moving and removing parties during an entry.
- The table's sorting and search, the wheel over a field, and measurements with too many decimals.
- PDFs on A4, Letter and landscape, in dark mode, with the help or a menu open, and for 42 blocks
  with long party names. Those that were looked at as pictures were right.
- Storage that's blocked, which the page reports, or cleared during a visit. Odd names for a file.
- Not tried again: the verdicts against a model, two tabs, and 1,000 chairs.

### Bugs

**1. Pinching to zoom in on the chairs moves them.**

- Input: open the hall on a touch screen, 820 × 1180. Put two fingers down between rows B and C, at
  (4.4, 5.95) and (7.5, 5.95), and spread each by 50 px. It's the same at 430 × 900.
- Right answer: the plan zooms and the room doesn't change, as when both fingers land on chairs or
  on open floor. A chair is about 14 px across here, so she can't aim for one.
- What it did: it didn't zoom. It moved chair block 1 from 3.50 m to 1.95 m from the left wall, with
  no message. The headline still said "8 seats reserved", but they were now A5 to A10, B6 and C7,
  and that outlasted a reload. One finger between the chairs is enough, and about two thirds of a
  block's area does it.

**2. A window that's dragged past a shorter wall stays cut to that wall's length.**

- Input: make the empty room 14 m wide and 7 m deep, with the interpreter at (2.5, 1) and the lectern
  at (1.25, 1.5). Add chairs at (2.5, 3.5). Add a window, on the front wall and 13 m wide. Every seat
  is rejected. In one drag, take the window from its middle to the right wall and back again.
- Right answer: the window is still 13 m wide and nothing is reserved, since it was dropped where it
  began.
- What it did: the window became 7 m wide, with no warning. A4 and A5 were reserved, though the real
  window is straight behind the interpreter from both. The other wall needn't be reached. In a room
  of 12 × 8 m, an 11 m window that was dragged from the back wall to the front, by way of (8.5, 4),
  arrived 8 m wide.

**3. On an upright tablet, tapping "Every seat" does nothing.**

- Input: open the page at 810, 820 or 834 px wide with touch, or at 844 × 390, which is a phone on
  its side. Tap the words "Every seat".
- Right answer: the table opens, as it does at 768 and 1024 px.
- What it did: "Drag to move things. Click a seat to look from it." is drawn over the tab, and the
  table didn't open. A tap just under the words does open it. A mouse fails too, at 801 to 820 px.

**4. In high contrast mode, the key to the seats can't be read.** This one is slight.

- Input: open the hall with forced colours on, in a dark theme.
- Right answer: each swatch in the key looks like its seats on the plan.
- What it did: Reserved, Recommended, Taken and Rejected are all empty white squares, while the
  plan's seats keep their colours. The chosen spot's "12 seats" is black on near black.

### For the owner to decide

1. **Should a seat be reserved when heads hide nearly half the screen?** README.md allows it. In the
   hall, put the screen 0.9 m above the floor and ask for 12 seats. C8 is reserved with heads over
   about 48% of the screen. Its picture shows that, but no words do, on the card or the printout.
2. **Should the printout flag the spare seats that it offers?** The hall's says that the outlined
   seats "are good too, if more are needed". They're A10, B4, B7 and C8. The last three are flagged
   on their cards, and the venue isn't told.
3. **Should the printout ask for a riser in a room with a stage?** In the hotel ballroom example,
   click "Use a 20 cm riser". The printout never says "riser", only that the plan takes the feet to
   be 20 cm above the floor. The stage is 60 cm high, so they can't be standing on that.
4. **Should a swipe between the chairs scroll the page?** On a phone, one that starts on a chair
   does. One that starts between rows B and C drags the block, so 80 px took the hall to "3 short".
5. **Should the table's search find kept seats?** In the hall, keep A9. Its row says "Reserved" and
   "Kept". A search for the first finds it, and a search for the second finds nothing.
6. **Should a long event name be shortened for its file?** With 90 Chinese or 120 Cyrillic
   characters, which the field allows, Save gave no file and no message. A browser with a window
   may ask for another name, so this isn't counted as a bug. README.md says that the page can't tell.
