# Reviews

## 2027-01-09, at 2beef93

A place is (from the left wall, from the front wall), in metres. "The hall" is the town hall example
with the interpreter at (4.5, 0.5), which is its spot 1, and 2 single seats.

### What was tried

All of it was on the built page, in Chromium. Nothing was tried on paper or a real phone.

- 600 generated rooms with parties, taken seats and kept seats, against a model that was written
  for this review. The floor plan, the printout, the signs and the shortfall all agreed, as did 563
  suggested spots and 159 remedies.
- Double clicks, held keys, odd numbers and names, and printing or clicking in the middle of an
  entry. Two tabs, with one frozen or brought back by Back. Files that were empty, cut short,
  doubled or marked chairs that don't exist.
- 1,000 chairs with 8 parties. A move took under 0.3 s. The search for spots took 5 s with the
  starting limits, and a minute with limits so wide that 911 seats passed.

### Bugs

**1. "Keep this seat" can keep a different seat from the one on the card.**

- Input: set up the hall without clicking any seat, so the card shows "Seat A4". Type 4 in "Single
  seats". Without pressing Enter or Tab, click or tap "Keep this seat".
- Right answer: 4 seats are reserved and A4 is kept, since it was A4's switch that she pressed.
- What it did: it kept A3, and the card changed to A3, with no warning. The printout says "Kept at
  an attendee's request: A3". A4 isn't kept, so a later change can give it away. In the same way,
  "Taken by someone else" marks A3, and "Take this chair away" removes A3.

**2. On a phone with a touch screen, "Print plan" runs off the edge.** This one is slight.

- Input: open the page at 360, 375, 390 or 412 px wide, with touch emulated.
- Right answer: the page fits, as README.md says it does at a phone's width.
- What it did: the page is about 420 px wide, and scrolls sideways. At 390 px the button reads
  "Print pla", and at 360 px half of it is off the screen.

### For the owner to decide

1. **Should a spot say that it would spoil a kept seat?** The ticket says that spots and remedies
   allow for kept seats, and README.md says that they go by the shortfall alone. In the town hall
   example as it opens, keep A1 and ask for 2 single seats. Spots 1 and 2 both say "no shortfall".
   Spot 2 leaves A1 reserved. Spot 1, which is offered as the best, rejects it, and the warning only
   comes after the click.
2. **Should a kept seat's name change without a word?** In the hall, keep A9, and give chair block 1
   seven chairs in a row. The kept seat is now A10, and A9 is the chair beside it, which anyone may
   have. Remove block 1 instead, and it's A3. The mark stays on its chair, as the ticket asks, but
   an attendee who was told "A9" will go to the wrong one.
3. **Should shrinking a block release a kept seat without a word?** In the hall, keep A9. Type 2 for
   block 2's chairs in a row, as by a slip, and then 6 again. Every chair is back, A9 is neither
   kept nor reserved, and nothing said so. README.md gives this rule.
4. **Is a kept seat that fails the checks a shortfall?** This goes with README.md's open question.
   In the hall, keep A9 and move the interpreter to (4.5, 0.75). A4 is reserved in its place, and
   the headline still says "2 seats reserved", above the warning. The printout doesn't say which
   seat is now for that attendee.
5. **Should the card's switches stay still?** In the town hall example at spot 1, with its 8 seats,
   in a window of 1440 × 900, click A9 and then "Keep this seat". The list above grows by a line,
   which puts "Taken by someone else" under the pointer. A second click there, to turn the switch
   off again, marks A9 as taken. A quick double click doesn't.
6. **Is a party side by side with a pillar between them?** In an empty 10 × 10 m room, put the
   lectern at (6.2, 1.5) and the interpreter at (5, 1.5). Add a row of two chairs 100 cm apart at
   (5, 5), and a 50 cm pillar at (5, 5.1). A party of two gets both chairs, with no warning.
