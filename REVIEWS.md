# Reviews

## 2027-01-09, at ba06d28

One bug was found. "The pilot's voyage" here is voyage 1 in a breeze, after the keys
`l q l c l e l a l q l`. It's then 11:00, and the whale is over T14 in a wind of 1 east.

### Bug: at full zoom, a double click pins some other square

- **Input.** Open voyage 1 in a breeze, and lower the line. Press "Zoom in" twice, and double-click
  K16.
- **Right answer.** The position reads K16. README.md says "A double click pins that square and
  zooms", and the help says the same. A single click there does pin K16.
- **What it did.** The chart zoomed all the way out, and the position read F8. In the same way, N21
  gave R28, and J22 gave B32.
- **The harm.** It replaces a right answer, and the mail has one try. Sail the pilot's voyage, and
  name T14 and 1 east. Press "Zoom in" twice, and then Up and Down to bring the pin into view. The
  advice says "That's our fix." Double-click T14, and the position becomes R7. Drop the mail, and
  it's lost: "We were over T14 (not R7)".
- **Where.** With a mouse at 1400 × 900 and 1366 × 680, and with a double tap at 390 × 844. It's the
  same if full zoom was reached by the wheel, a pinch or two double clicks. At the lesser zooms that
  were tried, the right square was pinned.

### For the owner to decide

Each was seen. README.md names the first five as limits or rules.

1. **A rollback loses each voyage that has a take-back.** Deliver voyage 1 with one move taken back,
   serve the page from f1176f2, reload, and lower the line. The page says that a voyage couldn't be
   read. Once today's page is back, the delivery and its seals are still gone, and only
   `whale.journal.replaced` has them. An old tab that was merely left open did no such harm: it gave
   the same notice, and then said that it couldn't save its own move.
2. **With full storage, a reload undoes play, even the mail.** The page warns that it couldn't save.
   A voyage that was then delivered reopened at 07:00, with another try.
3. **A misspelled field empties a voyage with no notice.** With `orders` changed to `order` in the
   saved text, a delivered voyage opened at 06:00, under "1 delivered". It takes an edit by hand.
4. **A parcel makes a slip stand.** After the pilot's voyage, swim south and drop a parcel, and U
   does nothing. The ticket names only a sounding and the mail. "Drop a parcel" is next to "Take
   back", and doesn't ask first, so a miss there costs both the parcel and the hour.
5. **A small laptop scrolls.** The fullest day fits at 1366 × 680, as README.md says. At 1366 × 625,
   about what a 768-pixel screen may leave a page, it's 31 pixels too tall, and 52 with the postcard.
6. **At 320 pixels wide, the zoom buttons cover half of the label "Spot heights".**
7. **A held sounding hides "That's our fix."** After the pilot's voyage, press the first sounding,
   and name X11 and 1 east. That's the overlay's one answer, but the advice still says "Pin where we
   were at 06:00". README.md gives no such exception.
8. **A mistyped link opens another voyage with no notice.** In a fresh browser, `?voyage=10000` gave
   voyage 1, and `?voyage=7&weather=Gale` gave voyage 7 in a breeze.

### What else was tried

All of it was on the built page, in Chromium.

- About 4,100 random steps over 60 plays of 30 voyages, in both weathers, against a separate model
  of the rules. They mixed moves, take-backs, soundings, parcels, pins, winds, held soundings, the
  overlay, reloads and two tabs. The counts, every spark, the logbook, the helm and the seals agreed.
  One click pinned nothing: it came a moment after another on P36, with the first sounding between.
- Held U and Enter, Caps Lock, quick repeated presses, a double click on "Drop the mail", and keys
  while a dialog is open.
- A killed browser, blocked storage, a journal cut short, and one with 8,000 voyages, where a move
  took under 0.1 s.
- A tab that was made to miss another's saves. It can still pin an hour that was given back and then
  spent on another move. The pin lands where it was clicked, so nothing is lost.
