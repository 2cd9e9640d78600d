# Reviews

## 2027-01-09, at ba06d28

One bug was found. "The pilot's voyage" here is voyage 1 in a breeze, after the keys
`l q l c l e l a l q l`. It's then 11:00, and the whale is over T14 in a wind of 1 east.

### Bug: at full zoom, a double click pins some other square

- **Input.** Open voyage 1 in a breeze, and lower the line. Press "Zoom in" twice, and double-click
  K16.
- **Right answer.** The position reads K16. README.md says "A double click pins that square and
  zooms", and the help says the same. A single click there does pin K16.
- **What it did.** The chart zoomed all the way out, and the position read F8. In the same way, N21
  gave R28, and J22 gave B32.
- **The harm.** It replaces a right answer, and the mail has one try. Sail the pilot's voyage, and
  name T14 and 1 east. Press "Zoom in" twice, and then Up and Down to bring the pin into view. The
  advice says "That's our fix." Double-click T14, and the position becomes R7. Drop the mail, and
  it's lost: "We were over T14 (not R7)".
- **Where.** With a mouse at 1400 × 900 and 1366 × 680, and with a double tap at 390 × 844. It's the
  same if full zoom was reached by the wheel, a pinch or two double clicks. At the lesser zooms that
  were tried, the right square was pinned.

### For the owner to decide

Each was seen. README.md names the first five as limits or rules.

1. **A rollback loses each voyage that has a take-back.** Deliver voyage 1 with one move taken back,
   serve the page from f1176f2, reload, and lower the line. The page says that a voyage couldn't be
   read. Once today's page is back, the delivery and its seals are still gone, and only
   `whale.journal.replaced` has them. An old tab that was merely left open did no such harm: it gave
   the same notice, and then said that it couldn't save its own move.
2. **With full storage, a reload undoes play, even the mail.** The page warns that it couldn't save.
   A voyage that was then delivered reopened at 07:00, with another try.
3. **A misspelled field empties a voyage with no notice.** With `orders` changed to `order` in the
   saved text, a delivered voyage opened at 06:00, under "1 delivered". It takes an edit by hand.
4. **A parcel makes a slip stand.** After the pilot's voyage, swim south and drop a parcel, and U
   does nothing. The ticket names only a sounding and the mail. "Drop a parcel" is next to "Take
   back", and doesn't ask first, so a miss there costs both the parcel and the hour.
5. **A small laptop scrolls.** The fullest day fits at 1366 × 680, as README.md says. At 1366 × 625,
   about what a 768-pixel screen may leave a page, it's 31 pixels too tall, and 52 with the postcard.
6. **At 320 pixels wide, the zoom buttons cover half of the label "Spot heights".**
7. **A held sounding hides "That's our fix."** After the pilot's voyage, press the first sounding,
   and name X11 and 1 east. That's the overlay's one answer, but the advice still says "Pin where we
   were at 06:00". README.md gives no such exception.
8. **A mistyped link opens another voyage with no notice.** In a fresh browser, `?voyage=10000` gave
   voyage 1, and `?voyage=7&weather=Gale` gave voyage 7 in a breeze.

### What else was tried

All of it was on the built page, in Chromium.

- About 4,100 random steps over 60 plays of 30 voyages, in both weathers, against a separate model
  of the rules. They mixed moves, take-backs, soundings, parcels, pins, winds, held soundings, the
  overlay, reloads and two tabs. The counts, every spark, the logbook, the helm and the seals agreed.
  One click pinned nothing: it came a moment after another on P36, with the first sounding between.
- Held U and Enter, Caps Lock, quick repeated presses, a double click on "Drop the mail", and keys
  while a dialog is open.
- A killed browser, blocked storage, a journal cut short, and one with 8,000 voyages, where a move
  took under 0.1 s.
- A tab that was made to miss another's saves. It can still pin an hour that was given back and then
  spent on another move. The pin lands where it was clicked, so nothing is lost.

## 2027-01-09, a second review, at 0a6533d

It looked where the first didn't: at what the browser and the screen do to the page, at choosing a
voyage, and at the higher numbers. One new bug was found, which is milder than the one above. The
code hasn't changed, so that one still stands.

### Bug: after the browser resets its graphics, the map stays blank

- **Input.** Open voyage 1 in a breeze, lower the line, and pin T14. Then have Chromium restart its
  GPU process, as it does after a graphics driver's fault. Swim northwest, and sound again.
- **Right answer.** The map comes back, since the browser restores all four canvases and tells the
  page so. SPEC.md says "The player has a good terrain map".
- **What it did.** The whole chart went blank, with no notice, while the sky came back. It was still
  blank 10 seconds later. The move and the sounding brought back the sparks and the track, but on an
  empty dark box, with no terrain, towns, reaches, letters or numbers.
- **The harm.** There's nothing to steer or pin by. Nothing saved is lost, and a reload or "Spot
  heights" brings the map back, if the player thinks of it.
- **How to see it.** The reset was forced, by the DevTools command `Browser.crashGpuProcess`. The
  canvases were put on a GPU in headless Chromium by `--enable-gpu --use-gl=angle
  --use-angle=swiftshader --enable-unsafe-swiftshader --ignore-gpu-blocklist
  --enable-gpu-rasterization`. It happened both with reduced motion and without.

### For the owner to decide

Each was seen. The numbers go on from the first review's.

9. **The overlay's switch can turn itself on as the mail goes, and cost the next voyage a seal.**
   Turn the overlay off, and sail the pilot's voyage. Turn it on in voyage 9, and come back, where
   it's still off. Deliver the mail, with "No overlay", and the switch goes on. Press "Next voyage"
   and sound, and the overlay shows. It follows from README.md's rule that voyages share the switch.
10. **In a high-contrast theme, the legend has no tints.** With forced colors it reads "Sea 0 1 2 …
    Summit" in white on black, and the logbook's heights lose theirs too. The map keeps its tints,
    but has no key. Spot heights and the pointer's label are the ways round it.
11. **A zoomed chart stays zoomed when the mail goes.** At full zoom, with P26 named and the whale
    over T21, none of the true track was in view.
12. **On a phone, the mail's fall plays out of sight.** At 390 × 844 the page scrolls to the
    postcard, which leaves all of the sky above the screen.
13. **"Voyages" keeps its suggested number when the weather is changed.** With voyage 2 in a gale
    finished, open it from voyage 1 in a breeze, pick the gale, and set sail. That opens the old
    postcard, and not a new voyage.
14. **The keys go by letter, and not by place.** The L key of a Russian layout didn't lower the line.
15. **Within a pixel of a square's edge, a click can pin its neighbor.** At 1536 × 730, with 1.25
    device pixels to one, the pointer's label said L29 and the click pinned K29. Of 360 random clicks
    and taps, 6 missed like that, all on an unzoomed chart and none at one device pixel to one.

### What else was tried

All of it was on the built page, in Chromium. Phones, screens and the keyboard were emulated.

- 1,000 voyages, every twentieth number down from 9,999 in both weathers, with the pilot's orders
  from native code. In the browser each had the same soundings, par, round and postcard's town, and
  earned all four seals. They were opened in turn in one tab. None took over 0.4 s, and the script's
  memory stayed under 9 MB.
- Serving it from a subfolder, links with stray or badly escaped parts, and odd numbers in "Voyages".
- Back and Forward to a page that the browser had kept, after another tab had played on.
- Double clicks on "Cancel" and "Back to the chart", which can lie over the chart, "Take back" or
  "Drop the mail". None went through. Five quick clicks on "Drift" or "Take back" all counted.
- Resizing a zoomed chart between 360 and 2,560 pixels wide, and tabbing past it. Its border stayed
  in line. The other mouse buttons, and a drag that ends outside the chart, pinned nothing.
- A whole voyage on a phone held sideways, where a swipe over the chart still scrolls the page.
