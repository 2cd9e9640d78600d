# Where Has the Whale Drifted

A city rides a sky whale over unbroken cloud, and its navigator has lost their place. You have a good
map, a line that measures the ground's height, and some say in where the whale swims. An unknown,
steady wind adds to every move. Work out where you are and what the wind is, and drop the mail.

It's a web page written in Stet, and drawn on 2D canvases. Stet's pages are experimental, and this
one has only been tried in Chromium.

    stet run --watch    # serves it at http://127.0.0.1:8080, with Node 22.15 or later
    stet release        # writes the site to site/dist

## How to play

1. **Lower the line** to learn the height below you, from 0 for the sea to 9.
2. **Steer** toward distinctive country, and sound again. "Take back", or U, undoes a slip, until you
   lower the line or drop a parcel.
3. **Pin the chart and pick a wind.** Your track appears on it, with a green ring for each sounding
   that fits. To pin the track by an earlier sounding, press that in the logbook first.
4. **Carry your three parcels to the towns.** Drop each inside the dashed red line round a town that
   hasn't had one. The helm shows where each move leads, if your answer is right.
5. **Drop the mail.** You have one try, and it ends the voyage.

The overlay lights every place and wind that still fits. Turn it off before the first sounding for
the real puzzle. A delivery earns one seal, keeping within par a second, never seeing the overlay a
third, and matching the pilot's round of parcels a fourth. Press `?` for the keys.

Each lit square is a little wind rose, with a spark for every wind that fits there. The calm is
white, and in the middle. Any other wind lies the way that it blows, a step out for each square that
it pushes, and is gold, or blue if it pushes 2. With 40 answers or fewer, the lit squares are dark
lanterns with gold frames, which cover the ground. The sparks show through your track, whose beads
have no digit on a lit square. The pointer's label moves off the lit squares, into the border if it
has to.

On a track, a box with a tick is a parcel that arrived, and a diamond with a cross is one that was
lost. It sits at a corner of its square if a bead, the letter or another parcel has the middle.

There are 9,999 voyages in a breeze, and as many in a gale. Each is kept in the browser as you leave
it, and the page's address gives a friend the same one.

## The rules

From the brief:

- Positions, winds and heights are whole grid units.
- The wind stays the same all voyage, and adds to every move.
- The overlay keeps exactly the positions and winds that fit all the soundings.
- The first sounding has many matches, which here means at least 90 of the 864 squares.

Parcels:

- Every voyage carries three, and any town will take one. One can be dropped from the first sounding
  until the mail has gone, at most once between moves, and also after the last move. It needs no
  pin, costs no hour or sounding, and has no key.
- A town's reach is its own square and the eight around it. A parcel arrives exactly when the whale
  is really over the reach of a town that has had none. Otherwise it's lost. It's never taken back.
- Dropping one reveals nothing before the mail has gone, and leaves the overlay as it was.
- The chart outlines each reach, hiding no spark and changing no tint. Inside one, the pointer's
  label names the town.
- Once a pin and a wind are named, each helm button gives the square that it leads to, and is marked
  if that's in the reach of a town that's still waiting. The pinned track and the logbook show what
  became of each parcel. All this follows the player's answer alone, right or wrong, and doesn't
  count as seeing the overlay.
- The pilot's round is the most towns that any route could serve, three at most, from the hour of
  her last sounding until dusk, both included.
- The mail ends the voyage even with parcels aboard. So the advice mentions them for as long as one
  could be dropped, now or after a move.
- The postcard and the true track then show what really became of each. After lost mail, the logbook
  still goes by the named answer.
- "Full round" is earned when the mail is delivered and at least as many parcels arrived as the
  pilot's. It can be earned on every voyage. The other seals and the count of deliveries ignore
  parcels.
- A parcel is saved like any other order. A voyage that was saved before there were parcels has
  dropped none.

Taking a move back:

- "Take back", or U, undoes the latest move, whether a swim or a drift, and gives its hour back. The
  whale, the clock, the logbook, the overlay and the helm are as they were before it. Another press
  undoes the move before, but a held key undoes only one. It works at dusk too.
- A move stands once the line has been lowered after it, and so does every move once the mail has
  gone. Whenever none can be taken back, the button is off and the key does nothing.
- A move also stands once a parcel has been dropped after it, since a parcel is never taken back.
- A move that's been taken back counts for nothing: not against the 12 hours, nor on the true track,
  nor for any seal.
- The named wind stays. The pinned track keeps its place on the chart, less its last leg. If the pin
  was at that leg's end, it goes back to the leg's start.
- It's free, as often as the player likes, and is saved like any other order. Like any other, it
  lets go of a sounding that's held.

Decided here, where the brief is silent:

- The world is round, so the whale leaves by one edge of the chart and comes back by the opposite one.
- A voyage has 8 soundings and 12 moves. It begins with a sounding, and has at most one between moves.
- A move is two squares, straight or diagonal, or none. The wind adds up to 1 along each axis in a
  breeze, and up to 2 in a gale. It may be calm.
- The chart shows every position and wind that fits, and none that doesn't. Two different sets of
  answers never look the same on it.
- The overlay never changes the tint of an unlit square, even while it changes. Only sparks are ever
  there, as they fly over or shrink away. A lit square's frame is plain to see on every tint.
- The mail arrives only if both the position and the wind are right.
- After lost mail the chart shows the named track and its rings too, paler and beneath the true one.
  The logbook's cards check that answer, and the words beside them give it.
- Spot heights take the place of the towns' names, and each town keeps its dot. Once the mail has
  gone, the chart names the postcard's town either way.
- Pointing at a square gives its name and height, and previews the track there, unless that would
  be the pinned track.
- Lit squares keep their spot heights, since the pointer's label gives any that's buried.
- At every zoom, a double click or tap pins the square that a single one would. It zooms in too, or
  from full zoom all the way out.
- At every zoom, the border has the letter or number of each row and column in view. What lies
  under the border is out of view, and can't be pinned. The pointer's label keeps inside the border,
  or goes on it. The chart doesn't glide as it zooms or pans, so the two are always in line.
- The helm goes on marking a waiting town at dusk, and when no parcel is left. Only the pinned track
  and the true one have parcels on them: a preview has none, nor has the paler track after lost mail.
- From the first sounding until the mail has gone, the arrows move the pin and Shift with an arrow
  turns the wind, zoomed or not, and also when the chart has the focus. If one leaves any of the
  pin's square out of view, the chart pans to show it, at the same zoom. Otherwise it stays still.
  The pin's square is the one that the track turns about, even if the whale has moved on since it
  was pinned. Before and after, the arrows pan a zoomed chart that has the focus.
- With one answer left on the overlay, the advice asks for it. While the player's pin and wind give
  that very answer, it says "That's our fix." instead.
- Tabs share each voyage. One that has missed another's orders catches up when it next saves, and
  an order that was chosen from its old logbook isn't carried out. Nor is a pin for an hour that has
  since been given back.
- All voyages share the overlay's switch, but one that's under way without the overlay stays so
  until it's turned on in that voyage.
- Dropping the mail leaves the switch as it showed. If that was off, it's as though it had just been
  turned off, so the next voyage opens without the overlay.
- After the browser resets its graphics, the chart and the sky come back by themselves, as they were.
- In a high-contrast theme, the legend and the logbook keep the map's tints. A wind that fits is
  ringed, and the named one is filled.
- The sky fills its frame, unstretched, and always has the whole city, whale and sounding. On a phone
  that's held sideways, the frame is made short enough to fit the screen.
- A saved voyage that can't be read starts afresh, and never costs another its orders, pin, wind or
  seals. If the journal can't be read at all, the game starts afresh. Either way the page says so,
  in a notice that stays until it's closed, and the text is kept aside. Once the journal has been
  saved again, the notice doesn't come back.
- Par is how many soundings a built-in pilot takes, going by the logbook alone. A start is used only
  if she solves it in 5 or 6. She's good but not perfect, so par can be beaten.

## What's proved

`stet prove` checks these for every chart, start and list of orders. They're in site/src/rules/ and
site/src/paint/sparks.stet. They cover the rules, and not the controls or the picture. Which square a
click pins, which order a key gives, and what the page then shows are only tested.

**The voyage**

- A new voyage has the chart, weather, start and wind that it was given, and an empty logbook.
- A move is two squares the way that its label says, or none. A breeze allows just the winds of up
  to 1 along each axis, and a gale those of up to 2.
- No order changes the wind. The whale is always where its moves have taken it from the start, with
  that wind added to each, leaving out those taken back. Positions, winds and heights are whole units.
- A sounding writes down the height of the square that the whale is over.
- An order is obeyed exactly when the rules above allow it. So a voyage never goes over 8 soundings,
  12 moves or 3 parcels, has no hour with two soundings or two parcels, can always be ended, and
  can't change once the mail has gone.
- The mail is delivered exactly when both answers are right. Lost mail earns no seal, and a delivery
  earns all four, less one for going over par, one if the overlay has been seen, and one if fewer
  parcels arrived than the pilot's.
- A numbered voyage is in the weather that was asked for, and the pilot's orders deliver its mail in
  just as many soundings as its par. That every number has a voyage is only tested.
- The traced track passes through its pin, at the pin's hour. It's an answer exactly when a wind has
  been named too.

**Taking a move back**

- The latest move can be taken back exactly when the mail hasn't gone, and no sounding or parcel has
  followed it.
- The whale is then where it was before that move, in the same wind and with the same logbook, and
  the overlay has the same answers.
- Whatever orders come before and after, the voyage is just as if that move had never been made. The
  hours, the true track and the seals are worked out from that voyage. A glimpse of the overlay in
  between still counts.
- The named wind stays, and the traced track is over the same square at each hour that's left. The
  pin moves only if it was at the last leg's end, and then goes back one hour.

**The parcels**

- A town's reach is its own square and the eight around it.
- Along any track, a parcel arrives exactly when it's in the reach of a town that has had none, and
  the reason that's given for a loss is true. No town takes two.
- The arrivals that count are those on the true track, whatever was named. No later order takes a
  parcel back, or changes its hour, its true square or its fate.
- Dropping one adds its hour to the logbook, and changes nothing else. Whether it's allowed doesn't
  depend on where the whale is, and the overlay keeps the same answers. That the page shows no more
  than this is only tested.
- On a numbered voyage, the pilot's round is how many of her parcels arrive, and her orders earn all
  four seals if the overlay stays off. That her round keeps to the rules is checked each time it's
  worked out, and that no route does better is only tested.

**The overlay**

- It keeps a position and wind exactly when the weather allows that wind, and a whale could have
  made the same moves in it, taken the same soundings and ended there. It counts no answer twice and
  never drops the truth, so a last remaining answer is the truth.
- The first sounding leaves at least 90 different squares open, each in every wind that the weather
  allows.
- Each answer's spark has the place and the color that the help describes. It's wholly inside its
  square, and overlaps no other's. Painting it in that place and color is only tested.

**The journal**

These are proved of the journal as the page holds it. Writing it to the browser's storage and reading
it back are only tested. If a save fails or a saved voyage can't be read, that voyage can lose its
orders and seals, and its mail can get a second try. The next section says when.

- Saving one voyage leaves all the others as they were.
- Saving an order, a pin, a wind or a glimpse of the overlay changes nothing else, except that taking
  a move back may shift the pin.
- A save is refused only if the rules forbid it, if it's an order from a tab that has missed some, or
  if it's a pin for a later hour than the logbook's.
- No save erases an order or a glimpse of the overlay, and taking a move back is saved as one more
  order. So the mail gets no second try, and a lost "No overlay" seal doesn't come back. That every
  glimpse is saved is only tested.
- Once a voyage's mail has gone, no save changes it. Its seals are worked out again when it's opened,
  so they last as long as its number gives the same voyage, which is only tested.
- The next voyage is the first after this one, in the same weather, that has no orders. It's this
  one only if all the others have some.
- Opening a voyage replays its saved orders, in turn. It's marked as delivered exactly when they
  deliver the mail.
- The page saves only through `record` and the two switches' functions in game.stet. What those few
  lines do is only tested.

## What's only tested

- That every number has a voyage, and always gives the same chart, towns, start, wind and par.
  test/every_voyage.stet plans all 19,998 as native code, and compares them with the published ones.
  Page tests check that the browser agrees on a few.
- That the pilot's round is the best. The same script finds the best of each voyage in another way.
- That the helm, the logbook and the pinned track go by the named answer, and the postcard by the
  truth. The reaches' outlines and the parcels' marks are read back, and so are the sparks by them.
- That the clock, the logbook, the sparks and the helm show a move as taken back, that a held U takes
  back only one, and when the advice says "That's our fix."
- All that's drawn or worded, and that the page passes the rules the right values. Page tests read
  back the map's tints, the lanterns, both tracks' rings, the towns' dots, the line, the logbook and
  the postcard. They find ink where a town's name or height should be, but what the digits and
  letters on the canvases say was only looked at.
- That the chart shows just the winds that fit. Tests read them back through the map, the overlay
  and the tracing paper together, for chosen voyages and at sample squares all through random ones.
  That includes white summits, spot heights, a track on top, and motion. The sparks in the middle of
  an animation are hardly read.
- That unlit squares are left bare, at rest and in the middle of each change, and that a lit square's
  frame has a contrast of 3 to 1 with every tint.
- That the middle of each square lies in the contour band of its own height.
- That each glimpse of the overlay is noted, and that a finished logbook is compared with the answer
  that was dropped. Both are checked after every event in every page test.
- That playing one voyage never shows another's overlay, and that lost mail's labels cover neither
  each other nor a ring.
- That the arrows do their jobs from each control and at each zoom, and keep the pin in view.
- That a double click or tap pins what a single one does, and that no order moves the overlay's
  switch.
- That a zoomed chart's border names just the rows and columns in view, in line with them.
- Reading the saved text: that the sound voyages are kept among damaged ones, that the page says so,
  and that the text is kept aside.
- Saving, a journal in the published form, links, two tabs at once, a tab that has missed another's
  saves, the count of deliveries, the keys, and the layout on a phone and in laptops' windows down
  to 680 pixels high.
- That wiped canvases come back, what a high-contrast theme shows, and that the sky isn't cropped.
  Page tests can't set these up or see them, so Python scripts in test/ drive Chromium themselves.
  Those only imitate a reset of the graphics. For a real one, run `stet build` and then
  slow/graphics_reset.py, which takes two minutes.

The answer follows from the voyage's number, so the page is no defense against someone who reads its
code, or who clears or edits what the browser has saved. If two tabs save within a few milliseconds,
one save may be lost. If the browser's storage is full, the page only warns, and plays on.

The journal is kept in Stet's `:unsent` storage, which outlasts a killed browser. The tests check
that it's there, and don't kill one. A journal in `:local` storage, where earlier versions of the
page keep theirs, is carried over at the first save. After that, neither sees the other's changes.

The journal can't be read at all if it isn't JSON with a list of `entries`, as when it's cut short or
has lost a quote. A tab that's already open then goes on from its own copy, and a new one starts
afresh, or from an earlier version's journal. The next save copies the text to the key
`whale.journal.unread`. A journal with a damaged voyage is copied to `whale.journal.replaced`, if
there's room. Each key holds only the latest such text, and an earlier version's journal just stays
where it is. A voyage's unknown fields are skipped and its missing ones are empty, so a field whose
name is misspelled gets no notice.

A version of the page from before parcels can't read a voyage that has dropped one, and treats it as
damaged. The same goes for taking a move back. So a tab that's still running one should be reloaded.

A change to terrain.stet, towns.stet, plan.stet or pilot.stet may change the numbered voyages,
including those that people have saved. `stet test --scripts` then fails.

## The code

| In site/src/ | |
|-|-|
| rules/ | The game, with no page in it |
| game.stet | The page's state, which follows from the saved orders |
| views/, keys.stet, words.stet | The controls, and what they say |
| paint/ | The chart, the overlay and the track, and which part is in view |
| sky/ | The whale, the clouds and the line |

It uses Stet's look, icons, dialog, toasts, tooltips, shortcuts and extra/zoomable. It leaves out
extra/data_table, since the logbook is one row of buttons in a fixed order, with moves between them.
