# Where Has the Whale Drifted

A city rides a sky whale over unbroken cloud, and its navigator has lost their place. You have a good
map, a line that measures the ground's height, and some say in where the whale swims. An unknown,
steady wind adds to every move. Work out where you are and what the wind is, and drop the mail.

It's a puzzle for people who love maps. It's a web page written in Stet, and drawn on 2D canvases.

## Running it

    stet run --watch    # serves it at http://127.0.0.1:8080, with Node 22.15 or later
    stet release        # writes the site to site/dist

These are its checks:

    stet prove --thorough                   # proves the claims
    stet test --thorough --scripts          # runs the tests, and the scripts in test/
    stet build && slow/graphics_reset.py    # resets the browser's graphics for real

A change has to pass the proofs and the tests, which take about ten minutes. The page tests need
Chromium, and the scripts need python3 and Chromium.

## How to play

1. **Lower the line** to learn the height below you, from 0 for the sea to 9.
2. **Steer** toward distinctive country, and sound again.
3. **Pin the chart and pick a wind.** Your track appears, with a green ring for each sounding that
   fits. To pin the track by an earlier sounding, press that in the logbook first, which holds it.
4. **Carry your three parcels to the towns,** and drop each inside a town's dashed red line.
5. **Drop the mail.** You have one try, and it ends the voyage.

The overlay lights every place and wind that still fits. Turn it off before the first sounding for
the real puzzle. The key `l` lowers the line, and `q w e`, `a s d` and `z x c` steer as the helm's
three rows of buttons do. Press `?` for the other keys.

### A first voyage

In a fresh browser, the page opens on voyage 1 in a breeze.

1. Press `l q l c l e l a l q l`. That takes six soundings, with a move between each and the next.
   The heights are 2, 1, 3, 0, 1 and 1, and the overlay is left with one square.
2. Click that square, T14, and pick the wind "1 east". The advice says "That's our fix."
3. Press `w`, and drop a parcel for Heathergate.
4. Press `d e w`, and drop another for Larkford.
5. Press `q q q`, and drop the third for Ottermere.
6. Drop the mail. The postcard says "Delivered to Ottermere", and the seals are "Delivered", "Within
   par" and "Full round".

## The rules

### The voyage

- There are 9,999 voyages in a breeze, and as many in a gale. The page's address gives a friend the
  same one.
- Positions, winds and heights are whole grid units. The world is round, so the whale leaves by one
  edge of the chart and comes back by the opposite one.
- A voyage has 8 soundings and 12 moves, of an hour each. It begins with a sounding, and has at most
  one between moves. The first matches at least 90 of the 864 squares.
- A move is two squares, straight or diagonal, or none. The wind adds to every move, and stays the
  same all voyage. It adds up to 1 along each axis in a breeze, and up to 2 in a gale, or is calm.

### Taking a move back

- "Take back", or `u`, undoes the latest swim or drift, even at dusk. It's free, and another press
  undoes the move before, but a held key undoes only one.
- The move then counts for nothing: not against the hours, nor on the true track, nor for any seal.
  The whale, the clock, the logbook, the overlay and the helm are as they were before it.
- The named wind stays, and the pinned track keeps its place, less its last leg. A pin at that leg's
  end goes back to its start.
- A move stands once a sounding, a parcel or the mail has followed it. When none can be taken back,
  the button is off and the key does nothing.

### Parcels

- Every voyage carries three. One can be dropped from the first sounding until the mail has gone, at
  most once between moves, and also after the last. It needs no pin, costs no hour or sounding, has
  no key, and is never taken back.
- A town's reach is its own square and the eight around it. A parcel arrives exactly when the whale
  is really over the reach of a town that has had none, and otherwise it's lost. Dropping one reveals
  nothing before the mail has gone, and leaves the overlay as it was.
- Once a pin and a wind are named, each helm button gives the square that it leads to. It's marked if
  a town there is still waiting, even at dusk or with no parcel left. The pinned track and the logbook
  show what became of each parcel. All this follows your answer alone, right or wrong, and doesn't
  count as seeing the overlay.
- On a track, a box with a tick is a parcel that arrived, and a diamond with a cross is one that was
  lost. It sits at a corner of its square if a bead, the letter or another parcel has the middle. Only
  the pinned track and the true one have these marks.

### The mail and the seals

- The mail arrives only if both the position and the wind are right. It ends the voyage even with
  parcels aboard, and the postcard and the true track show what really became of each.
- After lost mail, the chart also shows the named track and its rings, paler and beneath the true
  one. The logbook's cards and parcels still go by the named answer, and the words beside them give it.
- Lost mail earns no seal. A delivery earns "Delivered", with "Within par" if it took no more
  soundings than par, "No overlay" if the overlay was never seen, and "Full round" if at least as many
  parcels arrived as the pilot's. Every voyage allows all four. The other three seals and the count
  of deliveries ignore parcels.
- Par is how many soundings a built-in pilot takes, going by the logbook alone. A start is used only
  if she solves it in 5 or 6, and she can be beaten. Her round is the most towns that any route could
  serve, three at most, from the hour of her last sounding until dusk, both included.

### The overlay

- It shows exactly the positions and winds that fit all the soundings, so two different sets of
  answers never look the same.
- Each lit square is a little wind rose, with a spark for every wind that fits there. The calm is
  white, and in the middle. Any other wind lies the way that it blows, a step out for each square that
  it pushes, and is gold, or blue if it pushes 2.
- A lit square's frame is plain to see on every tint. With 40 answers or fewer, the lit squares are
  dark lanterns with gold frames, which cover the ground.
- It never changes an unlit square's tint. Only sparks are ever there, as they fly over or shrink away.
- The sparks show through your track, whose beads have no digit on a lit square.
- All voyages share the overlay's switch, but one that's under way without the overlay stays so until
  it's turned on in that voyage. Dropping the mail leaves the switch as it showed. If that was off,
  it's as though it had just been turned off, so the next voyage opens without the overlay.

### The advice

- With one answer left on the overlay, the advice asks for it. While your pin and wind give that very
  answer, it says "That's our fix." instead.
- The exception is while a sounding is held. The advice then asks where the whale was at that hour,
  even if your answer is right. Pressing the sounding again lets go of it, as does any order, including
  taking a move back.
- It also mentions the parcels for as long as one could be dropped, now or after a move.

### The chart and the sky

- The chart outlines each town's reach, hiding no spark and changing no tint. Spot heights take the
  place of the towns' names, but not of their dots. Once the mail has gone, the chart names the
  postcard's town either way.
- Pointing at a square gives its name, its height and any town whose reach it's in. So lit squares
  keep their spot heights, even where those are buried. The label moves off the lit squares, and stays
  inside the border or else goes on it. Pointing also previews the track there, unless that would be
  the pinned track.
- At every zoom, a double click or tap pins the square that a single one would. It zooms in too, or
  from full zoom all the way out.
- The border has the letter or number of each row and column in view. What lies under it is out of
  view, and can't be pinned. The chart doesn't glide as it zooms or pans, so the two are always in line.
- From the first sounding until the mail has gone, the arrows move the pin and Shift with an arrow
  turns the wind, at any zoom and even if the chart has the focus. The chart pans, at the same zoom,
  only if that leaves any of the pin's square out of view. That's the square that the track turns
  about, even if the whale has moved on. Before and after, the arrows pan a zoomed chart that has the
  focus.
- The sky fills its frame, unstretched, and always has the whole city, whale and sounding. On a phone
  that's held sideways, the frame is short enough to fit the screen.
- After the browser resets its graphics, the chart and the sky come back by themselves, as they were.
- In a high-contrast theme, the legend and the logbook keep the map's tints. A wind that fits is
  ringed, and the named one is filled.

### Saving

- Each voyage is kept in the browser's journal as you leave it, with every order, including parcels
  and moves taken back. One that was saved before there were parcels has dropped none.
- The journal is in Stet's `:unsent` storage, which outlasts a killed browser. An earlier version's,
  in `:local` storage, is carried over at the first save, and also stays where it is.
- Tabs share each voyage. One that has missed another's orders catches up when it next saves. An order
  that was chosen from its old logbook isn't carried out, nor is a pin for an hour since given back.
- A saved voyage that can't be read starts afresh, and never costs another its orders, pin, wind or
  seals. The next save copies the text to the key `whale.journal.replaced`, if there's room.
- A journal can't be read at all if it isn't JSON with a list of `entries`. A tab that's open then
  goes on from its own copy, and a new one starts afresh, or from an earlier version's journal. The
  next save copies the text to `whale.journal.unread`.
- The page tells of either kind of damage, in a notice that stays until it's closed. Once the journal
  has been saved again, the notice doesn't come back.

## What's proved

`stet prove` checks these for every chart, start and list of orders. The claims are in site/src/rules/
and site/src/paint/sparks.stet. They cover the rules, and not the controls or the picture.

**The voyage.** A new one has the chart, weather, start and wind that it was given, and an empty
logbook. Moves and winds are as the rules say, and no order changes the wind. The whale is always where
its moves and that wind have taken it, and a sounding gives that square's height. An order is obeyed
exactly when the rules allow it. So a voyage keeps within its soundings, moves and parcels, can always
be ended, and can't change once the mail has gone. The traced track passes through its pin at the
pin's hour, and is an answer exactly when a wind has been named too.

**Taking a move back.** It's allowed exactly when the rules say. Whatever orders come before and after,
the voyage is just as if that move had never been made, though a glimpse of the overlay still counts.
The named wind stays, and the traced track keeps its place at each hour that's left. The pin moves only
from the last leg's end, and then goes back one hour.

**The parcels.** Along any track, a parcel arrives exactly when it's on or beside a town that has had
none, and the reason that's given for a loss is true. Those that count are on the true track, and no
later order changes one's hour, square or fate. Dropping one only adds its hour to the logbook, and
whether that's allowed doesn't depend on where the whale is.

**The mail and the seals.** The mail is delivered, and each seal is earned, exactly when the rules say.
A numbered voyage is in the weather that was asked for. The pilot's orders deliver its mail at par, her
round is how many of her parcels arrive, and she earns all four seals if the overlay stays off. That
her round keeps to the rules is checked each time that it's worked out.

**The overlay.** It keeps a position and wind exactly when the weather allows that wind, and a whale
could have made the same moves in it, taken the same soundings and ended there. It counts no answer
twice and never drops the truth. The first sounding leaves at least 90 squares, each in every wind.
Each spark is given the place and the color that the rules say, wholly inside its square and clear of
every other spark.

**The journal.** These hold for the journal as the page has it. Storing it is only tested, and the
known limits say how a voyage can still be lost.

- Saving an order, a pin, a wind or a glimpse of the overlay changes nothing else, in that voyage or
  another, except that taking a move back may shift the pin.
- A save is refused only if the rules forbid it, if it's an order from a tab that has missed some, or
  if it's a pin for a later hour than the logbook's.
- No save erases an order or a glimpse, or changes a voyage whose mail has gone. So the mail gets no
  second try, and a lost "No overlay" seal doesn't come back.
- Opening a voyage replays its orders, and it's marked as delivered exactly when they deliver the mail.
- The next voyage is the first after this one, in the same weather, that has no orders. It's this one
  only if all the others have some.
- The page saves only through `record` in game.stet and the two `show_` functions in switches.stet.
  What those do is only tested.

## What's only tested

- **The numbered voyages.** test/every_voyage.stet checks that all 19,998 exist, that each has the
  chart, towns, start, wind and par that it was published with, and that no route beats the pilot's
  round. Page tests check that the browser agrees on a few. Seals are worked out again when a voyage is
  opened, so they depend on this too.
- **The controls and the words.** Page tests check which square a click pins, what the keys and the
  switches do, and that the page passes the rules the right values. They read back what it then says,
  and check that it gives nothing away. They also check the layout on a phone, and in laptops' windows
  down to 680 pixels high.
- **The pictures.** Page tests read back the tints, contours, frames, tracks, towns, parcels, labels and
  border. They read the sparks through all three layers of the chart, on chosen voyages and at sample
  squares of random ones, but hardly in the middle of an animation. They only find ink where a canvas
  has letters or digits, and what those say was only looked at.
- **Storage.** Tests cover writing and reading the journal, its published form, damage, and tabs that
  miss each other's saves. They check that it's in `:unsent` storage, but don't kill a browser. After
  every event in every page test, they check that a glimpse of the overlay was saved, and that a
  finished logbook goes by the answer that was dropped.
- **What page tests can't set up or see.** The Python scripts in test/ check high-contrast themes, that
  the sky isn't cropped, and that wiped canvases come back. They only imitate a reset of the graphics,
  and slow/graphics_reset.py does a real one.

## Known limits

**Playing**

- Stet's pages are experimental, and this one has only been tried in Chromium, with phones emulated.
- The answer follows from the voyage's number, so the page is no defense against someone who reads its
  code, or who clears or edits what the browser has saved.
- The keys go by letter and not by place, so they don't work with a Russian layout, for example.
- A mistyped link, such as `?voyage=10000` or `weather=Gale`, opens another voyage with no notice.
- "Voyages" keeps its suggested number when the weather is changed, so it may open a finished voyage.
- "Drop a parcel" is beside "Take back" and doesn't ask first, so a miss costs the parcel and the hour.

**The screen**

- A zoomed chart stays zoomed when the mail goes, so the true track may be out of view.
- On a phone, the page scrolls to the postcard, so the mail falls out of sight.
- A window that's less than 680 pixels high may scroll. At 320 pixels wide, the zoom buttons cover half
  of "Spot heights".
- On a scaled screen, a click within a pixel of a square's edge can pin its neighbor.

**Storage**

- If the storage is full, the page only warns, and plays on. A reload then undoes what wasn't saved,
  even the mail, which gets a second try. A voyage that can't be read also loses its seals and its try.
- If two tabs save within a few milliseconds, one save may be lost.
- Each of the two keys for damaged text holds only the latest. A voyage's unknown fields are skipped
  and its missing ones are empty, so a misspelled field's name gets no notice.
- A version of the page from before parcels, or before taking back, treats a voyage that has used them
  as damaged. So an old tab should be reloaded, and rolling the site back loses those voyages. A version
  that saves in `:local` storage and this one don't see each other's changes after the first save.

## The code

| In site/src/ | What's there |
|-|-|
| rules/ | The game, with no page in it |
| game.stet, switches.stet | The game's state, which follows from the saved orders, and the two switches |
| saved_journal.stet | The journal in the browser's storage |
| views/, keys.stet, words.stet | The controls, and what they say. Every canvas is painted through views/easel.stet |
| paint/ | The chart, the overlay, the tracks and the labels, and which part is in view |
| sky/ | The whale, the clouds and the line |

Tests lie beside what they test, and a subject that spans several files has its own, such as
tabs.tests. The page tests play through player.tests, read the chart through pixels.tests, and compare
the overlay with the rules through paint/trips.tests. The scripts play through test/player.py.

A change to terrain.stet, towns.stet, plan.stet or pilot.stet may change the numbered voyages,
including those that people have saved. `stet test --scripts` then fails.

It uses Stet's look, icons, dialog, toasts, tooltips, shortcuts and extra/zoomable. It leaves out
extra/data_table, since the logbook is one row of buttons in a fixed order, with moves between them.
