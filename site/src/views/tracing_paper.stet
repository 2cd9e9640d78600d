// The top sheet over the chart, where the navigator tries the track against the country.
import browser
import extra/zoomable { Zoom }
import ../game
import ../paint/country
import ../paint/labels { Label }
import ../paint/lanterns
import ../paint/panning
import ../paint/parcel_marks
import ../paint/regions
import ../paint/sheet { Area, Point }
import ../paint/strokes { Pen, apart }
import ../paint/tracks
import ../rules/grid { Fix, Square }
import ../rules/overlay
import ../rules/parcels { Parcel }
import ../rules/tracing { Pin, Tracing }
import ../words
import ./easel { easel }

// `border_label` gets the pointer's label when a zoomed chart has no room for it.
pub view TracingPaper(zoom: Zoom, edit border_label: Text?) {
  var pointed: Square? = none
  live shown = panning.in_view(zoom)

  // A double click zooms as its second press is let go, which is before that click is heard. So a
  // click goes by how the sheet lay when it was pressed.
  var at_press: Placing? = none

  // Once the chart has moved, the pointer is over some other square.
  task forget_pointer {
    restart on zoom

    @pointed = none
  }

  live picture = easel((pen, _) => paint_all(pen))

  fn paint_all(pen: Pen) {
    paint(pen, @pointed)
    @border_label = if @pointed is some(square) { label_pointer(pen, square, zoom) } else { none }
  }

  task repaint {
    restart on game.voyage, game.lanterns, game.tracing, game.held, @pointed

    await next_draw()
    @picture.repaint()
  }

  <canvas
    id="tracing"
    width={sheet.width}
    height={sheet.height}
    role="presentation"
    on.pointermove={
      @pointed = if event.touch { none } else { Placing(event, @shown).square_of(event) }
    }
    on.pointerleave={@pointed = none}
    on.pointerdown={@at_press = Placing(event, @shown)}
    on.click={if @at_press?.square_of(event) is some(square) { game.pin(square) }}
    on.mount={@picture.hold(element)}
  ></canvas>
}

// Where the sheet lies in the window, and which part of it is in view.
type Placing { left: F64, top: F64, width: F64, shown: Area }

fn Placing.new(event: PointerEvent, shown: Area) -> Placing {
  Placing {
    left: event.client_x - event.x,
    top: event.client_y - event.y,
    width: event.width,
    shown,
  }
}

fn Placing.square_of(self, event: PointerEvent) -> Square? {
  scale = sheet.width / @width
  point = Point { x: (event.client_x - @left) * scale, y: (event.client_y - @top) * scale }
  if @shown.has(point) { sheet.square_under(point) } else { none }
}

// Nothing here may hide a spark of the overlay, which lies under this sheet.
fn paint(pen: Pen, pointed: Square?) {
  ground = game.voyage.ground
  lit = overlay.places(game.lanterns)
  country.over_map(pen, () => {
    if game.held is some(sounding) {
      regions.outline(pen, Set.of(ground.squares_at(sounding.height)), tracks.pencil)
    }

    if game.sketch is some(fix) { paint_track(pen, fix, game.reckoned_parcels, lit, 1.0) }
    if game.can_trace and pointed is some(square) { paint_preview(pen, square, lit) }
  })
}

// A zoomed chart's border lies over this sheet's. So if the label has to go there, this returns its
// text, and paints nothing.
fn label_pointer(pen: Pen, square: Square, zoom: Zoom) -> Text? {
  text = words.label(game.voyage.ground, game.plan.towns, square)
  (label, lit) = (Label(pen, square, text), overlay.places(game.lanterns))
  at = if zoom.scale == 1.0 {
    label.room_on_sheet(lit)
  } else {
    label.room_in(panning.in_view(zoom), lit) else return text
  }

  label.paint(pen, at)
  none
}

// How the track would lie if it were pinned here, unless that's how it lies already.
fn paint_preview(pen: Pen, square: Square, lit: Set<Square>) {
  trial = Tracing { ..game.tracing, pin: Pin { hour: game.pin_hour, square } }
  if trial.sketch(game.voyage.log) is some(fix) and fix != game.sketch {
    paint_track(pen, fix, [], lit, 0.7)
  }
}

fn paint_track(pen: Pen, fix: Fix, parcels: [Parcel], lit: Set<Square>, opacity: F64) {
  apart(pen, () => {
    pen.global_alpha = opacity
    tracks.paint(pen, game.voyage.ground, game.voyage.log, fix, tracks.pencil, lit: lit)
    parcel_marks.paint(pen, parcels, tracks.beaded(game.voyage.log, fix).map(sheet.center_of))
  })

  stops = tracks.stops(game.voyage.log, fix)
  lanterns.paint_through(pen, game.voyage.weather, game.lanterns, square => {
    stops.any(stop => stop.distance_to(square) <= tracks.ink_spread)
  })
}
