// The top sheet over the chart, where the navigator tries the track against the country.
import browser
import ../game
import ../paint/country
import ../paint/lanterns
import ../paint/sheet { Point }
import ../paint/strokes { Pen, apart }
import ../paint/tracks
import ../rules/grid { Square }
import ../rules/tracing { Pin, Tracing }

pub view TracingPaper() {
  var pointed: Square? = none

  task repaint {
    restart on game.voyage, game.tracing, game.held, @pointed

    await next_draw()
    pen = document.element("canvas#tracing").get_context("2d") else return
    country.over_map(pen, () => paint(pen, @pointed))
  }

  <canvas
    id="tracing"
    width={sheet.width}
    height={sheet.height}
    role="presentation"
    on.pointermove={@pointed = if event.touch { none } else { square_of(event) }}
    on.pointerleave={@pointed = none}
    on.click={if square_of(event) is some(square) { game.pin(square) }}
  ></canvas>
}

fn square_of(event: PointerEvent) -> Square? {
  scale = sheet.width / event.width
  sheet.square_under(Point { x: event.x * scale, y: event.y * scale })
}

fn paint(pen: Pen, pointed: Square?) {
  (ground, log) = (game.voyage.ground, game.voyage.log)
  if game.held is some(sounding) {
    lanterns.outline_region(pen, Set.of(ground.squares_at(sounding.height)), tracks.pencil)
  }

  if game.sketch is some(fix) { tracks.paint(pen, ground, log, fix, tracks.pencil) }
  square = pointed else return
  if game.can_trace { paint_preview(pen, square) }
  tracks.paint_label(pen, square, "{square.name()} · height {ground.height(square)}")
}

// How the track would lie if it were pinned here.
fn paint_preview(pen: Pen, square: Square) {
  trial = Tracing { ..game.tracing, pin: Pin { hour: game.pin_hour, square } }
  fix = trial.sketch(game.voyage.log) else return
  apart(pen, () => {
    pen.global_alpha = 0.7
    tracks.paint(pen, game.voyage.ground, game.voyage.log, fix, tracks.pencil)
  })
}
