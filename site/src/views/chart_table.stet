// The chart, with its legend and switches.
import browser
import ../game
import ../keys
import ../paint/country
import ../paint/ending
import ../paint/lanterns
import ../paint/sheet
import ../paint/strokes { Pen }
import ../rules/chart { highest }
import ../rules/parcels
import ../rules/voyage { Verdict }
import ./chart_frame { ChartFrame }
import ./easel { easel }
import ./height_chip { HeightChip }
import ./tracing_paper { TracingPaper }

const zoomed_scale = 1.5

pub view ChartTable() {
  var border_label: Text? = none

  <section class="chart-table" aria-label="Chart" on.mount={keys.intercept_arrows(element)}>
    <ChartFrame>
      <Country is_zoomed={chart_frame.is_zoomed}/>
      <Lanterns/>
      if game.voyage.verdict is some(verdict) {
        <Reveal verdict={verdict}/>
      } else {
        <TracingPaper zoom={chart_frame.zoom} border_label={edit @border_label}/>
      }
    </ChartFrame>
    if game.voyage.verdict is none and @border_label is some(label) {
      <p class="border-label">{label}</p>
    }
    <div class="chart-tools">
      <Legend/>
      <label>
        <input
          type="checkbox"
          role="switch"
          checked={game.shows_overlay}
          on.change={game.show_overlay(checked)}
        />
        "Overlay"
      </label>
      <label>
        <input
          type="checkbox"
          role="switch"
          checked={game.shows_heights}
          on.change={game.show_heights(checked)}
        />
        "Spot heights"
      </label>
    </div>
  </section>
}

// This canvas has small lettering, so it has just as many pixels as the screen gives it.
view Country(is_zoomed: Bool) {
  var screen_width = sheet.width
  live scale = if is_zoomed {
    zoomed_scale
  } else {
    (@screen_width / sheet.width).clamp(0.25, zoomed_scale)
  }

  fn measure(canvas: HTMLCanvasElement) {
    @screen_width = F64(canvas.client_width) * window.device_pixel_ratio
  }

  live picture = easel((pen, _) => paint(pen))

  fn paint(pen: Pen) {
    pen.canvas.width = (sheet.width * @scale).round()
    pen.canvas.height = (sheet.height * @scale).round()
    pen.scale(@scale, @scale)
    country.paint(pen, game.plan.voyage.ground, game.plan.towns, game.shows_heights)
  }

  task repaint {
    restart on game.shows_heights, @scale

    await next_draw()
    @picture.repaint()
  }

  <canvas
    id="country"
    role="img"
    aria-label="A terrain map"
    on.mount={
      @picture.hold(element)
      measure(element)
      ResizeObserver(_ => measure(element)).observe(element)
    }
  ></canvas>
}

view Lanterns() {
  live picture = easel(paint)

  fn paint(pen: Pen, progress: F64) {
    country.over_map(
      pen,
      () => lanterns.paint(
        pen, game.voyage.weather, game.plan.towns, game.lanterns, game.change, progress,
      ),
    )
  }

  task repaint {
    restart on game.lanterns

    await next_draw()
    await @picture.play(900ms)
  }

  <canvas
    id="lanterns"
    width={sheet.width}
    height={sheet.height}
    aria-hidden="true"
    on.mount={@picture.hold(element)}
  ></canvas>
}

view Reveal(verdict: Verdict) {
  live town = game.plan.town_nearest(verdict.truth.square)
  live dropped = parcels.along(game.plan.towns, game.voyage.log, verdict.truth)
  live picture = easel(paint)

  fn paint(pen: Pen, progress: F64) {
    country.over_map(pen, () => ending.paint(pen, game.voyage, verdict, @town, @dropped, progress))
  }

  <canvas
    id="reveal"
    width={sheet.width}
    height={sheet.height}
    role="img"
    aria-label={
      if verdict.is_delivered() {
        "The whale's true track"
      } else {
        "The whale's true track, over the one that you named"
      }
    }
    on.mount={
      @picture.hold(element)
      await @picture.play(2500ms)
    }
  ></canvas>
}

view Legend() {
  <div class="legend" role="group" aria-label="Heights">
    <span>"Sea"</span>
    for height in 0..=highest { <HeightChip height={height}/> }
    <span>"Summit"</span>
  </div>
}
