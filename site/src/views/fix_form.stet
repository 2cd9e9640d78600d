// Where the navigator names the wind, and reads back the position.
import icons { Icon }
import ../game
import ../rules/overlay
import ../words
import ./helm { Arrow }

pub view FixForm() {
  <section class="station fix" aria-label="Name your fix">
    <WindRose/>
    <div class="station-side">
      <h2>"Name your fix"</h2>
      <dl class="stores" aria-live="polite">
        <div>
          <dt>"Position"</dt>
          <dd id="position" class.blank={game.sketch is none}>
            {game.sketch?.square.name() else "pin the chart"}
          </dd>
        </div>
        <div>
          <dt>"Wind"</dt>
          <dd id="wind" class.blank={game.tracing.wind is none}>
            if game.tracing.wind is some(wind) { {words.wind_name(wind)} } else { "pick an arrow" }
          </dd>
        </div>
      </dl>
      <button class="primary" disabled={game.answer is none} on.click={game.drop_mail()}>
        <Icon name={icons.mail}/>
        "Drop the mail"
      </button>
    </div>
  </section>
}

// While the overlay is showing, the winds that still fit are lit.
view WindRose() {
  live fitting = overlay.winds(game.lanterns)

  <div class="compass rose rose-{game.voyage.weather.name}" role="group" aria-label="Wind">
    for wind in game.voyage.weather.winds() key (wind.east, wind.south) {
      <button
        aria-label="Wind: {words.wind_name(wind)}"
        data-tip={words.wind_name(wind)}
        aria-pressed={game.tracing.wind == wind}
        aria-description={if @fitting.has(wind) { "fits the soundings" }}
        class.fits={@fitting.has(wind)}
        class.ruled-out={not @fitting.is_empty() and not @fitting.has(wind)}
        disabled={not game.can_trace}
        on.click={game.name_wind(wind)}
      >
        <Arrow east={wind.east} south={wind.south}/>
      </button>
    }
  </div>
}
