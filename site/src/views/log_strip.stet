// The logbook, as a strip of soundings with the moves between them, and a line of parcels.
import icons { Icon }
import ../game
import ../rules/logbook { Sounding }
import ../rules/parcels { Parcel }
import ../rules/voyage { soundings_allowed }
import ../words
import ./height_chip { HeightChip }
import ./helm { Arrow }

pub view LogStrip() {
  <section class="logbook" aria-label="Logbook">
    <Soundings/>
    <Parcels/>
    if game.voyage.verdict is some(verdict) and not verdict.is_delivered() {
      <p class="log-note">{words.checked_answer(verdict.named)}</p>
    }
  </section>
}

view Soundings() {
  live log = game.voyage.log

  <ol class="log" aria-label="Soundings and moves">
    for hour in 0..=@log.hour() {
      if hour > 0 {
        heading = @log.headings[hour - 1]
        <li class="move" aria-label={helm.order_name(heading)}>
          <Arrow east={heading.eastward} south={heading.southward}/>
        </li>
      }
      if @log.soundings.first_where(sounding => sounding.hour == hour) is some(sounding) {
        <li><SoundingCard sounding={sounding}/></li>
      }
    }
    for spent in @log.soundings.size..soundings_allowed {
      <li class="unspent" aria-hidden="true">
        if spent + 1 == game.plan.par { "par" }
      </li>
    }
  </ol>
}

view Parcels() {
  <div class="log-parcels">
    if game.voyage.log.parcel_hours.is_empty() {
      <span>"No parcels dropped"</span>
    } else {
      <span>
        if game.answer is none { "Parcels" } else { "Parcels, by your fix" }
      </span>
      <ol class="parcels" aria-label="Parcels">
        if game.answer is none {
          for hour in game.voyage.log.parcel_hours {
            <li><Icon name={icons.package}/><time>{words.clock(hour)}</time></li>
          }
        }
        for parcel in game.reckoned_parcels key parcel.hour {
          <ParcelLine parcel={parcel} fate={words.reckoned_fate(parcel.fate)}/>
        }
      </ol>
    }
  </div>
}

pub view ParcelLine(parcel: Parcel, fate: Str) {
  <li class={if parcel.has_arrived() { "arrived" } else { "astray" }}>
    <Icon name={if parcel.has_arrived() { icons.package_check } else { icons.package_x }}/>
    <span><time>{words.clock(parcel.hour)}</time> " {parcel.square.name()} {fate}"</span>
  </li>
}

// Once the track is pinned, each card also says whether the chart agrees with it there.
view SoundingCard(sounding: Sounding) {
  <button
    class="sounding plain"
    data-tip="Pin the track by this sounding"
    aria-pressed={game.held == sounding}
    disabled={not game.can_trace}
    on.click={game.toggle_hold(sounding)}
  >
    <HeightChip height={sounding.height}/>
    <time>{words.clock(sounding.hour)}</time>
    if game.sketch is some(fix) {
      charted = game.voyage.ground.height(game.voyage.log.square_at(sounding.hour, fix))
      if charted == sounding.height {
        <span class="check agrees">"fits"</span>
      } else {
        <span class="check differs">"map {charted}"</span>
      }
    }
  </button>
}
