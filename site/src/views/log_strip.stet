// The logbook, as a strip of soundings with the moves between them.
import ../game
import ../rules/logbook { Sounding }
import ../words
import ./chart_table { HeightChip }
import ./helm { Arrow }

pub view LogStrip() {
  live log = game.voyage.log

  <ol class="log" aria-label="Logbook">
    for hour in 0..=@log.hour() {
      if hour > 0 {
        heading = @log.headings[hour - 1]
        <li class="move" aria-label={helm.order_name(heading)}>
          <Arrow east={heading.eastward} south={heading.southward}/>
        </li>
      }
      if @log.soundings.first_where(sounding => sounding.hour == hour) is some(sounding) {
        <li><SoundingCard sounding={sounding}/></li>
      }
    }
    for _ in 0..game.voyage.soundings_left() { <li class="unspent" aria-hidden="true"></li> }
  </ol>
}

view SoundingCard(sounding: Sounding) {
  <div class="sounding">
    <HeightChip height={sounding.height}/>
    <time>{words.clock(sounding.hour)}</time>
  </div>
}
