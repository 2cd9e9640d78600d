// The controls for sounding, steering, taking a move back and dropping parcels.
import icons { Icon }
import ../game
import ../rules/grid { Heading, Square }
import ../rules/parcels
import ../rules/towns { Town }
import ../words

pub view Report() {
  <p class="report" role="status">
    <strong>{words.news(game.voyage)}</strong>
    " "
    if not game.lanterns.is_empty() { <span id="tally">{words.tally(game.lanterns)}</span> " " }
    if game.held is some(sounding) {
      <span>{words.holding(sounding)}</span>
    } else {
      <span>{words.advice(game.voyage, game.lanterns, game.answer)}</span>
    }
    if game.voyage.has_parcel_to_drop() { " " <span>{words.parcel_advice}</span> }
  </p>
}

pub view Helm() {
  <section class="station" aria-label="Sound and steer">
    <div class="compass helm" role="group" aria-label="Helm">
      for heading in Heading.all { <HelmButton heading={heading}/> }
    </div>
    <div class="station-side">
      <h2>"Sound and steer"</h2>
      <dl class="stores">
        <div>
          <dt>"Soundings left"</dt><dd id="soundings-left">"{game.voyage.soundings_left()}"</dd>
        </div>
        <div><dt>"Hours to dusk"</dt><dd id="hours-left">"{game.voyage.hours_left()}"</dd></div>
        <div><dt>"Parcels left"</dt><dd id="parcels-left">"{game.voyage.parcels_left()}"</dd></div>
      </dl>
      <button
        class="primary"
        disabled={not game.voyage.allows(:sound)}
        on.click={game.give(:sound)}
      >
        <Icon name={icons.anchor}/>
        "Lower the line"
      </button>
    </div>
    <TakeBack/>
    <Hatch/>
  </section>
}

// Once there's an answer, it gives the square that it leads to, and marks a town that's waiting.
view HelmButton(heading: Heading) {
  live square: Square? = game.answer?.after(heading).square
  live waiting: Town? = if @square is some(square)
      and parcels.fate_at(game.plan.towns, game.reckoned_parcels, square) is :arrived(town) {
    town
  } else {
    none
  }

  <button
    aria-label={order_name(heading)}
    aria-description={if @square is some(square) { words.destination(square, @waiting) }}
    data-tip={order_name(heading)}
    class.waiting={@waiting is not none}
    disabled={not game.voyage.allows(:steer(heading))}
    on.click={game.give(:steer(heading))}
  >
    <Arrow east={heading.eastward} south={heading.southward}/>
    if @square is some(square) { <span>{square.name()}</span> }
    if @waiting is not none { <Icon name={icons.package} class="wanted"/> }
  </button>
}

view TakeBack() {
  <button disabled={not game.voyage.allows(:take_back)} on.click={game.give(:take_back)}>
    <Icon name={icons.undo_2}/>
    "Take back"
  </button>
}

view Hatch() {
  <button disabled={not game.voyage.allows(:drop_parcel)} on.click={game.give(:drop_parcel)}>
    <Icon name={icons.package}/>
    "Drop a parcel"
  </button>
}

pub fn order_name(heading: Heading) -> Text {
  if heading == :drift { "Drift" } else { "Swim {heading.label}" }
}

// An arrow that points so far east and south, or a ring if that's nowhere.
pub view Arrow(east: Int, south: Int) {
  <svg class="arrow" viewBox="-10 -10 20 20" aria-hidden="true">
    if east == 0 and south == 0 {
      <circle r="3.5"/>
    } else {
      reach = 2.5 + 2.0 * F64(east).hypot(F64(south))
      <path
        d="M {-reach} 0 H {reach} m -4 -3.5 l 4 3.5 l -4 3.5"
        transform="rotate({F64(south).atan2(F64(east)).to_degrees()})"
      />
    }
  </svg>
}
