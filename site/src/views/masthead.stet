// The title, and the choice of a voyage.
import icons { Icon }
import widgets/dialog
import ../game
import ../rules/grid { Weather }
import ../rules/plan { Ticket, VoyageNumber }
import ./help

pub view Masthead() {
  var is_choosing = false
  live deliveries = game.journal.deliveries()

  <header class="masthead">
    <h1>"Where Has the Whale Drifted?"</h1>
    <p id="voyage">
      "Voyage {game.ticket.number} · {game.ticket.weather.label} · Par {game.plan.par}"
      " · " <span>"Pilot's round {game.plan.round}"</span>
      if @deliveries > 0 { " · {@deliveries} delivered" }
    </p>
    <button on.click={@is_choosing = true}><Icon name={icons.map}/><span>"Voyages"</span></button>
    <button on.click={help.open()}>
      <Icon name={icons.circle_question_mark}/><span>"How to play"</span>
    </button>
    if @is_choosing { <VoyageChooser on.close={@is_choosing = false}/> }
  </header>
}

view VoyageChooser(on.close) {
  var number: VoyageNumber? = game.journal.next_after(game.ticket).number
  var weather = game.ticket.weather

  fn set_sail() {
    game.embark(Ticket { number: @number else return, weather: @weather })
    on.close()
  }

  <dialog.Dialog aria-label="Choose a voyage" on.close={on.close()}>
    <form on.submit={set_sail()}>
      <h2>"Choose a voyage"</h2>
      <label>
        "Voyage number"
        <input inputmode="numeric" value={edit @number}/>
        <small>"From 1 to 9999. Each has its own country, and is kept as you leave it."</small>
      </label>
      <fieldset>
        <legend>"Weather"</legend>
        for choice in Weather.all {
          <label>
            <input
              type="radio"
              name="weather"
              checked={@weather == choice}
              on.change={@weather = choice}
            />
            "{choice.label}: one of {choice.winds().size} winds"
          </label>
        }
      </fieldset>
      <footer>
        <button type="button" on.click={on.close()}>"Cancel"</button>
        <button class="primary" disabled={@number is none}>"Set sail"</button>
      </footer>
    </form>
  </dialog.Dialog>
}
