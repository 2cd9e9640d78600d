// How to play.
import widgets/dialog
import widgets/shortcuts
import ../keys
import ../rules/voyage { hours_of_daylight, soundings_allowed }

var is_open = false

pub fn open() { @is_open = true }

pub view Help() {
  if @is_open {
    <dialog.Dialog class="help" aria-label="How to play" on.close={@is_open = false}>
      <h2 tabindex="-1" autofocus>"How to play"</h2>
      <p>
        "Your city rides a whale over unbroken cloud, and the mail is due by dusk. "
        "Find out where you are, and which way the wind is carrying you."
      </p>
      <Steps/>
      <p>
        <strong>"The overlay"</strong>
        " lights exactly the places and winds that fit all your soundings. "
        "For the real puzzle, turn it off before your first sounding, and climb toward the rare heights."
      </p>
      <p id="marks">
        <strong>"Each lit square"</strong>
        " is a little wind rose, with a spark for every wind that fits there. "
        "A white spark in the middle is the calm. Any other lies the way that its wind blows: "
        "gold and one step out for a push of 1, or blue and two steps out for a gale's push of 2. "
        "So a blue spark two steps up and one to the right is 1 east, 2 north. "
        "A faint dot is only a guide, and no wind. "
        "When few answers are left, their squares become dark lanterns with gold frames, and are read in the same way. The sparks show through your track. Zoom in for a closer look."
      </p>
      <p>
        <strong>"Par"</strong>
        " is how many soundings the old pilot needed on this voyage, knowing no more than you."
      </p>
      <details>
        <summary>"Keys"</summary>
        <shortcuts.Sheet commands={keys.commands()}/>
      </details>
      <button class="primary" on.click={@is_open = false}>"Back to the chart"</button>
    </dialog.Dialog>
  }
}

view Steps() {
  <ol>
    <li>
      <strong>"Sound."</strong>
      " The line gives the height of the square below, from 0 for the sea to 9. You have {soundings_allowed} soundings."
    </li>
    <li>
      <strong>"Steer."</strong>
      " Each of your {hours_of_daylight} hours, the whale swims two squares, straight or diagonally, or else drifts. "
      "Then the wind adds its push, which is the same all day. Leave by one edge of the chart, and you come back by the opposite one."
    </li>
    <li>
      <strong>"Trace."</strong>
      " Pin the chart where you think you are, and pick a wind. Your track appears, with a green ring for each sounding that fits. "
      "To pin it by an earlier sounding, press that in the logbook first."
    </li>
    <li>
      <strong>"Drop the mail."</strong>
      " You have one try, and both your position and the wind must be right."
    </li>
  </ol>
}
