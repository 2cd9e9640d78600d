// How to play.
import widgets/dialog
import widgets/shortcuts
import ../keys
import ../rules/voyage { hours_of_daylight, soundings_allowed }

var is_open = false

pub fn open() { @is_open = true }

pub view Help() {
  if @is_open {
    <dialog.Dialog class="help" aria-label="How to play" on.close={@is_open = false}>
      <h2 tabindex="-1" autofocus>"How to play"</h2>
      <p>
        "Your city rides a whale over unbroken cloud, and the mail is due by dusk. "
        "Find out where you are, and which way the wind is carrying you."
      </p>
      <Steps/>
      <p>
        <strong>"The overlay"</strong>
        " lights exactly the places and winds that fit all your soundings. "
        "For the real puzzle, turn it off before your first sounding, and climb toward the rare heights."
      </p>
      <Marks/>
      <p>
        <strong>"Par"</strong>
        " is how many soundings the old pilot needed on this voyage, knowing no more than you."
      </p>
      <details>
        <summary>"Keys"</summary>
        <shortcuts.Sheet commands={keys.commands()}/>
        <p>
          "From the first sounding until the mail has gone, the arrows move the pin, and a zoomed chart follows it. "
          "Before and after that, they pan a zoomed chart that has the focus."
        </p>
      </details>
      <button class="primary" on.click={@is_open = false}>"Back to the chart"</button>
    </dialog.Dialog>
  }
}

view Steps() {
  <ol>
    <li>
      <strong>"Sound."</strong>
      " The line gives the height of the square below, from 0 for the sea to 9. You have {soundings_allowed} soundings."
    </li>
    <li>
      <strong>"Steer."</strong>
      " Each of your {hours_of_daylight} hours, the whale swims two squares, straight or diagonally, or else drifts. "
      "Then the wind adds its push, which is the same all day. Leave by one edge of the chart, and you come back by the opposite one."
    </li>
    <li>
      <strong>"Trace."</strong>
      " Pin the chart where you think you are, and pick a wind. Your track appears, with a green ring for each sounding that fits. "
      "To pin it by an earlier sounding, press that in the logbook first. "
      "A double click on a square pins it and zooms."
    </li>
    <li>
      <strong>"Drop the mail."</strong>
      " You have one try, and both your position and the wind must be right."
    </li>
  </ol>
}

view Marks() {
  <p>
    <strong>"Each lit square"</strong>
    " is a little wind rose, with a spark for every wind that fits there. The sparks show through your track, and you can zoom in for a closer look."
  </p>
  <ul id="marks">
    <li>"A white spark in the middle is the calm."</li>
    <li>"A gold spark is one step out, the way that its wind blows, and pushes 1."</li>
    <li>
      "A blue spark is two steps out, and pushes 2. Two steps up and one to the right is 1 east, 2 north."
    </li>
    <li>"A faint dot only marks a place on the rose. That wind doesn't fit."</li>
    <li>"A red dot is a town, and not a wind."</li>
    <li>"A dark square in a gold frame is one of the last few, and is read in the same way."</li>
  </ul>
}
