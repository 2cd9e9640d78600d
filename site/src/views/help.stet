// How to play.
import widgets/dialog
import widgets/shortcuts
import ../keys
import ../rules/voyage { hours_of_daylight, parcels_carried, soundings_allowed }

var is_open = false

pub fn open() { @is_open = true }

pub view Help() {
  if @is_open {
    <dialog.Dialog class="help" aria-label="How to play" on.close={@is_open = false}>
      <h2 tabindex="-1" autofocus>"How to play"</h2>
      <p>
        "Your city rides a whale over unbroken cloud, and the mail is due by dusk. "
        "Find out where you are, and which way the wind is carrying you."
      </p>
      <Steps/>
      <p>
        <strong>"Take back"</strong>
        ", or the key U, undoes your latest move and gives its hour back, as often as you like. "
        "A move stands once you've lowered the line or dropped a parcel after it, or the mail has gone."
      </p>
      <p>
        <strong>"The overlay"</strong>
        " lights exactly the places and winds that fit all your soundings. "
        "For the real puzzle, turn it off before your first sounding, and climb toward the rare heights."
      </p>
      <Marks/>
      <Parcels/>
      <p>
        <strong>"Par"</strong>
        " is how many soundings the old pilot needed on this voyage, knowing no more than you. "
        <strong>"The pilot's round"</strong>
        " is the most towns that she could serve from her last sounding until dusk. "
        "Deliver the mail with at least as many parcels arrived, and you earn the seal “Full round”."
      </p>
      <details>
        <summary>"Keys"</summary>
        <shortcuts.Sheet commands={keys.commands()}/>
        <p>
          "From the first sounding until the mail has gone, the arrows move the pin, and a zoomed chart follows it. "
          "Before and after that, they pan a zoomed chart that has the focus."
        </p>
      </details>
      <button class="primary" on.click={@is_open = false}>"Back to the chart"</button>
    </dialog.Dialog>
  }
}

view Steps() {
  <ol>
    <li>
      <strong>"Sound."</strong>
      " The line gives the height of the square below, from 0 for the sea to 9. You have {soundings_allowed} soundings."
    </li>
    <li>
      <strong>"Steer."</strong>
      " Each of your {hours_of_daylight} hours, the whale swims two squares, straight or diagonally, or else drifts. "
      "Then the wind adds its push, which is the same all day. Leave by one edge of the chart, and you come back by the opposite one."
    </li>
    <li>
      <strong>"Trace."</strong>
      " Pin the chart where you think you are, and pick a wind. Your track appears, with a green ring for each sounding that fits. "
      "To pin it by an earlier sounding, press that in the logbook first. "
      "A double click on a square pins it and zooms."
    </li>
    <li>
      <strong>"Drop the mail."</strong>
      " You have one try, and both your position and the wind must be right. "
      "It ends the voyage, even with parcels aboard."
    </li>
  </ol>
}

view Marks() {
  <p>
    <strong>"Each lit square"</strong>
    " is a little wind rose, with a spark for every wind that fits there. The sparks show through your track, and you can zoom in for a closer look."
  </p>
  <ul id="marks">
    <li>"A white spark in the middle is the calm."</li>
    <li>"A gold spark is one step out, the way that its wind blows, and pushes 1."</li>
    <li>
      "A blue spark is two steps out, and pushes 2. Two steps up and one to the right is 1 east, 2 north."
    </li>
    <li>"A faint dot only marks a place on the rose. That wind doesn't fit."</li>
    <li>"A red dot is a town, and not a wind."</li>
    <li>"A dark square in a gold frame is one of the last few, and is read in the same way."</li>
  </ul>
}

view Parcels() {
  <p>
    <strong>"Parcels."</strong>
    " You carry {parcels_carried}, and any town will take one. From your first sounding you can drop one between moves, or after the last, and it costs no hour or sounding. "
    "It arrives if you're really over the reach of a town that has had none: that's its own square and the eight around it, inside the dashed red line. "
    "Otherwise it's lost, and you won't know which until the mail has gone."
  </p>
  <p>
    "Once you've named a pin and a wind, each helm button gives the square that it leads to, and shows a parcel if a town is waiting there. "
    "On your track, a box with a tick is a parcel that arrived, and a diamond with a cross is one that was lost. "
    "All this follows your answer, right or wrong, and doesn't count as seeing the overlay."
  </p>
}
