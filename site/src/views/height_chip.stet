// A height on its tint, as the legend and the logbook show it.
import ../paint/inks
import ../rules/chart { Height }

pub view HeightChip(height: Height) {
  <span class="height" style.background-color={inks.tint(height)} style.color={inks.ink_on(height)}>
    "{height}"
  </span>
}
