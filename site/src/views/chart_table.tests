import test_tabs { css }
import ../player { color_on, open_game }
import ../rules/plan { Plan }

with test_tabs

test "the map paints each height in the legend's color" {
  tab = open_game()
  ground = Plan(1, :breeze).voyage.ground
  expect tab.texts(css(".legend .height")) == ["0", "1", "2", "3", "4", "5", "6", "7", "8", "9"]
  for height in 0..=highest {
    square = ground.squares_at(height)[3]
    expect color_on(tab, "#country", sheet.center_of(square)) == inks.tint(height)
  }
}
