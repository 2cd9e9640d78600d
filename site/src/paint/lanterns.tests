import test_tabs { BrowserTab, css }
import ../player { open_game }
import ../rules/grid { Weather, square }
import ../views/helm { order_name }

with test_tabs

// Sounds at the start, and after every move.
fn sail(number: Int, weather: Weather, headings: [Heading]) -> BrowserTab {
  tab = open_game("/?voyage={number}&weather={weather.name}", browser: "{number} {headings.size}")
  tab.click("Lower the line")
  for heading in headings {
    tab.click(order_name(heading))
    tab.click("Lower the line")
  }

  tab
}

// Which of every other pixel in a square is bright, short of the outline that it shares. Exact
// colors won't do, since the browser smooths the same shape a little differently in different
// places.
fn picture(tab: BrowserTab, place: Square) -> List<Bool> {
  top_left = center_of(place).shifted(-0.5, -0.5)
  points = List.filled_by(22 * 22, i => {
    Point { x: top_left.x + 2.5 + 2.0 * F64(i % 22), y: top_left.y + 2.5 + 2.0 * F64(i / 22) }
  })

  scale = tab.bounding_box(css("#lanterns")).width / sheet.width
  colors = points.map(point => tab.color_at(css("#lanterns"), point.x * scale, point.y * scale))
  colors.map(color => color.a == 255 and color.g > 160)
}

fn difference(one: [Bool], other: [Bool]) -> Int {
  List.filled_by(one.size, i => one[i] != other[i]).count(differs => differs)
}

// About as many of a picture's pixels as two of the smallest sparks cover.
const plainly = 16

test "a wind with a calm beside it doesn't look like that wind alone" {
  set_time_limit(120s)
  with_calm = picture(sail(75, :breeze, [:north, :north, :north, :drift, :east]), square(22, 19))
  alone = picture(sail(75, :breeze, [:east]), square(30, 15))
  expect difference(with_calm, alone) >= plainly
}

test "at the chart's edge, 2 north doesn't look like 1 north" {
  set_time_limit(120s)
  strong = picture(sail(53, :gale, [:northwest, :east, :south, :north, :north]), square(25, 0))
  weak = picture(sail(100, :gale, [:southwest, :north, :west, :northeast]), square(31, 0))
  expect difference(strong, weak) >= plainly
}

test "a wind looks the same beside a lit square as alone at the edge, and stays in its square" {
  set_time_limit(120s)
  pair = sail(100, :gale, [:south, :east, :drift, :northeast])
  alone = sail(53, :gale, [:northwest, :east, :south, :north, :north])
  expect difference(picture(pair, square(1, 1)), picture(alone, square(25, 0))) == 0
  expect difference(picture(pair, square(1, 0)), picture(pair, square(20, 12))) == 0
}
