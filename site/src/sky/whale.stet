// Paints the whale and its city about the origin, facing east.
import browser
import ../paint/sheet { Point }
import ../paint/strokes { Pen, apart, disc, line, stroke }

// Where the line leaves the navigator's basket.
pub const winch = Point { x: 0.0, y: 150.0 }

const body = "M245 10C245-45 190-72 90-74C0-76-70-60-130-32C-170-14-200-14-222-38L-238-26C-215 25-160 52-90 70C-10 92 110 96 180 72C225 56 245 38 245 10Z"
const belly = "M250 18C205 36 160 38 118 27C60 54-60 52-200 14V110H250Z"
const pleats = "M232 38C170 62 60 62-40 58M214 54C150 75 60 74-20 71M180 70C130 84 70 85 20 82"
const mouth = "M244 20C205 36 160 38 120 27q-7-2-9-8"
const flukes = "M8 2C0-25 12-52-6-80C-28-64-32-40-22-22C-42-30-66-20-78 2C-52-2-30 22-2 16Z"
const flipper = "M0 0C8 28-22 68-84 84C-74 50-52 14-38-4Z"
const girths = "M-52-70C-66-20-62 40-46 82M62-78C52-20 54 50 64 92"
const basket = "M-46 80L-20 128M64 90L20 128"
const skin = "#41649b"
const dark_skin = "#2f4a7c"
const timber = "#6b4330"

type Roof = gable | spire | dome

data House { left: F64, width: F64, height: F64, roof: Roof, wall: Literal, tiles: Literal }

// From the back row to the front.
const houses = [
  House { left: -46.0, width: 24.0, height: 78.0, roof: :spire, wall: "#d9c6b0", tiles: "#3f7f7b" },
  House { left: 6.0, width: 52.0, height: 74.0, roof: :dome, wall: "#e9dcc3", tiles: "#e0a83c" },
  House { left: 76.0, width: 22.0, height: 98.0, roof: :spire, wall: "#e2cdb4", tiles: "#b4483a" },
  House { left: 108.0, width: 30.0, height: 56.0, roof: :gable, wall: "#d7b9a8", tiles: "#55508a" },
  House { left: -96.0, width: 32.0, height: 26.0, roof: :gable, wall: "#f8ecd4", tiles: "#b4483a" },
  House { left: -66.0, width: 32.0, height: 42.0, roof: :gable, wall: "#f3c99a", tiles: "#55508a" },
  House { left: -28.0, width: 42.0, height: 32.0, roof: :gable, wall: "#fdf4e3", tiles: "#c8623f" },
  House { left: 44.0, width: 32.0, height: 42.0, roof: :gable, wall: "#f2b9a4", tiles: "#3f7f7b" },
  House { left: 84.0, width: 42.0, height: 26.0, roof: :gable, wall: "#fdf4e3", tiles: "#c8623f" },
  House { left: 132.0, width: 30.0, height: 30.0, roof: :dome, wall: "#f8ecd4", tiles: "#3f7f7b" },
]

const deck = -80.0

// `beat` runs from -1 to 1 with each stroke of the tail.
pub fn paint(pen: Pen, beat: F64, are_lamps_lit: Bool) {
  paint_limb(pen, flukes, Point { x: -228.0, y: -32.0 }, 0.16 * beat, skin)
  paint_body(pen)
  paint_rigging(pen)
  paint_limb(pen, flipper, Point { x: 112.0, y: 52.0 }, -0.12 * beat, dark_skin)
  for house in houses { paint_house(pen, house, are_lamps_lit) }
  pen.fill_style = timber
  pen.fill_rect(-108, deck, 282, 9)
}

fn fill(pen: Pen, shape: Str, color: Str) {
  pen.fill_style = color
  pen.fill(Path2D(shape))
}

fn trace_shape(pen: Pen, shape: Str, color: Str, width: F64) {
  pen.stroke_style = color
  pen.line_width = width
  pen.line_cap = :round
  pen.stroke(Path2D(shape))
}

fn paint_limb(pen: Pen, shape: Str, joint: Point, angle: F64, color: Str) {
  apart(pen, () => {
    pen.translate(joint.x, joint.y)
    pen.rotate(angle)
    fill(pen, shape, color)
  })
}

fn paint_body(pen: Pen) {
  fill(pen, body, skin)
  apart(pen, () => {
    pen.clip(Path2D(body), :nonzero)
    fill(pen, belly, "#d5e0ee")
    trace_shape(pen, pleats, "#a9bcd8", 2.5)
    for i in 0..22 {
      freckle = Point { x: F64(i * 97 % 340 - 140), y: F64(i * 53 % 44 - 48) }
      disc(pen, freckle, F64(2 + i % 3), "rgb(255 255 255 / 0.16)")
    }
  })

  trace_shape(pen, mouth, "#22345c", 3.5)
  disc(pen, Point { x: 134.0, y: 4.0 }, 7.5, "#16213f")
  disc(pen, Point { x: 136.5, y: 1.5 }, 2.4, "#ffffff")
}

fn paint_rigging(pen: Pen) {
  trace_shape(pen, girths, "#a8433a", 8.0)
  trace_shape(pen, "M-100-74L-84-50M-70-74L-84-50M166-74L150-60", timber, 5.0)
  trace_shape(pen, basket, timber, 2.5)

  // The navigator, in a red coat.
  fill(pen, "M-8 130v-9a8 8 0 0 1 16 0v9Z", "#c8372d")
  disc(pen, Point { x: 0.0, y: 108.0 }, 6.0, "#f2c9a0")
  fill(pen, "M-25 127h50l-7 24h-36Z", "#a56a3c")
  trace_shape(pen, "M-25 128h50", timber, 4.0)
}

fn paint_house(pen: Pen, house: House, are_lamps_lit: Bool) {
  (left, width, top) = (house.left, house.width, deck - house.height)
  pen.fill_style = house.wall
  pen.fill_rect(left, top, width, house.height)
  roof = match house.roof {
    :gable => "M{left - 4.0} {top}h{width + 8.0}L{left + width / 2.0} {top - 19.0}Z"
    :spire => "M{left - 3.0} {top}h{width + 6.0}L{left + width / 2.0} {top - 44.0}Z"
    :dome => "M{left} {top}a{width / 2.0} {width * 0.55} 0 0 1 {width} 0Z"
  }

  fill(pen, roof, house.tiles)
  paint_windows(pen, house, if are_lamps_lit { "#ffb52e" } else { "#4a5578" })
}

fn paint_windows(pen: Pen, house: House, color: Str) {
  across = ((house.width - 4.0) / 12.0).to_int_clamped()
  first = house.left + house.width / 2.0 - 6.0 * F64(across - 1) - 2.5
  pen.fill_style = color
  for floor in 0..(house.height / 18.0).to_int_clamped() {
    for i in 0..across {
      pen.fill_rect(first + 12.0 * F64(i), deck - house.height + 7.0 + 17.0 * F64(floor), 5, 9)
    }
  }
}
