// Paints what's under the clouds: gloom, until the line or the end of the voyage shows the ground.
import browser
import ../paint/inks { gold, night, paper }
import ../paint/motion { ease }
import ../paint/sheet { Area, Point }
import ../paint/strokes { Pen, apart, disc, line, stroke, write }
import ../rules/chart { Chart, Height, highest }
import ../rules/voyage { Verdict }
import ./air { horizon, middle }
import ./scene { Scene }

const sea_level = 698.0
const step = 15.0

pub fn ground_level(height: Height) -> F64 { sea_level - step * F64(height) }

pub fn paint_gloom(pen: Pen, shown: Area, scene: Scene) {
  apart(pen, () => {
    pen.global_alpha = 1.0 - scene.clouds_parted
    gloom = pen.create_linear_gradient(0, horizon, 0, air.height)
    gloom.add_color_stop(0, "#56608f")
    gloom.add_color_stop(1, "#1d2947")
    pen.fill_style = gloom
    pen.fill_rect(shown.left, horizon, shown.width(), air.height - horizon)
    for height in 0..=highest by 3 {
      level = Point { x: middle - 262.0, y: ground_level(height) }
      line(pen, level, Point { ..level, x: middle + 290.0 }, "rgb(255 255 255 / 0.12)", 4.0)
      write(pen, "{height}", Point { ..level, x: middle - 282.0 }, "bold 32px", "#b4c0dc")
    }
  })
}

// The line tells nothing of the country round about, so the ground is shown as a bare core.
pub fn paint_sounding(pen: Pen, scene: Scene) {
  height = scene.sounded else return
  apart(pen, () => {
    pen.global_alpha = ease(scene.line_out, 0.75, 1.0)
    paint_strata(pen, height, middle - 60.0, 120.0)
    badge = Point { x: middle + 118.0, y: ground_level(height).clamp(590.0, 676.0) }
    disc(pen, badge, 36.0, inks.tint(height))
    write(pen, "{height}", Point { ..badge, y: badge.y + 3.0 }, "bold 52px", inks.ink_on(height))
  })
}

fn paint_strata(pen: Pen, height: Height, left: F64, width: F64) {
  for layer in reverse 0..=height {
    pen.begin_path()
    pen.round_rect(left, ground_level(layer), width, air.height, 5.0)
    pen.fill_style = inks.tint(layer)
    pen.fill()
  }
}

pub fn paint_line(pen: Pen, scene: Scene, winch: Point) {
  (top, bottom) = (winch.y + 26.0, ground_level(scene.sounded else 0))
  tip = Point { x: middle, y: top + (bottom - top) * ease(scene.line_out, 0.0, 1.0) }
  line(pen, winch, Point { ..tip, y: tip.y - 18.0 }, "#b9792f", 3.5)
  pen.fill_style = gold
  pen.fill(Path2D("M{tip.x} {tip.y}l-9-14l9-9l9 9Z"))
}

// The true country from west to east under the whale, as stacked terraces.
pub fn paint_country(pen: Pen, shown: Area, scene: Scene, ground: Chart, verdict: Verdict) {
  span = 70.0
  reach = ((shown.right - middle) / span).ceil().to_int_clamped() + 1
  apart(pen, () => {
    pen.global_alpha = ease(scene.clouds_parted, 0.0, 0.5)
    for layer in reverse 0..=highest {
      pen.begin_path()
      for east in -reach..=reach {
        if ground.height(verdict.truth.square.moved(east, 0)) < layer { continue }
        width = span + 36.0 - 2.5 * F64(layer)
        pen.round_rect(
          middle + span * F64(east) - width / 2.0,
          ground_level(layer),
          width,
          air.height,
          16.0,
        )
      }

      pen.fill_style = inks.tint(layer)
      pen.fill()
    }
  })
}

// Mail that was aimed well comes straight down. The rest sails off, and is never seen again.
pub fn paint_mail(
  pen: Pen,
  shown: Area,
  scene: Scene,
  winch: Point,
  ground: Chart,
  verdict: Verdict,
) {
  fallen = ease(scene.clouds_parted, 0.0, 1.0)
  landing = ground_level(ground.height(verdict.truth.square))
  out_of_sight = shown.right - middle + 140.0
  astray = if verdict.is_delivered() { 0.0 } else { out_of_sight * fallen * fallen }
  apart(pen, () => {
    pen.translate(middle + astray, winch.y + 20.0 + (landing - winch.y - 20.0) * fallen)
    pen.rotate(0.3 * (1.0 - fallen) * (3.0 * scene.seconds).sin())
    opened = 0.3 + 0.7 * ease(fallen, 0.0, 0.25)
    pen.scale(opened, opened)
    pen.stroke_style = night
    pen.line_width = 2
    pen.stroke(Path2D("M-40-66L0-22L40-66M0-22V-66M-17-24h34v24h-34ZM-17-24L0-10L17-24"))
    pen.fill_style = "#c8372d"
    pen.fill(Path2D("M-42-66a42 38 0 0 1 84 0Z"))
    pen.fill_style = paper
    pen.fill(Path2D("M-16-66a16 38 0 0 1 32 0ZM-16-23h32v22h-32Z"))
    disc(pen, Point { x: 0.0, y: -12.0 }, 5.0, "#c8372d")
  })
}

// Every parcel falls alike, and fades into the nearest bank of cloud.
pub fn paint_parcel(pen: Pen, scene: Scene, winch: Point) {
  fallen = 1.0 - scene.parcel_height
  apart(pen, () => {
    pen.global_alpha = 1.0 - ease(fallen, 0.7, 1.0)
    pen.translate(winch.x - 70.0 * fallen, winch.y + (horizon + 50.0 - winch.y) * fallen)
    pen.rotate(-0.8 * fallen)
    pen.fill_style = "#c08a4e"
    pen.fill_rect(-21, -18, 42, 36)
    pen.stroke_style = night
    pen.line_width = 3
    pen.stroke(Path2D("M-21-18h42v36h-42ZM0-18v36M-21 0h42"))
  })
}
