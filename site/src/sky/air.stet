// Paints the sky, the sun and the clouds, in the light of the hour.
import browser
import math { pi, tau }
import ../paint/sheet { Area, Point }
import ../paint/strokes { Pen, disc }
import ../rules/voyage { hours_of_daylight }
import ./scene { Scene }

pub const height = 720.0
pub const middle = 560.0
pub const horizon = 440.0

// The city, the whale and the sounding all lie within this width about the middle.
const least_width = 640.0

// What a frame shows, given its width over its height. A wide one has more cloud at the sides, and
// a narrow one more sky above.
pub fn framed(shape: F64) -> Area {
  width = max(least_width, height * shape)
  Area {
    left: middle - width / 2.0,
    top: height - width / shape,
    right: middle + width / 2.0,
    bottom: height,
  }
}

// The color of something at dawn, at noon and at dusk, each as 0xRRGGBB.
data Light { dawn: Int, noon: Int, dusk: Int }

const zenith = Light { dawn: 0x6a8fd0, noon: 0x4f9fe0, dusk: 0x27295e }
const haze = Light { dawn: 0xffd3a6, noon: 0xd8effa, dusk: 0xf58a5f }
const far_cloud = Light { dawn: 0xf3c4b9, noon: 0xc9def2, dusk: 0xc77f8c }
const middle_cloud = Light { dawn: 0xfde2d3, noon: 0xe7f1fb, dusk: 0xe5a39b }
const near_cloud = Light { dawn: 0xfff4ea, noon: 0xffffff, dusk: 0xf6c7b1 }
const underside = Light { dawn: 0xa79dbd, noon: 0xa5b6d1, dusk: 0x6f5f8f }

fn Light.at(self, scene: Scene) -> Text {
  day = scene.hour / F64(hours_of_daylight)
  twilight = if day < 0.5 { @dawn } else { @dusk }
  channels = [16, 8, 0].map(shift => {
    (low, high) = (F64((twilight >> shift) & 255), F64((@noon >> shift) & 255))
    (low + (high - low) * (pi * day).sin()).to_fixed(0)
  })

  "rgb({channels.join(" ")})"
}

// The sky and the sun, which lie behind all else.
pub fn paint_backdrop(pen: Pen, shown: Area, scene: Scene) {
  sky = pen.create_linear_gradient(0, 0, 0, horizon)
  sky.add_color_stop(0, zenith.at(scene))
  sky.add_color_stop(1, haze.at(scene))
  pen.fill_style = sky
  pen.fill_rect(shown.left, shown.top, shown.width(), shown.height())
  paint_sun(pen, scene.hour / F64(hours_of_daylight))
}

fn paint_sun(pen: Pen, day: F64) {
  sun = Point { x: middle + 265.0 * (pi * day).cos(), y: 385.0 - 335.0 * (pi * day).sin() }
  for radius in [110.0, 78.0, 54.0] { disc(pen, sun, radius, "rgb(255 240 200 / 0.16)") }
  disc(pen, sun, 34.0, "#fff6d8")
}

// The banks of cloud, from the farthest. The nearest is seen edge on, and has an underside.
pub fn paint_clouds(pen: Pen, shown: Area, scene: Scene) {
  paint_bank(pen, shown, scene, horizon - 8.0, 0.6, far_cloud.at(scene))
  paint_bank(pen, shown, scene, horizon + 16.0, 0.8, middle_cloud.at(scene))
  paint_bank(pen, shown, scene, horizon + 62.0, 1.0, underside.at(scene))
  paint_bank(pen, shown, scene, horizon + 44.0, 1.0, near_cloud.at(scene))
}

// A row of overlapping puffs. Nearer rows have larger ones, which pass faster.
fn paint_bank(pen: Pen, shown: Area, scene: Scene, y: F64, nearness: F64, color: Str) {
  spacing = 52.0 * nearness
  passed = (scene.clouds_passed * 330.0 + 14.0 * (0.25 * scene.seconds).sin()) * nearness
  first = ((shown.left + passed) / spacing).floor().to_int_clamped() - 2
  pen.fill_style = color
  for puff in first..first + (shown.width() / spacing).to_int_clamped() + 5 {
    x = F64(puff) * spacing - passed
    size = nearness * (42.0 + 13.0 * (F64(puff) * 2.4 + 9.0 * nearness).sin())
    gap = (x - middle).sign() * 230.0 * scene.clouds_parted * (2.0 - scene.clouds_parted)
    pen.begin_path()
    pen.ellipse(x + gap, y, size * 1.25, size * 0.72, 0, 0, tau)
    pen.fill()
  }
}
