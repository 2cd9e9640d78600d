// The picture of the whale above the clouds.
import browser
import ../game
import ../paint/motion
import ../paint/sheet { Point }
import ../paint/strokes { Pen, apart }
import ../rules/voyage { Voyage }
import ../sky/air
import ../sky/below
import ../sky/scene { Scene }
import ../sky/whale
import ../words

pub view Lookout() {
  var scene = Scene.of(game.voyage)

  fn paint_sky() {
    pen = document.element("canvas#sky").get_context("2d") else return
    paint(pen, @scene, game.voyage)
  }

  task animate {
    restart on game.voyage

    await next_draw()
    goal = Scene.of(game.voyage)
    if motion.is_reduced() {
      @scene = goal
      return paint_sky()
    }

    var last_frame = await Window.next_frame()
    loop {
      paint_sky()
      now = await Window.next_frame()

      // A hidden tab gets no frames, so a long gap counts as a short one.
      @scene.approach(goal, min(now - last_frame, 100.0) / 1000.0)
      last_frame = now
    }
  }

  <div class="lookout">
    <canvas
      id="sky"
      width={air.width}
      height={air.height}
      role="img"
      aria-label="A city on a whale, above the clouds"
      on.mount={element.on_contextrestored(_ => paint_sky())}
    ></canvas>
    <time id="clock">{words.clock(game.voyage.log.hour())}</time>
  </div>
}

fn paint(pen: Pen, scene: Scene, voyage: Voyage) {
  center = Point { x: air.middle, y: 248.0 + 7.0 * (0.9 * scene.seconds).sin() }
  winch = Point { x: center.x + whale.winch.x, y: center.y + whale.winch.y }
  air.paint_sky(pen, scene)
  below.paint_gloom(pen, scene)
  below.paint_sounding(pen, scene)
  if voyage.verdict is some(verdict) { below.paint_country(pen, scene, voyage.ground, verdict) }
  air.paint_clouds(pen, scene)
  if scene.parcel_height > 0.0 { below.paint_parcel(pen, scene, winch) }
  below.paint_line(pen, scene, winch)
  if voyage.verdict is some(verdict) { below.paint_mail(pen, scene, winch, voyage.ground, verdict) }
  apart(pen, () => {
    pen.translate(center.x, center.y)
    pen.scale(scene.facing, 1)
    whale.paint(pen, (1.4 * scene.seconds + 6.0 * scene.hour).sin(), not (1.5 < scene.hour < 9.5))
  })
}
