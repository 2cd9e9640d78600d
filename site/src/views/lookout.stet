// The picture of the whale above the clouds.
import browser
import ../game
import ../paint/motion
import ../paint/sheet { Area, Point }
import ../paint/strokes { Pen, apart }
import ../rules/voyage { Voyage }
import ../sky/air
import ../sky/below
import ../sky/scene { Scene }
import ../sky/whale
import ../words
import ./easel { easel }

const most_pixels_across = 1120.0

pub view Lookout() {
  var scene = Scene.of(game.voyage)
  live picture = easel((pen, _) => fill_frame(pen))

  // The frame has whatever room the controls leave, and the canvas takes its shape.
  fn fill_frame(pen: Pen) {
    frame = pen.canvas.get_bounding_client_rect()
    if frame.width == 0.0 or frame.height == 0.0 { return }
    shown = air.framed(frame.width / frame.height)
    fit_canvas(pen, frame.width, shown)
    paint(pen, shown, @scene, game.voyage)
  }

  task animate {
    restart on game.voyage

    await next_draw()
    goal = Scene.of(game.voyage)
    if motion.is_reduced() {
      @scene = goal
      return @picture.repaint()
    }

    var last_frame = await Window.next_frame()
    loop {
      @picture.repaint()
      now = await Window.next_frame()

      // A hidden tab gets no frames, so a long gap counts as a short one.
      @scene.approach(goal, min(now - last_frame, 100.0) / 1000.0)
      last_frame = now
    }
  }

  <div class="lookout">
    <canvas
      id="sky"
      role="img"
      aria-label="A city on a whale, above the clouds"
      on.mount={
        @picture.hold(element)
        ResizeObserver(_ => @picture.repaint()).observe(element)
      }
    ></canvas>
    <time id="clock">{words.clock(game.voyage.log.hour())}</time>
  </div>
}

// Sets the pen to fill its canvas with what's shown. The gauge's small digits break up if the
// browser shrinks the canvas by more than half, so its size goes by the frame's.
fn fit_canvas(pen: Pen, frame_width: F64, shown: Area) {
  canvas = pen.canvas
  across = min(frame_width * max(2.0, window.device_pixel_ratio), most_pixels_across)
  scale = across / shown.width()
  (width, height) = ((shown.width() * scale).round(), (shown.height() * scale).round())
  if F64(canvas.width) != width { canvas.width = width }
  if F64(canvas.height) != height { canvas.height = height }
  pen.reset_transform()
  pen.scale(width / shown.width(), height / shown.height())
  pen.translate(-shown.left, -shown.top)
}

fn paint(pen: Pen, shown: Area, scene: Scene, voyage: Voyage) {
  center = Point { x: air.middle, y: 248.0 + 7.0 * (0.9 * scene.seconds).sin() }
  winch = Point { x: center.x + whale.winch.x, y: center.y + whale.winch.y }
  air.paint_backdrop(pen, shown, scene)
  below.paint_gloom(pen, shown, scene)
  below.paint_sounding(pen, scene)
  if voyage.verdict is some(verdict) {
    below.paint_country(pen, shown, scene, voyage.ground, verdict)
  }

  air.paint_clouds(pen, shown, scene)
  if scene.parcel_height > 0.0 { below.paint_parcel(pen, scene, winch) }
  below.paint_line(pen, scene, winch)
  if voyage.verdict is some(verdict) {
    below.paint_mail(pen, shown, scene, winch, voyage.ground, verdict)
  }

  apart(pen, () => {
    pen.translate(center.x, center.y)
    pen.scale(scene.facing, 1)
    whale.paint(pen, (1.4 * scene.seconds + 6.0 * scene.hour).sin(), not (1.5 < scene.hour < 9.5))
  })
}
