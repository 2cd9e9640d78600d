// How a canvas is kept painted. A view makes an easel from its way of painting, has that hold its
// canvas, and tells it whenever the picture has changed.
import browser
import ../paint/motion
import ../paint/strokes { Pen }

// `paint` is given how far the picture's latest change has played, from 0 to 1 when it's at rest.
pub helper easel(paint: later nonblocking fn(Pen, F64)) {
  var canvas: HTMLCanvasElement? = none

  // This goes in the canvas's `on.mount`. A reset of the browser's graphics wipes every canvas. It
  // comes back at rest, since its last change may have shown answers that are now ruled out.
  pub fn hold(canvas: HTMLCanvasElement) {
    @canvas = canvas
    canvas.on_contextrestored(_ => repaint())
  }

  pub fn repaint() { paint_at(1.0) }

  pub fn play(length: Duration) { await motion.play(length, progress => paint_at(progress)) }

  fn paint_at(progress: F64) { paint(@canvas?.get_context("2d") else return, progress) }
}
