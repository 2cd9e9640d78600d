// Small strokes that all the pictures use.
import browser
import math { tau }
import ./inks
import ./sheet { Point }

pub type Pen = CanvasRenderingContext2D

pub fn disc(pen: Pen, at: Point, radius: F64, color: Str) {
  pen.begin_path()
  pen.arc(at.x, at.y, radius, 0, tau)
  pen.fill_style = color
  pen.fill()
}

pub fn ring(pen: Pen, at: Point, radius: F64, color: Str, width: F64) {
  pen.begin_path()
  pen.arc(at.x, at.y, radius, 0, tau)
  stroke(pen, color, width)
}

pub fn line(pen: Pen, from: Point, to: Point, color: Str, width: F64) {
  pen.begin_path()
  pen.move_to(from.x, from.y)
  pen.line_to(to.x, to.y)
  stroke(pen, color, width)
}

pub fn stroke(pen: Pen, color: Str, width: F64) {
  pen.stroke_style = color
  pen.line_width = width
  pen.line_cap = :round
  pen.line_join = :round
  pen.stroke()
}

// Writes centered text. The style is the start of a CSS font, such as "italic 30px".
pub fn write(pen: Pen, text: Str, at: Point, style: Str, color: Str, halo: Str? = none) {
  pen.font = "{style} {inks.serif}"
  pen.text_align = :center
  pen.text_baseline = :middle
  if halo is some(outline) {
    pen.stroke_style = outline
    pen.line_width = 7
    pen.line_join = :round
    pen.stroke_text(text, at.x, at.y)
  }

  pen.fill_style = color
  pen.fill_text(text, at.x, at.y)
}

// Runs `draw`, and then puts back the pen's transform, clip and styles.
pub fn apart(pen: Pen, draw: fn()) {
  pen.save()
  draw()
  pen.restore()
}
