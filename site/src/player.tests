// What the page tests share.
import test_tabs { BrowserTab, css, open_blank_tab }
import ./paint/sheet { Point }

pub fn open_game(address: Str = "/") -> BrowserTab {
  tab = open_blank_tab()
  tab.resize(1400, 900)
  tab.visit(address)
  tab
}

// The color at a point of one of the chart's canvases, as #rrggbb, or "clear".
pub fn color_on(tab: BrowserTab, canvas: Str, point: Point) -> Text {
  scale = tab.bounding_box(css(canvas)).width / sheet.width
  color = tab.color_at(css(canvas), point.x * scale, point.y * scale)
  if color.a == 0 { "clear" } else { "#{color.r.hex(2)}{color.g.hex(2)}{color.b.hex(2)}" }
}
