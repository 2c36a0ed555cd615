// Steps and questions for the page tests. Places are in the page's units, from its middle.
import test_tabs { BrowserTab, css }

pub const paper = "#0b0a14"
pub const gold = "#ffd23f"

pub fn in_pixels(tab: BrowserTab, coordinate: F64) -> F64 {
  (coordinate + 500.0) * tab.bounding_box(css("#page")).width / 1000.0
}

pub fn color_at(tab: BrowserTab, x: F64, y: F64) -> Text {
  color = tab.color_at(css("#page"), in_pixels(tab, x), in_pixels(tab, y))
  "#{color.r.hex(2)}{color.g.hex(2)}{color.b.hex(2)}"
}
