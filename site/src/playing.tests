// Steps that the page tests share.
import test_tabs { BrowserTab, css, open_tab }

pub const hold_button = "Hold to freeze your eyes"

// Opens a known room, and begins the evening.
pub fn begin(room: Int = 1) -> BrowserTab {
  tab = open_tab("/?room={room}")
  tab.set_frame_rate(20)
  tab.click("Act natural")
  tab
}

// Where the spotlight is drawn, in the picture's units.
pub fn gaze_x(tab: BrowserTab) -> F64 { x_in(tab.attribute(css(".spot"), "transform") else "") }

pub fn owner_x(tab: BrowserTab) -> F64 { x_in(tab.attribute(css(".owner"), "transform") else "") }

fn x_in(transform: Str) -> F64 {
  inside = transform.strip_prefix("translate(") else panic("it isn't a translation")
  inside.cut(' ').0.to_float() else panic("it has no x")
}

pub fn clock(tab: BrowserTab) -> Text { tab.texts(css("[role=timer]")).join("") }
