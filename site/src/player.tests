// Steps that the page tests share. Games and moves are always written as in a link.
import json
import test_tabs { BoundingBox, BrowserTab, css, open_blank_tab }
import ./rules/helpers
import ./words

// The window that a game is opened in.
pub data Device { width: Int, height: Int, has_touch: Bool = false, pixel_ratio: F64 = 1.0 }

// This is what a tab has unless a test asks for another.
pub const laptop = Device { width: 1280, height: 800 }

pub fn window(width: Int, height: Int) -> Device { Device { width, height } }
pub fn touch_screen(width: Int, height: Int) -> Device { Device { width, height, has_touch: true } }

// Opens a link to a game in a new tab. Tabs share a save unless they name different browsers.
pub fn open_game(written: Str, device: Device = laptop, browser: Str = "tab") -> BrowserTab {
  tab = open_blank_tab(browser: browser)
  if device.has_touch { tab.add_touch_screen() }
  if device != laptop {
    tab.resize(device.width, device.height, pixel_ratio: device.pixel_ratio)
  }

  follow_link(tab, written)
  tab
}

pub fn follow_link(tab: BrowserTab, written: Str) { tab.visit("/?game={written}") }

pub fn plot(name: Str) -> Text { css(".target[aria-label^='{name},']") }

pub fn click_plots(tab: BrowserTab, names: Str) {
  for name in names.words() { tab.click(plot(name)) }
}

pub fn moves_left(tab: BrowserTab) -> List<Text> { tab.texts(css(".moves")) }

// A click on the aim that's already chosen would build it.
pub fn choose_aim(tab: BrowserTab, bearing: Str) {
  if not tab.has_text(css(".bearing"), "It heads {bearing},") { tab.click("Aim {bearing}") }
}

// Makes moves by the page's own controls.
pub fn make_moves(tab: BrowserTab, written: Str) {
  for word in written.split('.') {
    next = helpers.move(word)
    tab.click(match next.work {
      :house => "House"
      :clear => "Clear"
      else => "Street"
    })

    tab.click(plot(next.plot.name()))
    if next.work is :half_bridge(heading) {
      choose_aim(tab, words.bearing(heading))
      tab.click("Build")
    }
  }
}

pub fn headline(tab: BrowserTab) -> Text { tab.texts(css(".notebook h2")).join("") }
pub fn measurements(tab: BrowserTab) -> List<Text> { tab.texts(css(".measurements dd")) }
pub fn progress_of(tab: BrowserTab) -> List<Text> { tab.texts(css(".commission .count")) }

// The game that's saved, as it's written in a link.
pub fn saved_game(tab: BrowserTab) -> Text? {
  json.try_decode<Text>(try tab.stored(:unsent, "game"))
}

pub fn window_box(width: Int, height: Int) -> BoundingBox {
  BoundingBox { x: 0.0, y: 0.0, width: F64(width), height: F64(height) }
}

// Scrolling rounds to a whole pixel, so a fraction of one doesn't count.
pub fn is_within(box: BoundingBox, frame: BoundingBox) -> Bool {
  box.x > frame.x - 1.0
    and box.y > frame.y - 1.0
    and box.x + box.width < frame.x + frame.width + 1.0
    and box.y + box.height < frame.y + frame.height + 1.0
}
