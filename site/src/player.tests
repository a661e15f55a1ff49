// Steps that the page tests share. Games and moves are always written as in a link.
import json
import test_tabs { BoundingBox, BrowserTab, TabStorageArea, css, open_blank_tab }
import ./rules/grid
import ./rules/helpers
import ./words

// The window that a game is opened in.
pub data Device { width: Int, height: Int, has_touch: Bool = false, pixel_ratio: F64 = 1.0 }

// This is what a tab has unless a test asks for another.
pub const laptop = Device { width: 1280, height: 800 }

pub fn window(width: Int, height: Int) -> Device { Device { width, height } }
pub fn touch_screen(width: Int, height: Int) -> Device { Device { width, height, has_touch: true } }

// Opens a link to a game in a new tab. Tabs share a save unless they name different browsers.
pub fn open_game(written: Str, device: Device = laptop, browser: Str = "tab") -> BrowserTab {
  tab = open_blank_tab(browser: browser)
  if device.has_touch { tab.add_touch_screen() }
  if device != laptop {
    tab.resize(device.width, device.height, pixel_ratio: device.pixel_ratio)
  }

  follow_link(tab, written)
  tab
}

pub fn follow_link(tab: BrowserTab, written: Str) { tab.visit("/?game={written}") }

pub fn plot_selector(name: Str) -> Text { ".target[aria-label^='{name},']" }
pub fn plot(name: Str) -> Text { css(plot_selector(name)) }

pub fn click_plots(tab: BrowserTab, names: Str) {
  for name in names.words() { tab.click(plot(name)) }
}

// A click on the aim that's already chosen would build it.
pub fn choose_aim(tab: BrowserTab, bearing: Str) {
  if not tab.has_text(css(".bearing"), "It heads {bearing},") { tab.click("Aim {bearing}") }
}

// Makes moves by the page's own controls.
pub fn make_moves(tab: BrowserTab, written: Str) {
  for word in written.split('.') {
    next = helpers.move(word)
    tab.click(match next.work {
      :house => "House"
      :clear => "Clear"
      else => "Street"
    })

    tab.click(plot(next.plot.name()))
    if next.work is :half_bridge(heading) {
      choose_aim(tab, words.bearing(heading))
      tab.click("Build")
    }
  }
}

pub fn total(tab: BrowserTab) -> Text { tab.texts(css(".total")).join(", ") }
pub fn shares(tab: BrowserTab) -> List<Text> { tab.texts(css(".share")) }
pub fn moves_left(tab: BrowserTab) -> List<Text> { tab.texts(css(".moves")) }
pub fn excuse(tab: BrowserTab) -> Text { tab.texts(css(".excuse")).join(", ") }
pub fn headline(tab: BrowserTab) -> Text { tab.texts(css(".notebook h2")).join("") }
pub fn measurements(tab: BrowserTab) -> List<Text> { tab.texts(css(".measurements dd")) }
pub fn progress_of(tab: BrowserTab) -> List<Text> { tab.texts(css(".commission .count")) }

pub fn tool_in_hand(tab: BrowserTab) -> List<Text> { tab.texts(css(".tool[aria-pressed=true]")) }

// The names of the plots on which such a thing is drawn, once each, as in "D4 E6".
pub fn plots_with(tab: BrowserTab, selector: Str) -> Text {
  names = grid.all_plots.map(it => it.name()).sorted()
  found = names.filter(name => tab.count(css("{selector}[data-plot={name}]")) > 0)
  expect found.size == tab.count(css(selector))
  found.join(" ")
}

// The game in the link that Copy link gives.
pub fn copied_game(tab: BrowserTab) -> Text {
  tab.click("Copy link")
  link = tab.copied() else panic("nothing was copied")
  expect link.starts_with("http")
  link.cut_text("/?game=").1 else panic("the link holds no game")
}

// The game that's saved, or none if the save is missing or isn't even a text.
pub fn saved_game(tab: BrowserTab, area: TabStorageArea = :unsent, key: Str = "game") -> Text? {
  json.try_decode<Text>(try tab.stored(area, key))
}

// Saves a game as another tab would. A tab that's asleep doesn't hear of it.
pub fn save_game(
  tab: BrowserTab,
  written: Str,
  area: TabStorageArea = :unsent,
  is_heard: Bool = true,
) {
  tab.store(area, "game", json.encode(Text(written)), is_heard: is_heard)
}

// Whether an area holds just this text under any key. It's for saves that are garbled, which
// save_game can't write and saved_game can't read.
pub fn keeps_text(tab: BrowserTab, area: TabStorageArea, text: Text?) -> Bool {
  tab.stored_keys(area).any(key => tab.stored(area, key) == text)
}

// Whether all that a selector matches is wholly on screen: inside the window, inside any map or
// dialog that it's in, and with no notice over it.
pub fn is_in_view(
  tab: BrowserTab,
  selector: Str,
  device: Device,
  is_scrolled: Bool = false,
) -> Bool {
  screen = BoundingBox { x: 0.0, y: 0.0, width: F64(device.width), height: F64(device.height) }
  frames = boxes_if_any(tab, ":is(.board, dialog, dialog *):has({selector})") + [screen]
  notices = boxes_if_any(tab, "[popover] > *")

  // Scrolling rounds to a whole pixel, so it can leave a fraction of one out.
  slack = if is_scrolled { 0.99 } else { 0.0 }
  for box in tab.bounding_boxes(css(selector)) {
    if frames.any(frame => overhang(box, frame) > slack) { return false }
    if notices.any(notice => notice.overlaps(box)) { return false }
  }

  true
}

fn boxes_if_any(tab: BrowserTab, selector: Str) -> List<BoundingBox> {
  if tab.is_visible(css(selector)) { tab.bounding_boxes(css(selector)) } else { [] }
}

// How many pixels a box sticks out of a frame, on its worst side.
pub fn overhang(box: BoundingBox, frame: BoundingBox) -> F64 {
  across = max(frame.x - box.x, box.x + box.width - (frame.x + frame.width))
  down = max(frame.y - box.y, box.y + box.height - (frame.y + frame.height))
  max(0.0, max(across, down))
}
