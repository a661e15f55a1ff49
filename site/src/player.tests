// Steps that the page tests share.
import json
import test_tabs { BoundingBox, BrowserTab, css, open_blank_tab, open_tab }
import ./rules/helpers
import ./rules/record
import ./words

pub fn plot(name: Str) -> Text { css(".target[aria-label^='{name},']") }

pub fn click_plots(tab: BrowserTab, names: Str) {
  for name in names.words() { tab.click(plot(name)) }
}

pub fn moves_left(tab: BrowserTab) -> List<Text> { tab.texts(css(".moves")) }

// A click on the aim that's already chosen would build it.
pub fn choose_aim(tab: BrowserTab, bearing: Str) {
  if not tab.has_text(css(".bearing"), "It heads {bearing},") { tab.click("Aim {bearing}") }
}

// Makes moves that are written as in rules/moves.stet, by the page's own controls.
pub fn make_moves(tab: BrowserTab, written: Str) {
  for word in written.words() {
    next = helpers.move(word)
    tab.click(match next.work {
      :house => "House"
      :clear => "Clear"
      else => "Street"
    })

    tab.click(plot(next.plot.name()))
    if next.work is :half_bridge(heading) {
      choose_aim(tab, words.bearing(heading))
      tab.click("Build")
    }
  }
}

pub fn headline(tab: BrowserTab) -> Text { tab.texts(css(".notebook h2")).join("") }
pub fn measurements(tab: BrowserTab) -> List<Text> { tab.texts(css(".measurements dd")) }
pub fn progress_of(tab: BrowserTab) -> List<Text> { tab.texts(css(".commission .count")) }

// Opens a game on river 1 in which these moves have been made.
pub fn resume(written: Str) -> BrowserTab {
  tab = open_tab("/")
  tab.store(:unsent, "game", json.encode(record.write(helpers.game_after(written))))
  tab.reload()
  tab
}

// Opens a link to the first `count` moves of a game.
pub fn open_game(written: Str, count: Int) -> BrowserTab {
  open_tab("/?game={record.write(helpers.first_moves(written, count))}")
}

// Opens a link to a game, in a window of this size.
pub fn open_sized(written: Str, width: Int, height: Int) -> BrowserTab {
  tab = open_blank_tab()
  tab.resize(width, height)
  tab.visit("/?game={written}")
  tab
}

// The game that's saved, as it's written in a link.
pub fn saved_game(tab: BrowserTab) -> Text? {
  json.try_decode<Text>(try tab.stored(:unsent, "game"))
}

pub fn window_box(width: Int, height: Int) -> BoundingBox {
  BoundingBox { x: 0.0, y: 0.0, width: F64(width), height: F64(height) }
}

// Scrolling rounds to a whole pixel, so a fraction of one doesn't count.
pub fn is_within(box: BoundingBox, frame: BoundingBox) -> Bool {
  box.x > frame.x - 1.0
    and box.y > frame.y - 1.0
    and box.x + box.width < frame.x + frame.width + 1.0
    and box.y + box.height < frame.y + frame.height + 1.0
}
