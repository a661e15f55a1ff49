// Steps that the page tests share.
import test_tabs { BrowserTab, css }
import ./rules/helpers
import ./words

pub fn plot(name: Str) -> Text { css(".target[aria-label^='{name},']") }

pub fn click_plots(tab: BrowserTab, names: Str) {
  for name in names.words() { tab.click(plot(name)) }
}

pub fn moves_left(tab: BrowserTab) -> List<Text> { tab.texts(css(".moves")) }

// Makes moves that are written as in rules/moves.stet, by the page's own controls.
pub fn make_moves(tab: BrowserTab, written: Str) {
  for word in written.words() {
    next = helpers.move(word)
    tab.click(if next.work == :house { "House" } else { "Street" })
    tab.click(plot(next.plot.name()))
    if next.work is :half_bridge(heading) {
      tab.hover("Aim {words.bearing(heading)}")
      tab.click("Build")
    }
  }
}

pub fn headline(tab: BrowserTab) -> Text { tab.texts(css(".notebook h2")).join("") }
pub fn measurements(tab: BrowserTab) -> List<Text> { tab.texts(css(".measurements dd")) }
