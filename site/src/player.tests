// Steps that the page tests share.
import test_tabs { BrowserTab, css }

pub fn plot(name: Str) -> Text { css(".target[aria-label^='{name},']") }

pub fn click_plots(tab: BrowserTab, names: Str) {
  for name in names.words() { tab.click(plot(name)) }
}

pub fn moves_left(tab: BrowserTab) -> List<Text> { tab.texts(css(".moves")) }
