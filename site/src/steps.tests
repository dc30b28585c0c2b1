// What the page tests do and read, in an observer's terms.
import test_tabs { BrowserTab, css }

// The table of totals, with a bar between its cells.
pub fn rows(tab: BrowserTab) -> List<Text> {
  columns = tab.count(css(".totals thead th"))
  tab.texts(css(".totals tbody :is(th, td)")).chunks(columns).map(cells => cells.join(" | "))
}
