// Steps and questions for the tests that open the page.
import json
import test_tabs { BrowserTab, css, open_tab, wait }
import ./helpers { small_shop }
import ./shop { Shop }

pub fn finish_search() { wait(50ms) }

pub fn open_shop(shop: Shop = small_shop()) -> BrowserTab {
  tab = open_tab("/")
  tab.store(:local, "shop", json.encode(shop))
  tab.reload()
  finish_search()
  tab
}

pub fn saved_shop(tab: BrowserTab) -> Shop? { Shop.read(try tab.stored(:local, "shop")) }

// The tab for a screen, or for a service under Postage.
pub fn tab_named(name: Str) -> Text { css("[role=tab]", text: name) }

pub fn go_to(tab: BrowserTab, name: Str) { tab.click(tab_named(name)) }

// Each entry is a field's label and what to type in it.
pub fn fill_in(tab: BrowserTab, entries: [(Str, Str)]) {
  for (label, text) in entries { tab.type(label, text) }
}

// Chooses the best plan for one box, or the best for two, by its boxes.
pub fn choose_plan(tab: BrowserTab, boxes: Str) { tab.click(css(".rival-title", text: boxes)) }

const chosen = ".rival[aria-pressed=true]"

// Its boxes, its cost and what the seller keeps.
pub fn chosen_plan(tab: BrowserTab) -> List<Text> {
  tab.texts(css("{chosen} :is(.rival-title, .rival-cost, .rival-kept)"))
}

pub fn chosen_mark(tab: BrowserTab) -> List<Text> { tab.texts(css("{chosen} .badge")) }

// The chosen plan, after going back to the order and waiting for its search.
pub fn outcome(tab: BrowserTab) -> List<Text> {
  go_to(tab, "Order")
  finish_search()
  chosen_plan(tab)
}

// It shows the first service, unless another is named.
pub fn open_postage(shop: Shop = small_shop(), service: Str? = none) -> BrowserTab {
  tab = open_shop(shop)
  go_to(tab, "Postage")
  if service is some(name) { go_to(tab, name) }
  tab
}

pub const table_field = "Your carrier's table"

// In these lines | stands for a tab.
pub fn table_text(lines: [Text]) -> Text { lines.join("\n").replace("|", "\t") }

pub fn paste_table(tab: BrowserTab, lines: [Text]) {
  if not tab.is_visible(table_field) { tab.click("Paste a whole table") }
  tab.type(table_field, table_text(lines))
  tab.click("Replace every row")
}

// Each parcel's postage, after going back to the order.
pub fn stamps(tab: BrowserTab) -> List<Text> {
  go_to(tab, "Order")
  finish_search()
  tab.texts(css(".stamp strong"))
}

pub fn warnings(tab: BrowserTab) -> List<Text> {
  tab.texts(css("[data-kind=warning]")).map(it => it.replace(" ×", ""))
}

pub fn seventy_lines() -> List<Text> {
  List.filled_by(70, at => "{at + 1}|{at + 6}|{at + 7}|{at + 8}")
}

// Types over the cell that shows this, as a person does, and leaves the caret in it.
pub fn type_over(tab: BrowserTab, cell: Str, text: Str) {
  tab.click(css("td", text: cell))
  tab.press("1")
  tab.type(css("td input"), text)
}

pub fn paste_on_cell(tab: BrowserTab, cell: Str, lines: [Text]) {
  tab.click(css("td", text: cell))
  tab.paste(css("[role=grid]"), table_text(lines))
}
