import random
import test_tabs { BrowserTab, css, open_tab, wait }
import ./helpers { older_save, small_shop }
import ./page_helpers { go_to, open_shop, outcome, saved_shop }

with test_tabs

fn open_file(tab: BrowserTab, bytes: [u8]) {
  tab.add_file("backup.json", "application/json", bytes)
  tab.type(css("input[type=file]"), "backup.json")
}

test "a backup brings back what starting over removed" {
  tab = open_shop()
  tab.click("Backup")
  tab.click("Download a backup")
  tab.click("Remove all items and boxes")
  tab.click("Remove")
  expect saved_shop(tab) == Shop { ..small_shop(), items: [], cartons: [], order: Order {} }
  open_file(tab, tab.downloads()[0].body)
  tab.click("Replace")
  expect saved_shop(tab) == small_shop()
}

test "an older save, or an older backup, opens with no word of damage" {
  set_time_limit(2m)
  tab = open_shop()
  if each(false, true) {
    tab.store(:local, "shop", older_save)
    tab.reload()
  } else {
    tab.click("Backup")
    open_file(tab, older_save)
    tab.click("Replace")
  }

  expect outcome(tab) == ["Small + Medium", "$30.48 to pack and send", "You keep $69.48"]
  expect tab.count(css(".alert")) == 0 and saved_shop(tab) == example_shop()

  // The first change saves it in the new form.
  tab.click("One more Cookbook")
  tab.click("Undo the last change")
  tab.reload()
  expect tab.count(css(".alert")) == 0 and saved_shop(tab) == example_shop()
}

test "a file that isn't a backup is refused, and changes nothing" {
  tab = open_shop()
  tab.click("Backup")
  open_file(tab, `{"items": []}`)
  expect tab.is_visible("That file isn't a backup from this page.")
  expect saved_shop(tab) == small_shop()
}

test "a shop that isn't well formed is neither opened as a backup nor read from a save" {
  var odd = small_shop()
  odd.items[1].id = 1
  tab = open_shop()
  tab.click("Backup")
  open_file(tab, json.encode(odd))
  expect tab.is_visible("That file isn't a backup from this page.")
  expect open_shop(odd).texts(css("main > .alert")) == [
    "Your saved shop couldn't be read, so this is the example. You can download the damaged save under Backup.",
  ]
}

test "the page warns while it has the example's made-up rates" {
  tab = open_shop()
  expect tab.count(css(".example-note")) == 0
  tab.click("Backup")
  tab.click("Load the example")
  tab.click("Replace")
  expect tab.count(css(".example-note")) == 1
  tab.click("Undo")
  expect saved_shop(tab) == small_shop()
}

test "a stray press on Load the example doesn't lose the shop" {
  tab = open_shop()
  tab.click("Backup")
  tab.click("Load the example")
  tab.reload()
  expect saved_shop(tab) == small_shop()
}

test "no single press under Backup loses anything, and nor does picking the wrong backup" {
  set_time_limit(2m)
  tab = open_shop()
  tab.click("Backup")
  labels = tab.texts(css("[role=tabpanel] button"))
  expect labels.size >= 3
  for label in labels {
    tab.click(label)
    tab.reload()
    expect saved_shop(tab) == small_shop()
    tab.click("Backup")
  }

  open_file(tab, json.encode(example_shop()))
  tab.reload()
  expect saved_shop(tab) == small_shop()
}

test "saying no to a question under Backup changes nothing" {
  tab = open_shop()
  tab.click("Backup")
  for label in ["Remove all items and boxes", "Load the example"] {
    tab.click(label)
    tab.click("Cancel")
  }

  open_file(tab, json.encode(example_shop()))
  tab.click("Cancel")
  expect saved_shop(tab) == small_shop()
}

fn open_damaged(text: Str) -> BrowserTab {
  tab = open_tab("/")
  tab.store(:local, "shop", text)
  tab.reload()
  tab
}

const download_damaged = "Download the damaged save"

// What Backup offers as the damaged save, if anything.
fn offered(tab: BrowserTab) -> Text? {
  go_to(tab, "Backup")
  if not tab.is_visible(download_damaged) { return none }

  // Chromium drops a page's downloads after ten in a second.
  wait(200ms)
  earlier = tab.downloads().size
  tab.click(download_damaged)
  tab.downloads()[earlier].text()
}

fn discard(tab: BrowserTab) {
  tab.click("Discard the damaged save")
  tab.click("Discard")
}

test "a save that has lost its end can be downloaded, until it's discarded" {
  whole = json.encode(Shop { ..small_shop(), order: Order { buyer: "Zoë 🌵" } })
  damaged = whole.first_bytes(whole.size - 20)
  tab = open_damaged(damaged)
  expect tab.has_text(css("main > .alert"), "under Backup")
  tab.click("One more Cookbook")
  expect tab.has_text(css("main > .alert"), "under Backup")
  tab.reload()
  tab.click("Backup")
  tab.click("Load the example")
  tab.click("Replace")
  expect offered(tab) == damaged

  discard(tab)
  expect offered(tab) is none
  tab.reload()
  expect offered(tab) is none and tab.count(css("main > .alert")) == 0
}

type Happening = damage | change | reload | start_over | open_backup | discard | think_better

const damaged_texts: List<Text> = [`{"items":[{"id":1,"na`, "\u{feff} é\r\n\t\"🌵\" \n", ""]

test "whatever happens, every tab offers the latest damaged save until it's discarded" {
  set_time_limit(3m)
  var rng = random.new(1)
  var happenings =
    List.filled_by(63, at => Happening.all[at % 7]) + List.filled(9, Happening.damage)
  rng.shuffle(edit happenings)

  tabs = [open_shop(), open_tab("/")]
  var latest: Text? = none
  for happening in happenings {
    tab = tabs[rng.below(2)]
    go_to(tab, "Backup")
    match happening {
      :damage => {
        latest = damaged_texts[rng.below(3)]
        tab.store(:local, "shop", latest)
      }
      :change => {
        tab.click("Costs")
        tab.type("Share (%)", if tab.value("Share (%)") == "1.00" { "2.00" } else { "1.00" })
        tab.press("enter")
      }
      :reload => tab.reload()
      :start_over => {
        tab.click("Remove all items and boxes")
        tab.click("Remove")
      }
      :open_backup => {
        open_file(tab, json.encode(small_shop()))
        tab.click("Replace")
      }
      :discard => if latest is not none {
        sound = saved_shop(tab)
        discard(tab)
        latest = none
        expect saved_shop(tab) == sound
      }
      :think_better => if latest is not none {
        tab.click("Discard the damaged save")
        tab.click("Cancel")
      }
    }

    for each_tab in tabs {
      expect offered(each_tab) == latest
      expect each_tab.count(css("main > .alert")) == Int(latest is not none)
    }
  }
}

test "of the saves that an earlier version of the page set aside, the latest is offered" {
  tab = open_shop()
  tab.store(:local, "shop.unread", "damage 1")
  for number in 2..=10 { tab.store(:local, "shop.unread.{number}", "damage {number}") }
  tab.reload()
  expect offered(tab) == "damage 10"
  discard(tab)
  expect tab.stored_keys(:local) == ["shop"] and saved_shop(tab) == small_shop()
}

test "a damaged save is offered even if there's no room to copy it" {
  tab = open_damaged("older")
  tab.set_storage_full(true)
  tab.store(:local, "shop", "newer")
  tab.click("One more Cookbook")
  tab.reload()
  expect offered(tab) == "newer"
}

test "saying yes doesn't discard a save that was damaged after the question" {
  tab = open_damaged("older")
  tab.click("Backup")
  tab.click("Discard the damaged save")
  tab.store(:local, "shop", "newer")
  tab.click("Discard")
  expect offered(tab) == "newer"
}
