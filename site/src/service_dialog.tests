import json
import test_tabs { BrowserTab, css }
import ./example { example_shop }
import ./helpers { courier, example_with, example_with_mailer, flat_rate }
import ./page_helpers {
  chosen_mark, fill_in, go_to, open_postage, open_shop, outcome, paste_table, saved_shop,
}

with test_tabs

fn change(tab: BrowserTab, name: Str, field: Str, text: Str) {
  tab.click("Edit {name}")
  tab.type(field, text)
  tab.click("Save")
}

const twin = Service { ..example_shop().services[0], id: 2, name: "Twin" }

test "a new service has no rates and divisor 166, and once it's filled in it prices the order" {
  set_time_limit(3m)
  tab = open_postage(example_shop())
  tab.click("Add a service")
  fill_in(tab, [("Name", " Courier "), ("Days in transit", "2"), ("Longest side (in)", "17")])
  tab.type("Surcharge (%)", "12.5")
  tab.click("Save")
  expect saved_shop(tab) == example_with(Service { ..courier, rates: [], divisor: 166 })
  expect tab.texts(css(".service :is(h2, dd)")) == ["Courier", "2", "17 in", "12.5%"]

  paste_table(tab, ["8|10|11|15", "15|13|15|20", "30|18|22|30"])
  tab.type("Cubic inches to a pound", "139")
  tab.press("enter")
  expect saved_shop(tab) == example_with(courier)
  expect outcome(tab) == ["Small + Medium", "$29.46 to pack and send", "You keep $70.50"]
  expect chosen_mark(tab) == ["Cheapest"]

  for _ in 0..3 { tab.click("Undo the last change") }
  expect saved_shop(tab) == example_shop()
}

test "a longer longest side, or none, lets in a larger box, as one step of Undo" {
  set_time_limit(3m)
  tab = open_postage(example_with(courier), service: "Courier")
  change(tab, "Courier", "Longest side (in)", each("18", ""))
  expect outcome(tab) == ["Large", "$28.61 to pack and send", "You keep $71.35"]
  tab.click("Undo the last change")
  expect outcome(tab)[1] == "$29.46 to pack and send"
  go_to(tab, "Postage")
  expect tab.texts(css(".service dd")) == ["2", "17 in", "12.5%"]
}

test "a number that's out of range is refused, and an emptied one is none" {
  set_time_limit(3m)
  tab = open_postage(example_with(courier), service: "Courier")
  tab.click("Edit Courier")
  (days, side, surcharge) = ("Days in transit", "Longest side (in)", "Surcharge (%)")
  for entries in [["0", "0", "-1"], ["61", "201", "100.01"], ["1.5", "17.5", "0.125"]] {
    fill_in(tab, [(days, entries[0]), (side, entries[1]), (surcharge, entries[2])])
    tab.click("Save")
    expect tab.count(css(".field-error")) == 3 and saved_shop(tab) == example_with(courier)
  }

  fill_in(tab, [(days, ""), (side, ""), (surcharge, "")])
  tab.click("Save")
  expect saved_shop(tab)
    == example_with(Service { ..courier, days: none, longest_side: none, surcharge: none })
  expect tab.texts(css(".service dd")) == ["None", "None", "None"]
}

test "a name can't be blank, or repeat in another case or with spaces round it" {
  set_time_limit(3m)
  tab = open_postage(example_with(twin), service: "Twin")
  tab.click("Edit Twin")
  for (name, told) in [
    (" standard ", "Two services can't have the same name."),
    (" ", "Enter a name."),
    ("\u{a0}", "Enter a name."),
  ] {
    tab.type("Name", name)
    tab.click("Save")
    expect tab.is_visible(told) and saved_shop(tab) == example_with(twin)
  }

  tab.type("Name", "TWIN")
  tab.click("Save")
  expect saved_shop(tab) == example_with(Service { ..twin, name: "TWIN" })
}

fn sent_by(tab: BrowserTab) -> List<Text> {
  expect outcome(tab)[1] == "$30.48 to pack and send"
  tab.texts(css(".sent-by"))
}

test "a tie goes to the service that was added first, until another has fewer days" {
  set_time_limit(2m)
  tab = open_shop(example_with(twin))
  expect sent_by(tab) == ["by Standard", "by Standard"]
  go_to(tab, "Postage")
  go_to(tab, "Twin")
  change(tab, "Twin", "Days in transit", "5")
  expect sent_by(tab) == ["by Twin", "by Twin"]
}

test "a service's table is its own, and the last service can't be removed" {
  set_time_limit(3m)
  tab = open_postage(example_with(twin), service: "Twin")
  paste_table(tab, ["1|2|3|4", "5|6|7|8"])
  tab.double_click(css("td", text: "$3.00"))
  tab.type(css("td input"), "3.5")
  tab.press("enter")
  tab.click("Edit the 5 lb rate")
  tab.click("Remove")
  expect tab.texts(css("td:not(:last-child)")) == ["1 lb", "$2.00", "$3.50", "$4.00"]
  expect saved_shop(tab)?.services.first() == example_shop().services[0]

  for name in ["Twin", "Standard"] {
    tab.click("Edit {name}")
    tab.click("Remove")
  }

  expect tab.is_visible("Standard is your only service, so it can't be removed.")
  expect saved_shop(tab) == example_shop()
}

test "a service can be set to take only its own boxes" {
  set_time_limit(2m)
  tab = open_postage(
    example_with(Service { ..flat_rate, takes_only_its_own: false }),
    service: "Flat rate",
  )
  tab.click("Edit Flat rate")
  tab.click("It takes only its own boxes")
  tab.click("Save")
  expect saved_shop(tab) == example_with(flat_rate)
  expect tab.texts(css(".service p"))
    == ["It takes only its own boxes.", "It has none yet. Give it some under Boxes."]
}

test "a service that has boxes can't be removed, and keeps them when it's renamed" {
  set_time_limit(2m)
  tab = open_postage(example_with_mailer(), service: "Flat rate")
  for name in ["Flat rate", "Prepaid"] {
    change(tab, "Flat rate", "Name", name)
    tab.click("Edit {name}")
    tab.click("Remove")
    expect tab.texts(css("dialog [role=alert]"))
      == ["{name} can't be removed while it has boxes: Mailer. Change them under Boxes."]
    tab.click("Cancel")
    expect tab.is_visible("Its own boxes: Mailer.")
  }

  var renamed = example_with_mailer()
  renamed.services[1].name = "Prepaid"
  expect saved_shop(tab) == renamed
}

test "a cell that's being typed over lands nowhere if another tab removes its service" {
  set_time_limit(2m)
  tab = open_postage(example_with(courier), service: "Courier")
  tab.double_click(css("td", text: "$11.00"))
  tab.type(css("td input"), "3")
  tab.store(:local, "shop", json.encode(example_shop()))
  tab.press("enter")
  expect saved_shop(tab) == example_shop()
}

test "renaming a service keeps the table and the divisor that another tab has given it meanwhile" {
  set_time_limit(2m)
  tab = open_postage(example_with(twin), service: "Twin")
  tab.click("Edit Twin")
  tab.type("Name", "Van")
  theirs = Service { ..twin, rates: courier.rates, divisor: 139 }
  tab.store(:local, "shop", json.encode(example_with(theirs)))

  // The first press only points out that something has changed.
  tab.click("Save")
  tab.click("Save")
  expect saved_shop(tab) == example_with(Service { ..theirs, name: "Van" })
}

test "a service is saved at the first press, though another tab has changed its rates meanwhile" {
  set_time_limit(2m)
  tab = open_postage(example_with(twin), service: "Twin")
  tab.click("Edit Twin")
  tab.type("Name", "Van")
  theirs = Service { ..twin, rates: courier.rates }
  tab.store(:local, "shop", json.encode(example_with(theirs)))
  tab.click("Save")
  expect saved_shop(tab) == example_with(Service { ..theirs, name: "Van" })
}
