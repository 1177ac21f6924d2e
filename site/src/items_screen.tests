import test_tabs { BrowserTab, css }
import ./example { example_shop }
import ./page_helpers { fill_in, finish_search, open_shop, saved_shop }

with test_tabs

fn open_items() -> BrowserTab {
  tab = open_shop()
  tab.click("Items")
  tab
}

test "a new item is listed, and can be ordered" {
  tab = open_items()
  tab.click("Add an item")
  fill_in(tab, [("Name", "Jam"), ("Length (in)", "2"), ("Width (in)", "2.5"), ("Height (in)", "4")])
  fill_in(tab, [("Weight (oz)", "17.5"), ("Price ($)", "6"), ("Your cost ($)", "1.5")])
  tab.type("Fragility", "Delicate")
  tab.click("It has to stay upright")
  tab.double_click("Save")
  expect tab.count(css("tbody tr")) == 3
  expect tab.texts(css("tr:last-child td"))[..6]
    == ["Jam", "2 × 2.5 × 4 in", "1 lb 1.5 oz", "Delicate, upright", "$6.00", "$1.50"]

  tab.click("Order")
  tab.click("One more Jam")
  finish_search()
  expect tab.is_visible("Keep upright, 4 in tall, 0.5 in of wrap")
}

test "a form with a mistake isn't saved, and canceling forgets it" {
  tab = open_items()
  tab.click("Edit Vase")
  fill_in(tab, [("Name", " "), ("Height (in)", "0")])
  tab.click("Save")
  expect tab.is_visible("Enter a name.") and tab.is_visible("Enter from 0.01 to 120 inches.")
  tab.click("Cancel")
  tab.click("Edit Vase")
  expect tab.value("Height (in)") == "6.00"
}

test "an empty form isn't saved" {
  tab = open_items()
  tab.click("Add an item")
  tab.click("Save")
  expect tab.is_visible("New item") and tab.count(css("tbody tr")) == 2
}

test "editing or removing an item changes the order that has it" {
  tab = open_items()
  tab.click("Edit Book")
  tab.type("Price ($)", "15")
  tab.click("Save")
  tab.click("Edit Vase")
  tab.click("Remove")
  tab.click("Order")
  finish_search()
  expect tab.texts(css(".steps strong")) == ["Book", "Book"]
  expect tab.texts(css(".receipt dd")).first() == "$42.00"
}

test "a reload doesn't throw away a half-entered item without asking" {
  tab = open_items()
  tab.click("Add an item")
  fill_in(tab, [("Name", "Jam"), ("Length (in)", "2"), ("Width (in)", "2.5")])
  tab.reload()
  expect tab.browser_messages() == ["Leave site?"]
}

test "an item's price can't begin with a dollar sign" {
  tab = open_shop(example_shop())
  tab.click("Items")
  tab.click("Edit Cookbook")
  tab.type("Price ($)", "$20")
  tab.click("Save")
  expect tab.is_visible("Edit item") and tab.count(css(".field-error")) == 1
  expect saved_shop(tab) == example_shop()
}
