import test_tabs { BrowserTab, css }
import ./example { example_shop }
import ./helpers {
  blanket, cactus, candlestick, cookbook, honey, lampshade, mug, one_each, ordering, skillet,
}
import ./isometric { Point }
import ./page_helpers { chosen_plan, finish_search, open_shop }

with test_tabs

test "the slider packs the box in the order of the steps, and a new order shows in full" {
  tab = open_shop()
  tab.click("One less Vase")
  finish_search()
  tab.type("Pieces shown in parcel 1", "1")
  expect tab.texts(css(".cutaway text")) == ["1"]
  expect tab.is_visible("1 of 2 packed")
  tab.click("One more Book")
  finish_search()
  expect tab.texts(css(".cutaway text")) == ["1", "2", "3"]
  expect tab.value("Pieces shown in parcel 1") == "3"
}

fn points(tab: BrowserTab, parcel: Int, selector: Str) -> Text? {
  tab.attribute(css(".parcel:nth-of-type({parcel}) .cutaway {selector}"), "points")
}

test "an item is drawn where it sits inside its padding" {
  // The vase runs from 1 inch to 5 both ways, and from 1 inch up to 7.
  tab = open_shop()
  expect points(tab, 1, ".bare .top") == "0,-600 350,-400 0,-200 -350,-400"
  expect points(tab, 1, ".bare .front") == "-350,-400 0,-200 0,400 -350,200"
  expect points(tab, 1, ".bare .right") == "350,-400 0,-200 0,400 350,200"
}

test "the floor of an 8 × 5 box is drawn to scale" {
  expect points(open_shop(), 2, ".carton :first-child") == "0,0 700,400 262,650 -437,250"
}

test "the printed box has all its pieces, though the slider was left at the first" {
  tab = open_shop()
  tab.type("Pieces shown in parcel 2", "1")
  tab.set_printing(true)
  expect tab.texts(css(".parcel:nth-of-type(2) .cutaway text")) == ["1", "2"]
}

// Whether a convex polygon, as SVG takes it, has this point inside it.
fn surrounds(polygon: Str, point: Point) -> Bool {
  numbers = polygon.replace(",", " ").split(' ').list().filter_map(it => it.to_int())
  corners = List.filled_by(numbers.size / 2, at => (numbers[2 * at], numbers[2 * at + 1]))
  turns = List.filled_by(corners.size, at => {
    ((x, y), (next_x, next_y)) = (corners[at], corners[(at + 1) % corners.size])
    (next_x - x) * (point.y - y) - (next_y - y) * (point.x - x)
  })

  turns.all(turn => turn > 0) or turns.all(turn => turn < 0)
}

// The items whose padding shows at a point of the picture, in the order that they're painted.
fn painted_at(tab: BrowserTab, point: Point) -> List<Text> {
  var names = List<Text>()

  // The first group is the box, and a piece that isn't packed yet is there but hidden.
  for at in 2..=20 {
    piece = ".cutaway svg > g:nth-child({at})"
    for face in ["front", "right", "top"] {
      polygon = css("{piece} .padding .{face}")
      if not tab.is_visible(polygon) { continue }
      if not surrounds(tab.attribute(polygon, "points") else "", point) { continue }
      style = tab.attribute(css(piece), "style") else ""
      names += example_shop().items
        .filter(it => style.contains(" {hue_of(it)};"))
        .map(it => it.name)
    }
  }

  names
}

test "three pieces that hide each other in a ring are each in front where they're nearer" {
  set_time_limit(3m)
  tab = open_shop(ordering(one_each([mug, honey, lampshade, cactus, skillet, blanket])))
  expect chosen_plan(tab)[..2] == ["Large", "$39.89 to pack and send"]

  // These are on the jar's right side, the cactus's front and the blanket's top.
  spots = [project(4.0, 11.5, 1.0), project(0.2, 8.2, 4.3), project(4.2, 5.0, 4.2)]
  tab.type("Pieces shown in parcel 1", "3")
  expect spots.map(spot => painted_at(tab, spot)) == [[honey, blanket], [honey], [skillet, blanket]]

  if each(false, true) { tab.set_printing(true) } else { tab.type("Pieces shown in parcel 1", "6") }
  expect painted_at(tab, spots[0]) == [honey, blanket]
  expect painted_at(tab, spots[1]) == [cactus, honey, mug]
  expect painted_at(tab, spots[2]) == [skillet, blanket, cactus, lampshade]
  expect tab.texts(css(".cutaway text")).sorted() == ["1", "2", "3", "4", "5", "6"]
}

test "a candlestick that lies in front of a blanket is painted over it" {
  set_time_limit(2m)
  tab = open_shop(ordering([
    (cookbook, 2),
    (lampshade, 1),
    (candlestick, 2),
    (cactus, 1),
    (blanket, 1),
  ]))
  expect chosen_plan(tab)[..2] == ["Large", "$39.86 to pack and send"]
  expect painted_at(tab, project(13.2, 12.0, 2.0)) == [blanket, candlestick]
}
