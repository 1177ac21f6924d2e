// The list beside a layer, where pieces of one item that go in the same way share a line.
import ./goods { Item }
import ./steps { Step }

pub data Line { item: Item, instruction: Text, steps: List<Step> }

// `steps` are all those of one parcel, in order.
pub fn lines_of(steps: [Step], layer: Int) -> List<Line> {
  var lines = List<Line>()
  for step in steps {
    if step.piece.layer != layer or lines.any(line => line.steps.has(step)) { continue }
    alike = steps.filter(other => other.piece.layer == layer and other.is_like(step))
    lines.push(Line { item: step.piece.item, instruction: step.instruction(), steps: alike })
  }

  lines
}

pub fn Line.numbers(self) -> List<Int> { @steps.map(step => step.number) }

pub fn Line.title(self) -> Text {
  if @steps.size == 1 { @item.name } else { "{@steps.size} × {@item.name}" }
}
