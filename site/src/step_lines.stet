// The list beside a layer, where pieces of one item that go in the same way share a line.
import ./goods { Item }
import ./runs { abridged }
import ./steps { Step }

pub data Line { item: Item, instruction: Text, steps: List<Step> }

// `steps` are all those of one parcel, in order.
pub fn lines_of(steps: [Step], layer: Int) -> List<Line> {
  var lines = List<Line>()
  for step in steps {
    if step.piece.layer != layer or lines.any(line => line.steps.has(step)) { continue }
    alike = steps.filter(other => other.piece.layer == layer and other.is_like(step))
    lines.push(Line { item: step.piece.item, instruction: step.instruction(), steps: alike })
  }

  lines
}

pub fn Line.numbers(self) -> List<Int> { @steps.map(step => step.number) }

pub fn Line.title(self) -> Text {
  if @steps.size == 1 { @item.name } else { "{@steps.size} × {@item.name}" }
}

// A caution, and the numbers of the steps on a line that call for it.
data Notice { sentence: Text, numbers: List<Int> }

// Pieces that go in the same way can rest on different things, so a line that's shared says which
// steps each caution is for.
pub fn Line.cautions(self) -> List<Text> {
  @notices().map(notice => if @steps.size == 1 { notice.sentence } else { notice.with_steps() })
}

fn Line.notices(self) -> List<Notice> {
  var notices = List<Notice>()
  for sentence in @steps.flat_map(step => step.cautions.sentences()) {
    if notices.any(notice => notice.sentence == sentence) { continue }
    concerned = @steps.filter(step => step.cautions.sentences().has(sentence))
    notices.push(Notice { sentence, numbers: concerned.map(step => step.number) })
  }

  notices
}

fn Notice.with_steps(self) -> Text {
  noun = if @numbers.size == 1 { "Step" } else { "Steps" }
  "{noun} {abridged(@numbers)}: {@sentence}"
}
