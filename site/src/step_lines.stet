// The list beside a layer, where pieces of one item that go in the same way share a line.
import ./goods { Item }
import ./runs { abridged }
import ./steps { Step }

pub data Line { item: Item, instruction: Text, steps: List<Step> }

// `steps` are all those of one parcel, in order.
pub fn lines_of(steps: [Step], layer: Int) -> List<Line> {
  // Each step of this layer is on exactly one line, and nothing else is on any.
  claim every step in steps {
    result.count(line => line.steps.has(step)) == Int(step.piece.layer == layer)
  }

  claim every line in result {
    not line.steps.is_empty() and every step in line.steps { steps.has(step) }
  }

  claim every line in result {
    every step in line.steps {
      line.item == step.piece.item and line.instruction == step.instruction()
    }
  }

  // Two steps share a line just when they go in the same way.
  claim every line in result {
    every step in line.steps {
      every other in steps { line.steps.has(other) == go_together(step, other) }
    }
  }

  // The numbers rise along each line, and so do the lines' lowest numbers.
  claim if are_in_order(steps) {
    every line in result { are_in_order(line.steps) }
  }

  claim if are_in_order(steps) {
    every at in 1..result.size { result[at - 1].steps[0].number < result[at].steps[0].number }
  }

  var lines = List<Line>()
  for at, step in steps {
    invariant every line in lines {
      not line.steps.is_empty()
        and line.steps[0].piece.layer == layer
        and steps[..at].has(line.steps[0])
    }

    invariant every line in lines {
      every other: Step {
        line.steps.has(other) == (steps.has(other) and go_together(line.steps[0], other))
      }
    }

    invariant every other in steps { lines.count(line => line.steps.has(other)) <= 1 }
    invariant every done in steps[..at] {
      if done.piece.layer == layer {
        any line in lines { line.steps.has(done) }
      }
    }

    if step.piece.layer != layer or lines.any(line => line.steps.has(step)) { continue }
    alike = steps.filter(other => other.piece.layer == layer and other.is_like(step))
    lines.push(Line { item: step.piece.item, instruction: step.instruction(), steps: alike })
  }

  lines
}

spec fn go_together(a: Step, b: Step) -> Bool {
  a.piece.layer == b.piece.layer
    and a.piece.item == b.piece.item
    and a.pose() == b.pose()
    and a.piece.space.top - a.piece.space.bottom == b.piece.space.top - b.piece.space.bottom
    and a.padding == b.padding
}

spec fn are_in_order(steps: [Step]) -> Bool {
  every later in 0..steps.size {
    every earlier in 0..later { steps[earlier].number < steps[later].number }
  }
}

pub fn Line.numbers(self) -> List<Int> { @steps.map(step => step.number) }

pub fn Line.title(self) -> Text {
  if @steps.size == 1 { @item.name } else { "{@steps.size} × {@item.name}" }
}

// A caution, and the numbers of the steps on a line that call for it.
data Notice { sentence: Text, numbers: List<Int> }

// Pieces that go in the same way can rest on different things, so a line that's shared says which
// steps each caution is for.
pub fn Line.cautions(self) -> List<Text> {
  @notices().map(notice => if @steps.size == 1 { notice.sentence } else { notice.with_steps() })
}

fn Line.notices(self) -> List<Notice> {
  // No step loses a caution by sharing a line, and none is given another step's.
  claim every step in @steps {
    every sentence in step.cautions.sentences() {
      result.count(notice => notice.sentence == sentence) == 1
    }
  }

  claim every notice in result {
    not notice.numbers.is_empty() and every number: Int {
      notice.numbers.has(number) == any step in @steps {
        step.number == number and step.cautions.sentences().has(notice.sentence)
      }
    }
  }

  var notices = List<Notice>()
  for sentence in @steps.flat_map(step => step.cautions.sentences()) {
    if notices.any(notice => notice.sentence == sentence) { continue }
    concerned = @steps.filter(step => step.cautions.sentences().has(sentence))
    notices.push(Notice { sentence, numbers: concerned.map(step => step.number) })
  }

  notices
}

fn Notice.with_steps(self) -> Text {
  noun = if @numbers.size == 1 { "Step" } else { "Steps" }
  "{noun} {abridged(@numbers)}: {@sentence}"
}
