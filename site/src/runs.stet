// Writes a list of step numbers briefly, as in "1, 3–5, 8".

// The numbers from `first` to `last`, with none missing.
data Run { first: Int, last: Int }

pub fn abridged(numbers: [Int]) -> Text { runs_of(numbers).map(run => run.text()).join(", ") }

fn runs_of(numbers: [Int]) -> List<Run> {
  var runs = List<Run>()
  for number in numbers {
    if runs.last()?.last == number - 1 {
      runs[runs.size - 1].last = number
    } else {
      runs.push(Run { first: number, last: number })
    }
  }

  runs
}

fn Run.text(self) -> Text {
  match @last - @first {
    0 => "{@first}"
    1 => "{@first}, {@last}"
    else => "{@first}–{@last}"
  }
}
