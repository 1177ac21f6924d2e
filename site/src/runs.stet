// Writes a list of step numbers briefly, as in "1, 3–5, 8".

// The numbers from `first` to `last`, with none missing.
data Run { first: Int, last: Int }

pub fn abridged(numbers: [Int]) -> Text { runs_of(numbers).map(run => run.text()).join(", ") }

fn runs_of(numbers: [Int]) -> List<Run> {
  // The runs spell out just these numbers, and none could be joined to the one before it.
  claim result.flat_map(run => range_list(run.first, run.last + 1)) == numbers
  claim every run in result { run.first <= run.last }
  claim every at in 1..result.size { result[at].first != result[at - 1].last + 1 }

  var runs = List<Run>()
  for at, number in numbers {
    invariant runs.flat_map(run => range_list(run.first, run.last + 1)) == numbers[..at]
    invariant every run in runs { run.first <= run.last }

    if runs.last()?.last == number - 1 {
      runs[runs.size - 1].last = number
    } else {
      runs.push(Run { first: number, last: number })
    }
  }

  runs
}

fn Run.text(self) -> Text {
  match @last - @first {
    0 => "{@first}"
    1 => "{@first}, {@last}"
    else => "{@first}–{@last}"
  }
}
