test abridged {
  [7]                    => "7"
  [1, 2]                 => "1, 2"
  [1, 2, 3]              => "1–3"
  [1, 2, 3, 4, 5, 6]     => "1–6"
  [1, 3, 4, 5, 8]        => "1, 3–5, 8"
  [7, 8, 10, 11]         => "7, 8, 10, 11"
  [8, 9, 10, 38, 39, 40] => "8–10, 38–40"
}

// A slow model, which writes each number by looking at its neighbors.
fn written_one_by_one(numbers: [Int]) -> Text {
  var text = ""
  for number in numbers {
    if numbers.has(number - 1) and numbers.has(number + 1) { continue }
    ends_a_range = numbers.has(number - 1) and numbers.has(number - 2)
    if not text.is_empty() {
      text.add(if ends_a_range { "–" } else { ", " })
    }

    text.add("{number}")
  }

  text
}

test "every choice of the numbers up to twelve is written as the slow model writes it" {
  for choice in 0..(1 << 12) {
    numbers = List.filled_by(12, at => at + 1).filter(it => ((choice >> (it - 1)) & 1) == 1)
    expect abridged(numbers) == written_one_by_one(numbers)
  }
}
