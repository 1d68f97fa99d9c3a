// Gives clauses fresh numbers, such as 4.2.1, from how deeply each is nested.

pub type Number = List<Int>

pub fn show(number: [Int]) -> Text { number.map(part => "{part}").join(".") }

// After 4.2 comes its first subclause 4.2.1, or 4.3, or 5.
spec fn comes_next(previous: [Int], next: [Int]) -> Bool {
  level = next.size - 1
  0 <= level <= previous.size
    and next[..level] == previous[..level]
    and next[level] == if level == previous.size { 1 } else { previous[level] + 1 }
}

// The numbers start at 1, and none is skipped or given twice.
pub spec fn are_in_sequence(numbers: [Number]) -> Bool {
  (numbers.size == 0 or numbers[0] == [1])
    and (every at in 1..numbers.size { comes_next(numbers[at - 1], numbers[at]) })
    and every at in 0..numbers.size {
      every earlier in 0..at { numbers[earlier] < numbers[at] }
    }
}

// A section's depth is 0, and each clause is at most one deeper than the one before it.
pub fn assign(depths: [Size]) -> List<Number> {
  claim result.size == depths.size
  claim every at in 0..result.size { result[at].size == depths[at] + 1 }
  claim are_in_sequence(result)

  var numbers = List<Number>()
  for depth in depths {
    numbers.push(if numbers.last() is some(last) { after(last, depth) } else { after([], depth) })
  }

  numbers
}

fn after(previous: Number, depth: Size) -> Number {
  require depth <= previous.size
  claim result.size == depth + 1 and comes_next(previous, result) and previous < result

  previous[..depth] + [if depth < previous.size { previous[depth] + 1 } else { 1 }]
}

expect assign([0, 1, 1, 2, 0, 1]).map(number => show(number)).join(" ") == "1 1.1 1.2 1.2.1 2 2.1"
expect assign([]).is_empty()
