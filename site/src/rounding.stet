// Rounds a column of figures so that it still adds up. If each were rounded by itself, their sum
// could miss the rounded total by several units.

// Divides each part by `unit`, by the largest remainder method.
pub fn divide(parts: [i128], unit: i128) -> List<Int> {
  require unit > 0
  claim result.size == parts.size

  // The results add up to the whole number that's nearest to the exact total.
  claim -unit <= 2 * (parts.sum() - result.sum() * unit) < unit

  // Each is less than one from its exact value, so none changes sign, and zero stays zero.
  claim every i in 0..parts.size { -unit < parts[i] - result[i] * unit < unit }

  var rounded = List<Int>(), remainders = List<i128>(), left_over: i128 = 0
  for done, part in parts {
    invariant rounded.size == done and remainders.size == done and left_over >= 0
    invariant left_over == remainders.sum() == parts[..done].sum() - rounded.sum() * unit
    invariant every i in 0..done {
      remainders[i] == parts[i] - rounded[i] * unit and 0 <= remainders[i] < unit
    }

    rounded.push(Int(part.floor_div(unit)))
    remainders.push(part.floor_mod(unit))
    left_over += part.floor_mod(unit)
  }

  while 2 * left_over >= unit {
    invariant left_over == remainders.sum() == parts.sum() - rounded.sum() * unit
    invariant every i in 0..parts.size {
      remainders[i] == parts[i] - rounded[i] * unit and -unit < remainders[i] < unit
    }

    at = position_of_largest(remainders)
    rounded[at] += 1
    remainders[at] -= unit
    left_over -= unit
  }

  rounded
}

fn position_of_largest(values: [i128]) -> Int {
  proved require values.sum() > 0
  claim 0 <= result < values.size and values[result] > 0

  var best = 0
  for at, value in values {
    invariant 0 <= best < values.size and (values[best] > 0 or values[..at].sum() <= 0)

    if value > values[best] { best = at }
  }

  best
}
