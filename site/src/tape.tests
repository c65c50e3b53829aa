import ./marks { Finding }
import ./plain_lines

fn readings(text: Str) -> List<Reading> {
  plain_lines.read(text).filter_map(line => line.reading())
}

fn at(distances: [Int]) -> List<Reading> { readings(distances.map(it => "{it} 1 1").join("\n")) }

fn mark(line: Int, finding: Finding) -> Mark { Mark { line, finding } }

test "a tape may count up or down" {
  expect check_order(at([1, 2, 3, 4])) == [] and check_order(at([4, 3, 2, 1])) == []
  expect check_order([]) == []
}

test "a distance that runs backward is marked, whichever way the tape counts" {
  expect check_order(at([1, 3, 5, 2, 9])) == [mark(4, :runs_backward(5000))]
  expect check_order(at([9, 7, 5, 8, 1])) == [mark(4, :runs_backward(5000))]
}

test "of two lines that could be to blame, the one that goes back is marked" {
  expect check_order(at([1, 2, 4, 3, 5])) == [mark(4, :runs_backward(4000))]
}

test "one wild distance doesn't condemn the lines after it" {
  expect check_order(at([1, 2, 30, 4, 5])) == [mark(3, :jumps_ahead)]
  expect check_order(at([10, 2, 3, 4, 5])) == [mark(1, :jumps_ahead)]
}

test "an extra reading may be out of order" {
  expect check_order(readings("1 1 1\n3 1 1\n5 1 1\n2 1 1 extra")) == []
}

test "the unmarked lines are in order, and no longer choice is" (picks: [u8; 7]) {
  distances = picks.map(pick => Int(pick % 5))
  marked = check_order(at(distances)).map(it => it.line - 1)
  expect is_in_order(keep(distances, i => not marked.has(i)))
  for choice in 0..128 {
    kept = keep(distances, i => ((choice >> i) & 1) == 1)
    expect not is_in_order(kept) or kept.size <= 7 - marked.size
  }
}

fn keep(values: [Int], is_kept: fn(Int) -> Bool) -> List<Int> {
  var kept = List<Int>()
  for i, value in values {
    if is_kept(i) { kept.push(value) }
  }

  kept
}

fn is_in_order(values: [Int]) -> Bool {
  values == values.sorted() or values.reversed() == values.sorted()
}

test "a repeated distance points to its first line" {
  expect check_spacing(strips.cut(at([1, 2, 2, 3]))) == [mark(3, :repeated(2))]
  expect check_spacing(strips.cut(at([3, 2, 2, 1]))) == [mark(3, :repeated(2))]
  expect check_order(at([1, 2, 2, 3])) == []
}

test "a gap is marked when it's over four times the usual one, unless it's dry land" {
  expect check_spacing(strips.cut(at([1, 2, 3, 7]))) == []
  expect check_spacing(strips.cut(at([1, 2, 3, 8]))) == [mark(4, :wide_gap(5000, 1000))]
  expect check_spacing(strips.cut(at([1, 11, 12, 13]))) == [mark(1, :wide_gap(10_000, 1000))]
  expect check_spacing(strips.cut(readings("1 1 1\n2 0 0\n20 0 0\n21 1 1"))) == []
}

test "each end has to be dry or still" {
  expect check_edges(strips.cut(at([1, 2, 3]))) == [mark(1, :open_edge), mark(3, :open_edge)]
  expect check_edges(strips.cut(readings("1 0 0\n2 1 1\n3 0.4 0"))) == []
}
