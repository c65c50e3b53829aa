// Where water meets a wall or a pier, two readings share a distance, and their order decides which
// of them gets the strip.
import random
import test_tabs
import ./helpers { open_with, outcome, water }
import ./review

test "still water at a wall, added afterward, doesn't take the strip beside it" with test_tabs {
  tab = open_with("0 0.8 0.5 checked\n{water(1, 14)}15 0 0\n0 0.8 0 extra checked")
  expect outcome(tab) == "5.800 m³/s, Waders off"
}

type Bank = sloping | dry_face | still_face

// The lines from a bank at `distance` out into the water.
fn Bank.lines(self, distance: Int) -> List<Text> {
  match self {
    :sloping => ["{distance} 0 0"]
    :dry_face => ["{distance} 0 0", "{distance} 0.7 0.3"]
    :still_face => ["{distance} 0.7 0", "{distance} 0.7 0.3"]
  }
}

test "lines that are moved to the end as extra leave the discharge as it was, or are queried" (
  banks: [Bank; 4],
  counts_down: Bool,
  seed: u32,
) {
  // An island stands from 4 to 9.
  island = banks[1].lines(4).reversed() + banks[2].lines(9)
  faces = island.filter(line => island.count(other => other[0] == line[0]) == 2)
  river = banks[0].lines(0)
    + ["1 0.8 0.5", "3 0.6 0.4"]
    + island
    + ["11 0.9 0.6", "12 0.5 0.2"]
    + banks[3].lines(15).reversed()
  var waded = if counts_down { river.reversed() } else { copy river }
  expected = review.of(waded.join("\n"), :metres).discharge.total

  var rng = random.new(seed), moved = List<Text>()
  for _ in 0..3 {
    moved.push(waded.remove(rng.below(waded.size)))
    lines = waded.map(line => "{line} checked") + moved.map(line => "{line} extra checked")
    found = review.of(lines.join("\n"), :metres)
    expect found.discharge.total == expected or not found.queries().is_empty()

    // Only the island's faces leave any doubt.
    expect found.queries().size == moved.count(line => faces.has(line))
  }
}
