// Finds the readings that carry too much of the flow, alone or with the others at their distance.
import ./discharge { Discharge, Portion }
import ./limits
import ./numbers { Milli }
import ./strips { Strip, is_slack }

// `pool` is all of the readings at this one's distance, taken as one strip. It's only there if
// they're overloaded together.
pub data Overload { portion: Portion, pool: Portion? }

// The worse of the reading's own share and its pool's.
pub fn Overload.share(self) -> Int {
  pooled = @pool?.share else 0
  if pooled.abs() > @portion.share.abs() { pooled } else { @portion.share }
}

// An eddy counts by its size, since an error in it moves the total just as far.
pub fn is_overloaded(portion: Portion) -> Bool { portion.share.abs() > limits.amber_share }

// These are in the tape's order.
pub fn of(measured: Discharge) -> List<Overload> {
  spec all = measured.portions
  claim result.map(it => it.portion) == all.filter(it => load(it, all).abs() > 100)
  claim every it in result { is_judged(it, all) }
  claim if result.is_empty() { is_spread_out(all) }

  pools = overloaded_pools(measured.portions)
  var found = List<Overload>()
  for done, portion in measured.portions {
    invariant found.map(it => it.portion) == all[..done].filter(it => load(it, all).abs() > 100)
    invariant every it in found { is_judged(it, all) }

    reading = portion.strip.reading
    pool = if reading.has_flow() { pools.get(reading.distance) } else { none }
    prove at(reading.distance, all).has(portion)
    prove is_judged(Overload { portion, pool }, all)
    if pool is not none or is_overloaded(portion) { found.push(Overload { portion, pool }) }
  }

  prove every portion in all {
    together = at(portion.strip.reading.distance, all)
    together.sum(it => it.share) == 0 or any it in together { not is_slack(it.strip.reading) }
  }

  prove if found.is_empty() {
    every it in all { load(it, all).abs() <= 100 }
  }

  found
}

fn overloaded_pools(portions: [Portion]) -> Map<Milli, Portion> {
  claim every distance, pool in result { is_pool(pool, distance, at(distance, portions)) }
  claim every it in portions {
    here = it.strip.reading.distance
    is_slack(it.strip.reading) or result.has(here) == is_over(at(here, portions))
  }

  var pools = Map<Milli, Portion>()
  groups = portions.group_by(it => it.strip.reading.distance)
  for distance, together in groups {
    invariant every here, pool in pools {
      not _rest.has(here)
        and is_over(at(here, portions))
        and is_pool(pool, here, at(here, portions))
    }

    invariant every it in portions {
      here = it.strip.reading.distance
      _rest.has(here) or pools.has(here) or not is_pooled(it, at(here, portions))
    }

    prove identical(together, at(distance, portions))
    if overloaded_pool(distance, together) is some(pool) { pools[distance] = pool }
  }

  pools
}

fn overloaded_pool(distance: Milli, together: [Portion]) -> Portion? {
  proved require every it in together { it.strip.reading.distance == distance }
  claim if result is some(pool) {
    is_over(together) and is_pool(pool, distance, together)
  } else {
    every it in together { not is_pooled(it, together) }
  }

  share = together.sum(it => it.share)
  if share.abs() <= limits.amber_share { return none }
  if together.all(it => it.strip.wider_gap() < limits.narrowest_gap) { return none }

  // It only reaches as far as the flow does, so that nobody is sent to measure on a pier.
  flowing = together.filter(it => it.strip.reading.has_flow())
  strip = Strip {
    reading: (try flowing.first()).strip.reading,
    before: try flowing.map(it => it.strip.before).min(),
    after: try flowing.map(it => it.strip.after).max(),
  }

  Portion { strip, flow: together.sum(it => it.flow), share }
}

// The share that a reading is judged by.
pub spec fn load(portion: Portion, all: [Portion]) -> Int {
  together = at(portion.strip.reading.distance, all)
  sum = together.sum(it => it.share)
  if is_pooled(portion, together) and sum.abs() > portion.share.abs() { sum } else { portion.share }
}

pub spec fn at(distance: Milli, all: [Portion]) -> [Portion] {
  all.filter(it => it.strip.reading.distance == distance)
}

pub spec fn is_pooled(portion: Portion, together: [Portion]) -> Bool {
  not is_slack(portion.strip.reading) and is_over(together)
}

// The readings at a distance have over 10.0% between them, and there's room beside it.
spec fn is_over(together: [Portion]) -> Bool {
  together.sum(it => it.share).abs() > 100 and any it in together { has_room(it.strip) }
}

// No distance that has room beside it is shown with over 10.0%, on however many lines.
pub spec fn is_spread_out(all: [Portion]) -> Bool {
  every portion in all {
    if has_room(portion.strip) {
      at(portion.strip.reading.distance, all).sum(it => it.share).abs() <= 100
    }
  }
}

pub spec fn has_room(strip: Strip) -> Bool {
  max(strip.reading.distance - strip.before, strip.after - strip.reading.distance) >= 20
}

pub spec fn is_judged(overload: Overload, all: [Portion]) -> Bool {
  here = overload.portion.strip.reading.distance
  together = at(here, all)
  overload.share() == load(overload.portion, all)
    and (overload.pool is not none) == is_pooled(overload.portion, together)
    and if overload.pool is some(pool) { is_pool(pool, here, together) }
}

// It has the distance's whole share, and covers just the strips that have flow there.
spec fn is_pool(pool: Portion, distance: Milli, together: [Portion]) -> Bool {
  flowing = together.filter(it => not is_slack(it.strip.reading))
  pool.strip.reading.distance == distance
    and pool.share == together.sum(it => it.share)
    and (any it in flowing { it.strip.before == pool.strip.before })
    and (any it in flowing { it.strip.after == pool.strip.after })
    and every it in flowing {
      pool.strip.before <= it.strip.before and it.strip.after <= pool.strip.after
    }
}
