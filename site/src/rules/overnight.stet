// What has to hold from one evening to the next. `Dig.pass_night` is proved to keep these rules,
// and so is `World.pass_night`, which is what the page calls.
import ./build { Part }
import ./dig { Dig }
import ./footprint { Footprint }
import ./glacier { has_support }
import ./grid { Cell }
import ./hold { is_bare, is_held }
import ./ice { Ice }
import ./night { Night, licks_in_a_night }
import ./sleeper { has_shared_warmth }

spec fn ice_at_dawn(night: Night) -> Ice { night.licks.last()?.after else night.ice_at_dusk }

// There's no morning for a sleeper that the licking has freed.
spec fn has_morning(evening: Dig, night: Night) -> Bool {
  is_held(ice_at_dawn(night), Footprint(evening.sleeper))
}

pub spec fn warm_at_dawn(evening: Dig, night: Night) -> [Part] {
  footprint = Footprint(evening.sleeper)
  Part.all.filter(
    part => evening.sleeper.is_uncovered(part) or is_bare(part, ice_at_dawn(night), footprint)
  )
}

// She begins on the ice that the player salted, and from where her tongue was left. It's left where
// her last lick ended, and no pinch is laid twice.
pub spec fn licking_carries_on(evening: Dig, night: Night, next: Dig) -> Bool {
  night.ice_at_dusk == evening.salted_ice()
    and night.tongue_at_dusk == evening.tongue
    and next.tongue == (night.licks.last()?.to else evening.tongue)
    and next.pinches.is_empty()
}

// She stops as soon as the sleeper is free, and otherwise only for the dawn or for want of salt.
pub spec fn licking_stops_in_time(evening: Dig, night: Night) -> Bool {
  footprint = Footprint(evening.sleeper)
  is_out_of_salt = every cell: Cell { ice_at_dawn(night).salt_at(cell) == 0 }
  (every lick in night.licks { is_held(lick.before, footprint) })
    and night.licks.size <= licks_in_a_night
    and (night.licks.size == licks_in_a_night or is_out_of_salt or not has_morning(evening, night))
}

// Whatever ice there is the next evening is just as the last lick left it, salt and all.
pub spec fn ice_carries_over(night: Night, next: Dig) -> Bool {
  next.ice.is_left_over_from(ice_at_dawn(night))
}

// Apart from the licks, ice goes only in the morning, as the parts grow.
pub spec fn only_growth_melts_ice(evening: Dig, night: Night, next: Dig) -> Bool {
  if not has_morning(evening, night) { return next.ice == ice_at_dawn(night) }
  has_melted(
    ice_at_dawn(night),
    next.ice,
    warm_at_dawn(evening, night),
    Footprint(evening.sleeper),
    Footprint(next.sleeper),
  )
}

// The cells that growth melts are gone, and any other is gone only if it has been cut off.
pub spec fn has_melted(
  dawn: Ice,
  ice: Ice,
  warm: [Part],
  before: Footprint,
  after: Footprint,
) -> Bool {
  opaque

  every cell: Cell {
    if (any part in Part.all { melts(part, cell, warm, before, after) }) {
      not ice.covers(cell)
    } else {
      if dawn.covers(cell) and has_support(ice, cell) { ice.covers(cell) }
    }
  }
}

// The part has newly come to this cell, and every part that's there is warm.
pub spec fn melts(
  part: Part,
  cell: Cell,
  warm: [Part],
  before: Footprint,
  after: Footprint,
) -> Bool {
  after.cells_of(part).has(cell) and not before.cells_of(part).has(cell) and every other: Part {
    if after.cells_of(other).has(cell) { warm.has(other) }
  }
}

// A part is marked as uncovered just when it's first bare, whether by the night's licking or by the
// morning's growth. The mark has that day's date, and stays.
pub spec fn bare_parts_are_marked(evening: Dig, night: Night, next: Dig) -> Bool {
  (before, after) = (evening.sleeper, next.sleeper)
  every part: Part {
    if before.is_uncovered(part) or not has_morning(evening, night) {
      after.uncovered_on(part) == before.uncovered_on(part)
    } else if is_bare(part, ice_at_dawn(night), Footprint(before)) {
      after.uncovered_on(part) == some(before.day)
    } else if is_bare(part, next.ice, Footprint(after)) {
      after.uncovered_on(part) == some(after.day)
    } else {
      not after.is_uncovered(part)
    }
  }
}

// A morning begins a new day, and grows the parts that are warm by then. Nothing else grows them.
pub spec fn warm_parts_grow(evening: Dig, night: Night, next: Dig) -> Bool {
  (before, after) = (evening.sleeper, next.sleeper)
  if not has_morning(evening, night) { return after == before }
  after.born == before.born
    and after.day == before.day + 1
    and has_shared_warmth(warm_at_dawn(evening, night), before.born, before.build, after.build)
}
