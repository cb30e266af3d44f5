// The freeing of one sleeper: salt in the evening, licking at night, and growth in the morning.
import json { Json }
import ./block { freeze }
import ./build { Build, Part }
import ./footprint { Footprint }
import ./glacier { drop_loose_ice, has_no_loose_ice, is_joined }
import ./grid { Cell, columns }
import ./hold { is_bare, is_held }
import ./ice { Ice, max_thickness }
import ./night { Night, lick_all_night }
import ./overnight {
  bare_parts_are_marked, ice_carries_over, has_melted, melts, licking_carries_on,
  licking_stops_in_time, only_growth_melts_ice, warm_at_dawn, warm_parts_grow,
}
import ./sleeper { Sleeper }
import ./tongue { grains_in_a_pinch }

pub const pinches_in_an_evening = 16

const first_place_of_tongue = 7 * columns + 9

pub type Dig {
  pub readonly ice: Ice,
  pub readonly sleeper: Sleeper,
  pub readonly tongue: Cell,
  // This evening's salt is kept apart from the ice, so that it can be taken back.
  pub readonly pinches: List<Cell>,
}
  claim @pinches.size <= pinches_in_an_evening
  // Between nights, nothing moves the tongue, wears the ice or changes the sleeper.
  claim every method except [pass_night] {
    @tongue == old @tongue and @ice == old @ice and @sleeper == old @sleeper
  }

pub Dig is Json

// It's the first evening, nothing has grown, and there's ice on every cell of the sleeper.
pub spec fn Dig.is_untouched(self) -> Bool {
  @sleeper.day == 1
    and @sleeper.build == @sleeper.born
    and @pinches.is_empty()
    and every part: Part {
      not @sleeper.is_uncovered(part)
        and every cell in Footprint(@sleeper).cells_of(part) { @ice.covers(cell) }
    }
}

pub fn Dig.new(born: Build, seed: Int) -> Dig {
  claim result.sleeper.build == born and result.is_untouched()

  sleeper = Sleeper(born)
  Dig { ice: freeze(Footprint(sleeper), seed), sleeper, tongue: first_place_of_tongue, pinches: [] }
}

pub fn Dig.is_free(self) -> Bool {
  // A creature is free exactly when none of its parts touches ice that's joined to the glacier.
  claim result == every part: Part {
    every cell in Footprint(@sleeper).cells_of(part) { not is_joined(@ice, cell) }
  }

  not is_held(@ice, Footprint(@sleeper))
}

// Whether the player has put salt or nights into a sleeper that's still in the ice.
pub fn Dig.has_begun(self) -> Bool {
  (@sleeper.day > 1 or not @pinches.is_empty()) and not @is_free()
}

pub fn Dig.pinches_left(self) -> Int { pinches_in_an_evening - @pinches.size }

// A pinch that would miss the ice isn't spent.
pub fn Dig.sprinkle(edit self, cell: Cell) {
  claim identical(self, Dig { ..old self, pinches: @pinches })
  claim if old @pinches.size < pinches_in_an_evening and @ice.covers(cell) {
    @pinches == old @pinches + [cell]
  } else {
    @pinches == old @pinches
  }

  if @pinches_left() > 0 and @ice.covers(cell) { @pinches.push(cell) }
}

pub fn Dig.take_back_pinch(edit self) {
  claim identical(self, Dig { ..old self, pinches: @pinches })
  claim @pinches == (old @pinches)[..max(old @pinches.size - 1, 0)]

  _ = @pinches.pop()
}

pub fn Dig.salted_ice(self) -> Ice {
  claim result.has_shape_of(@ice)
  claim every cell: Cell {
    laid = if @ice.covers(cell) { @pinches.count(pinch => pinch == cell) } else { 0 }
    result.salt_at(cell) == @ice.salt_at(cell) + laid * grains_in_a_pinch
  }

  var ice = @ice
  for cell in @pinches { ice.add_salt(cell, grains_in_a_pinch) }
  ice
}

// Goes on to the next evening, unless the sleeper comes free in the night.
pub fn Dig.pass_night(edit self) -> Night {
  claim licking_carries_on(old self, result, self)
  claim licking_stops_in_time(old self, result)
  claim ice_carries_over(result, self)
  claim only_growth_melts_ice(old self, result, self)
  claim if not old @is_free() { has_no_loose_ice(@ice) }
  claim bare_parts_are_marked(old self, result, self)
  claim warm_parts_grow(old self, result, self)

  footprint = Footprint(@sleeper)
  night = lick_all_night(@salted_ice(), @tongue, footprint)
  @ice = night.ice()
  @tongue = night.tongue()
  @pinches = []
  if not is_held(@ice, footprint) { return night }

  @sleeper.uncover(part => is_bare(part, night.ice(), footprint))
  prove warm_at_dawn(old self, night) == Part.all.filter(part => @sleeper.is_uncovered(part))
  @sleeper = @sleeper.next_morning()
  grown = Footprint(@sleeper)
  melt_way_for_growth(edit @ice, @sleeper, footprint, grown)

  // A neck that grows can push a sleeping head out into the open.
  @sleeper.uncover(part => is_bare(part, @ice, grown))
  night
}

// A warm part melts the ice that it grows into, except where that lies on a part that's asleep.
fn melt_way_for_growth(edit ice: Ice, sleeper: Sleeper, before: Footprint, after: Footprint) {
  claim ice.is_left_over_from(old ice) and has_no_loose_ice(ice)
  spec warm = Part.all.filter(part => sleeper.is_uncovered(part))
  claim has_melted(old ice, ice, warm, before, after)

  for done, part in Part.all {
    invariant ice.is_left_over_from(old ice)
    invariant every other: Cell {
      is_melted = any earlier in Part.all[..done] { melts(earlier, other, warm, before, after) }
      ice.covers(other) == ((old ice).covers(other) and not is_melted)
    }

    spec so_far = ice
    for at, cell in after.cells_of(part) {
      invariant every other: Cell {
        is_melted =
          after.cells_of(part)[..at].has(other) and melts(part, other, warm, before, after)
        ice.covers(other) == (so_far.covers(other) and not is_melted)
      }

      is_warm = after.parts_at(cell).all(other => sleeper.is_uncovered(other))
      if is_warm and not before.cells_of(part).has(cell) { ice.wear(cell, max_thickness) }
    }
  }

  _ = drop_loose_ice(edit ice)
}
