// The creature in the ice, and how it grows from day to day.
import json { Json }
import ./build { Build, Part, Percent, largest, part_count }

// The cow's breath is worth this many points of growth each morning. The uncovered parts share it.
pub const warmth = 60

// To grow any more than this, a part has to be handed down to the young.
pub const most_growth_in_a_life = 200

pub type Sleeper {
  pub readonly born: Build,
  pub readonly build: Build,
  pub readonly day: Int,
  days_uncovered: List<Int?>,
}
  claim @days_uncovered.size == part_count
  claim every uncovered in @days_uncovered { (uncovered else @day) <= @day }
  // A part has grown only if it was uncovered on an earlier day.
  claim every part in Part.all {
    @build.size_of(part) == @born.size_of(part)
      or (@days_uncovered[Int(part)] is some(uncovered) and uncovered < @day)
  }
  // Nothing shrinks, and nothing grows without end.
  claim every part in Part.all {
    @born.size_of(part) <= @build.size_of(part) <= full_size(@born, part)
  }

pub Sleeper is Json

pub fn full_size(born: Build, part: Part) -> Percent {
  min(born.size_of(part) + most_growth_in_a_life, largest)
}

pub fn Sleeper.new(born: Build) -> Sleeper {
  claim result.born == born and result.build == born and result.day == 1
  claim every part: Part { not result.is_uncovered(part) }

  Sleeper { born, build: born, day: 1, days_uncovered: List.filled(part_count, none) }
}

pub fn Sleeper.uncovered_on(self, part: Part) -> Int? { @days_uncovered[Int(part)] }

pub fn Sleeper.is_uncovered(self, part: Part) -> Bool { @uncovered_on(part) is not none }

// Notes today's date for each part that's bare for the first time.
pub fn Sleeper.uncover(edit self, is_bare: pure fn(Part) -> Bool) {
  claim identical(self, Sleeper { ..old self, days_uncovered: @days_uncovered })
  claim every part: Part {
    is_new = is_bare(part) and not old @is_uncovered(part)
    @uncovered_on(part) == if is_new { some(@day) } else { old @uncovered_on(part) }
  }

  @days_uncovered = Part.all.map(part => {
    if is_bare(part) { some(@uncovered_on(part) else @day) } else { @uncovered_on(part) }
  })
}

// How much a part will grow in the morning. One that's full grown still takes its share of warmth.
pub fn Sleeper.next_growth(self, part: Part) -> Int {
  claim 0 <= result <= warmth
  claim (result > 0) == (@is_uncovered(part) and @build.size_of(part) < full_size(@born, part))

  if not @is_uncovered(part) { return 0 }
  share = warmth / Part.all.count(other => @is_uncovered(other))
  min(share, full_size(@born, part) - @build.size_of(part))
}

// Each warm part gains an equal share of the warmth, up to its full size, and no other part
// changes.
pub spec fn has_shared_warmth(warm: [Part], born: Build, before: Build, after: Build) -> Bool {
  opaque

  every part: Part {
    share = if warm.has(part) { warmth / warm.size } else { 0 }
    after.size_of(part) == min(before.size_of(part) + share, full_size(born, part))
  }
}

pub fn Sleeper.next_morning(self) -> Sleeper {
  claim has_shared_warmth(Part.all.filter(part => @is_uncovered(part)), @born, @build, result.build)
  claim result.day == @day + 1 and result.born == @born
  claim every part: Part {
    result.build.size_of(part) == @build.size_of(part) + @next_growth(part)
  }

  claim every part: Part { result.uncovered_on(part) == @uncovered_on(part) }

  grown = Build(part => @build.size_of(part) + @next_growth(part))
  Sleeper { ..copy self, build: grown, day: @day + 1 }
}
