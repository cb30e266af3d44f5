// What one of the raven's riddles asks for, and how a try at it is judged.
import json { Json }
import ./build { Build, Part, Percent }
import ./dig { Dig }
import ./grid { Cell }
import ./sleeper { Sleeper, full_size }

pub const range_width = 30

// The player has this many nights more than the raven needs.
pub const spare_nights = 2

// The sizes that a riddle allows for one part. Both ends are included.
pub data Range { part: Part, low: Percent }

// `answer` has the raven's pinches for each evening.
pub data Riddle { born: Build, seed: Int, hue: Int, ranges: List<Range>, answer: List<List<Cell>> }

// How a try stands. The last three are the ways to lose.
pub type Verdict = open | solved(nights: Int) | overgrown(Part) | out_of_nights | too_small(Part)

pub Riddle is Json
pub Verdict is Json

pub fn Range.high(self) -> Int { @low + range_width }

pub fn Range.is_met_by(self, build: Build) -> Bool { @low <= build.size_of(@part) <= @high() }

pub fn Riddle.first_evening(self) -> Dig { Dig(@born, @seed) }

pub fn Riddle.ravens_nights(self) -> Int { @answer.size }

pub fn Riddle.limit(self) -> Int { @ravens_nights() + spare_nights }

// A night is used up once its morning has come.
pub fn Riddle.nights_left(self, sleeper: Sleeper) -> Int { @limit() - (sleeper.day - 1) }

pub fn Riddle.earns_feather(self, nights: Int) -> Bool { nights <= @ravens_nights() }

pub fn Riddle.range_of(self, part: Part) -> Range? {
  @ranges.first_where(range => range.part == part)
}

// The wanted creature, with each named part as near to the middle of its range as it can grow.
pub fn Riddle.likeness(self) -> Build {
  Build(part => match @range_of(part) {
    some(range) => min(range.low + range_width / 2, full_size(@born, part))
    none => @born.size_of(part)
  })
}

// What it is to solve a riddle. It has its own figures, so that a slip in the code's would show.
pub spec fn Riddle.is_solved_by(self, dig: Dig, nights: Int) -> Bool {
  dig.is_free() and nights <= @answer.size + 2 and every range in @ranges {
    range.low <= dig.sleeper.build.size_of(range.part) <= range.low + 30
  }
}

// How an open try stands, once the cow has been called `nights` times and has left `dig`.
pub fn Riddle.judge(self, dig: Dig, nights: Int) -> Verdict {
  spec build = dig.sleeper.build
  spec has_overgrown = any range in @ranges { build.size_of(range.part) > range.low + 30 }
  claim (result is :solved(_)) == @is_solved_by(dig, nights)
  claim (result == :open) == (not has_overgrown and not dig.is_free() and nights < @answer.size + 2)
  claim (result is :overgrown(_)) == has_overgrown

  // What the player is told is true.
  claim match result {
    :open => true
    :solved(taken) => taken == nights
    :overgrown(part) => any range in @ranges {
      range.part == part and build.size_of(part) > range.low + 30
    }
    :out_of_nights =>
      nights > @answer.size + 2 or (nights == @answer.size + 2 and not dig.is_free())
    :too_small(part) => dig.is_free()
      and any range in @ranges { range.part == part and build.size_of(part) < range.low }
  }

  grown = dig.sleeper.build
  if @ranges.first_where(range => grown.size_of(range.part) > range.high()) is some(passed) {
    return :overgrown(passed.part)
  }

  if nights > @limit() { return :out_of_nights }
  if not dig.is_free() {
    return if nights == @limit() { :out_of_nights } else { :open }
  }

  match @ranges.first_where(range => grown.size_of(range.part) < range.low) {
    some(missed) => :too_small(missed.part)
    none => :solved(nights)
  }
}
