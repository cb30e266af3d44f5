// The parts that every creature has, and how large they are.
import json { Json }

pub table Part | title: Str {
  ears         | "Ears"
  horns        | "Horns"
  snout        | "Snout"
  head         | "Head"
  neck         | "Neck"
  wings        | "Wings"
  belly        | "Belly"
  legs         | "Legs"
  tail         | "Tail"
}

pub const part_count = 9
pub const largest = 500

// A size, as a percentage of an ordinary part's.
pub type Percent = Int where 50 <= it <= largest

// A creature's proportions.
pub type Build { sizes: List<Percent> }
  claim @sizes.size == part_count

pub Build is Json

pub fn Build.new(size_of: pure fn(Part) -> Percent) -> Build {
  claim every part: Part { result.size_of(part) == size_of(part) }

  Build { sizes: Part.all.map(part => size_of(part)) }
}

pub fn Build.ordinary() -> Build { Build(_ => 100) }

pub fn Build.size_of(self, part: Part) -> Percent { @sizes[Int(part)] }
