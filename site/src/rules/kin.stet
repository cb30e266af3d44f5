// Who a creature is, and how each new sleeper comes by its name, its coat and its proportions.
import json { Json }
import random
import ./build { Build, Part }

// All that's known about a creature before it's born.
pub data Kin { name: Text, hue: Int, generation: Int = 1, parent: Text? = none }
pub data Creature { kin: Kin, build: Build }

pub Kin is Json
pub Creature is Json

// The two lists' lengths have no common factor, so every pairing is used before any name repeats.
const name_starts: List<Text> = [
  "Aud", "Brim", "Hul", "Sno", "Yl", "Fen", "Mos", "Tind", "Orm", "Kel", "Run", "Vid", "Esk",
]

const name_ends: List<Text> = ["la", "ri", "ka", "mo", "ve", "nir", "sa", "bi", "dun", "ja", "lo"]

// `number` is the place in the herd that the creature will have.
pub fn name_for(number: Size) -> Text {
  name_starts[number % name_starts.size] + name_ends[number % name_ends.size]
}

expect Set.of(List.filled_by(143, number => name_for(number))).size == 143

// A young has its parent's proportions, and nearly its coat.
pub fn Creature.young(self, name: Str, seed: Int) -> Creature {
  kin = Kin {
    name,
    hue: (@kin.hue + seed.floor_mod(41) - 20).floor_mod(360),
    generation: @kin.generation + 1,
    parent: @kin.name,
  }

  Creature { kin, build: @build }
}

// A stranger's parts are all within a tenth of ordinary.
pub fn Creature.stranger(name: Str, seed: Int) -> Creature {
  var dice = random.new(seed)
  sizes = Part.all.map(_ => 90 + 10 * dice.below(3))

  // A blue coat wouldn't show through the ice.
  kin = Kin { name, hue: (265 + dice.below(150)) % 360 }
  Creature { kin, build: Build(part => sizes[Int(part)]) }
}
