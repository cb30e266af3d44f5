// The animals that the young world is waiting for. The first of each kind brings it a gift.
import ./build { Build, Part, Percent }
import ./kin { Creature }

pub table Wish | gift: Str             | deed: Str {
  hare         | "the moon"            | "listens so hard that the moon comes out"
  fox          | "the northern lights" | "sweeps the snow up into the northern lights"
  elk          | "the forest"          | "sheds antlers that take root as a forest"
  bumblebee    | "the flowers"         | "bumps the grass until it flowers"
  giraffe      | "the constellations"  | "nibbles the constellations into the night"
  owl          | "the fireflies"       | "thinks so brightly that there are fireflies"
  elephant     | "the rainbow"         | "sprays the meltwater into a rainbow"
  dragon       | "the comet"           | "sneezes, and that is the comet"
}

pub data Need { part: Part, size: Percent, is_limit: Bool }

fn at_least(part: Part, size: Percent) -> Need { Need { part, size, is_limit: false } }

fn at_most(part: Part, size: Percent) -> Need { Need { part, size, is_limit: true } }

// The last two ask for more than a stranger can grow in one life.
pub fn Wish.needs(self) -> List<Need> {
  match self {
    :hare => [at_least(:ears, 220)]
    :fox => [at_least(:tail, 250), at_most(:legs, 130)]
    :elk => [at_least(:horns, 260), at_least(:legs, 180), at_most(:ears, 140)]
    :bumblebee => [at_least(:belly, 260), at_most(:wings, 120), at_most(:neck, 140)]
    :giraffe => [at_least(:neck, 280), at_least(:legs, 240), at_most(:belly, 130)]
    :owl => [at_least(:head, 250), at_least(:wings, 220), at_most(:snout, 130)]
    :elephant => [at_least(:snout, 400), at_least(:ears, 250), at_least(:belly, 200)]
    :dragon => [at_least(:wings, 450), at_least(:tail, 350), at_least(:neck, 250)]
  }
}

pub fn Need.is_met_by(self, build: Build) -> Bool {
  if @is_limit { build.size_of(@part) <= @size } else { build.size_of(@part) >= @size }
}

// The plainest creature that would do.
pub fn Wish.likeness(self) -> Build {
  Build(
    part => @needs().first_where(need => need.part == part and not need.is_limit)?.size else 100
  )
}

// The place in the herd of the first creature that meets every need.
pub fn Wish.granted_by(self, herd: [Creature]) -> Int? {
  herd.find_where(creature => @needs().all(need => need.is_met_by(creature.build)))
}
