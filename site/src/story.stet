// What the page says about each shot, and each creature.
import ./rules/build { Build, Part }
import ./rules/kin { Kin }
import ./rules/riddle { Range }
import ./rules/sleeper { Sleeper }
import ./shots { Shot }

pub fn hour_of(shot: Shot) -> Text {
  day = shot.sleeper.day
  match shot.beat {
    :evening => "Evening {day}"
    :reaching | :lapping(_, _) => "Night {day}"
    :dawn => "Morning {day + 1}"
    :growing(_) => "Morning {day}"
    :leaving | :gone => "Free on day {day}"
  }
}

pub fn narration_of(shot: Shot) -> Text {
  match shot.beat {
    :evening => advice_for(shot.sleeper)
    :reaching | :lapping(_, _) =>
      "She licks the saltiest ice in reach, and the brine trickles down."
    :dawn => "She breathes on the ice. Only an uncovered part can feel the warmth."
    :growing(from) => "Her breath grows {growth_between(from, shot.sleeper.build)}."
    :leaving | :gone => "Nothing joins it to the glacier any more. It walks free!"
  }
}

fn advice_for(sleeper: Sleeper) -> Str {
  if Part.all.any(part => sleeper.is_uncovered(part)) {
    "To free it, lick every part clear. Or salt a line from top to bottom, and saw it off the glacier."
  } else if sleeper.day == 1 {
    "Tap or drag on the ice to sprinkle salt, then call the cow. Whatever she uncovers first grows most."
  } else {
    "A part starts to grow once half of it is clear. Put several pinches close together to lick through."
  }
}

fn growth_between(from: Build, to: Build) -> Text {
  grown = Part.all.filter(part => to.size_of(part) > from.size_of(part))
  if grown.size > 3 {
    return "{grown.size} parts a little, since they share its warmth"
  }

  join_with_and(grown.map(part => "the {part.name} to {to.size_of(part)}%"))
}

pub fn descent_of(kin: Kin) -> Text {
  parent = kin.parent else return "Born of the glacier"
  "Young of {parent}, generation {kin.generation}"
}

// The three largest parts, of those that are large enough to notice.
pub fn features_of(build: Build) -> Text {
  large =
    Part.all.filter(part => build.size_of(part) >= 130).sorted_by(part => -build.size_of(part))
  if large.is_empty() { return "Ordinary all over" }
  large[..min(large.size, 3)].map(part => "{part.title} {build.size_of(part)}%").join(", ")
}

expect features_of(Build.ordinary()) == "Ordinary all over"
expect features_of(Build(part => 100 + 10 * Int(part))) == "Tail 180%, Legs 170%, Belly 160%"

pub fn span_of(range: Range) -> Text { "{range.low}–{range.high()}%" }

pub fn count_of_nights(nights: Int) -> Text { nights.with_noun("night", "nights") }

pub fn join_with_and(phrases: [Text]) -> Text {
  if phrases.size < 2 { return phrases.join("") }
  "{phrases[..phrases.size - 1].join(", ")} and {phrases[phrases.size - 1]}"
}

expect join_with_and(["a"]) == "a" and join_with_and(["a", "b", "c"]) == "a, b and c"
