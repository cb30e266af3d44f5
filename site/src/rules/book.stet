// The raven's hundred riddles, as composer/compose.stet wrote them. Saved records go by a riddle's
// number, so a riddle that has been released mustn't change.
import json
import ./riddle { Riddle }

pub const riddle_count = 100

pub type RiddleNumber = Int where 1 <= it <= riddle_count

pub const riddle_numbers: List<RiddleNumber> = List.filled_by(riddle_count, at => at + 1)

const lines: Str = embed "riddles.jsonl"

const riddles: List<Riddle> =
  lines.lines().map(line => json.try_decode<Riddle>(line) else panic("a riddle can't be read"))

pub fn riddle_at(number: RiddleNumber) -> read Riddle { riddles[number - 1] }
