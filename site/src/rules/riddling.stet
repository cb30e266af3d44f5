// How the player stands with the raven: the records, and the riddle that the dig is a try at.
import json { Json }
import ./book { RiddleNumber, riddle_at, riddle_numbers }
import ./dig { Dig }
import ./riddle { Verdict }

const unsolved_in_the_list = 3

pub data Attempt { number: RiddleNumber, verdict: Verdict }

pub type Riddling { pub readonly attempt: Attempt? = none, records: Map<RiddleNumber, Int> = Map() }

pub Riddling is Json

pub fn Riddling.new() -> Riddling { Riddling {} }

// The fewest nights in which the riddle has been solved.
pub fn Riddling.record_of(self, number: RiddleNumber) -> Int? { @records.get(number) }

pub fn Riddling.solved_count(self) -> Int { @records.size }

// No record has been lost or made worse.
pub spec fn Riddling.keeps_records_of(self, earlier: Riddling) -> Bool {
  every number: RiddleNumber {
    if earlier.record_of(number) is some(was) { @record_of(number) is some(now) and now <= was }
  }
}

pub spec fn Riddling.has_records_of(self, other: Riddling) -> Bool {
  every number: RiddleNumber { @record_of(number) == other.record_of(number) }
}

// The solved riddles and the first three unsolved, in order.
pub fn Riddling.listed(self) -> List<RiddleNumber> {
  unsolved = riddle_numbers.filter(number => @record_of(number) is none)
  offered = unsolved[..min(unsolved.size, unsolved_in_the_list)]
  riddle_numbers.filter(number => @record_of(number) is not none or offered.has(number))
}

pub fn Riddling.begin(edit self, number: RiddleNumber) {
  @attempt = Attempt { number, verdict: :open }
}

pub fn Riddling.leave(edit self) { @attempt = none }

// Only the try goes back. A record is never lost, even if the night that set it is taken back.
pub fn Riddling.go_back_to(edit self, attempt: Attempt?) { @attempt = attempt }

// An open try is judged by the dig that its latest night has left, and one that's over stays as it
// ended. A record changes just when this night solves that very riddle in fewer nights.
pub spec fn has_judged(before: Riddling, dig: Dig, nights: Int, after: Riddling) -> Bool {
  some(Attempt { number, verdict: :open }) = before.attempt else return after == before
  after.attempt == Attempt { number, verdict: riddle_at(number).judge(dig, nights) }
    and every other: RiddleNumber {
      was = before.record_of(other)
      is_solved = other == number and riddle_at(number).is_solved_by(dig, nights)
      after.record_of(other) == if is_solved { some(min(was else nights, nights)) } else { was }
    }
}

// Judging the same night again changes no record, though the first judging's have been kept.
pub proof fn judges_alike(
  before: Riddling,
  first: Riddling,
  back: Riddling,
  again: Riddling,
  dig: Dig,
  nights: Int,
) {
  require has_judged(before, dig, nights, first) and has_judged(back, dig, nights, again)
  require back.attempt == before.attempt and back.has_records_of(first)
  claim again.has_records_of(first)
}

// `dig` is as the try's latest night has left it, and `nights` counts that one too.
pub fn Riddling.judge_night(edit self, dig: Dig, nights: Int) {
  claim has_judged(old self, dig, nights, self)

  attempt = @attempt else return
  if attempt.verdict != :open { return }
  number = attempt.number
  verdict = riddle_at(number).judge(dig, nights)
  @attempt = Attempt { number, verdict }
  if verdict is :solved(_) {
    @records[number] = min(@record_of(number) else nights, nights)
  }
}
