// The herd in the pasture, the sleeper that's in the ice now, and the raven's riddles.
import json { Json }
import ./book { RiddleNumber, riddle_at }
import ./build { Build }
import ./dig { Dig }
import ./glacier { has_no_loose_ice }
import ./grid { Cell }
import ./kin { Creature, Kin, name_for }
import ./night { Night }
import ./overnight
import ./riddling { Attempt, Riddling, has_judged, judges_alike }

part proofs/world

// How things stood as the cow was called, with the pinches still laid.
data Evening { dig: Dig, attempt: Attempt? }

pub type World {
  pub readonly herd: List<Creature>,
  pub readonly kin: Kin,
  pub readonly dig: Dig,
  pub readonly riddling: Riddling = Riddling(),
  // This is kept for as long as its night can be taken back.
  last_evening: Evening? = none,
}
  // Only a night, or taking it back, changes the herd.
  claim every method except [pass_night, take_back_night] { @herd == old @herd }
  // Until the player turns to another sleeper, only those move the tongue, change the block, begin
  // or end a try at a riddle, or change the evening that's kept.
  claim every method except [pass_night, take_back_night, turn_to] {
    @dig.tongue == old @dig.tongue
      and @dig.ice == old @dig.ice
      and @dig.sleeper == old @dig.sleeper
      and @riddling.attempt == old @riddling.attempt
      and @last_evening == old @last_evening
  }
  // However nights are passed and taken back, the herd has the sleeper once if it's free and not at
  // all if it's in the ice, and nobody else comes or goes.
  claim every method except [turn_to] {
    if (old @dig).is_free() returns _ and old @is_herd_in_step() {
      @is_herd_in_step() and @elders() == old @elders()
    }
  }
  // Only a night changes a record, and nothing loses one or makes it worse.
  claim every method except [pass_night] { @riddling.has_records_of(old @riddling) }
  claim every method { @riddling.keeps_records_of(old @riddling) }

pub World is Json

// Those who walked free before this dig began.
spec fn World.elders(self) -> [Creature] {
  if @dig.is_free() { @herd[..max(@herd.size - 1, 0)] } else { @herd[..] }
}

// A sleeper that's free is the newest of the herd, and was in the ice on any evening that's kept.
spec fn World.is_herd_in_step(self) -> Bool {
  (if @dig.is_free() {
    @herd.last() == Creature { kin: @kin, build: @dig.sleeper.build }
  }) and (if @last_evening is some(evening) { not evening.dig.is_free() })
}

pub fn World.new() -> World {
  claim result.herd.is_empty() and result.dig.is_untouched() and not result.can_take_back_night()
  claim result.riddling.attempt is none
  claim every number: RiddleNumber { result.riddling.record_of(number) is none }

  World { herd: [], kin: Kin { name: name_for(0), hue: 24 }, dig: Dig(Build.ordinary(), 1) }
}

// A world apart from the player's, in which the raven plays its answer to a riddle.
pub fn World.for_the_raven(number: RiddleNumber) -> World {
  claim result.dig == riddle_at(number).first_evening()

  var riddling = Riddling()
  riddling.begin(number)
  kin = Kin { name: "The raven’s", hue: riddle_at(number).hue }
  World { herd: [], kin, dig: riddle_at(number).first_evening(), riddling }
}

pub fn World.sprinkle(edit self, cell: Cell) { @dig.sprinkle(cell) }

pub fn World.take_back_pinch(edit self) { @dig.take_back_pinch() }

// No night passes once the sleeper has left.
pub fn World.pass_night(edit self) -> Night? {
  claim (result is none) == old @dig.is_free()
  claim if result is none { identical(self, old self) }
  claim @kin == old @kin
  claim if result is not none {
    @last_evening == Evening { dig: old @dig, attempt: old @riddling.attempt }
  }

  claim if result is some(night) {
    overnight.licking_carries_on(old @dig, night, @dig)
      and overnight.licking_stops_in_time(old @dig, night)
      and overnight.ice_carries_over(night, @dig)
      and overnight.only_growth_melts_ice(old @dig, night, @dig)
      and has_no_loose_ice(@dig.ice)
      and overnight.bare_parts_are_marked(old @dig, night, @dig)
      and overnight.warm_parts_grow(old @dig, night, @dig)
  }

  // The sleeper joins the herd just when it comes free, once, and at the size that it has grown to.
  claim if @dig.is_free() and not old @dig.is_free() {
    @herd == old @herd + [Creature { kin: @kin, build: @dig.sleeper.build }]
  } else {
    @herd == old @herd
  }

  // Each call is one night, so the first evening's is the first.
  claim if result is not none {
    has_judged(old @riddling, @dig, old @dig.sleeper.day, @riddling)
  }

  if @dig.is_free() { return none }
  @last_evening = Evening { dig: @dig, attempt: @riddling.attempt }
  nights = @dig.sleeper.day
  night = @dig.pass_night()
  @riddling.judge_night(@dig, nights)
  if @dig.is_free() {
    @herd.push(Creature { kin: @kin, build: @dig.sleeper.build })
  }

  night
}

pub fn World.can_take_back_night(self) -> Bool { @last_evening is not none }

// Goes back to the evening on which the cow was last called.
pub fn World.take_back_night(edit self) {
  claim not @can_take_back_night()
  claim @kin == old @kin
  claim if old @last_evening is some(kept) {
    @dig == kept.dig and @riddling.attempt == kept.attempt and @herd == old @elders()
  } else {
    identical(self, old self)
  }

  evening = @last_evening.take() else return

  // No night passes once the sleeper has left, so if it's free, this is the night that freed it.
  if @dig.is_free() { _ = @herd.pop() }
  @dig = evening.dig
  @riddling.go_back_to(evening.attempt)
}

// Who's to be thawed. A young goes by its parent's place in the herd.
pub type Next = stranger | young(Int) | riddle(RiddleNumber)

// What came of trying to turn to another sleeper. Unless it's `turned`, nothing has changed.
pub type Turn = turned | would_lose_work | not_on_offer

// Turning away from `dig` would lose salt or nights that the player hasn't agreed to give up.
spec fn would_lose_work(dig: Dig, given_up: Dig?) -> Bool {
  (dig.sleeper.day > 1 or not dig.pinches.is_empty()) and not dig.is_free() and given_up != dig
}

// A young needs a parent, and the raven comes once the herd has a creature.
fn World.offers(self, next: Next) -> Bool {
  claim if next == :stranger { result }
  claim if next is :young(parent) { result == (@herd.get(parent) is not none) }

  match next {
    :stranger => true
    :young(parent) => 0 <= parent < @herd.size
    :riddle(number) => not @herd.is_empty() and @riddling.listed().has(number)
  }
}

// Puts `next` in the ice, unless that would lose work on any dig but `given_up`. A riddle's dig
// depends on nothing but its number, so only the others need a `seed`.
pub fn World.turn_to(
  edit self,
  next: Next,
  seed: Int = 0,
  given_up: Dig? = none,
) -> ignorable Turn {
  claim (result == :would_lose_work) == would_lose_work(old @dig, given_up)
  claim (result == :turned) == (not would_lose_work(old @dig, given_up) and old @offers(next))
  claim if result != :turned { identical(self, old self) }
  claim if result == :turned {
    @dig.is_untouched() and not @can_take_back_night() and match next {
      :stranger => @riddling.attempt is none
      :young(parent) => @riddling.attempt is none and @dig.sleeper.build == @herd[parent].build
      :riddle(number) => not @herd.is_empty()
        and @riddling.attempt == Attempt { number, verdict: :open }
        and @dig == riddle_at(number).first_evening()
    }
  }

  if @dig.has_begun() and given_up != @dig { return :would_lose_work }
  if not @offers(next) { return :not_on_offer }

  name = name_for(@herd.size)
  (@kin, @dig) = match next {
    :stranger => frozen(Creature.stranger(name, seed), seed)
    :young(parent) => frozen(@herd[parent].young(name, seed), seed)
    :riddle(number) => (Kin { name, hue: riddle_at(number).hue }, riddle_at(number).first_evening())
  }

  if next is :riddle(number) { @riddling.begin(number) } else { @riddling.leave() }
  @last_evening = none
  :turned
}

fn frozen(unborn: Creature, seed: Int) -> (Kin, Dig) { (unborn.kin, Dig(unborn.build, seed)) }
