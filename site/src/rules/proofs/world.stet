// Calling the cow again, after taking back a night, gives the very same night and morning.
part of world

// A proof can't make a call that edits, so it goes through these two.
fn after_night(take world: World) -> (Night?, World) {
  night = world.pass_night()
  (night, world)
}

fn taken_back(take world: World) -> World {
  world.take_back_night()
  world
}

pub proof fn night_passes_again(evening: World) {
  require evening.dig.is_free() returns _ and not evening.dig.is_free()
  claim if after_night(evening) returns first
      and taken_back(first.1) returns back
      and after_night(back) returns again {
    again.0 == first.0
      and again.1.dig == first.1.dig
      and again.1.herd == first.1.herd
      and again.1.riddling.attempt == first.1.riddling.attempt
      and again.1.riddling.has_records_of(first.1.riddling)
  }

  if after_night(evening) returns first
      and taken_back(first.1) returns back
      and after_night(back) returns again {
    (dig, nights) = (first.1.dig, evening.dig.sleeper.day)
    judges_alike(evening.riddling, first.1.riddling, back.riddling, again.1.riddling, dig, nights)
  }
}
