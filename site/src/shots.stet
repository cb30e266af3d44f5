// The rules settle a whole night at once. This cuts it into shots, which the page shows in turn.
import ./rules/build { Build }
import ./rules/dig { Dig }
import ./rules/grid { Cell }
import ./rules/ice { Ice }
import ./rules/night { Night }
import ./rules/riddle { Verdict }
import ./rules/sleeper { Sleeper }

pub type Beat =
  | evening
  | reaching
  | lapping(trickle: List<Cell>, cells_fallen: Int)
  | dawn
  | growing(from: Build)
  | leaving
  | gone

pub data Shot { beat: Beat, ice: Ice, sleeper: Sleeper, tongue: Cell, duration: Duration = 0s }

// What shows while the page waits for the player.
pub fn Shot.at_rest(dig: Dig, is_free: Bool) -> Shot {
  beat: Beat = if is_free { :gone } else { :evening }
  Shot { beat, ice: dig.salted_ice(), sleeper: dig.sleeper, tongue: dig.tongue }
}

pub fn Shot.is_night(self) -> Bool { @beat is :reaching | :lapping(_, _) }

pub fn Shot.is_free(self) -> Bool { @beat is :leaving | :gone }

// Whether the player has seen what brought a try to `verdict`. The nights run out only once the
// last of them has been shown in full.
pub fn Shot.has_reached(self, verdict: Verdict) -> Bool {
  match @beat {
    :reaching | :lapping(_, _) | :dawn => false
    :growing(_) => verdict is :overgrown(_)
    :leaving | :gone | :evening => true
  }
}

spec fn shows(shot: Shot, ice: Ice, tongue: Cell, sleeper: Sleeper) -> Bool {
  shot.is_night() and shot.ice == ice and shot.tongue == tongue and shot.sleeper == sleeper
}

// `sleeper` is as it was at dusk, and `after` is how the night turned out.
pub fn shots_of(sleeper: Sleeper, night: Night, after: Dig) -> List<Shot> {
  // Every lick is shown, in order, and the sleeper doesn't change while she's licking.
  claim result.size >= 2 * night.licks.size
  claim every at, lick in night.licks {
    shows(result[2 * at], lick.before, lick.to, sleeper)
      and shows(result[2 * at + 1], lick.after, lick.to, sleeper)
  }

  // The dawn shows what the licks left, and all that follows shows how the morning turned out.
  claim every shot in result[2 * night.licks.size..] {
    if shot.beat == :dawn {
      shot.ice == night.ice() and shot.sleeper == sleeper
    } else {
      shot.ice == after.salted_ice() and shot.sleeper == after.sleeper
    }
  }

  // The creature is seen to leave just when it's free, and only at the very end.
  claim every at, shot in result {
    shot.is_free() == (at == result.size - 1 and after.is_free())
  }

  claim if after.is_free() { not result.is_empty() }

  var shots = List<Shot>()
  for at, lick in night.licks {
    // She lingers over a good taste, and it takes her a moment to get her tongue out at first.
    duration = if lick.grains > 3 { 140ms } else { 65ms }
    swing = Shot {
      beat: :reaching,
      ice: lick.before,
      sleeper: copy sleeper,
      tongue: lick.to,
      duration,
    }

    shots.push(Shot { ..swing, duration: if at == 0 { 700ms } else { duration } })
    shots.push(Shot { ..swing, beat: :lapping(lick.trickle, lick.fallen.size), ice: lick.after })
  }

  // There's no morning for a sleeper that came free in the night. But growth can free one too.
  last = Shot.at_rest(after, false)
  if after.sleeper.day > sleeper.day {
    shots.push(Shot { ..last, beat: :dawn, ice: night.ice(), sleeper, duration: 900ms })
  }

  if after.sleeper.build != sleeper.build {
    shots.push(Shot { ..last, beat: :growing(sleeper.build), duration: 1600ms })
  }

  if after.is_free() {
    shots.push(Shot { ..last, beat: :leaving, duration: 3600ms })
  }

  shots
}
