// A whole night of licking.
import ./footprint { Footprint }
import ./grid { Cell }
import ./hold { is_held }
import ./ice { Ice }
import ./tongue { Lick, next_lick }

pub const licks_in_a_night = 48

// The licks so far, and where they've left the ice and the tongue.
pub type Night {
  pub readonly ice_at_dusk: Ice,
  pub readonly tongue_at_dusk: Cell,
  pub readonly licks: List<Lick>,
}
  // Each lick starts just where the one before it ended.
  claim every at, lick in @licks {
    if at == 0 {
      lick.before == @ice_at_dusk and lick.from == @tongue_at_dusk
    } else {
      lick.before == @licks[at - 1].after and lick.from == @licks[at - 1].to
    }
  }

pub fn Night.ice(self) -> Ice { @licks.last()?.after else @ice_at_dusk }

pub fn Night.tongue(self) -> Cell { @licks.last()?.to else @tongue_at_dusk }

pub fn lick_all_night(ice: Ice, tongue: Cell, footprint: Footprint) -> Night {
  claim result.ice_at_dusk == ice and result.tongue_at_dusk == tongue
  claim result.licks.size <= licks_in_a_night

  // She stops as soon as the sleeper is free.
  claim every lick in result.licks { is_held(lick.before, footprint) }

  // Otherwise she stops only for the dawn, or for want of salt.
  claim not is_held(result.ice(), footprint)
    or result.licks.size == licks_in_a_night
    or every cell: Cell { result.ice().salt_at(cell) == 0 }

  var night = Night { ice_at_dusk: ice, tongue_at_dusk: tongue, licks: [] }
  while night.licks.size < licks_in_a_night and is_held(night.ice(), footprint) {
    lick = next_lick(night.ice(), night.tongue()) else break
    night.licks.push(lick)
  }

  night
}
