// What has to hold from one evening to the next. `Dig.pass_night` is proved to keep these rules.
import ./dig { Dig }
import ./night { Night }

// She begins on the ice that the player salted, and from where her tongue was left. It's left where
// her last lick ended, and no pinch is laid twice.
pub spec fn licking_carries_on(evening: Dig, night: Night, next: Dig) -> Bool {
  night.ice_at_dusk == evening.salted_ice()
    and night.tongue_at_dusk == evening.tongue
    and next.tongue == (night.licks.last()?.to else evening.tongue)
    and next.pinches.is_empty()
}

// Whatever ice there is the next evening is just as the last lick left it, salt and all.
pub spec fn ice_carries_over(night: Night, next: Dig) -> Bool {
  next.ice.is_left_over_from(night.licks.last()?.after else night.ice_at_dusk)
}
