// The same elk, but with just this much fat, up to 99 kg.
pub fn with_fat(elk: Elk, fat: Int) -> Elk {
  var state = Body(100)
  state.pass_tick(0, state.fat - state.upkeep() - fat)
  Elk { ..elk, forager: Forager(elk.forager.at, state) }
}
