import ../plan/generated { Action, Place, zones_after }
import ../plan/shorthand { move }
import ../plan/steps

test "no run of moves counts as editing a target" (
  past: List<Action>,
  moves: List<(Place, Place, Bool)>,
) {
  before = zones_after(past)
  outcome = steps.play(before, moves.map(it => move(it.0.text, it.1.text, repoints: it.2)))
  expect retargeted(before, outcome.zones, outcome.moves).is_empty()
}
