// Lays a short stock out afresh, once it's known which trees will go without a donor. Only the
// scarce pollinizers, whose variety has run out, stay where they are.
import random { Rng }
import ./draft { Draft }
import ./greedy { fill_gaps }
import ./leftovers { serve_the_rest }
import ./patterns { lay_out }

// Keeps the best of the draft and two new layouts. `rounds` and `max_tries` are as for `lay_out`.
pub fn lay_out_around_scarce(edit draft: Draft, rounds: Int, max_tries: Int, edit rng: Rng) {
  serve_the_rest(edit draft, edit rng)

  var only_scarce = Draft.new(draft.site)
  only_scarce.ensure_rationed()
  for spot in draft.site.crop_spots {
    variety = draft.pollinizer[spot] else continue
    if not draft.has_left(variety) { only_scarce.plant(spot, variety) }
  }

  // With short stock, the greedy step favors the spots that have no crop to lose. That can take
  // more pollinizers for no more crop, so this layout is only declared short after that step.
  var on_any_spots = copy only_scarce
  fill_gaps(edit on_any_spots, edit rng)
  on_any_spots.declare_short()
  serve_the_rest(edit on_any_spots, edit rng)
  if on_any_spots.rank() < draft.rank() { draft = on_any_spots }

  var on_cropless_spots = only_scarce
  on_cropless_spots.declare_short()
  lay_out(edit on_cropless_spots, rounds, max_tries, edit rng)
  serve_the_rest(edit on_cropless_spots, edit rng)
  if on_cropless_spots.rank() < draft.rank() { draft = on_cropless_spots }
}
