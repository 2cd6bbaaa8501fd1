// Hints. The search proposes a plan, and it's checked against the rules before anyone sees it.
import ./dresser
import ./games { Game }
import ./garments { Garment }
import ./racks { Hook, hook_count }
import ./wardrobes { Plan, finished_roles, is_finished }

pub data Pick { hook: Hook, garment: Garment }

// There's no pick if the company already owns all that the plan needs.
pub data Hint { pick: Pick?, plan: Plan }

// Returns how to dress the most roles on this turn, or none if no more can be dressed. A garment on
// the rack is named only if fewer could be dressed without it.
pub fn find(game: Game) -> Hint? {
  claim if result is some(hint) { is_true(game, hint) }

  wardrobe = game.wardrobes[game.turn]
  var hint = Hint { pick: none, plan: dresser.fullest_plan(wardrobe) }
  for hook in 0..hook_count {
    var after = game
    garment = after.draft(hook) else continue
    plan = dresser.fullest_plan(after.wardrobes[game.turn])
    if finished_roles(plan).size > finished_roles(hint.plan).size {
      hint = Hint { pick: Pick { hook, garment }, plan }
    }
  }

  if hint.plan == wardrobe.plan { return none }
  if not is_true(game, hint) { panic("the search proposed a plan that doesn't work") }
  hint
}

// Returns whether the hint's garment is there to take and is used in a finished costume, and its
// plan then stands and dresses someone new.
fn is_true(game: Game, hint: Hint) -> Bool {
  var after = game
  if hint.pick is some(pick) {
    if after.draft(pick.hook) != some(pick.garment) { return false }
    if not finished_roles(hint.plan).any(role => hint.plan[role].has(pick.garment)) { return false }
  }

  wardrobe = after.wardrobes[after.turn]
  wardrobe.fault(hint.plan) is none
    and finished_roles(hint.plan).size > finished_roles(wardrobe.plan).size
}
