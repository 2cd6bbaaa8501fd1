// Hints. Each is the fullest plan that a company could lay down on its turn.
import ./dresser
import ./games { Game }
import ./garments { Costume, Garment }
import ./plays { Role }
import ./racks { Hook, hook_count }
import ./wardrobes { Plan, Wardrobe, dressed_count, finished_roles, is_finished }

pub data Pick { hook: Hook, garment: Garment }

// There's no pick if the company already owns all that the plan needs.
pub data Hint { pick: Pick?, plan: Plan }

// Returns how to dress the most roles on this turn, or none if no more can be dressed. A garment on
// the rack is named only if fewer could be dressed without it. Of those that dress as many, one
// that leaves the finished costumes alone comes first.
pub fn find(game: Game) -> Hint? {
  claim never panics except ["deep recursion"]
  claim terminates
  claim if result is some(hint) { completes_a_costume(game, hint) }

  // No move dresses more than the hint does, and there's a hint whenever a move dresses anyone new.
  claim is_most(game, hook_count, dressed_count(result?.plan else game.wardrobes[game.turn].plan))

  // A garment is named only if it's needed. Otherwise the plan stands whichever one is taken.
  claim if result is some(hint) {
    if hint.pick is none {
      every garment: Garment { game.wardrobes[game.turn].allows_with(garment, hint.plan) }
    } else {
      is_most(game, 0, dressed_count(hint.plan) - 1)
    }
  }

  wardrobe = game.wardrobes[game.turn]
  var hint = Hint { pick: none, plan: dresser.fullest_plan(wardrobe) }
  spec own_plan = hint.plan
  for hook in 0..hook_count {
    invariant is_most(game, hook, dressed_count(hint.plan))
    invariant if hint.pick is some(pick) {
      game.phase is :drafting
        and game.rack.offer(game.turn, pick.hook) == pick.garment
        and wardrobe.allows_with(pick.garment, hint.plan)
        and dressed_count(hint.plan) > dressed_count(own_plan)
    } else {
      hint.plan == own_plan
    }

    var after = game
    garment = after.draft(hook) else continue
    plan = dresser.fullest_plan(after.wardrobes[game.turn])
    gain = finished_roles(plan).size - finished_roles(hint.plan).size
    saves_change = changes_finished(wardrobe, hint.plan) and not changes_finished(wardrobe, plan)
    if gain > 0 or (gain == 0 and saves_change and hint.pick is not none) {
      hint = Hint { pick: Pick { hook, garment }, plan }
    }
  }

  if hint.plan == wardrobe.plan { return none }
  prove if hint.pick is some(pick) { is_worn(pick.garment, hint.plan) } by {
    if hint.pick is some(pick) { is_worn_or_spare(wardrobe, pick.garment, hint.plan) }
  }

  hint
}

fn changes_finished(wardrobe: Wardrobe, plan: Plan) -> Bool {
  finished_roles(wardrobe.plan).any(role => plan[role] != wardrobe.plan[role])
}

// No plan that would stand dresses more than `limit`, whether it uses only the company's own
// garments or one from the first few hooks as well.
spec fn is_most(game: Game, hooks: Int, limit: Int) -> Bool {
  wardrobe = game.wardrobes[game.turn]
  (every plan: Plan {
    if wardrobe.allows(plan) { dressed_count(plan) <= limit }
  })
    and every hook: Hook {
      if hook < hooks
          and game.phase is :drafting
          and game.rack.offer(game.turn, hook) is some(garment) {
        every plan: Plan {
          if wardrobe.allows_with(garment, plan) { dressed_count(plan) <= limit }
        }
      }
    }
}

// What `find` claims of every hint: any garment that it names is there to take and is worn in a
// finished costume, and its plan then stands and dresses someone new.
fn completes_a_costume(game: Game, hint: Hint) -> Bool {
  claim never panics
  claim terminates

  var after = game
  if hint.pick is some(pick) {
    if after.draft(pick.hook) != some(pick.garment) { return false }
    if not finished_roles(hint.plan).any(role => hint.plan[role].has(pick.garment)) { return false }
  }

  wardrobe = after.wardrobes[after.turn]
  wardrobe.fault(hint.plan) is none
    and finished_roles(hint.plan).size > finished_roles(wardrobe.plan).size
}

spec fn is_worn(garment: Garment, plan: Plan) -> Bool {
  any role: Role { is_finished(plan, role) and plan[role].has(garment) }
}

spec fn kept(plan: Plan, role: Role) -> Costume {
  if is_finished(plan, role) { plan[role] } else { Costume {} }
}

spec fn finished_only(plan: Plan) -> Plan {
  [kept(plan, 0), kept(plan, 1), kept(plan, 2), kept(plan, 3), kept(plan, 4), kept(plan, 5)]
}

// A garment that's in no finished costume can be done without.
proof fn is_worn_or_spare(wardrobe: Wardrobe, garment: Garment, plan: Plan) {
  require wardrobe.allows_with(garment, plan)
  claim is_worn(garment, plan) or wardrobe.allows(finished_only(plan))
  claim dressed_count(finished_only(plan)) == dressed_count(plan)

  prove every role: Role {
    is_finished(finished_only(plan), role) == is_finished(plan, role)
  }
}
