// Searches for the rearrangement that dresses the most roles.
part dresser_proof

import ./garments { Costume, Garment, Kind, is_matching }
import ./plays { Role, calls_for, cast_size }
import ./wardrobes { Plan, Wardrobe, finished_roles, is_finished, is_valid }

// A set of garments, with one bit for each card.
type Cards = u64

fn bit(garment: Garment) -> Cards {
  u64(1) << (16 * Int(garment.kind) + 4 * Int(garment.look.color) + Int(garment.look.period))
}

type Outfit { costume: Costume, cards: Cards }
  claim @cards == cards_of(@costume)

// Returns every finished costume for this role, starting with those most like its present one.
fn outfits(wardrobe: Wardrobe, role: Role) -> List<Outfit> {
  claim every costume: Costume { lists(result, costume) == is_outfit(wardrobe, role, costume) }

  var found: List<Outfit> = [Outfit { costume: Costume {}, cards: 0 }]
  for done, kind in Kind.all {
    invariant every costume: Costume {
      lists(found, costume) == is_outfit_up_to(wardrobe, role, costume, done)
    }

    prove every costume: Costume { is_next_step(wardrobe, role, costume, kind) } by {
      next_step(wardrobe, role, costume, kind)
    }

    if calls_for(role, kind) { found = with_one_more(found, wardrobe.garments, kind) }
  }

  worn = wardrobe.plan[role]
  found.sort_by_int(outfit => Kind.all.count(kind => outfit.costume.look(kind) != worn.look(kind)))
  found
}

// Returns each matching way to add a garment of this kind to one of `shorter`.
fn with_one_more(shorter: [Outfit], owned: [Garment], kind: Kind) -> List<Outfit> {
  proved require every outfit in shorter { outfit.costume.look(kind) is none }
  claim every costume: Costume {
    lists(result, costume) == is_made_from(shorter, owned, kind, costume)
  }

  var longer = List<Outfit>()
  for garments_done, garment in owned {
    invariant every costume: Costume {
      lists(longer, costume) == is_made_from(shorter, owned[..garments_done], kind, costume)
    }

    if garment.kind != kind { continue }
    for outfits_done, outfit in shorter {
      invariant every costume: Costume {
        lists(longer, costume)
          == (is_made_from(shorter, owned[..garments_done], kind, costume)
            or is_made_from(shorter[..outfits_done], [garment], kind, costume))
      }

      var costume = outfit.costume
      costume.set(kind, garment.look)
      if costume.matches() {
        longer.push(Outfit { costume, cards: outfit.cards | bit(garment) })
      }
    }
  }

  longer
}

type Part { role: Role, outfits: List<Outfit>, must_be_dressed: Bool, meets: List<Role> }

// A finished costume for some of the roles.
type Casting { costumes: [Costume?; cast_size] = [none; cast_size], dressed: Int = 0 }

// Tries each way to dress `parts` on top of `so_far`, and keeps any that beats `best`. `taken` has
// the garments that each role can't wear, because someone that it meets has them.
fn search(parts: [Part], so_far: Casting, taken: [Cards; cast_size], edit best: Casting) {
  var at_most = so_far.dressed
  for part in parts {
    if part.outfits.any(outfit => (outfit.cards & taken[part.role]) == 0) {
      at_most += 1
    } else if part.must_be_dressed {
      return
    }
  }

  if at_most <= best.dressed { return }
  if parts.is_empty() {
    best = so_far
    return
  }

  part = parts[0]
  for outfit in part.outfits {
    if (outfit.cards & taken[part.role]) != 0 { continue }
    var next = so_far, next_taken = taken
    next.costumes[part.role] = outfit.costume
    next.dressed += 1
    for other in part.meets { next_taken[other] |= outfit.cards }
    search(parts[1..], next, next_taken, edit best)
    if best.dressed == at_most { return }
  }

  if not part.must_be_dressed { search(parts[1..], so_far, taken, edit best) }
}

// Returns a plan that dresses as many roles as any rearrangement could. If that can be done without
// changing a finished costume, none is changed.
pub fn fullest_plan(wardrobe: Wardrobe) -> Plan {
  var parts = plays.roles.map(role => Part {
    role,
    outfits: outfits(wardrobe, role),
    must_be_dressed: is_finished(wardrobe.plan, role),
    meets: plays.roles.filter(other => wardrobe.play.meets(role, other)),
  })

  // Finished costumes go first, so that they're the last to be reconsidered.
  parts.sort_by(part => not part.must_be_dressed)
  var best = Casting { dressed: finished_roles(wardrobe.plan).size }
  search(parts, Casting {}, [0; cast_size], edit best)

  // Unfinished costumes keep whatever isn't needed elsewhere.
  var plan = wardrobe.plan
  for role in plays.roles {
    costume = best.costumes[role] else continue
    for kind in Kind.all {
      if costume.garment(kind) is some(garment) {
        wardrobes.put_on(wardrobe.play, edit plan, role, garment)
      }
    }
  }

  plan
}

pub fn most_dressed(wardrobe: Wardrobe) -> Size { finished_roles(fullest_plan(wardrobe)).size }
