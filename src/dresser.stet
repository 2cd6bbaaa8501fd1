// Searches for the rearrangement that dresses the most roles.
part dresser_proof

import ./garments { Costume, Garment, Kind, is_matching }
import ./plays { Play, Role, calls_for, cast_size }
import ./wardrobes {
  Plan, Wardrobe, dressed_count, finished_roles, has_no_clash, is_finished, is_valid, obeys_note,
}

// A set of garments, with one bit for each card.
type Cards = u64

fn bit(garment: Garment) -> Cards {
  u64(1) << (16 * Int(garment.kind) + 4 * Int(garment.look.color) + Int(garment.look.period))
}

type Outfit { costume: Costume, cards: Cards }
  claim @cards == cards_of(@costume)

// Returns every finished costume for this role, starting with those most like its present one.
fn outfits(wardrobe: Wardrobe, role: Role) -> List<Outfit> {
  claim every costume: Costume { lists(result, costume) == is_outfit(wardrobe, role, costume) }

  var found: List<Outfit> = [Outfit { costume: Costume {}, cards: 0 }]
  for done, kind in Kind.all {
    invariant every costume: Costume {
      lists(found, costume) == is_outfit_up_to(wardrobe, role, costume, done)
    }

    prove every costume: Costume { is_next_step(wardrobe, role, costume, kind) } by {
      next_step(wardrobe, role, costume, kind)
    }

    if calls_for(role, kind) { found = with_one_more(found, wardrobe.garments, kind) }
  }

  found.retain(outfit => wardrobes.broken_note(wardrobe.play, role, outfit.costume) is none)

  worn = wardrobe.plan[role]
  found.sort_by_int(outfit => Kind.all.count(kind => outfit.costume.look(kind) != worn.look(kind)))
  found
}

// Returns each matching way to add a garment of this kind to one of `shorter`.
fn with_one_more(shorter: [Outfit], owned: [Garment], kind: Kind) -> List<Outfit> {
  proved require every outfit in shorter { outfit.costume.look(kind) is none }
  claim every costume: Costume {
    lists(result, costume) == is_made_from(shorter, owned, kind, costume)
  }

  var longer = List<Outfit>()
  for garments_done, garment in owned {
    invariant every costume: Costume {
      lists(longer, costume) == is_made_from(shorter, owned[..garments_done], kind, costume)
    }

    if garment.kind != kind { continue }
    for outfits_done, outfit in shorter {
      invariant every costume: Costume {
        lists(longer, costume)
          == (is_made_from(shorter, owned[..garments_done], kind, costume)
            or is_made_from(shorter[..outfits_done], [garment], kind, costume))
      }

      var costume = outfit.costume
      costume.set(kind, garment.look)
      if costume.matches() {
        longer.push(Outfit { costume, cards: outfit.cards | bit(garment) })
      }
    }
  }

  longer
}

type Part { role: Role, outfits: List<Outfit>, must_be_dressed: Bool, apart_from: List<Role> }

// A finished costume for some of the roles.
type Casting { costumes: [Costume?; cast_size] = [none; cast_size], dressed: Int = 0 }

// Tries each way to dress `parts` on top of `so_far`, and keeps any that beats `best`. `taken` has
// the garments that each role can't wear, because someone that it can't share with has them.
fn search(
  wardrobe: ProofOnly<Wardrobe>,
  parts: [Part],
  so_far: Casting,
  taken: [Cards; cast_size],
  edit best: Casting,
) {
  proved require is_under_way(wardrobe, parts, so_far, taken)
  claim is_kept_or_better(wardrobe, best, old best)
  claim is_limit(wardrobe, parts, so_far, best.dressed)

  var at_most = so_far.dressed
  for part in parts {
    proof has_free_outfit(wardrobe, part, so_far, taken)
    if part.outfits.any(outfit => (outfit.cards & taken[part.role]) == 0) {
      at_most += 1
    } else if part.must_be_dressed {
      return
    }
  }

  prove is_limit(wardrobe, parts, so_far, at_most)
  if at_most <= best.dressed { return }
  if parts.is_empty() {
    best = so_far
    return
  }

  part = parts[0]
  for tried, outfit in part.outfits {
    spec limit = best.dressed
    if (outfit.cards & taken[part.role]) != 0 {
      proof passes_over(wardrobe, parts, so_far, taken, tried, limit)
      continue
    }

    var next = so_far, next_taken = taken
    next.costumes[part.role] = outfit.costume
    next.dressed += 1
    for told, other in part.apart_from {
      invariant every role: Role {
        next_taken[role]
          == if part.apart_from[..told].has(role) {
            taken[role] | outfit.cards
          } else {
            taken[role]
          }
      }

      next_taken[other] |= outfit.cards
    }

    proof goes_on_dressed(wardrobe, parts, so_far, taken, outfit, next_taken)
    search(wardrobe, parts[1..], next, next_taken, edit best)
    proof has_tried(wardrobe, parts, so_far, tried, limit, best.dressed)
    if best.dressed == at_most { return }
  }

  spec limit = best.dressed
  if not part.must_be_dressed { search(wardrobe, parts[1..], so_far, taken, edit best) }

  proof has_tried_all(wardrobe, parts, so_far, limit, best.dressed)
}

// Returns a plan that dresses as many roles as any rearrangement could. If that can be done without
// changing a finished costume, none is changed, which is only tested.
pub fn fullest_plan(wardrobe: Wardrobe) -> Plan {
  claim wardrobe.allows(result)
  claim every plan: Plan {
    if wardrobe.allows(plan) { dressed_count(plan) <= dressed_count(result) }
  }

  claim result == wardrobe.plan or dressed_count(result) > dressed_count(wardrobe.plan)

  parts = parts_of(wardrobe)
  var best = Casting { dressed: finished_roles(wardrobe.plan).size }
  search(proof_only(wardrobe), parts, Casting {}, [0; cast_size], edit best)
  fullest = laid_over(wardrobe, best)
  proof counts_roles(fullest, best)
  fullest
}

// Finished costumes go first, so that they're the last to be reconsidered.
fn parts_of(wardrobe: Wardrobe) -> List<Part> {
  claim result.size == cast_size
  claim every part in result { is_part_of(wardrobe, part) }
  claim every role: Role { times_listed(result, role) == 1 }
  claim every plan: Plan { dressed_among(result, plan) == dressed_count(plan) }

  var parts = plays.roles.map(role => Part {
    role,
    outfits: outfits(wardrobe, role),
    must_be_dressed: is_finished(wardrobe.plan, role),
    apart_from: plays.roles.filter(other => wardrobe.play.keeps_apart(role, other)),
  })

  spec in_order = parts
  prove every at in 0..cast_size { in_order[at].role == at }
  parts.sort_by(part => not part.must_be_dressed)
  prove every plan: Plan { dressed_among(parts, plan) == dressed_count(plan) } by {
    prove dressed_among(in_order, plan) == dressed_count(plan)
  }

  parts
}

// Puts these costumes on. Unfinished costumes keep whatever isn't needed elsewhere.
fn laid_over(wardrobe: Wardrobe, casting: Casting) -> Plan {
  proved require is_sound(wardrobe, casting.costumes)
  claim has_no_clash(wardrobe.play, result)
  claim every role: Role { is_valid(wardrobe.garments, role, result[role]) }
  claim every role: Role { obeys_note(wardrobe.play, role, result[role]) }
  claim every role: Role {
    if casting.costumes[role] is not none { is_finished(result, role) }
  }

  claim if casting.costumes == [none; cast_size] { result == wardrobe.plan }

  var plan = wardrobe.plan
  for role in 0..cast_size {
    invariant every one: Role {
      if one < role and casting.costumes[one] is some(given) {
        plan[one] == given
      } else {
        is_within(plan[one], wardrobe.plan[one])
      }
    }

    costume = casting.costumes[role] else continue
    proof has_only_pieces_called_for(wardrobe.garments, role, wardrobe.plan[role])
    dress(wardrobe.play, edit plan, role, costume)
  }

  plan
}

fn dress(play: Play, edit plan: Plan, role: Role, costume: Costume) {
  claim if has_no_clash(play, old plan) { has_no_clash(play, plan) }
  claim every kind: Kind {
    plan[role].look(kind) == (costume.look(kind) else (old plan)[role].look(kind))
  }

  claim every other: Role {
    if other != role {
      is_within(plan[other], (old plan)[other])
        and if not play.keeps_apart(role, other) or is_apart(costume, (old plan)[other]) {
          plan[other] == (old plan)[other]
        }
    }
  }

  for kind in Kind.all {
    if costume.garment(kind) is some(garment) { wardrobes.put_on(play, edit plan, role, garment) }
  }
}

pub fn most_dressed(wardrobe: Wardrobe) -> Size { finished_roles(fullest_plan(wardrobe)).size }
