// The terms and lemmas that the search's claims use. None of this runs.
part of dresser

spec fn piece_bit(costume: Costume, kind: Kind) -> Cards {
  if costume.garment(kind) is some(garment) { bit(garment) } else { 0 }
}

spec fn cards_of(costume: Costume) -> Cards {
  piece_bit(costume, :hat) | piece_bit(costume, :coat) | piece_bit(costume, :shoes)
}

spec fn lists(found: [Outfit], costume: Costume) -> Bool {
  any outfit in found { outfit.costume == costume }
}

// A finished costume that the company could give this role.
spec fn is_outfit(wardrobe: Wardrobe, role: Role, costume: Costume) -> Bool {
  is_outfit_up_to(wardrobe, role, costume, 3) and obeys_note(wardrobe.play, role, costume)
}

// The same, with only the first few kinds of garment put on.
spec fn is_outfit_up_to(wardrobe: Wardrobe, role: Role, costume: Costume, kinds: Int) -> Bool {
  is_valid(wardrobe.garments, role, costume) and every kind: Kind {
    (costume.look(kind) is not none) == (Int(kind) < kinds and calls_for(role, kind))
  }
}

spec fn without(costume: Costume, kind: Kind) -> Costume {
  match kind {
    :hat => Costume { ..costume, hat: none }
    :coat => Costume { ..costume, coat: none }
    :shoes => Costume { ..costume, shoes: none }
  }
}

spec fn can_add(owned: [Garment], kind: Kind, costume: Costume) -> Bool {
  costume.garment(kind) is some(garment) and owned.has(garment) and is_matching(costume)
}

spec fn is_made_from(shorter: [Outfit], owned: [Garment], kind: Kind, costume: Costume) -> Bool {
  can_add(owned, kind, costume) and lists(shorter, without(costume, kind))
}

spec fn is_next_step(wardrobe: Wardrobe, role: Role, costume: Costume, kind: Kind) -> Bool {
  is_outfit_up_to(wardrobe, role, costume, Int(kind) + 1)
    == if calls_for(role, kind) {
      can_add(wardrobe.garments, kind, costume)
        and is_outfit_up_to(wardrobe, role, without(costume, kind), Int(kind))
    } else {
      is_outfit_up_to(wardrobe, role, costume, Int(kind))
    }
}

proof fn next_step(wardrobe: Wardrobe, role: Role, costume: Costume, kind: Kind) {
  claim is_next_step(wardrobe, role, costume, kind)
}

spec fn is_apart(one: Costume, other: Costume) -> Bool {
  every kind: Kind { one.look(kind) is none or one.look(kind) != other.look(kind) }
}

spec fn is_within(part: Costume, whole: Costume) -> Bool {
  every kind: Kind {
    part.look(kind) is none or part.look(kind) == whole.look(kind)
  }
}

spec fn is_free(costume: Costume, taken: Cards) -> Bool {
  opaque
  (cards_of(costume) & taken) == 0
}

// Each garment has a bit of its own.
proof fn bits_tell_apart(costume: Costume, taken: Cards, other: Costume) {
  claim is_free(costume, taken | cards_of(other))
    == (is_free(costume, taken) and is_apart(costume, other))

  prove ((cards_of(costume) & cards_of(other)) == 0) == is_apart(costume, other)
}

type Costumes = [Costume?; cast_size]

// Nobody that this role can't share with has been given a piece of this costume.
spec fn fits(play: Play, costumes: Costumes, role: Role, costume: Costume) -> Bool {
  every other: Role {
    if play.keeps_apart(other, role) and costumes[other] is some(given) { is_apart(costume, given) }
  }
}

spec fn is_sound(wardrobe: Wardrobe, costumes: Costumes) -> Bool {
  every role: Role {
    if costumes[role] is some(costume) {
      is_outfit(wardrobe, role, costume) and fits(wardrobe.play, costumes, role, costume)
    }
  }
}

spec fn is_counted(casting: Casting) -> Bool {
  casting.dressed == plays.roles.count(role => casting.costumes[role] is not none)
}

// The best so far is only replaced by a casting that could stand and dresses more.
spec fn is_kept_or_better(wardrobe: Wardrobe, best: Casting, before: Casting) -> Bool {
  best == before
    or best.dressed > before.dressed
      and is_sound(wardrobe, best.costumes)
      and is_counted(best)
      and every role: Role {
        if is_finished(wardrobe.plan, role) { best.costumes[role] is not none }
      }
}

spec fn is_part_of(wardrobe: Wardrobe, part: Part) -> Bool {
  part.must_be_dressed == is_finished(wardrobe.plan, part.role)
    and (every other: Role {
      part.apart_from.has(other) == wardrobe.play.keeps_apart(part.role, other)
    })
    and every costume: Costume {
      lists(part.outfits, costume) == is_outfit(wardrobe, part.role, costume)
    }
}

spec fn times_listed(parts: [Part], role: Role) -> Int { parts.count(part => part.role == role) }

spec fn is_taken_by(play: Play, costumes: Costumes, taken: [Cards; cast_size]) -> Bool {
  every role: Role {
    every costume: Costume {
      is_free(costume, taken[role]) == fits(play, costumes, role, costume)
    }
  }
}

// What holds at each step of the search. A role is dressed, or waits once in `parts`, or has been
// left out, which only an unfinished one can be.
spec fn is_under_way(
  wardrobe: Wardrobe,
  parts: [Part],
  so_far: Casting,
  taken: [Cards; cast_size],
) -> Bool {
  is_sound(wardrobe, so_far.costumes)
    and is_counted(so_far)
    and is_taken_by(wardrobe.play, so_far.costumes, taken)
    and (every part in parts { is_part_of(wardrobe, part) })
    and every role: Role {
      Int(is_finished(wardrobe.plan, role))
        <= times_listed(parts, role) + Int(so_far.costumes[role] is not none)
        <= 1
    }
}

// The plan would stand, and has the costumes that have been given out.
spec fn completes(wardrobe: Wardrobe, so_far: Casting, plan: Plan) -> Bool {
  wardrobe.allows(plan) and every role: Role {
    if so_far.costumes[role] is some(costume) { plan[role] == costume }
  }
}

spec fn dressed_among(parts: [Part], plan: Plan) -> Int {
  parts.count(part => is_finished(plan, part.role))
}

// No way to go on from `so_far` dresses more than `limit`.
spec fn is_limit(wardrobe: Wardrobe, parts: [Part], so_far: Casting, limit: Int) -> Bool {
  every plan: Plan {
    if completes(wardrobe, so_far, plan) { so_far.dressed + dressed_among(parts, plan) <= limit }
  }
}

// The same, of the ways that give the first part one of these outfits.
spec fn is_limit_for(
  wardrobe: Wardrobe,
  parts: [Part],
  so_far: Casting,
  tried: [Outfit],
  limit: Int,
) -> Bool {
  every plan: Plan {
    if completes(wardrobe, so_far, plan) and parts.size > 0 and lists(tried, plan[parts[0].role]) {
      so_far.dressed + dressed_among(parts, plan) <= limit
    }
  }
}

spec fn with_costume(so_far: Casting, role: Role, costume: Costume) -> Casting {
  var next = so_far
  next.costumes[role] = costume
  Casting { ..next, dressed: so_far.dressed.clamp(0, cast_size) + 1 }
}

proof fn fits_if_completes(wardrobe: Wardrobe, so_far: Casting, plan: Plan, role: Role) {
  require completes(wardrobe, so_far, plan)
  claim fits(wardrobe.play, so_far.costumes, role, plan[role])
  claim is_finished(plan, role) == is_outfit(wardrobe, role, plan[role])

  has_only_pieces_called_for(wardrobe.garments, role, plan[role])

  prove every other: Role {
    if wardrobe.play.keeps_apart(other, role) { is_apart(plan[role], plan[other]) }
  } by {
    apart_if_no_clash(wardrobe.play, plan, role, other)
  }
}

proof fn apart_if_no_clash(play: Play, plan: Plan, role: Role, other: Role) {
  require has_no_clash(play, plan), play.keeps_apart(other, role)
  claim is_apart(plan[role], plan[other])

  prove plan[role].shared_with(plan[other]) is none
}

proof fn has_only_pieces_called_for(owned: [Garment], role: Role, costume: Costume) {
  require is_valid(owned, role, costume)
  claim every kind: Kind { costume.look(kind) is none or calls_for(role, kind) } by {
    if costume.look(kind) is some(look) {
      is_called_for(owned, role, costume, Garment { kind, look })
    }
  }
}

proof fn is_called_for(owned: [Garment], role: Role, costume: Costume, garment: Garment) {
  require is_valid(owned, role, costume), costume.has(garment)
  claim calls_for(role, garment.kind)
}

// A plan that finishes every role in a casting dresses at least as many.
proof fn counts_roles(plan: Plan, casting: Casting) {
  require every role: Role {
    if casting.costumes[role] is not none { is_finished(plan, role) }
  }

  claim plays.roles.count(role => casting.costumes[role] is not none) <= dressed_count(plan)
}

// A plan can only dress a part in one of its outfits that's still free.
proof fn has_free_outfit(
  wardrobe: Wardrobe,
  part: Part,
  so_far: Casting,
  taken: [Cards; cast_size],
) {
  require is_part_of(wardrobe, part), is_taken_by(wardrobe.play, so_far.costumes, taken)
  claim every plan: Plan {
    if completes(wardrobe, so_far, plan)
        and (part.must_be_dressed or is_finished(plan, part.role)) {
      any outfit in part.outfits { (outfit.cards & taken[part.role]) == 0 }
    }
  } by {
    fits_if_completes(wardrobe, so_far, plan, part.role)
  }
}

// No plan that would stand uses an outfit that has a taken garment.
proof fn passes_over(
  wardrobe: Wardrobe,
  parts: [Part],
  so_far: Casting,
  taken: [Cards; cast_size],
  tried: Int,
  limit: Int,
) {
  require parts.size > 0, 0 <= tried < parts[0].outfits.size
  require is_taken_by(wardrobe.play, so_far.costumes, taken)
  require (parts[0].outfits[tried].cards & taken[parts[0].role]) != 0
  require is_limit_for(wardrobe, parts, so_far, parts[0].outfits[..tried], limit)
  claim is_limit_for(wardrobe, parts, so_far, parts[0].outfits[..tried + 1], limit)

  prove every plan: Plan {
    if completes(wardrobe, so_far, plan) { plan[parts[0].role] != parts[0].outfits[tried].costume }
  }
}

// Giving the first part a free outfit leaves the search in order for the rest.
proof fn goes_on_dressed(
  wardrobe: Wardrobe,
  parts: [Part],
  so_far: Casting,
  taken: [Cards; cast_size],
  outfit: Outfit,
  next_taken: [Cards; cast_size],
) {
  require is_under_way(wardrobe, parts, so_far, taken), parts.size > 0
  require lists(parts[0].outfits, outfit.costume), (outfit.cards & taken[parts[0].role]) == 0
  require every role: Role {
    next_taken[role]
      == if parts[0].apart_from.has(role) { taken[role] | outfit.cards } else { taken[role] }
  }

  claim is_under_way(
    wardrobe,
    parts[1..],
    with_costume(so_far, parts[0].role, outfit.costume),
    next_taken,
  )

  next = with_costume(so_far, parts[0].role, outfit.costume)
  prove so_far.costumes[parts[0].role] is none
  prove is_free(outfit.costume, taken[parts[0].role])
  prove every role: Role {
    wardrobe.play.keeps_apart(role, parts[0].role) == wardrobe.play.keeps_apart(parts[0].role, role)
  }

  prove is_sound(wardrobe, next.costumes)
  prove is_counted(next)
  prove every role: Role {
    every costume: Costume {
      is_free(costume, next_taken[role]) == fits(wardrobe.play, next.costumes, role, costume)
    }
  } by {
    bits_tell_apart(costume, taken[role], outfit.costume)
  }
}

// Searching on from one outfit covers every plan that gives the first part that outfit.
proof fn has_tried(
  wardrobe: Wardrobe,
  parts: [Part],
  so_far: Casting,
  tried: Int,
  before: Int,
  limit: Int,
) {
  require parts.size > 0, 0 <= tried < parts[0].outfits.size, before <= limit, is_counted(so_far)
  require is_limit_for(wardrobe, parts, so_far, parts[0].outfits[..tried], before)
  require is_limit(
    wardrobe,
    parts[1..],
    with_costume(so_far, parts[0].role, parts[0].outfits[tried].costume),
    limit,
  )
  claim is_limit_for(wardrobe, parts, so_far, parts[0].outfits[..tried + 1], limit)
}

// A plan gives the first part one of its outfits, or else leaves it undressed.
proof fn has_tried_all(
  wardrobe: Wardrobe,
  parts: [Part],
  so_far: Casting,
  before: Int,
  limit: Int,
) {
  require parts.size > 0, is_part_of(wardrobe, parts[0]), before <= limit
  require is_limit_for(wardrobe, parts, so_far, parts[0].outfits, before)
  require parts[0].must_be_dressed or is_limit(wardrobe, parts[1..], so_far, limit)
  claim is_limit(wardrobe, parts, so_far, limit)

  prove every plan: Plan {
    if completes(wardrobe, so_far, plan) { so_far.dressed + dressed_among(parts, plan) <= limit }
  } by {
    fits_if_completes(wardrobe, so_far, plan, parts[0].role)
  }
}
