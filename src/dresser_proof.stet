// The terms and lemmas that the search's claims use. None of this runs.
part of dresser

spec fn piece_bit(costume: Costume, kind: Kind) -> Cards {
  if costume.garment(kind) is some(garment) { bit(garment) } else { 0 }
}

spec fn cards_of(costume: Costume) -> Cards {
  piece_bit(costume, :hat) | piece_bit(costume, :coat) | piece_bit(costume, :shoes)
}

spec fn lists(found: [Outfit], costume: Costume) -> Bool {
  any outfit in found { outfit.costume == costume }
}

// A finished costume that the company could give this role.
spec fn is_outfit(wardrobe: Wardrobe, role: Role, costume: Costume) -> Bool {
  is_outfit_up_to(wardrobe, role, costume, 3)
}

// The same, with only the first few kinds of garment put on.
spec fn is_outfit_up_to(wardrobe: Wardrobe, role: Role, costume: Costume, kinds: Int) -> Bool {
  is_valid(wardrobe.garments, role, costume) and every kind: Kind {
    (costume.look(kind) is not none) == (Int(kind) < kinds and calls_for(role, kind))
  }
}

spec fn without(costume: Costume, kind: Kind) -> Costume {
  match kind {
    :hat => Costume { ..costume, hat: none }
    :coat => Costume { ..costume, coat: none }
    :shoes => Costume { ..costume, shoes: none }
  }
}

spec fn can_add(owned: [Garment], kind: Kind, costume: Costume) -> Bool {
  costume.garment(kind) is some(garment) and owned.has(garment) and is_matching(costume)
}

spec fn is_made_from(shorter: [Outfit], owned: [Garment], kind: Kind, costume: Costume) -> Bool {
  can_add(owned, kind, costume) and lists(shorter, without(costume, kind))
}

spec fn is_next_step(wardrobe: Wardrobe, role: Role, costume: Costume, kind: Kind) -> Bool {
  is_outfit_up_to(wardrobe, role, costume, Int(kind) + 1)
    == if calls_for(role, kind) {
      can_add(wardrobe.garments, kind, costume)
        and is_outfit_up_to(wardrobe, role, without(costume, kind), Int(kind))
    } else {
      is_outfit_up_to(wardrobe, role, costume, Int(kind))
    }
}

proof fn next_step(wardrobe: Wardrobe, role: Role, costume: Costume, kind: Kind) {
  claim is_next_step(wardrobe, role, costume, kind) by { cases kind }
}
