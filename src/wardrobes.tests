import ./samples {
  blue_set, card, cards, costume_of, fool, ghost, herald, page, queen, red_set, usurper,
  wardrobe_of,
}

fn plan_of(costumes: [(Role, Str)]) -> Plan {
  var plan = empty_plan
  for (role, names) in costumes { plan[role] = costume_of(names) }
  plan
}

test "roles that are never on stage together share garments" {
  var wardrobe = wardrobe_of(cards(red_set))
  wardrobe.rearrange(plan_of([(usurper, red_set), (ghost, red_set)]))
  expect is_finished(wardrobe.plan, usurper) and is_finished(wardrobe.plan, ghost)
}

test "roles in one scene can't share, even in unfinished costumes" {
  var wardrobe = wardrobe_of(cards(red_set))
  plan = plan_of([(queen, "red Tudor hat"), (fool, "red Tudor hat")])
  expect wardrobe.rearrange(plan) fails :clash(0, 5, _)
  expect wardrobe.plan == empty_plan
}

test "one garment can match by color for one role, and by period for another" {
  var wardrobe = wardrobe_of(cards("{red_set}, blue Deco shoes"))
  wardrobe.rearrange(plan_of([(queen, red_set), (page, "red Deco coat, blue Deco shoes")]))
  expect is_finished(wardrobe.plan, page)
}

test "a costume is refused if it's mismatched, borrowed or has a piece too many" {
  wardrobe = wardrobe_of(cards("{red_set}, blue Greek coat"))
  expect wardrobe.fault(plan_of([(herald, "red Tudor hat, blue Greek coat")]))
    == :mismatched(herald)
  expect wardrobe.fault(plan_of([(queen, "gold Deco hat")])) == :not_owned(card("gold Deco hat"))
  expect wardrobe.fault(plan_of([(page, red_set)])) == :not_called_for(page, card("red Tudor hat"))
}

test "a finished costume can give up a garment only if it gets another" {
  var wardrobe = wardrobe_of(cards("{red_set}, red Greek hat"))
  wardrobe.rearrange(plan_of([(queen, red_set)]))

  var plan = plan_of([(queen, "red Deco coat, red Greek shoes"), (fool, "red Tudor hat")])
  expect wardrobe.rearrange(plan) fails :undressed(0)
  plan[queen].hat = card("red Greek hat").look
  wardrobe.rearrange(plan)
  expect wardrobe.plan == plan
}

test "an unfinished costume can be taken apart" {
  var wardrobe = wardrobe_of(cards(red_set))
  wardrobe.rearrange(plan_of([(queen, "red Tudor hat, red Deco coat")]))
  wardrobe.rearrange(empty_plan)
}

test "putting a garment on takes it only from those who share a scene" {
  var plan = plan_of([(usurper, red_set), (ghost, red_set)])
  put_on(samples.crown, edit plan, page, card("red Deco coat"))
  expect plan[page] == costume_of("red Deco coat") and plan[usurper].coat is none

  plan = plan_of([(queen, red_set)])
  put_on(samples.crown, edit plan, page, card("red Deco coat"))
  expect plan == plan_of([(queen, red_set), (page, "red Deco coat")])
}

test "a garment can't change hands across a straight-on, but can across another break" {
  plan = plan_of([(usurper, blue_set), (ghost, each(blue_set, "blue Greek hat"))])
  var wardrobe = wardrobe_of(cards(blue_set), samples.straight_on_after(2))
  expect wardrobe.rearrange(plan) fails :clash(1, 2, _)
  expect wardrobe.plan == empty_plan
  expect wardrobe_of(cards(blue_set), samples.straight_on_after(1)).fault(plan) is none
}

test "a role that's on both sides of a straight-on keeps its costume" {
  var wardrobe = wardrobe_of(cards(blue_set), samples.straight_on_after(2))
  wardrobe.rearrange(plan_of([(page, "blue Deco coat, blue Tudor shoes")]))
}

test "putting a garment on takes it from a role on either side of a straight-on" {
  (wearer, role) = each((usurper, ghost), (ghost, usurper))
  var plan = plan_of([(wearer, blue_set)])
  put_on(samples.straight_on_after(2), edit plan, role, card("blue Greek hat"))
  expect plan == plan_of([(wearer, "blue Deco coat, blue Tudor shoes"), (role, "blue Greek hat")])
}

test "every piece has to obey its role's note, whether or not the costume is finished" {
  greeks = "red Greek hat, blue Greek coat, blue Greek shoes"
  var wardrobe = wardrobe_of(cards("{greeks}, blue Tudor shoes"), samples.directed_crown)
  expect wardrobe.rearrange(plan_of([(queen, each(greeks, "blue Greek coat"))])) fails :off_note(
    0,
    :color(:red),
  )
  expect wardrobe.rearrange(plan_of([(fool, "red Greek hat")])) fails :off_note(5, :period(:tudor))
  expect wardrobe.plan == empty_plan

  wardrobe.rearrange(plan_of([(queen, "red Greek hat"), (fool, "blue Tudor shoes")]))
  wardrobe.rearrange(plan_of([(usurper, greeks)]))
}

test "a broken note is named ahead of a mismatch, or a costume that it has left undone" {
  var wardrobe = wardrobe_of(cards("{red_set}, blue Deco hat"), samples.directed_crown)
  wardrobe.rearrange(plan_of([(queen, red_set)]))
  plan =
    plan_of([(queen, "red Tudor hat, red Deco coat"), (fool, "blue Deco hat, red Greek shoes")])
  expect wardrobe.fault(plan) == :off_note(fool, :period(:tudor))
}
