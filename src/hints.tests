import random
import ./samples { card, cards, game_owning, three_red_hats }
import ./slow_search

test "a hint names the garment that completes a costume" {
  game = game_owning(cards("red Tudor hat"), cards("blue Deco coat, gold Tudor coat, red Deco hat"))
  hint = find(game) else panic("there's no hint")
  expect hint.pick == Pick { hook: 1, garment: card("gold Tudor coat") }
  expect finished_roles(hint.plan) == [samples.herald]
}

test "there's no hint if nothing completes a costume" {
  offered = cards("blue Deco coat, gold Greek shoes, red Deco hat")
  expect find(game_owning(cards("red Tudor hat"), offered)) is none
}

test "a garment gets no credit for a costume that could be made without it" {
  offered = cards("red Greek coat, gold Greek shoes, blue Greek hat")
  hint =
    find(game_owning(cards("red Tudor hat, red Deco coat"), offered)) else panic("there's no hint")
  expect hint.pick is none
}

test "no costume is completed by the wrong hook, an idle or missing garment, or an empty plan" {
  game = game_owning(cards("red Tudor hat"), cards("blue Deco coat, gold Tudor coat, red Deco hat"))
  hint = find(game) else panic("there's no hint")
  expect not completes_a_costume(game, Hint {
    ..hint,
    pick: Pick { hook: 0, garment: card("gold Tudor coat") },
  })

  expect not completes_a_costume(game, Hint {
    ..hint,
    pick: Pick { hook: 0, garment: card("blue Deco coat") },
  })

  expect not completes_a_costume(game, Hint { ..hint, pick: none })
  expect not completes_a_costume(game, Hint { pick: none, plan: wardrobes.empty_plan })
}

test "following every hint is legal, and leaves nobody who could still be dressed" (seed: Int) {
  var rng = random.new(seed)
  var game = samples.deal(edit rng, has_notes: each(false, true))
  while not game.is_over() {
    hint = find(game)
    if game.draft(hint?.pick?.hook else rng.below(hook_count)) is none { continue }
    plan = hint?.plan else game.wardrobes[game.turn].plan
    expect dresser.most_dressed(game.wardrobes[game.turn]) == finished_roles(plan).size
    game.lay_down(plan)
  }
}

test "a hint doesn't change a finished costume when another hook dresses as many without that" {
  // Hook 1 dresses the Page, in the Fool's shoes. Hook 2 dresses the Herald.
  owned = cards("blue Deco shoes, red Deco hat, blue Tudor coat")
  offered = cards("gold Deco shoes, gold Tudor hat, green Greek hat")
  var plan = wardrobes.empty_plan
  plan[samples.fool] = samples.costume_of("red Deco hat, blue Deco shoes")

  hint = find(game_owning(owned, offered, plan)) else panic("there's no hint")
  expect hint.plan[samples.fool] == plan[samples.fool]
  expect hint.pick == Pick { hook: 1, garment: card("gold Tudor hat") }
}

test "a hint changes a finished costume only if every move that's as good would" (seed: Int) {
  set_time_limit(120s)
  var rng = random.new(seed)
  var game = samples.deal(edit rng, has_notes: each(false, true))
  while not game.is_over() {
    wardrobe = game.wardrobes[game.turn]
    hint = find(game) else Hint { pick: none, plan: wardrobe.plan }
    if finished_roles(wardrobe.plan).any(role => hint.plan[role] != wardrobe.plan[role]) {
      for hook in 0..hook_count {
        // A hint that needs no garment doesn't name one just to save a change.
        var option = copy wardrobe
        if hint.pick is not none and game.rack.offer(game.turn, hook) is some(garment) {
          option.add(garment)
        }

        expect slow_search.most_dressed_keeping_finished(option) != finished_roles(hint.plan).size
      }
    }

    // The player asks before and after each draft, and doesn't always lay the hint down.
    if game.phase is :drafting {
      _ = game.draft(hint.pick?.hook else rng.below(hook_count))
    } else {
      game.lay_down(if rng.chance(0.8) { hint.plan } else { wardrobe.plan })
    }
  }
}

test "the blue set dresses two roles without notes, and with them one who has no note" {
  (play, dressed) = each((samples.crown, 2), (samples.directed_crown, 1))
  blues = cards(samples.blue_set)
  var game = game_owning(blues[..2], blues[2..], play: play)
  _ = game.draft(0)

  hint = find(game) else panic("there's no hint")
  expect finished_roles(hint.plan).size == dressed
  expect finished_roles(hint.plan).all(role => play.notes.by_role[role] is none)
}

test "once the Queen's note is struck, the blue set dresses her and one more" {
  // The Larks' fourth garment matches nothing.
  var game =
    samples.owls_hoarding(three_red_hats, "red Tudor hat", "{samples.blue_set}, gold Rococo hat")
  expect dresser.most_dressed(game.wardrobes[0]) == 1
  _ = game.draft(0)
  dressed = finished_roles(dresser.fullest_plan(game.wardrobes[0]))
  expect dressed == [samples.queen, samples.herald] or dressed == [samples.queen, samples.page]
}
