import random
import ./racks { Seat }
import ./samples { card, cards, crown, game_owning }

// Returns the game at its end. The first skill is seat 0's.
fn play_out(seed: Int, skills: [Skill; 2], first: Seat) -> Game {
  var rng = random.new(seed)
  var game = Game.deal(edit rng, first)
  while not game.is_over() {
    expect game.draft(choose(game, skills[game.turn])) is not none
    game.lay_down(dresser.fullest_plan(game.wardrobes[game.turn]))
  }

  game
}

test "either skill takes the garment that completes a costume" {
  game = game_owning(cards("red Tudor hat"), cards("blue Deco coat, red Deco hat, gold Tudor coat"))
  expect choose(game, each(Skill.all)) == 2
}

test "a master beats an apprentice in most games" {
  set_time_limit(120s)
  ends = List.filled_by(40, seed => play_out(seed, [:master, :apprentice], seed % 2))
  expect ends.all(game => game.phase is :won)
  expect ends.count(game => game.turn == 0) >= 26
}

test "a master's choice doesn't depend on the order of the trunk" {
  var rng = random.new(each(0..10)), stock = garments.deck()
  rng.shuffle(edit stock)

  // Eight drafts take the last eight garments out of the trunk, and the rest stay unseen.
  var other_stock = copy stock
  other_stock[18..40].reverse()
  var game = Game.new([crown, crown], stock, 0), twin = Game.new([crown, crown], other_stock, 0)
  for _ in 0..8 {
    hook = choose(game, :master)
    expect game.draft(hook) == twin.draft(hook)
    plan = dresser.fullest_plan(game.wardrobes[game.turn])
    game.lay_down(plan)
    twin.lay_down(plan)
  }

  expect [0, 1, 2].all(hook => score(game, hook, :master) == score(twin, hook, :master))
}
