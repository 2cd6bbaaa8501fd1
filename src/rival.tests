import random
import ./racks { Seat }
import ./samples { card, cards, crown, game_owning, three_red_hats }
import ./screens

// Returns the game at its end. The first skill is seat 0's.
fn play_out(seed: Int, skills: [Skill; 2], first: Seat, has_notes: Bool) -> Game {
  var rng = random.new(seed)
  var game = samples.deal(edit rng, has_notes, first)
  while not game.is_over() {
    expect game.draft(choose(game, skills[game.turn])) is not none
    game.lay_down(dresser.fullest_plan(game.wardrobes[game.turn]))
  }

  game
}

test "either skill takes the garment that completes a costume" {
  game = game_owning(cards("red Tudor hat"), cards("blue Deco coat, red Deco hat, gold Tudor coat"))
  expect choose(game, each(Skill.all)) == 2
}

test "a master beats an apprentice in most games" {
  set_time_limit(120s)
  has_notes = each(false, true)
  ends = List.filled_by(40, seed => play_out(seed, [:master, :apprentice], seed % 2, has_notes))
  expect ends.all(game => game.phase is :won)
  expect ends.count(game => game.turn == 0) >= 26
}

test "a master's choice doesn't depend on the order of the trunk" {
  var rng = random.new(each(0..10)), stock = garments.deck()
  rng.shuffle(edit stock)

  // Eight drafts take the last eight garments out of the trunk, and the rest stay unseen.
  var other_stock = copy stock
  other_stock[18..40].reverse()
  var game = Game.new([crown, crown], stock, 0), twin = Game.new([crown, crown], other_stock, 0)
  for _ in 0..8 {
    hook = choose(game, :master)
    expect game.draft(hook) == twin.draft(hook)
    plan = dresser.fullest_plan(game.wardrobes[game.turn])
    game.lay_down(plan)
    twin.lay_down(plan)
  }

  expect [0, 1, 2].all(hook => score(game, hook, :master) == score(twin, hook, :master))
}

fn would_win(wardrobe: Wardrobe, garment: Garment) -> Bool {
  var larger = copy wardrobe
  larger.add(garment)
  most_dressed(larger) == 6
}

// Returns whether this hook would send the other company a winning garment that's in sight now.
fn gives_away_win(game: Game, hook: Hook) -> Bool {
  var after = copy game
  _ = after.draft(hook)
  [0, 1, 2]
    .filter_map(offered => after.rack.offer(1 - game.turn, offered))
    .any(garment => game.rack.shows(garment) and would_win(after.wardrobes[1 - game.turn], garment))
}

test "the computer never misses a win, and a master gives one away only if every hook would" {
  set_time_limit(120s)
  (skill, has_notes) = (each(Skill.all), each(false, true))
  var dodges = 0
  for seed in 0..20 {
    for app in screens.turns(seed, they_dress: true, has_notes: has_notes) {
      game = app.game
      if game.is_over() { continue }
      hooks = [0, 1, 2].filter(hook => game.rack.offer(game.turn, hook) is not none)
      winning = hooks.filter(hook => {
        game.rack.offer(game.turn, hook) is some(garment) and would_win(app.wardrobe(), garment)
      })

      safe = hooks.filter(hook => not gives_away_win(game, hook))
      if not winning.is_empty() {
        expect winning.has(choose(game, skill))
      } else if skill is :master and 0 < safe.size < hooks.size {
        expect safe.has(choose(game, skill))
        dodges += 1
      }
    }
  }

  expect skill is :apprentice or dodges > 0
}

test "the computer takes from a hook that has a garment, down to the last one" {
  set_time_limit(120s)
  skill = each(Skill.all)
  for app in screens.turns(1, they_dress: false) {
    if app.game.is_over() { continue }
    expect app.game.rack.offer(app.game.turn, choose(app.game, skill)) is not none
  }
}

test "a master counts the role that the player would gain from a note that its draft strikes" {
  // The Larks' blue set dresses one role under their notes, and two once the Queen's is struck.
  game = samples.owls_hoarding(
    three_red_hats,
    "green Rococo hat, gold Greek hat, red Tudor hat",
    "{samples.blue_set}, gold Rococo hat",
  )
  var after = copy game
  _ = after.draft(2)
  expect most_dressed(game.wardrobes[0]) == 1 and best_reply(game, after) == 2
}

test "a master doesn't count a role that the player's notes rule out" {
  game = samples.owls_hoarding(
    three_red_hats,
    "green Rococo hat, gold Greek hat, green Greek hat",
    "{samples.blue_set}, gold Rococo hat",
  )
  var after = copy game
  _ = after.draft(2)
  expect best_reply(game, after) == 1
}
