import ./garments { Costume, Kind, Look }
import ./samples { costume_of, crown, fool, queen, three_red_hats }
import ./wardrobes { empty_plan }

fn dealt(seed: Int) -> Game {
  var rng = random.new(seed)
  Game.deal(edit rng, 0)
}

// Takes the first garment that's on offer, and changes no costume.
fn Game.draft_any(edit self) {
  if not [0, 1, 2].any(hook => @draft(hook) is not none) { panic("there's nothing to take") }
}

test "a seed fixes the deal, and the companies get different plays with one chart" (seed: Int) {
  game = dealt(seed)
  expect game == dealt(seed)
  expect game.wardrobes[0].play.chart == game.wardrobes[1].play.chart
  expect game.wardrobes[0].play.script != game.wardrobes[1].play.script
}

test "a turn is one garment and then one plan" {
  var game = dealt(1)
  offered = game.rack.offer(0, 1)
  expect game.draft(1) == offered and game.draft(0) is none
  expect game.wardrobes[0].garments.size == 1

  game.lay_down(empty_plan)
  expect game.turn == 1 and game.phase is :drafting
}

test "a plan that's refused doesn't end the turn" {
  var game = Game.new([crown, crown], garments.deck(), 0), plan = empty_plan
  game.draft_any()
  plan[queen] = costume_of("blue Deco shoes")
  expect game.lay_down(plan) fails :not_owned(_)
  expect game.turn == 0 and game.phase is :dressing
}

test "the game is drawn if the rack is emptied first" (seed: Int) {
  var game = dealt(seed)
  for _ in 0..garments.deck_size {
    game.draft_any()
    game.lay_down(empty_plan)
  }

  expect game.phase is :drawn and game.draft(0) is none
}

// Dresses the Queen and the Page in red, the Usurper and the Ghost in gold, and the rest in green.
fn plan_by_color(owned: [Garment]) -> Plan? {
  colors: [garments.Color; cast_size] = [:red, :gold, :gold, :green, :red, :green]
  var plan = empty_plan
  for role in plays.roles {
    for kind in Kind.all {
      if not plays.calls_for(role, kind) { continue }
      garment = try owned.first_where(each => each.kind == kind and each.look.color == colors[role])
      plan[role].set(kind, garment.look)
    }
  }

  plan
}

test "the first whole cast wins, and ends the game" {
  var game = Game.new([crown, crown], garments.deck(), 0)
  while not game.is_over() {
    game.draft_any()
    game.lay_down(plan_by_color(game.wardrobes[game.turn].garments) else empty_plan)
  }

  expect game.phase is :won and not game.rack.is_bare()
  expect wardrobes.finished_roles(game.wardrobes[game.turn].plan).size == cast_size
  expect game.draft(each(0..3)) is none
}

test "deals use every chart and every play, and the rack is shuffled" {
  deals = List.filled_by(40, seed => dealt(seed))
  expect plays.charts.all(chart => deals.any(game => game.wardrobes[0].play.chart == chart))
  expect plays.scripts.all(script => deals.any(game => game.wardrobes[0].play.script == script))
  expect deals.all(game => deals.count(other => other.rack == game.rack) == 1)
}

fn Game.struck(self, seat: Seat) -> List<Role> {
  plays.roles.filter(role => @wardrobes[seat].play.notes.by_role[role]?.is_struck == true)
}

const tudor_hats = "gold Tudor hat, green Tudor hat, blue Tudor hat"

// What the Owls own, what they then take, and whose notes that strikes.
const hoards: List<(Text, Text, List<Role>)> = [
  (three_red_hats, "red Tudor hat", [queen]),
  (tudor_hats, "red Tudor hat", [fool]),
  ("{three_red_hats}, {tudor_hats}", "red Tudor hat", [queen, fool]),
  ("red Greek shoes, red Tudor shoes, red Deco shoes", "red Rococo shoes", [queen]),
  ("gold Tudor coat, green Tudor coat, blue Tudor coat", "red Tudor coat", []),
  (three_red_hats, "red Tudor coat", []),
]

test "the rival's fourth of a kind strikes a note at once, if its role calls for that kind" {
  (hoard, taken, struck) = each(hoards)
  var game = samples.owls_hoarding(hoard, taken)
  expect game.struck(0) == []
  expect game.draft(0) == samples.card(taken)
  expect game.struck(0) == struck and game.wardrobes[0].play.notes.straight_on == 1
  expect game.struck_this_turn.map(((role, _)) => role) == struck
}

test "a company's own fourth of a kind doesn't strike its note" {
  var game = samples.game_owning(
    samples.cards(three_red_hats),
    samples.cards("red Tudor hat"),
    play: samples.directed_crown,
  )
  for _ in 0..2 {
    game.draft_any()
    game.lay_down(empty_plan)
    expect game.wardrobes[0].play == samples.directed_crown
  }
}

test "a note that's struck binds nobody for the rest of the game" {
  var game = samples.owls_hoarding(three_red_hats, "red Tudor hat"), plan = empty_plan
  plan[queen] = costume_of(samples.blue_set)
  while not game.is_over() {
    game.draft_any()
    game.lay_down(if game.turn == 0 { plan } else { empty_plan })
    expect game.struck(0).has(queen)
  }
}

test "on every turn of a game, a draft that strikes no note can be put back without a trace" (
  seed: Int,
  has_notes: Bool,
) {
  var rng = random.new(seed)
  var game = samples.deal(edit rng, has_notes)
  while not game.is_over() {
    for hook in 0..3 {
      var tried = copy game
      garment = tried.draft(hook) else continue
      drafted = copy tried
      if drafted.struck(1 - game.turn) == game.struck(1 - game.turn) {
        expect tried.put_back() == garment and tried == game
      } else {
        expect tried.put_back() is none and tried == drafted
      }
    }

    while game.draft(rng.below(3)) is none {}
    game.lay_down(empty_plan)
    ended = copy game
    expect game.put_back() is none and game == ended
  }
}

test "a garment can still be put back after a plan is refused" {
  var game = dealt(7), plan = empty_plan
  game.draft_any()
  plan[queen] = costume_of("blue Deco shoes")
  expect game.lay_down(plan) fails :not_owned(_)
  expect game.put_back() == samples.card("red Rococo shoes") and game == dealt(7)
}

test "a draft that strikes a note stands, but the company's next one can be put back" {
  (hoard, taken, struck) = each(hoards.filter(((_, _, roles)) => not roles.is_empty()))
  var game = samples.owls_hoarding(hoard, taken)
  game.draft_any()
  drafted = copy game
  expect game.put_back() is none and game == drafted

  for _ in 0..2 {
    game.lay_down(empty_plan)
    game.draft_any()
  }

  expect game.put_back() is not none and game.turn == 1 and game.struck(0) == struck
}
