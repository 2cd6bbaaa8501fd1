// Short ways for tests to write garments, costumes, wardrobes and games.
import random
import ./games { Game }
import ./garments { Costume, Garment }
import ./plays { Note, Notes, Play, SceneBreak }
import ./racks { Seat }
import ./wardrobes { Plan, Wardrobe, empty_plan }

// The Queen meets the Usurper, the Ghost and the Fool. The Usurper meets everyone but the Ghost.
pub const crown = Play { script: plays.scripts[0], chart: plays.charts[0] }

pub const red_set = "red Tudor hat, red Deco coat, red Greek shoes"
pub const blue_set = "blue Greek hat, blue Deco coat, blue Tudor shoes"

// The fourth is the red Tudor hat.
pub const three_red_hats = "red Greek hat, red Rococo hat, red Deco hat"

// This counts the scenes from 1, as a player does.
pub fn straight_on_after(scene: Int) -> Play {
  Play { ..crown, notes: Notes { straight_on: SceneBreak.of(scene - 1) } }
}

// The Queen wears red, the Fool wears Tudor, and it's straight on after scene 2.
pub const directed_crown = Play {
  ..crown,
  notes: Notes {
    by_role: [
      Note { theme: :color(:red) },
      none,
      none,
      none,
      none,
      Note { theme: :period(:tudor) },
    ],
    straight_on: 1,
  },
}

pub const queen = 0
pub const usurper = 1
pub const ghost = 2
pub const herald = 3
pub const page = 4
pub const fool = 5

// With seed 7, the Larks play A Wedding at Sea.
pub const bride = 0
pub const captain = 1
pub const parson = 3

pub fn card(name: Str) -> Garment {
  garments.deck().first_where(garment => garment.name() == name) else panic("there's no {name}")
}

// Reads a list such as "red Tudor hat, red Deco coat".
pub fn cards(names: Str) -> List<Garment> { names.split(',').map(name => card(name.trim())) }

pub fn costume_of(names: Str) -> Costume {
  var costume = Costume {}
  for garment in cards(names) { costume.set(garment.kind, garment.look) }
  costume
}

pub fn wardrobe_of(owned: [Garment], play: Play = crown) -> Wardrobe {
  var wardrobe = Wardrobe.new(play)
  for garment in owned { wardrobe.add(garment) }
  wardrobe
}

pub fn deal(edit rng: random.Rng, has_notes: Bool, first: Seat = 0) -> Game {
  var game = Game.deal(edit rng, first)
  if has_notes { game.deal_notes(edit rng) }
  game
}

// Plays until seat 0 has drafted just these garments, has laid down `plan` and is to draft again,
// facing `offered`.
pub fn game_owning(
  owned: [Garment],
  offered: [Garment] = [],
  plan: Plan = empty_plan,
  play: Play = crown,
) -> Game {
  // A rehearsal shows which places in the stock those garments have to be put in.
  rehearsal = after_rounds(play, garments.deck(), owned.size, empty_plan)
  drafted =
    rehearsal.wardrobes[0].garments + [0, 1, 2].filter_map(hook => rehearsal.rack.offer(0, hook))
  after_rounds(play, stacked(owned.list() + offered.list(), drafted), owned.size, plan)
}

// Plays until the Owls have drafted `hoard` and are to draft again, facing `offered`. The Larks
// play `directed_crown`, and have drafted one more garment than the Owls, starting with
// `larks_own`.
pub fn owls_hoarding(hoard: Str, offered: Str, larks_own: Str = blue_set) -> Game {
  rounds = cards(hoard).size
  rehearsal = at_owls_turn(garments.deck(), rounds)
  drafted = rehearsal.wardrobes[0].garments[..cards(larks_own).size].list()
    + rehearsal.wardrobes[1].garments
    + [0, 1, 2].filter_map(hook => rehearsal.rack.offer(1, hook))
  at_owls_turn(stacked(cards("{larks_own}, {hoard}, {offered}"), drafted), rounds)
}

fn at_owls_turn(stock: [Garment], rounds: Int) -> Game {
  var game = after_rounds(directed_crown, stock, rounds, empty_plan)
  _ = game.draft(0)
  game.lay_down(empty_plan) catch _ { panic("the plan doesn't stand") }
  game
}

// Returns the deck with each of `wanted` in the place of the corresponding one of `drafted`.
fn stacked(wanted: [Garment], drafted: [Garment]) -> List<Garment> {
  deck = garments.deck()
  var stock = copy deck
  for at, garment in wanted {
    from = stock.find(garment) else panic("it's in the deck")
    stock.swap(from, deck.find(drafted[at]) else panic("it's in the deck"))
  }

  stock
}

// Nobody is dressed until seat 0's last turn.
fn after_rounds(play: Play, stock: [Garment], rounds: Int, last_plan: Plan) -> Game {
  var game = Game.new([play, crown], stock, 0)
  for turn in 0..2 * rounds {
    _ = game.draft(0)
    plan = if turn == 2 * (rounds - 1) { last_plan } else { empty_plan }
    game.lay_down(plan) catch _ { panic("the plan doesn't stand") }
  }

  game
}
