// How the computer chooses a garment. It goes by what a player could see, and never by the trunk.
import ./dresser { most_dressed }
import ./games { Game }
import ./garments { Garment }
import ./plays { cast_size }
import ./racks { Hook, hook_count, opposite }
import ./wardrobes { Wardrobe }

// An apprentice takes whatever dresses the most roles now. A master also plans ahead, and minds
// what the rack will bring round to the other company.
pub type Skill = apprentice | master

pub fn choose(game: Game, skill: Skill) -> Hook {
  require game.phase is :drafting

  hooks: [Hook; hook_count] = [0, 1, 2]
  scored = hooks.filter_map(hook => some((hook, try score(game, hook, skill))))
  best = scored.max_by(((_, points)) => points) else panic("a company is never left with no offer")
  best.0
}

// These are on the scale of `prospects`, and were tuned by playing against the apprentice.
const points_for_own_role = 32
const points_for_other_role = 12
const points_for_other_win = 1_000
const points_for_win = 10_000

// Returns none if the hook is empty.
fn score(game: Game, hook: Hook, skill: Skill) -> Int? {
  var after = game
  _ = try after.draft(hook)
  dressed = most_dressed(after.wardrobes[game.turn])
  if skill is :apprentice { return dressed }
  if dressed == cast_size { return points_for_win }

  reply = best_reply(game, after)
  danger = if reply == cast_size { points_for_other_win } else { reply * points_for_other_role }
  dressed * points_for_own_role + prospects(after, dressed) - danger
}

fn most_dressed_with(wardrobe: Wardrobe, garment: Garment) -> Size {
  var larger = wardrobe
  larger.add(garment)
  most_dressed(larger)
}

// Adds up how many more roles each unclaimed garment would dress.
fn prospects(game: Game, dressed: Size) -> Int {
  garments.deck()
    .filter(garment => not game.wardrobes.any(wardrobe => wardrobe.garments.has(garment)))
    .sum(garment => most_dressed_with(game.wardrobes[game.turn], garment) - dressed)
}

// Returns the most roles that the other company could dress on its next turn, under the notes that
// the draft has left in force. The garment that has just come out of the trunk is left out, since
// it couldn't be seen before the draft.
fn best_reply(before: Game, after: Game) -> Size {
  other = opposite(before.turn)
  wardrobe = after.wardrobes[other]
  var most = most_dressed(wardrobe)
  for hook in 0..hook_count {
    garment = after.rack.offer(other, hook) else continue
    if before.rack.shows(garment) { most = max(most, most_dressed_with(wardrobe, garment)) }
  }

  most
}
