// A slow model of the search. It tries every outfit for every role, straight from the rules, and
// returns the most roles that can be dressed.
import ./garments { Garment, Kind }
import ./plays { Play, calls_for, cast_size }
import ./wardrobes { Wardrobe, is_finished }

pub fn most_dressed(wardrobe: Wardrobe) -> Int? {
  var worn = List<List<Garment>>()
  most_by_trying(wardrobe, List.filled(cast_size, none), edit worn)
}

// The same, with every finished costume left as it is.
pub fn most_dressed_keeping_finished(wardrobe: Wardrobe) -> Int? {
  fixed = plays.roles.map(role => if is_finished(wardrobe.plan, role) {
    some(Kind.all.filter_map(kind => wardrobe.plan[role].garment(kind)))
  } else {
    none
  })

  var worn = List<List<Garment>>()
  most_by_trying(wardrobe, fixed, edit worn)
}

// A role in `fixed` has to wear just that.
fn most_by_trying(
  wardrobe: Wardrobe,
  fixed: [List<Garment>?],
  edit worn: List<List<Garment>>,
) -> Int? {
  role = worn.size
  if role == cast_size { return worn.count(outfit => not outfit.is_empty()) }

  var options: List<List<Garment>> = [[]]
  for kind in Kind.all {
    if not calls_for(role, kind) { continue }
    pieces =
      wardrobe.garments.filter(piece => piece.kind == kind and may_wear(wardrobe.play, role, piece))
    options = options.flat_map(outfit => pieces.map(piece => outfit + [piece]))
  }

  options.retain(
    outfit => outfit.all(piece => piece.look.color == outfit[0].look.color)
      or outfit.all(piece => piece.look.period == outfit[0].look.period)
  )
  if not is_finished(wardrobe.plan, role) { options.push([]) }
  if fixed[role] is some(outfit) { options = [outfit] }

  var most: Int? = none
  for outfit in options {
    clashes = wardrobe.play.chart.any(
      scene => scene.has(role)
        and scene.any(other => other < role and worn[other].any(piece => outfit.has(piece)))
    )
    if clashes or changes_hands(wardrobe.play, worn, outfit) { continue }
    worn.push(outfit)
    if most_by_trying(wardrobe, fixed, edit worn) is some(count) { most = max(most else 0, count) }
    worn.pop()
  }

  most
}

// Returns whether giving the next role this outfit would pass a garment across a straight-on.
fn changes_hands(play: Play, worn: [List<Garment>], outfit: List<Garment>) -> Bool {
  scene = play.notes.straight_on else return false
  [(scene, scene + 1), (scene + 1, scene)].any(((own, across)) => {
    play.chart[own].any(role => role == worn.size)
      and play.chart[across].any(
        other => other < worn.size and worn[other].any(piece => outfit.has(piece))
      )
  })
}

fn may_wear(play: Play, role: Int, piece: Garment) -> Bool {
  note = play.notes.by_role[role] else return true
  note.is_struck
    or note.theme == :color(piece.look.color)
    or note.theme == :period(piece.look.period)
}
