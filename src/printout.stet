// The winner's wardrobe plan. It's plain ASCII, at most 75 columns wide, so that it prints
// anywhere.
import ./garments { Garment, Kind }
import ./plays { Play, Role, Scene, scene_count }
import ./wardrobes { Wardrobe }

pub fn wardrobe_plan(wardrobe: Wardrobe, company: Str) -> Text {
  worn = garments.deck().filter(garment => wardrobe.plan.any(costume => costume.has(garment)))
  heading: List<Text> = [
    "WARDROBE PLAN: {wardrobe.play.script.title}",
    "The {company} dress {plays.cast_size} roles with {worn.size} garments.",
  ]

  sections = [
    heading + notes(wardrobe.play),
    cast_list(wardrobe),
    running_order(wardrobe, worn),
    quick_changes(wardrobe),
  ]
  sections.map(lines => lines.map(line => "{line.trim_end()}").join("\n")).join("\n\n")
}

// Lists the color note, the period note and the straight-on, in that order.
fn notes(play: Play) -> List<Text> {
  if not play.has_notes() { return [] }

  var lines: List<Text> = ["", "Director's notes"]
  for role in plays.roles.sorted_by(role => play.notes.by_role[role]?.theme is some(:period(_))) {
    note = play.notes.by_role[role] else continue
    lines.push(play.note_text(role, note.theme) + if note.is_struck { " (struck)" } else { "" })
  }

  if play.notes.straight_on is some(scene) { lines.push("Straight on after scene {scene + 1}") }
  lines
}

fn cast_list(wardrobe: Wardrobe) -> List<Text> {
  var lines: List<Text> = ["Role      Hat            Coat           Shoes          Match"]
  for role in plays.roles {
    costume = wardrobe.plan[role]
    var line = wardrobe.play.name(role).pad_end(10)
    for kind in Kind.all { line.add((costume.look(kind)?.name() else "-").pad_end(15)) }
    if costume.theme() is some(theme) { line.add(theme.name()) }
    lines.push(line)
  }

  lines
}

// A wardrobe never has two wearers of a garment in one scene, so the first is the only one.
fn wearer(wardrobe: Wardrobe, scene: Int, garment: Garment) -> Role? {
  require 0 <= scene < scene_count

  claim every role in wardrobe.play.chart[scene] {
    (result == some(role)) == wardrobe.plan[role].has(garment)
  }

  wardrobe.play.chart[scene].first_where(role => wardrobe.plan[role].has(garment))
}

fn running_order(wardrobe: Wardrobe, worn: [Garment]) -> List<Text> {
  var heading = "Garment".pad_end(20)
  for number in 1..=scene_count { heading.add("Scene {number}".pad_end(10)) }

  var lines: List<Text> = [heading]
  for garment in worn {
    var line = garment.name().pad_end(20)
    for scene in 0..scene_count {
      name = if wearer(wardrobe, scene, garment) is some(role) {
        wardrobe.play.name(role)
      } else {
        "-"
      }

      line.add(name.pad_end(10))
    }

    lines.push(line)
  }

  lines
}

// Lists what passes from one role to another between one scene and the next.
fn quick_changes(wardrobe: Wardrobe) -> List<Text> {
  play = wardrobe.play
  var lines: List<Text> = ["Quick changes"]
  for next in 1..scene_count {
    var label = "After scene {next}"
    for giver in play.chart[next - 1] {
      for taker in play.chart[next] {
        kinds = Kind.all.filter(kind => {
          wardrobe.plan[giver].garment(kind) is some(garment) and wardrobe.plan[taker].has(garment)
        })

        if giver == taker or kinds.is_empty() { continue }

        passed = kinds.map(kind => "{kind.name}").join(", ")
        lines.push("{label.pad_end(15)}{play.name(giver)} to {play.name(taker)}: {passed}")
        label.clear()
      }
    }
  }

  if lines.size == 1 { lines.push("None") }
  lines
}
