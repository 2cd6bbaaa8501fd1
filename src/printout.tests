import random
import ./samples { cards, costume_of, red_set, three_red_hats, wardrobe_of }
import ./dresser

test "the plan has each costume, who wears what in each scene, and the quick changes" {
  greeks = "gold Greek hat, blue Greek coat, gold Greek shoes"
  var wardrobe = wardrobe_of(
    cards("{red_set}, {greeks}, blue Deco hat, green Deco coat, blue Deco shoes, gold Rococo hat")
  )
  wardrobe.rearrange([
    costume_of(red_set),
    costume_of(greeks),
    costume_of(greeks),
    costume_of("blue Deco hat, green Deco coat"),
    costume_of("red Deco coat, red Greek shoes"),
    costume_of("blue Deco hat, blue Deco shoes"),
  ])

  expect wardrobe_plan(wardrobe, "Larks") == """
    WARDROBE PLAN: The Borrowed Crown
    The Larks dress 6 roles with 9 garments.

    Role      Hat            Coat           Shoes          Match
    Queen     red Tudor      red Deco       red Greek      red
    Usurper   gold Greek     blue Greek     gold Greek     Greek
    Ghost     gold Greek     blue Greek     gold Greek     Greek
    Herald    blue Deco      green Deco     -              Deco
    Page      -              red Deco       red Greek      red
    Fool      blue Deco      -              blue Deco      blue

    Garment             Scene 1   Scene 2   Scene 3   Scene 4   Scene 5
    red Tudor hat       Queen     -         -         Queen     -
    gold Greek hat      Usurper   Usurper   Ghost     Ghost     Usurper
    blue Deco hat       -         Fool      Herald    Fool      Herald
    red Deco coat       Queen     Page      Page      Queen     Page
    green Deco coat     -         -         Herald    -         Herald
    blue Greek coat     Usurper   Usurper   Ghost     Ghost     Usurper
    red Greek shoes     Queen     Page      Page      Queen     Page
    gold Greek shoes    Usurper   Usurper   Ghost     Ghost     Usurper
    blue Deco shoes     -         Fool      -         Fool      -

    Quick changes
    After scene 1  Queen to Page: coat, shoes
    After scene 2  Usurper to Ghost: hat, coat, shoes
                   Fool to Herald: hat
    After scene 3  Herald to Fool: hat
                   Page to Queen: coat, shoes
    After scene 4  Queen to Page: coat, shoes
                   Ghost to Usurper: hat, coat, shoes
                   Fool to Herald: hat
    """
}

// Reads the words after a row's label, which ends at this column.
fn row_after(plan: Str, label: Str, width: Int) -> List<Text> {
  line = plan.lines().first_where(each => each.starts_with(label.pad_end(width)))
    else panic("there's no row for {label} in {plan}")
  line[width..].words().map(word => "{word}")
}

fn winning_wardrobe(seed: Int, has_notes: Bool = false) -> Wardrobe {
  var rng = random.new(seed), stock = garments.deck()
  rng.shuffle(edit stock)
  game = samples.deal(edit rng, has_notes)
  var wardrobe = Wardrobe.new(game.wardrobes[0].play)
  for garment in stock {
    wardrobe.add(garment)
    wardrobe.rearrange(dresser.fullest_plan(wardrobe))
    if wardrobes.finished_roles(wardrobe.plan).size == 6 { break }
  }

  wardrobe
}

test "any winning plan is narrow ASCII, and says who wears each garment in each scene" (seed: Int) {
  wardrobe = winning_wardrobe(seed)
  plan = wardrobe_plan(wardrobe, "Owls")
  expect plan.is_ascii() and plan.lines().all(line => line.size <= 75)
  for garment in garments.deck() {
    wearers = wardrobe.play.chart.map(scene => {
      who = scene.filter(role => wardrobe.plan[role].has(garment))
      if who.is_empty() { "-" } else { who.map(role => wardrobe.play.script.names[role]).join("+") }
    })

    if wearers.all(who => who == "-") {
      expect not plan.contains(garment.name())
    } else {
      expect row_after(plan, garment.name(), 20) == wearers
    }
  }
}

test "any winning plan has each role's costume, and counts the garments that are worn" (seed: Int) {
  wardrobe = winning_wardrobe(seed)
  plan = wardrobe_plan(wardrobe, "Owls")
  var worn = List<Garment>()
  for role, costume in wardrobe.plan {
    pieces = Kind.all.filter_map(kind => costume.garment(kind))
    for piece in pieces { worn.push_unique(piece) }

    first = pieces[0].look
    is_one_color = pieces.all(piece => piece.look.color == first.color)
    looks = Kind.all.map(kind => costume.look(kind)?.name() else "-").join(" ")
    expect row_after(plan, wardrobe.play.script.names[role], 10).join(" ")
      == "{looks} {if is_one_color { first.color.name } else { first.period.title }}"
  }

  expect plan.contains("dress 6 roles with {worn.size} garments.")
}

// Reads each garment's quick change, as in "1 Queen to Page: coat".
fn read_quick_changes(plan: Str) -> List<Text> {
  (_, some(rows)) = plan.cut_text("Quick changes\n") else panic("there's no list in {plan}")
  var changes = List<Text>(), scene = ""
  for row in rows.lines() {
    if row == "None" { continue }
    if row[..15].strip_prefix("After scene ") is some(number) { scene = number.trim() }
    (who, some(kinds)) = row[15..].cut(':') else panic("{row} has no garments")
    for kind in kinds.split(',') { changes.push("{scene} {who}:{kind}") }
  }

  changes
}

test "any winning plan's quick changes are the handovers in its own scene table" (seed: Int) {
  plan = wardrobe_plan(winning_wardrobe(seed), "Owls")
  var handovers = List<Text>()
  for garment in garments.deck() {
    if not plan.contains(garment.name()) { continue }
    wearers = row_after(plan, garment.name(), 20)
    for scene in 1..wearers.size {
      (giver, taker) = (wearers[scene - 1], wearers[scene])
      if giver != "-" and taker != "-" and giver != taker {
        handovers.push("{scene} {giver} to {taker}: {garment.kind.name}")
      }
    }
  }

  expect read_quick_changes(plan).sorted() == handovers.sorted()
}

test "a plan in which nothing changes hands says so" {
  var wardrobe = wardrobe_of(cards("red Tudor hat")), plan = wardrobes.empty_plan
  plan[samples.queen] = costume_of("red Tudor hat")
  wardrobe.rearrange(plan)
  expect wardrobe_plan(wardrobe, "Larks").ends_with("Quick changes\nNone")
}

test "the plan lists the notes under its heading, and says which was struck" {
  var wardrobe = wardrobe_of(garments.deck()[4..], samples.directed_crown)
  _ = wardrobe.strike_notes(cards("{three_red_hats}, red Tudor hat"))
  wardrobe.rearrange(dresser.fullest_plan(wardrobe))
  expect wardrobes.finished_roles(wardrobe.plan).size == 6

  plan = wardrobe_plan(wardrobe, "Larks")
  expect plan.lines()[2..8] == [
    "",
    "Director's notes",
    "The Queen wears red (struck)",
    "The Fool wears Tudor",
    "Straight on after scene 2",
    "",
  ]
  expect not plan.contains("After scene 2")
}

test "any notes can be won under, and are listed in order, with no quick change at the straight-on" (
  seed: Int,
) {
  wardrobe = winning_wardrobe(seed, has_notes: true)
  expect wardrobes.finished_roles(wardrobe.plan).size == 6

  plan = wardrobe_plan(wardrobe, "Owls")
  lines = plan.lines()
  expect garments.Color.all.any(color => lines[4].ends_with(" wears {color.name}"))
  expect garments.Period.all.any(period => lines[5].ends_with(" wears {period.title}"))
  for line in lines[4..6] {
    [_, name, _, theme] = line.words().list() else panic("{line} isn't a note")

    // The row has two words for each piece, and then one for what they match in.
    row = row_after(plan, name, 10).filter(word => word != "-")
    expect row[..row.size - 1].count(word => word == theme) == row.size / 2
  }

  scene = lines[6].strip_prefix("Straight on after scene ") else panic("there's no straight-on")
  expect not plan.contains("After scene {scene}")
}
