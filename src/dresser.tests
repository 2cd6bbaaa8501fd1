import random
import ./plays { Play }
import ./samples {
  card, cards, costume_of, fool, herald, page, queen, red_set, usurper, wardrobe_of,
}
import ./slow_search

test "one set of three dresses every role that can share it" {
  expect most_dressed(wardrobe_of(cards(red_set))) == 2
  expect most_dressed(wardrobe_of(cards("red Tudor hat, blue Deco coat"))) == 0
}

test "a finished costume is changed to free a garment for someone else" {
  // In this chart, the Herald meets the Fool.
  play = Play { ..samples.crown, chart: plays.charts[2] }
  owned = cards("red Tudor hat, red Deco coat, red Greek hat, blue Tudor shoes")
  var wardrobe = wardrobe_of(owned, play), plan = wardrobes.empty_plan
  plan[herald] = costume_of("red Tudor hat, red Deco coat")
  wardrobe.rearrange(plan)

  fullest = fullest_plan(wardrobe)
  expect fullest[herald] == costume_of("red Greek hat, red Deco coat")
  expect fullest[fool] == costume_of("red Tudor hat, blue Tudor shoes")
}

test "an unfinished costume keeps the pieces that nobody needs" {
  var wardrobe = wardrobe_of(cards("red Tudor hat, red Deco coat, blue Tudor shoes"))
  var plan = wardrobes.empty_plan
  plan[queen] = costume_of("red Deco coat")
  plan[usurper] = costume_of("red Tudor hat")
  wardrobe.rearrange(plan)

  fullest = fullest_plan(wardrobe)
  expect finished_roles(fullest) == [herald, fool]
  expect fullest[queen] == plan[queen] and fullest[usurper] == Costume {}
}

test "every chart can be dressed with nine garments, but not with two of any kind" {
  play = Play { ..samples.crown, chart: plays.charts[each(0..plays.charts.size)] }
  nine = garments.deck().filter(card => card.look.period is :greek and card.look.color is not :blue)
  expect most_dressed(wardrobe_of(nine, play)) == cast_size

  scarce = each(Kind.all)
  hoard = garments.deck().filter(card => {
    card.kind != scarce or card.look.period is :greek and card.look.color is :red | :gold
  })

  expect most_dressed(wardrobe_of(hoard, play)) < cast_size
}

type ChartNumber = Int where 0 <= it < 4

test "the search agrees with trying everything, as a wardrobe grows" (
  seed: Int,
  number: ChartNumber,
) {
  compare_searches(seed, Play { ..samples.crown, chart: plays.charts[number] })
}

test "it agrees under any notes too" (seed: Int, number: ChartNumber, notes: plays.Notes) {
  compare_searches(seed, Play { ..samples.crown, chart: plays.charts[number], notes })
}

fn compare_searches(seed: Int, play: Play) {
  var rng = random.new(seed)
  var wardrobe = Wardrobe.new(play)
  for garment in rng.sample(garments.deck(), 11) {
    wardrobe.add(garment)
    plan = fullest_plan(wardrobe)
    dressed = finished_roles(plan).size
    expect wardrobe.fault(plan) is none
    expect slow_search.most_dressed(wardrobe) == dressed

    finished = finished_roles(wardrobe.plan)
    if slow_search.most_dressed_keeping_finished(wardrobe) == dressed {
      expect finished.all(role => plan[role] == wardrobe.plan[role])
    }

    // A player doesn't always lay down all that they could.
    if rng.chance(0.6) { wardrobe.rearrange(plan) }
  }
}
