const red_tudor = Look { color: :red, period: :tudor }
const red_deco = Look { color: :red, period: :deco }
const blue_tudor = Look { color: :blue, period: :tudor }

test "the deck has one of each garment" (garment: Garment) {
  expect deck().size == deck_size and deck().count(card => card == garment) == 1
}

expect Garment { kind: :hat, look: red_tudor }.name() == "red Tudor hat"

test "a costume matches by color or by period" {
  expect Costume { hat: red_tudor, coat: red_deco, shoes: red_deco }.theme() == :color(:red)
  expect Costume { coat: red_tudor, shoes: blue_tudor }.theme() == :period(:tudor)
  expect not Costume { hat: red_deco, shoes: blue_tudor }.matches()
}

test "it isn't enough for each piece to match one other" {
  expect not Costume { hat: red_deco, coat: red_tudor, shoes: blue_tudor }.matches()
}

test "an empty costume has no theme, but nothing in it is mismatched" {
  expect Costume {}.theme() is none and Costume {}.matches()
}
