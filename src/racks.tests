const stock = garments.deck()

test "the two seats face opposite sections" {
  rack = Rack.new(stock)
  expect rack.offer(0, 1) == stock[1] and rack.offer(1, 1) == stock[10]
  expect rack.trunk_size() == 30
}

test "the hook decides how far the rack turns, and so what the other company faces" {
  var rack = Rack.new(stock)
  (hook, first_offer) = each((0, 6), (1, 3), (2, 0))
  expect rack.draft(0, hook) == stock[hook]
  expect rack.offer(1, 0) == stock[first_offer]
}

test "a hook is refilled from the trunk" {
  var rack = Rack.new(stock)
  _ = rack.draft(0, 2)
  expect rack.offer(1, 2) == stock[47] and rack.trunk_size() == 29
}

test "the rack turns on past empty sections, until it's bare" {
  var rack = Rack.new(stock[..2])
  expect rack.draft(0, 2) is none and rack.turned == 0
  expect rack.draft(0, 0) == stock[0] and rack.turned == 3
  expect rack.draft(1, 1) == stock[1] and rack.is_bare()
}

test "every garment comes off the rack once, whichever hooks are chosen" (wishes: [Hook; 48]) {
  var rack = Rack.new(stock), taken = List<Garment>()
  for turn, wish in wishes {
    hook = [wish, 0, 1, 2].first_where(each => rack.offer(turn % 2, each) is not none)
      else panic("there's nothing to take")
    taken.push(rack.draft(turn % 2, hook) else panic("the hook is empty"))
  }

  expect rack.is_bare() and stock.all(garment => taken.has(garment))
}
