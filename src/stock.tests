const good = Code("good")
const other = Code("other")

test "a spare is a working unit that fits, on the shelf or on its way there" {
  (place, condition, model) = (each(Place.all), each(Condition.all), each(good, other))
  stock = count([Lot { model, place, condition, units: 3 }], [good], 0)
  is_spare = model == good and condition == :working and place is :shelf | :to_site
  expect stock.cover() == if is_spare { 3 } else { 0 }
}

test "empty bays use up the spares first" {
  lots = [
    Lot { model: good, place: :shelf, condition: :working, units: 1 },
    Lot { model: good, place: :to_site, condition: :working, units: 2 },
  ]

  expect count(lots, [good], 4) == Stock { on_shelf: 1, on_the_way: 2, empty_bays: 4 }
  expect count(lots, [good], 4).cover() == -1
}
