// Which of a site's units count as spares.
import sql { Row }
import ./lifecycle { Condition, Place }
import ./names { Code }

// Some of one site's units that are alike.
pub data Lot is Row { model: Code, place: Place, condition: Condition, units: u32 }

pub data Stock { on_shelf: Size, on_the_way: Size, empty_bays: Size }

// What's left for the next failures, once the empty bays are filled. It's negative if they can't
// be.
pub fn Stock.cover(self) -> Int { @on_shelf + @on_the_way - @empty_bays }

spec fn usable_units(lots: [Lot], place: Place, fitting: [Code]) -> Int {
  lots.sum(lot => {
    if lot.place == place and lot.condition == :working and fitting.has(lot.model) {
      Int(lot.units)
    } else {
      0
    }
  })
}

// `fitting` is the models that fit the site today, which may not be those that did when a unit was
// sent.
pub fn count(lots: [Lot], fitting: [Code], empty_bays: Size) -> Stock {
  claim result.on_shelf == usable_units(lots, :shelf, fitting)
  claim result.on_the_way == usable_units(lots, :to_site, fitting)
  claim result.empty_bays == empty_bays

  // However many untested, broken or incompatible units a site has, they never hide a shortage.
  // This follows from those above, and is restated on purpose, since it doesn't rely on
  // `usable_units`.
  claim if lots.all(lot => lot.condition != :working or not fitting.has(lot.model)) {
    result.cover() == -empty_bays
  }

  var stock = Stock { on_shelf: 0, on_the_way: 0, empty_bays }
  for lot in lots {
    if lot.condition != :working or not fitting.has(lot.model) { continue }
    match lot.place {
      :shelf => stock.on_shelf += lot.units
      :to_site => stock.on_the_way += lot.units
      :depot | :installed | :to_depot | :lost | :scrapped => {}
    }
  }

  stock
}
