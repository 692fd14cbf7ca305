// How replies show chances, and what a part does to them.
import ./allocation { Outlook }

// Its unit is a millionth, as a chance's is.
pub type Figure = Decimal(6)

// What one more part does to a site's chance of running out.
pub data Effect { chance_before: Figure, chance_after: Figure }

// `chosen` already counts the part.
pub fn effect_on(chosen: Outlook) -> Effect {
  Effect {
    chance_before: Figure.units(chosen.demand.chance_of_running_out(chosen.stock.cover() - 1)),
    chance_after: Figure.units(chosen.chance_of_running_out()),
  }
}
