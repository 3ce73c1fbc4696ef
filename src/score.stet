// How one finished house is measured against another.
import ./house { House }

// The weight of ice that was ordered and not loaded.
pub spec fn milligrams_missed(house: House) -> Int {
  house.sales.sum(sale => sale.short * (house.plant.cans.get(sale.can)?.milligrams() else 0))
}

// Lower is better: the weight of ice that boats go without, then electricity, then hoist work.
pub fn cost(house: House) -> (i128, Int, Int) {
  claim result.0 == milligrams_missed(house)

  tenths_of_kwh = (house.tank.kwh() * 10.0).round().to_int() else panic("the kWh are finite")
  (house.milligrams_short(), tenths_of_kwh, house.jobs.size)
}

// The weight of ice that the boats before a week's gap go without.
pub fn early_milligrams_short(house: House) -> i128 {
  house.milligrams_short_in(house.sales.first_items(house.plant.early_order_count()))
}
