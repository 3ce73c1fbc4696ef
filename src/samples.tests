// Plants for the tests. They start at minute 0.
import ./can { Can }
import ./clock { Span }
import ./foreman { Foreman, Tactics }
import ./house { House }
import ./plant {
  BadDay, Blocks, CompressorSpec, Contents, Day, Frame, HoistSpec, Order, Plant, Stock, StoreSpec,
  TankSpec,
}
import ./trial

// Enough for a generated plant to go through every stage of the search.
pub const small_effort = 100_000

// A plant with a frame of ten 25 kg cans for each of `frames`. Each order is an hour and a number
// of blocks.
pub fn plant_with(frames: [Contents], orders: [(Int, Blocks)] = []) -> Plant {
  Plant {
    start: 0,
    tank: TankSpec { brine_litres: 2000.0, start_c: -12.0, setpoint_c: -12.0 },
    compressor: CompressorSpec { cooling_kw: 6.0, electric_kw: 3.0 },
    hoist: HoistSpec {},
    store: StoreSpec {},
    cans: [
      Can { name: "25kg", width_mm: 150, length_mm: 250, depth_mm: 667 },
      Can { name: "6kg", width_mm: 60, length_mm: 200, depth_mm: 500 },
    ],
    frames: List.filled_by(frames.size, id => Frame {
      name: "F{id}",
      can: 0,
      cans: 10,
      holds: frames[id],
    }),
    stock: [],
    power_cuts: [],
    orders: orders.map(((hour, blocks)) => Order {
      boat: "B{hour}",
      departs: hour * 60,
      can: 0,
      blocks,
    }),
  }
}

// Follows one set of tactics from the start, with no search.
pub fn run(plant: Plant, tactics: Tactics) -> House {
  from plant

  trial.run(Foreman(House(plant), tactics), House(plant))
}

pub fn kept_full(plant: Plant) -> House {
  from plant

  run(plant, Tactics { harvest_order: :keep_full, max_freezing: plant.frames.size })
}

// Narrow ranges make ties and overlaps common.
type Hour = Int where 0 <= it <= 30
type Few = Int where 1 <= it <= 15
type EitherCan = Int where 0 <= it <= 1

// The choices from which a test generates a plant.
pub data Sketch {
  frames: List<(EitherCan, Few, Contents)>,
  orders: List<(Hour, EitherCan, Few)>,
  stock: List<(Hour, EitherCan, Few)>,
  cuts: [(Hour, Few)?; 3],
  brine: Few,
  cooling_kw: Hour,
  keeps_hours: Few,
  harvest_minutes: Few,
  refill_minutes: Few,
  needs_power: Bool,
}

pub fn Sketch.to_plant(self) -> Plant {
  var made = plant_with([])
  made.tank.brine_litres = F64(@brine.pow(3))
  made.compressor.cooling_kw = F64(@cooling_kw)
  made.store.keeps_hours = @keeps_hours
  made.hoist = HoistSpec {
    harvest_minutes: 5 * @harvest_minutes,
    refill_minutes: @refill_minutes,
    needs_power: @needs_power,
  }

  for id, (size, cans, holds) in @frames {
    made.frames.push(Frame { name: "F{id}", can: size, cans, holds })
  }

  for id, (hour, size, blocks) in @orders.sorted() {
    made.orders.push(Order { boat: "B{id}", departs: hour * 60, can: size, blocks })
  }

  for (age, size, blocks) in reverse @stock.sorted() {
    made.stock.push(Stock { can: size, blocks, harvested: -age * 60 })
  }

  for cut in @cuts {
    (hour, length) = cut else continue
    made.power_cuts.push(Span { start: hour * 60, end: hour * 60 + length * 25 })
  }

  made
}

// The audit's model of freezing takes simple steps, which oscillate in a tiny tank.
pub fn Sketch.to_auditable_plant(self) -> Plant {
  var made = @to_plant()
  made.tank.brine_litres += 500.0
  made
}

// The choices from which a test generates a bad day.
pub data BadDaySketch { early: Hour, late: Hour, lost_cooling: Hour, warmer_c: Hour, spare: Hour }

pub fn BadDaySketch.add_to(self, edit plant: Plant) {
  cooling_kw = plant.compressor.cooling_kw * F64(30 - @lost_cooling) / 30.0
  day = Day {
    compressor: CompressorSpec { ..plant.compressor, cooling_kw },
    water_c: plant.tank.water_c + F64(@warmer_c),
    cuts_early_minutes: @early.pow(2),
    cuts_late_minutes: @late.pow(2),
  }

  plant.bad_day = BadDay { day, spare_minutes: @spare.pow(2) }
}
