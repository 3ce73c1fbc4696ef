// The ice house and what's asked of it. None of this changes while a plan is made.
import json { Json }
import ./can { Can, Millimetres }
import ./clock { Minute, Span, minutes_per_day }

// These ranges are far wider than any real plant. They keep the arithmetic finite.
pub type Blocks = Int where 1 <= it <= 1_000_000
type Litres = F64 where 1.0 <= it <= 1e9, "must be 1 to 1000000000"
pub type Rating = F64 where 0.0 <= it <= 1e6, "must be 0 to 1000000"
type WallRating = F64 where 10.0 <= it <= 1e6, "must be 10 to 1000000"
type Celsius = F64 where -50.0 <= it <= 60.0, "must be -50 to 60"
type FreezingCelsius = F64 where -50.0 <= it <= -1.0, "must be -50 to -1"
pub type WaterCelsius = F64 where 0.0 <= it <= 60.0, "must be 0 to 60"
type JobMinutes = Int where 1 <= it <= 1_000_000
pub type Margin = Int where 0 <= it <= 1440
type Hours = Int where 1 <= it <= 1_000_000

// Each of these divides the hour.
pub type RoundMinutes = Int where it is 5 | 10 | 15 | 30, "must be 5, 10, 15 or 30"

// Positions in a Plant's lists.
pub type CanId = Size
pub type FrameId = Size
pub type OrderId = Size

pub data TankSpec is Json {
  brine_litres: Litres,
  start_c: Celsius,
  setpoint_c: FreezingCelsius,
  water_c: WaterCelsius = 28.0,
  air_c: Celsius = 30.0,
  leak_w_per_c: Rating = 30.0,
  agitator_kw: Rating = 0.75,
  // Heat transfer through a can's wall, with the agitator running and with it stopped.
  stirred_w_per_m2_c: WallRating = 120.0,
  still_w_per_m2_c: WallRating = 60.0,
}
  where still_w_per_m2_c <= stirred_w_per_m2_c,
    "still_w_per_m2_c (60 if left out) can't be above stirred_w_per_m2_c"

pub fn TankSpec.wall_w_per_m2_c(self, has_power: Bool) -> F64 {
  // Losing the agitator never helps heat through a can's wall.
  claim result <= @stirred_w_per_m2_c

  if has_power { @stirred_w_per_m2_c } else { @still_w_per_m2_c }
}

pub data CompressorSpec is Json { cooling_kw: Rating, electric_kw: Rating }

pub data HoistSpec is Json {
  harvest_minutes: JobMinutes = 10,
  refill_minutes: JobMinutes = 10,
  needs_power: Bool = true,
}

pub data StoreSpec is Json { keeps_hours: Hours = 12 }

pub fn StoreSpec.keeps_minutes(self) -> Int { @keeps_hours * 60 }

// What a frame's cans hold at the start.
pub type Contents = empty | water | ice_mm(Millimetres) | solid

pub Contents is Json

// A row of identical cans.
pub data Frame { name: Text, can: CanId, cans: Blocks, holds: Contents }

// Blocks that are in the store at the start.
pub data Stock { can: CanId, blocks: Blocks, harvested: Minute }

pub data Order { boat: Text, departs: Minute, can: CanId, blocks: Blocks }

// What can differ between the day that's expected and a bad one. Each lasts the whole plan.
pub data Day {
  compressor: CompressorSpec,
  water_c: WaterCelsius,
  cuts_early_minutes: Margin = 0,
  cuts_late_minutes: Margin = 0,
}

// A second day that the schedule has to work on. A harvest waits until its frame has been solid for
// `spare_minutes` on each of the two.
pub data BadDay { day: Day, spare_minutes: Margin = 0 }

pub data Plant {
  start: Minute,
  tank: TankSpec,
  compressor: CompressorSpec,
  hoist: HoistSpec,
  store: StoreSpec,
  cans: List<Can>,
  frames: List<Frame>,
  stock: List<Stock>,  // Oldest first.
  power_cuts: List<Span>,
  orders: List<Order>,  // In order of departure.
  bad_day: BadDay? = none,
  round_minutes: RoundMinutes? = none,  // Jobs start only at multiples of this on the clock.
}

// Each lot was harvested by the start, and they're listed oldest first.
pub spec fn is_stock_in_order(stock: [Stock], start: Minute) -> Bool {
  every at, lot in stock {
    lot.harvested <= start and every earlier in 0..at { stock[earlier].harvested <= lot.harvested }
  }
}

// No boat leaves before the start, and they're listed in order of departure.
pub spec fn are_boats_in_order(orders: [Order], start: Minute) -> Bool {
  every at, order in orders {
    start <= order.departs and every earlier in 0..at { orders[earlier].departs <= order.departs }
  }
}

pub spec fn Plant.is_in_time_order(self) -> Bool {
  is_stock_in_order(@stock, @start) and are_boats_in_order(@orders, @start)
}

// The plan ends when the last boat leaves.
pub fn Plant.end(self) -> Minute { @orders.last()?.departs else @start }

// How many of the orders are for the early boats, which are those before the first gap of a week or
// more between one boat and the next. With no such gap, they all are.
pub fn Plant.early_order_count(self) -> Size {
  claim result <= @orders.size

  for id in 1..@orders.size {
    if @orders[id].departs - @orders[id - 1].departs >= 7 * minutes_per_day { return id }
  }

  @orders.size
}

// With no rounding, every minute is round.
pub spec fn Plant.is_round(self, time: Minute) -> Bool {
  if @round_minutes is some(step) { time.floor_mod(60) % step == 0 } else { true }
}

// The first round time that isn't before `time`.
pub fn Plant.round_up(self, time: Minute) -> Minute {
  claim time <= result and @is_round(result)

  // No chance to start a job is passed over.
  claim every earlier in time..result { not @is_round(earlier) }

  if @round_minutes is some(step) { time.round_up(step) } else { time }
}

pub fn Plant.expected_day(self) -> Day {
  claim identical(result.compressor, @compressor) and identical(result.water_c, @tank.water_c)

  Day { compressor: @compressor, water_c: @tank.water_c }
}

// The soonest that a frame may be harvested, if it turns solid at `solid_at`.
pub fn Plant.ready_at(self, solid_at: Minute) -> Minute {
  if @bad_day is some(bad_day) { solid_at + bad_day.spare_minutes } else { solid_at }
}

// Some power cut, as it's stretched on this day, covers a minute from `from` up to `to`.
pub spec fn Plant.is_cut_on(self, day: Day, from: Int, to: Int) -> Bool {
  any cut in @power_cuts {
    @start < cut.end
      and cut.start - day.cuts_early_minutes < to
      and from < cut.end + day.cuts_late_minutes
  }
}

// Widening the span comes to the same as stretching every cut. It's never widened past the start,
// since a cut that had ended by then isn't stretched. It's inline because every minute calls it.
pub inline fn Plant.has_power(self, day: Day, during: Span) -> Bool {
  claim result == not @is_cut_on(day, during.start, during.end)

  widened = Span {
    start: max(during.start - day.cuts_late_minutes, @start),
    end: during.end + day.cuts_early_minutes,
  }

  not @power_cuts.any(cut => cut.overlaps(widened))
}

// The cut has ended by the start, or doesn't begin before the last boat leaves on either day.
pub fn Plant.is_outside(self, cut: Span) -> Bool {
  // A cut is outside just when it takes none of the plan's minutes, even on the bad day.
  claim result != Plant { ..self, power_cuts: [cut] }.is_cut_on(
    @bad_day?.day else @expected_day(),
    @start,
    @end(),
  )

  cut.end <= @start or @end() <= cut.start - (@bad_day?.day.cuts_early_minutes else 0)
}

pub fn Plant.frame_milligrams(self, frame: FrameId) -> Int {
  @cans[@frames[frame].can].milligrams() * @frames[frame].cans
}
