// Reads the file that the ice house fills in, and checks that its parts agree.
import json { Json }
import scan
import unicode
import ./can { Can, Millimetres }
import ./clock { Minute, Span, Time, date_and_time, minutes_per_day }
import ./plant {
  BadDay, Blocks, CanId, CompressorSpec, Contents, Day, Frame, HoistSpec, Margin, Order, Plant,
  Rating, Stock, StoreSpec, TankSpec, WaterCelsius, are_boats_in_order, is_stock_in_order,
}

// A longer wait for the next boat is taken for a mistyped year.
const max_idle_days = 180

pub data Invalid { message: Text }

type Name = Text where not it.is_blank(), "can't be blank"

data CanEntry { name: Name, width_mm: Millimetres, length_mm: Millimetres, depth_mm: Millimetres }
data FrameEntry { name: Name, can: Name, cans: Blocks, holds: Contents = :empty }
data StockEntry { can: Name, blocks: Blocks, harvested: Time }
data OrderEntry { boat: Name, departs: Time, can: Name, blocks: Blocks }
data CutEntry { from: Time, to: Time } where from.minute < to.minute, "must end after it begins"

data BadDayEntry {
  cuts_early_minutes: Margin = 0,
  cuts_late_minutes: Margin = 0,
  cooling_kw: Rating?,
  water_c: WaterCelsius?,
  spare_minutes: Margin = 0,
}

BadDayEntry is Json { null_is_none = false }

data Entries {
  start: Time,
  tank: TankSpec,
  compressor: CompressorSpec,
  hoist: HoistSpec = HoistSpec {},
  store: StoreSpec = StoreSpec {},
  cans: List<CanEntry>,
  frames: List<FrameEntry>,
  stock: List<StockEntry> = [],
  power_cuts: List<CutEntry> = [],
  orders: List<OrderEntry>,
  bad_day: BadDayEntry?,
}

Entries is Json { null_is_none = false }

fn decode(source: [u8]) -> Entries {
  text = source.utf8() else fail Invalid { message: "the input isn't UTF-8 text" }
  json.decode_strict<Entries>(text) catch e {
    message: Text = "{e}"
    offset = e.offset else fail Invalid { message }

    // Some of the library's messages give the line already.
    line = "line {scan.position(text, offset).line}"
    fail Invalid { message: if message.contains(line) { message } else { "{line}: {message}" } }
  }
}

// The part of a name by which a reader can tell it from another in the printed plan.
fn appearance(name: Str) -> Text {
  var visible = ""
  for char in name.chars {
    if not char.is_unsafe_to_print() and not unicode.is_default_ignorable(char) {
      visible.push_char(char)
    }
  }

  unicode.nfc(unicode.words(visible).join(" "))
}

fn check_distinct(things: Str, names: [Text]) {
  var seen = Set<Text>()
  for name in names.map(name => appearance(name)) {
    if seen.has(name) {
      fail Invalid { message: "two {things} are named \"{name}\"" }
    }

    seen.add(name)
  }
}

fn Entries.find_can(self, name: Str) -> CanId {
  @cans.find_where(entry => entry.name == name)
    else fail Invalid { message: "no can is named \"{name}\"" }
}

fn CanEntry.to_can(self) -> Can {
  Can { name: @name, width_mm: @width_mm, length_mm: @length_mm, depth_mm: @depth_mm }
}

fn Entries.to_frame(self, entry: FrameEntry) -> Frame {
  can = @find_can(entry.can)
  room = min(@cans[can].width_mm, @cans[can].length_mm).ceil_div(2)
  if entry.holds is :ice_mm(shell) and shell > room {
    fail Invalid {
      message: "frame \"{entry.name}\" has room for only {room} mm of ice on each wall",
    }
  }

  Frame { name: entry.name, can, cans: entry.cans, holds: entry.holds }
}

fn Entries.to_stock(self, entry: StockEntry) -> Stock {
  if entry.harvested.minute > @start.minute {
    fail Invalid { message: "stock is harvested at {entry.harvested}, after the start" }
  }

  Stock { can: @find_can(entry.can), blocks: entry.blocks, harvested: entry.harvested.minute }
}

fn Entries.to_order(self, entry: OrderEntry) -> Order {
  departs = entry.departs.minute
  if departs < @start.minute {
    fail Invalid { message: "\"{entry.boat}\" departs at {entry.departs}, before the start" }
  }

  Order { boat: entry.boat, departs, can: @find_can(entry.can), blocks: entry.blocks }
}

fn Entries.to_bad_day(self, entry: BadDayEntry) -> BadDay {
  cooling_kw = entry.cooling_kw else @compressor.cooling_kw
  if cooling_kw > @compressor.cooling_kw {
    fail Invalid {
      message: "\"bad_day.cooling_kw\": can't be above the compressor's {@compressor.cooling_kw}",
    }
  }

  water_c = entry.water_c else @tank.water_c
  if water_c < @tank.water_c {
    fail Invalid { message: "\"bad_day.water_c\": can't be below the tank's {@tank.water_c}" }
  }

  day = Day {
    compressor: CompressorSpec { ..@compressor, cooling_kw },
    water_c,
    cuts_early_minutes: entry.cuts_early_minutes,
    cuts_late_minutes: entry.cuts_late_minutes,
  }

  BadDay { day, spare_minutes: entry.spare_minutes }
}

fn Entries.sorted_stock(self) -> List<Stock> {
  claim if succeeds {
    result.size == @stock.size and is_stock_in_order(result, @start.minute)
  }

  @stock.map(entry => @to_stock(entry)).sorted_by(stock => stock.harvested)
}

fn Entries.sorted_orders(self) -> List<Order> {
  claim if succeeds {
    result.size == @orders.size and are_boats_in_order(result, @start.minute)
  }

  @orders.map(entry => @to_order(entry)).sorted_by(order => order.departs)
}

fn check_waits(orders: [Order], start: Minute) {
  for id, order in orders {
    previous = if id == 0 { start } else { orders[id - 1].departs }
    if order.departs - previous > max_idle_days * minutes_per_day {
      departure = "\"{order.boat}\" departs at {date_and_time(order.departs)}"
      fail Invalid {
        message: "{departure}, over {max_idle_days} days after {date_and_time(previous)}",
      }
    }
  }
}

pub fn parse(source: [u8]) -> Plant {
  claim if succeeds { result.is_in_time_order() }

  // No one date can stretch a plan by a year.
  claim if succeeds {
    every id, order in result.orders {
      previous = if id == 0 { result.start } else { result.orders[id - 1].departs }
      order.departs - previous <= 180 * 24 * 60
    }
  }

  // A bad day never has more cooling, or colder water, than the expected one.
  claim if succeeds and result.bad_day?.day is some(day) {
    day.compressor.cooling_kw <= result.compressor.cooling_kw and day.water_c >= result.tank.water_c
  }

  entries = decode(source)
  check_distinct("cans", entries.cans.map(entry => "{entry.name}"))
  check_distinct("frames", entries.frames.map(entry => "{entry.name}"))
  orders = entries.sorted_orders()
  check_waits(orders, entries.start.minute)
  Plant {
    start: entries.start.minute,
    tank: entries.tank,
    compressor: entries.compressor,
    hoist: entries.hoist,
    store: entries.store,
    cans: entries.cans.map(entry => entry.to_can()),
    frames: entries.frames.map(entry => entries.to_frame(entry)),
    stock: entries.sorted_stock(),
    power_cuts: entries.power_cuts.map(cut => Span { start: cut.from.minute, end: cut.to.minute }),
    orders,
    bad_day: entries.bad_day.map(entry => entries.to_bad_day(entry)),
  }
}
