// Lays a plan out as text.
import unicode { Align }
import ./clock { date_and_time, time_of_day }
import ./house { House }
import ./plant { Plant }
import ./search { Plan }
import ./tank { Tank }

type Row = List<Text>

// The first `text_columns` columns are aligned left, and the numbers after them are aligned right.
fn section(title: Str, take headings: Row, text_columns: Int, take rows: List<Row>) -> Text {
  if rows.is_empty() { return "{title}\nNone.\n" }
  alignments = List.filled_by(headings.size, column => if column < text_columns {
    Align.left
  } else {
    Align.right
  })

  rows.insert(0, headings)
  "{title}\n{unicode.format_table(rows, alignments)}"
}

// Rounding first keeps -0.01 from being printed as -0.0.
fn degrees(celsius: F64) -> Text { celsius.round_to(1).to_fixed(1) }

// A dash stands for a frame that has been solid ever since the start.
fn solid_for(minutes: Int, elapsed: Int) -> Text {
  if minutes == elapsed { "-" } else { "{minutes}" }
}

fn unused_cuts(plant: Plant) -> Text {
  var lines = ""
  for cut in plant.power_cuts {
    if not plant.is_outside(cut) { continue }
    period = "{date_and_time(cut.start)} to {date_and_time(cut.end)}"
    lines.add("Not used: the power cut from {period} is outside this plan.\n")
  }

  lines
}

fn summary(plan: Plan) -> Text {
  house = plan.house
  verdict = if house.blocks_short() == 0 {
    "Every order is filled."
  } else {
    "SHORT by {house.blocks_short().with_noun("block", "blocks")} ({house.kg_short().to_fixed(0)} kg)."
  }

  period = "{date_and_time(house.plant.start)} to {date_and_time(house.now)}"
  "Ice plan for {period}, by {plan.harvest_order.label}\n{verdict}\n{unused_cuts(house.plant)}"
}

fn comparison(plans: [Plan]) -> Text {
  var rows = List<Row>()
  for plan in plans {
    house = plan.house
    rows.push([
      plan.harvest_order.label,
      "{house.blocks_short()}",
      house.kg_short().to_fixed(0),
      house.tank.kwh().to_fixed(1),
      "{house.jobs.size}",
      "{house.shelves.sum(shelf => shelf.melted)}",
    ])
  }

  headings: Row = ["Order", "Blocks short", "kg short", "kWh", "Hoist jobs", "Melted"]
  section("HARVEST ORDERS, BEST FIRST", headings, 1, rows)
}

fn hoist_schedule(house: House) -> Text {
  var rows = List<Row>()
  for job in house.jobs {
    frame = house.plant.frames[job.frame]
    rows.push([
      date_and_time(job.span.start),
      time_of_day(job.span.end),
      if job.task is :refill { "refill" } else { "harvest" },
      frame.name,
      "{frame.cans} x {house.plant.cans[frame.can].name}",
      degrees(job.brine_c),
    ])
  }

  section("HOIST SCHEDULE", ["Start", "End", "Job", "Frame", "Cans", "Brine °C"], 5, rows)
}

fn departures(house: House) -> Text {
  var rows = List<Row>()
  for id, order in house.plant.orders {
    rows.push([
      date_and_time(order.departs),
      order.boat,
      house.plant.cans[order.can].name,
      "{order.blocks}",
      "{house.sales[id].blocks}",
      "{house.sales[id].short}",
    ])
  }

  section("DEPARTURES", ["Departs", "Boat", "Can", "Ordered", "Loaded", "Short"], 3, rows)
}

fn books(house: House) -> Text {
  var rows = List<Row>()
  for can, shelf in house.shelves {
    rows.push([
      house.plant.cans[can].name,
      "{shelf.harvested}",
      "{shelf.sold}",
      "{shelf.stored()}",
      "{shelf.melted}",
    ])
  }

  title = if house.plant.stock.is_empty() { "BLOCKS" } else { "BLOCKS, WITH THE OPENING STOCK" }
  section(title, ["Can", "Harvested", "Sold", "Stored", "Melted"], 1, rows)
}

fn spare_minutes(house: House) -> Text {
  var rows = List<Row>()
  for job in house.jobs {
    spare = job.spare() else continue
    elapsed = job.span.start - house.plant.start
    rows.push([
      date_and_time(job.span.start),
      house.plant.frames[job.frame].name,
      solid_for(spare.expected_day, elapsed),
      solid_for(spare.bad_day, elapsed),
    ])
  }

  section("SPARE MINUTES", ["Harvest", "Frame", "Expected day", "Bad day"], 2, rows)
}

fn electricity(title: Str, tank: Tank) -> Text {
  (compressor, agitator) = (tank.compressor_kwh().to_fixed(1), tank.agitator_kwh().to_fixed(1))
  (warmest, last) = (degrees(tank.warmest_brine_c), degrees(tank.brine_c))
  """
    {title}
    {tank.kwh().to_fixed(1)} kWh: {compressor} for the compressor and {agitator} for the agitator.
    The compressor runs for {(tank.compressor_minutes / 60.0).to_fixed(1)} hours.
    The brine peaks at {warmest} °C and ends at {last} °C.

    """
}

// Compares all the plans, and shows the chosen one in full.
pub fn render(plans: [Plan], chosen: Plan) -> Text {
  house = chosen.house
  var sections: List<Text> = [
    summary(chosen),
    comparison(plans),
    hoist_schedule(house),
    departures(house),
    books(house),
    electricity("ELECTRICITY", house.tank),
  ]

  if house.bad_tank is some(bad) {
    sections.push(spare_minutes(house))
    sections.push(electricity("ELECTRICITY ON THE BAD DAY", bad))
  }

  sections.join("\n")
}
