// Runs a house until its last boat has left, whoever decides what the hoist does.
import ./house { House }
import ./plant { FrameId }

// Decides what the hoist does. A Foreman follows tactics, and a Replay follows a timetable.
pub trait Crew {
  // The frame to move now, or none to let a minute pass.
  next_frame(self, house: House) -> FrameId?
    claim if result is some(frame) { house.may_move(frame) }

  // That frame's job has just ended.
  record_move(edit self, house: House, frame: FrameId)
}

// Carries on from `opening`, and returns the house as it stands when the last boat has left.
pub fn run(take crew: any Crew, take opening: House) -> House {
  from opening

  claim result.has_finished(opening.plant)

  run_within(crew, opening, i128.max_value()) else panic("no shortfall is over that limit")
}

// The same, but gives up if the boats are short of more than `max_milligrams_short`.
pub fn run_within(take crew: any Crew, take opening: House, max_milligrams_short: i128) -> House? {
  from opening

  claim if result is some(house) { house.has_finished(opening.plant) }

  var house = opening
  while house.now < house.plant.end() {
    earlier_sales = house.sales.size
    if crew.next_frame(house) is some(frame) {
      house.move(frame)
      crew.record_move(house, frame)
    } else {
      house.pass_minute()
    }

    // Adding up the shortfall in every minute would be slow.
    is_newly_short = house.sales[earlier_sales..].any(sale => sale.short > 0)
    if is_newly_short and house.milligrams_short() > max_milligrams_short { return none }
  }

  house.finish()
  if house.milligrams_short() > max_milligrams_short { none } else { house }
}
