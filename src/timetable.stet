// A schedule that can be changed one job at a time, and run again.
import random { Rng }
import ./clock { Minute }
import ./house { House, Job }
import ./plant { CanId, FrameId, Plant }
import ./trial { Crew }

// A frame is moved as soon as it can be, but not before `from`. A frame that isn't solid yet holds
// up only its own turns, so every timetable can be run.
data Turn { frame: FrameId, from: Minute }

pub type Timetable { turns: List<Turn> }

pub fn Timetable.new(jobs: [Job]) -> Timetable {
  Timetable { turns: jobs.map(job => Turn { frame: job.frame, from: job.span.start }) }
}

// The turns that are still to be taken, soonest first.
pub type Replay { pending: List<Turn> }

pub fn Timetable.replay(self) -> Replay { Replay { pending: @turns.sorted_by(turn => turn.from) } }

pub Replay is Crew {
  fn next_frame(self, house: House) -> FrameId? {
    for turn in @pending {
      if turn.from > house.now { break }
      if house.can_move(turn.frame) { return turn.frame }
    }

    none
  }

  fn record_move(edit self, _house: House, frame: FrameId) {
    taken = @pending.find_where(turn => turn.frame == frame) else panic("it was the frame's turn")
    _ = @pending.remove(taken)
  }
}

// Removes a turn and the same frame's next one, so that its later harvests stay harvests.
fn Timetable.drop_cycle(edit self, at: Size) {
  frame = @turns.remove(at).frame
  if @turns[at..].find_where(turn => turn.frame == frame) is some(offset) {
    _ = @turns.remove(at + offset)
  }
}

// The jobs that `house` has done since `opening`, but for `house.jobs[job]` and that frame's next.
pub fn without_cycle(opening: House, house: House, job: Size) -> Timetable {
  var timetable = Timetable(house.jobs[opening.jobs.size..])
  timetable.drop_cycle(job - opening.jobs.size)
  timetable
}

fn random_frame(plant: Plant, can: CanId, edit rng: Rng) -> FrameId? {
  var matching = List<FrameId>()
  for id, frame in plant.frames {
    if frame.can == can { matching.push(id) }
  }

  rng.choice(matching)
}

// Gives a frame two more turns, before the departure of a boat that's short in `house`.
fn Timetable.add_cycle(edit self, opening: House, house: House, edit rng: Rng) {
  plant = house.plant
  first_open_order = opening.sales.size
  offset = rng.weighted(house.sales[first_open_order..].map(sale => F64(sale.short))) else return
  order = plant.orders[first_open_order + offset]
  frame = random_frame(plant, order.can, edit rng) else return
  second = order.departs - plant.hoist.harvest_minutes - rng.below(plant.store.keeps_minutes())
  @turns.push(Turn { frame, from: second - rng.below(48 * 60) })
  @turns.push(Turn { frame, from: second })
}

// Drops, adds or moves some work. `house` shows how the timetable turned out before the change,
// when it was run from `opening`.
pub fn Timetable.change_at_random(edit self, opening: House, house: House, edit rng: Rng) {
  if @turns.is_empty() { return @add_cycle(opening, house, edit rng) }
  at = rng.below(@turns.size)
  match rng.below(6) {
    0 => @drop_cycle(at)
    1 => @add_cycle(opening, house, edit rng)
    2 => {
      @drop_cycle(at)
      @add_cycle(opening, house, edit rng)
    }
    3 => @turns[at].from += rng.between(-30, 30)
    else => @turns[at].from += rng.between(-6 * 60, 4 * 60)
  }
}
