// Finds the tactics under which the foreman does best.
import ./foreman { Foreman, HarvestOrder, Pause, Tactics, plain_tactics }
import ./house { House }
import ./score { cost }
import ./trial

type Goal = least_shortfall | least_cost

fn Goal.prefers(self, candidate: House, best: House) -> Bool {
  match self {
    :least_shortfall => candidate.milligrams_short() < best.milligrams_short()
    :least_cost => cost(candidate) < cost(best)
  }
}

// Changes one thing at a time, and keeps each change that brings it nearer its goal.
type Tuner {
  opening: House,
  tactics: Tactics,
  best: House,
  tries_left: Int,
  goal: Goal = :least_shortfall,
}
  claim @best.has_finished(@opening.plant)

fn Tuner.new(take opening: House, harvest_order: HarvestOrder, max_tries: Int) -> Tuner {
  tactics = plain_tactics(opening.plant, harvest_order)
  best = trial.run(Foreman(opening, tactics), opening)
  Tuner { opening, tactics, best, tries_left: max_tries }
}

fn Tuner.try_tactics(edit self, take tactics: Tactics) {
  if @tries_left == 0 or tactics == @tactics { return }
  @tries_left -= 1
  house =
    trial.run_within(Foreman(@opening, tactics), @opening, @best.milligrams_short()) else return
  if @goal.prefers(house, @best) {
    @best = house
    @tactics = tactics
  }
}

fn Tuner.tune_timing(edit self) {
  for lead_percent in [100, 75, 50, 25, 10] { @try_tactics(Tactics { ..@tactics, lead_percent }) }
  for allowance_percent in [100, 115, 130, 160, 200] {
    @try_tactics(Tactics { ..@tactics, allowance_percent })
  }

  frames = @opening.plant.frames.size
  for idle in 0..frames by frames / 10 + 1 {
    @try_tactics(Tactics { ..@tactics, max_freezing: frames - idle })
  }

  @try_tactics(Tactics { ..@tactics, slack_percent: none })
  for slack_percent in [200, 100, 60, 30] { @try_tactics(Tactics { ..@tactics, slack_percent }) }
}

// Tries keeping warm cans out of the brine before each boat that's short.
fn Tuner.add_pauses(edit self) {
  for order_id, order in @opening.plant.orders {
    if order_id < @opening.sales.size { continue }
    for hours in [3, 6, 12, 24] {
      if @best.sales[order_id].short == 0 { break }
      var tactics = @tactics
      tactics.pauses.push(Pause { order_id, from: order.departs - hours * 60 })
      @try_tactics(tactics)
    }
  }
}

fn Tuner.pursue(edit self, goal: Goal) {
  @goal = goal
  while goal == :least_cost or @best.blocks_short() > @opening.blocks_short() {
    before = cost(@best)
    @tune_timing()
    @add_pauses()
    if cost(@best) == before { return }
  }
}

// Tries up to `max_tries` changes of tactics from `opening` on, and returns the best outcome.
pub fn tune(take opening: House, harvest_order: HarvestOrder, max_tries: Int) -> House {
  from opening

  claim result.has_finished(opening.plant)

  // Shortfall is settled first, or the search could save electricity by giving up on a boat that a
  // later change would have served.
  var tuner = Tuner(opening, harvest_order, max_tries)
  tuner.pursue(:least_shortfall)
  tuner.pursue(:least_cost)
  tuner.best
}
