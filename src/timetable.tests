import ./foreman { HarvestOrder, Tactics }
import ./samples { Sketch, plant_with }

test "an unchanged timetable repeats its schedule" (sketch: Sketch, harvest_order: HarvestOrder) {
  made = sketch.to_plant()
  house = samples.run(made, Tactics { harvest_order, max_freezing: made.frames.size })
  replay = Timetable(house.jobs).replay()
  again = trial.run(replay, House(made))
  expect again.jobs == house.jobs and again.sales == house.sales

  // It's given up only if it's over the limit.
  short = house.milligrams_short()
  expect trial.run_within(replay, House(made), short)?.jobs == house.jobs
  expect trial.run_within(replay, House(made), short - 1) is none
}

test "a turn waits for its frame to be solid, and lets later turns go ahead" {
  made = plant_with([:ice_mm(60), :solid], [(10, 20)])
  timetable = Timetable { turns: [Turn { frame: 0, from: 0 }, Turn { frame: 1, from: 5 }] }
  house = trial.run(timetable.replay(), House(made))
  expect house.jobs.map(job => job.frame) == [1, 0] and house.jobs[0].span.start == 5
}
