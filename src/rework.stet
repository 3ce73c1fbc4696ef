// Improves a finished schedule one job at a time. The jobs that `opening` has done are never
// touched, since a change is judged by the whole plan, and could move ice from early boats to later
// ones.
import random
import ./house { House }
import ./score { cost }
import ./timetable { Timetable, without_cycle }
import ./trial

// Tactics apply to the whole plan, so they miss what only one boat needs. This changes single jobs
// at random, and goes on from any change that does no harm, since it often takes several to help.
pub fn repair(take opening: House, take best: House, max_changes: Int) -> House {
  proved require best.has_finished(opening.plant)

  claim result.has_finished(opening.plant)

  var rng = random.new(1), current = best
  for _ in 0..max_changes {
    if best.blocks_short() == opening.blocks_short() { break }
    var timetable = Timetable(current.jobs[opening.jobs.size..])
    timetable.change_at_random(opening, current, edit rng)
    candidate =
      trial.run_within(timetable.replay(), copy opening, best.milligrams_short()) else continue
    if candidate.milligrams_short() < best.milligrams_short() { best = candidate }
    current = candidate
  }

  best
}

// Leaves out the jobs that the plan is better without, such as a refill whose ice is never sold.
// It looks at only the last `max_jobs`.
pub fn trim(take opening: House, take best: House, max_jobs: Int) -> House {
  proved require best.has_finished(opening.plant)

  claim result.has_finished(opening.plant)

  for job in reverse max(best.jobs.size - max_jobs, opening.jobs.size)..best.jobs.size {
    if job >= best.jobs.size { continue }  // An earlier drop may have taken others with it.
    replay = without_cycle(opening, best, job).replay()
    candidate = trial.run_within(replay, copy opening, best.milligrams_short()) else continue
    if cost(candidate) < cost(best) { best = candidate }
  }

  best
}
