import cli
import io
import system
import ./foreman { HarvestOrder }
import ./input
import ./planner
import ./plant { RoundMinutes }
import ./report

const exit_shortfall: u8 = 1
const exit_bad_input: u8 = 2
const exit_lost_output: u8 = 3

// Plans block ice harvests for the plant and orders in a JSON file, or on standard input.
data Options {
  file: cli.File?,
  order: HarvestOrder?,  // show this harvest order's plan in place of the best
  round: RoundMinutes?,  // start every job on a multiple of N minutes: 5, 10, 15 or 30
}

Options is cli.Cli { file as "FILE", order as "--order", round as "--round N" }

fn report_error(exit_code: u8, message: Str) -> u8 {
  io.report(exit_code, "iceplan: {system.unquoted_line(message)}")
}

fn main() -> u8 {
  options = cli.read<Options>("iceplan") catch e { return cli.report(e) }
  source = io.reader_or_stdin(options.file?.path()).read_all() catch e {
    return report_error(exit_bad_input, "{e}")
  }

  var plant = input.parse(source) catch e { return report_error(exit_bad_input, e.message) }
  plant.round_minutes = options.round
  plans = planner.compare(plant)
  harvest_order = options.order else plans[0].harvest_order
  chosen = plans.first_where(plan => plan.harvest_order == harvest_order)
    else panic("each order has a plan")
  io.with_stdout(print => print(report.render(plans, chosen))) catch e {
    return report_error(exit_lost_output, "the output is incomplete: {e}")
  }

  if chosen.house.blocks_short() > 0 { exit_shortfall } else { 0 }
}
