// smallfilter: exact false-match odds for small Bloom filters.
import cli
import io
import ./filter { Filter }
import ./occupancy { is_long_count }
import ./options { Command }
import ./report
import ./rotation { Schedule }

const no_design = 1
const output_lost = 3

fn main() -> u8 {
  command = cli.read<Command>("smallfilter", reject_repeats: true) catch e { return cli.report(e) }
  var exit_code: u8 = 0
  output = match command {
    :design(given) => {
      goal = given.goal()
      advice = goal.advise()
      if advice.recommended is none { exit_code = no_design }
      report.advice(goal, advice, given.word_bits, given.fractions)
    }
    :plan(given) => {
      request = given.request()
      plans = request.plans()
      if plans.is_empty() {
        exit_code = no_design
        report.no_plan(request.max_bits, request.most_that_fits())
      } else {
        report.plans(request.traffic, plans, given.word_bits, given.fractions)
      }
    }
    :odds(given) => {
      schedule = Schedule { periods: given.messages.counts, generations: given.generations }
      report.odds(given.bits, given.marks, schedule, given.fractions)
    }
    :occupancy(given) => {
      filter = Filter { layout: given.layout, bits: given.bits, marks: given.marks }
      if is_long_count(filter.width(), filter.load(given.messages)) {
        io.print_error("smallfilter: counting these occupancies exactly may take minutes")
      }

      report.occupancies(filter, given.messages, given.fractions)
    }
  }

  io.with_stdout(add => add(output)) catch e {
    return io.report(output_lost, "smallfilter: the output is incomplete: {e}")
  }

  exit_code
}
