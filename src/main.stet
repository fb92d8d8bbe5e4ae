// smallfilter: exact false-match odds for small Bloom filters.
import cli
import io
import ./design { designs_of_size }
import ./filter { Filter }
import ./occupancy { count_placements, is_long_count }
import ./options { Command }
import ./report
import ./rotation { Schedule }

const nothing_fits = 1
const output_lost = 3

fn main() -> u8 {
  command = cli.read<Command>("smallfilter", reject_repeats: true) catch e { return cli.report(e) }
  var exit_code: u8 = 0
  output = match command {
    :design(given) => {
      advice = given.goal().advise()
      if advice.recommended is none {
        exit_code = nothing_fits
        report.no_design(given.max_bits)
      } else {
        report.advice(advice, given.word_bits, given.fractions)
      }
    }
    :plan(given) => {
      request = given.request()
      plans = request.plans()
      if plans.is_empty() {
        exit_code = nothing_fits
        report.no_plan(request.max_bits, request.most_that_fits())
      } else {
        assessed = plans.map(plan => plan.assess(request.traffic))
        report.plans(request.traffic, assessed, given.word_bits, given.fractions)
      }
    }
    :odds(given) => {
      schedule = Schedule { periods: given.messages.counts, generations: given.generations }
      report.odds(designs_of_size(schedule, given.bits, given.marks), given.fractions)
    }
    :occupancy(given) => {
      filter = Filter { layout: given.layout, bits: given.bits, marks: given.marks }
      (bits, marks) = (filter.width(), filter.load(given.messages))
      if is_long_count(bits, marks) {
        io.print_error("smallfilter: counting these occupancies exactly may take minutes")
      }

      report.occupancies(filter.layout, bits, marks, count_placements(bits, marks), given.fractions)
    }
  }

  io.with_stdout(add => add(output)) catch e {
    return io.report(output_lost, "smallfilter: the output is incomplete: {e}")
  }

  exit_code
}
