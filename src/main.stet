// smallfilter: exact false-match odds for small Bloom filters.
import cli
import io
import ./filter { Filter }
import ./options { Command }
import ./report
import ./rotation { Schedule }

const output_lost = 3

fn main() -> u8 {
  command = cli.read<Command>("smallfilter", reject_repeats: true) catch e { return cli.report(e) }
  output = match command {
    :odds(given) => {
      schedule = Schedule { periods: given.messages.counts, generations: given.generations }
      report.odds(given.bits, given.marks, schedule, given.fractions)
    }
    :occupancy(given) => {
      filter = Filter { layout: given.layout, bits: given.bits, marks: given.marks }
      report.occupancies(filter, given.messages, given.fractions)
    }
  }

  io.with_stdout(add => add(output)) catch e {
    return io.report(output_lost, "smallfilter: the output is incomplete: {e}")
  }

  0
}
