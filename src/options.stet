// The command line. The comments on cases and fields are its help.
import cli
import ./chance { Chance }
import ./filter { Count, Layout, Messages, can_build, max_count }
import ./notation
import ./planner { Generations, Request }
import ./rotation { Schedule }
import ./search { Goal }
import ./traffic { Traffic, can_count }

// Exact false-match odds for small Bloom filters.
pub type Command =
  | design(DesignOptions)        // find the smallest filters that meet an error target
  | plan(PlanOptions)            // choose the rotation too, for how long to remember a message
  | odds(OddsOptions)            // compare plain and sectioned filters of a given size
  | occupancy(OccupancyOptions)  // list the chance of each number of set bits

pub Command is cli.Cli

pub data DesignOptions {
  target: Target,          // the highest chance of a false match, such as 0.001, 0.1% or 1/1000
  max_bits: Count,         // the memory limit, for all the filters together
  messages: Periods,       // messages between rotations, or a repeating list such as 20,20,60
  generations: Count = 1,  // filters in use at once
  word_bits: Count?,       // make each filter whole words of this many bits, such as 8 or 64
  fractions: Bool,         // also print the odds as exact fractions
}

DesignOptions is cli.Cli {
  target as "--target CHANCE", messages as "--messages N[,N...]", word_bits as "--word-bits W"
}

pub fn DesignOptions.goal(self) -> Goal {
  Goal {
    schedule: Schedule { periods: @messages.counts, generations: @generations },
    target: @target.chance,
    max_bits: @max_bits,
    word_bits: @word_bits else 1,
  }
}

pub data PlanOptions {
  target: Target,  // the highest chance of a false match, such as 0.001, 0.1% or 1/1000
  max_bits: Count,  // the memory limit, for all the filters together
  remember: Count,  // steps after its own that a message has to be remembered for
  messages: Periods = Periods { counts: [1] },  // the most in each step, or a repeating list
  max_generations: Generations?,  // the most filters to use at once
  word_bits: Count?,  // make each filter whole words of this many bits, such as 8 or 64
  fractions: Bool,  // also print the recommendation's odds as an exact fraction
}
  where can_count(messages.counts, remember),
    "--remember times the busiest step's --messages can't be more than 100000000"

PlanOptions is cli.Cli {
  target as "--target CHANCE",
  remember as "--remember R",
  messages as "--messages N[,N...]",
  max_generations as "--max-generations G",
  word_bits as "--word-bits W"
}

pub fn PlanOptions.request(self) -> Request {
  Request {
    traffic: Traffic { steps: @messages.counts },
    remember: @remember,
    target: @target.chance,
    max_bits: @max_bits,
    max_generations: @max_generations else max_count,  // No more could fit, at a bit each.
    word_bits: @word_bits else 1,
  }
}

pub data OddsOptions {
  bits: Count,             // bits in each filter
  marks: Count,            // marks for each message
  messages: Periods,       // messages between rotations, or a repeating list such as 20,20,60
  generations: Count = 1,  // filters in use at once
  fractions: Bool,         // also print the odds as exact fractions
} where marks <= bits, "--marks can't be more than --bits"

OddsOptions is cli.Cli { messages as "--messages N[,N...]" }

pub data OccupancyOptions {
  bits: Count,              // bits in the filter
  marks: Count,             // marks for each message
  messages: Messages,       // messages in the filter
  layout: Layout = :plain,  // a sectioned filter is shown by one of its sections
  fractions: Bool,          // also print the chances as exact fractions
}
  where marks <= bits, "--marks can't be more than --bits",
    can_build(layout, bits, marks), "--bits must be a multiple of --marks for equal sections"

OccupancyOptions is cli.Cli { layout as "--layout" }

pub data Periods { counts: List<Messages> } where counts.size >= 1

pub Periods is Shown {
  fn text(self) -> Text { @counts.map(count => "{count}").join(",") }
}

pub Periods is FromText {
  misfit = "must be counts from 0 to 100000000, with commas between them and none inside one"

  fn read(text: Str) -> Periods? {
    var counts = List<Messages>()
    for part in text.split(',') {
      // The 000 of 10,000 is the rest of a count, and not a period.
      if not counts.is_empty() and part.size > 1 and part.starts_with("0") { return none }
      counts.push(try Messages.of(try part.parse_digits(10)))
    }

    Periods { counts }
  }
}

pub data Target { chance: Chance }

pub Target is Shown {
  fn text(self) -> Text { notation.in_lowest_terms(@chance, @chance.total) }
}

pub Target is FromText {
  misfit = "must be above 0 and below 1, such as 0.001, 1e-3, 0.1% or 1/1000"

  // No filter with a message in it meets 0, and 1 is more likely a slip for 1%.
  fn read(text: Str) -> Target? {
    chance = try notation.parse(text)
    if chance.hits.is_zero() or chance.hits == chance.total { return none }
    Target { chance }
  }
}
