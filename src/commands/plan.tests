// The plan command: first on fixed command lines, and then against the model.
import server/scenarios { CommandResult, run_command }
import ../fractions { Fraction, whole }
import ../main { with_tool }
import ../model { Choice, Wish }
import ./output {
  expect_figures, expect_fraction, expect_words, line_of, output_of, prints, read_recommendation,
  refuses, word_option,
}

test "plan lists each number of generations that saves bits, within the limits" with scenarios {
  with_tool(() => {
    free = run_command("plan --target 1e-3 --max-bits 2000 --remember 24")
    expect free == prints("""
      Recommended: 7 plain filters of 77 bits, with 11 marks for each message.
      Rotate every 4 steps. A message is remembered for at least 24 more steps.

      generations  period  layout  bits  marks  total bits  exact odds   approximation  exact/approx
                2      24  plain    383     11         766  0.000987289  0.000935674    1.055
                3      12  plain    203     11         609  0.000991665  0.000894388    1.109
                4       8  plain    141     12         564  0.000996753  0.000840783    1.186
                5       6  plain    110     11         550  0.000957258  0.000788442    1.214
                7       4  plain     77     11         539  0.000982095  0.000743765    1.320

      These odds assume that every mark is hashed independently. Double hashing can be far worse.
      """)

    limited = run_command("plan --target 1e-3 --max-bits 660 --remember 25 --max-generations 4")
    expect limited == prints("""
      Recommended: 4 plain filters of 159 bits, with 11 marks for each message.
      Rotate every 9 steps. A message is remembered for at least 27 more steps.

      generations  period  layout  bits  marks  total bits  exact odds   approximation  exact/approx
                3      13  plain    220     11         660  0.000981017  0.000891747    1.100
                4       9  plain    159     11         636  0.000968812  0.000847633    1.143

      These odds assume that every mark is hashed independently. Double hashing can be far worse.
      """)
  })
}

test "plan sizes uneven traffic for its worst start, and names the step" with scenarios {
  with_tool(() => {
    short = run_command("plan --target 1% --max-bits 2000 --remember 4 --messages 5,0,1,5,3,2")
    expect short == prints("""
      Recommended: 3 plain filters of 86 bits, with 7 marks for each message.
      Rotate every 2 steps. A message is remembered for at least 4 more steps.

      generations  period  layout  bits  marks  total bits  exact odds  approximation  exact/approx  fullest at
                2       4  plain    148      7         296  0.00990837  0.00933798     1.061         end of step 5
                3       2  plain     86      7         258  0.00961018  0.00864812     1.111         end of step 1

      The traffic has 6 steps that repeat, and the busiest has 5 messages.
      These odds assume that every mark is hashed independently. Double hashing can be far worse.
      """)

    long = run_command("plan --target 0.01 --max-bits 2000 --remember 9 --messages 3,5,3,5,0,2")
    expect long == prints("""
      Recommended: 4 plain filters of 146 bits, with 7 marks for each message.
      Rotate every 3 steps. A message is remembered for at least 9 more steps.

      generations  period  layout  bits  marks  total bits  exact odds  approximation  exact/approx  fullest at
                2       9  plain    312      7         624  0.00994105  0.00965863     1.029         end of step 1
                3       5  plain    199      8         597  0.00979873  0.00925657     1.059         end of step 4
                4       3  plain    146      7         584  0.00985394  0.00925430     1.065         end of step 1

      The traffic has 6 steps that repeat, and the busiest has 5 messages.
      These odds assume that every mark is hashed independently. Double hashing can be far worse.
      """)
  })
}

test "plan rounds the filter of every row up to whole words" with scenarios {
  with_tool(() => {
    level = run_command(
      "plan --target 1e-3 --max-bits 2000 --remember 24 --max-generations 4 --word-bits 16"
    )
    expect level == prints("""
      Recommended: 4 plain filters of 144 bits, with 10 marks for each message.
      Each filter is 9 words of 16 bits.
      Rotate every 8 steps. A message is remembered for at least 24 more steps.

      generations  period  layout  bits  marks  total bits  exact odds   approximation  exact/approx
                2      24  plain    384     10         768  0.000984761  0.000939756    1.048
                3      12  plain    208      9         624  0.000948620  0.000879632    1.078
                4       8  plain    144     10         576  0.000900370  0.000791663    1.137

      These odds assume that every mark is hashed independently. Double hashing can be far worse.
      """)

    uneven = run_command(
      "plan --target 1% --max-bits 2000 --remember 4 --messages 5,0,1,5,3,2 --word-bits 32"
    )
    expect uneven == prints("""
      Recommended: 3 plain filters of 96 bits, with 5 marks for each message.
      Each filter is 3 words of 32 bits.
      Rotate every 2 steps. A message is remembered for at least 4 more steps.

      generations  period  layout  bits  marks  total bits  exact odds  approximation  exact/approx  fullest at
                2       4  plain    160      5         320  0.00850912  0.00821770     1.035         end of step 5
                3       2  plain     96      5         288  0.00768686  0.00724429     1.061         end of step 1

      The traffic has 6 steps that repeat, and the busiest has 5 messages.
      These odds assume that every mark is hashed independently. Double hashing can be far worse.
      """)
  })
}

test "whole words can give plan's table other rotations" with scenarios {
  with_tool(() => {
    result = run_command("plan --target 1e-3 --max-bits 2000 --remember 24 --word-bits 64")
    expect result == prints("""
      Recommended: 9 plain filters of 64 bits, with 9 marks for each message.
      Each filter is 1 word of 64 bits.
      Rotate every 3 steps. A message is remembered for at least 24 more steps.

      generations  period  layout  bits  marks  total bits  exact odds   approximation  exact/approx
                2      24  plain    384     10         768  0.000984761  0.000939756    1.048
                5       6  plain    128      7         640  0.000729670  0.000669876    1.089
                9       3  plain     64      9         576  0.000782032  0.000609875    1.282

      These odds assume that every mark is hashed independently. Double hashing can be far worse.
      """)
  })
}

test "plan says how long a message is remembered, if that's longer than was asked" with scenarios {
  with_tool(() => {
    result = run_command(
      "plan --target 1/4 --max-bits 64 --remember 14 --max-generations 3"
        + " --messages 1,1,1,1,1,0,0,0,0,0,0,0"
    )
    expect result == prints("""
      Recommended: 3 plain filters of 20 bits, with 3 marks for each message.
      Rotate every 8 steps. A message is remembered for at least 16 more steps.

      generations  period  layout  bits  marks  total bits  exact odds  approximation  exact/approx  fullest at
                2      14  plain     31      3          62  0.237721    0.224102       1.061         end of step 4
                3       8  plain     20      3          60  0.248796    0.227342       1.094         end of step 1

      The traffic has 12 steps that repeat, and the busiest has 1 message.
      These odds assume that every mark is hashed independently. Double hashing can be far worse.
      """)
  })
}

test "plan gives the fraction of the recommendation alone" with scenarios {
  with_tool(() => {
    result = run_command("plan --target 1/10 --max-bits 100 --remember 2 --fractions")
    expect result == prints("""
      Recommended: 3 plain filters of 9 bits, with 3 marks for each message.
      Rotate every 1 step. A message is remembered for at least 2 more steps.

      generations  period  layout  bits  marks  total bits  exact odds  approximation  exact/approx
                2       2  plain     14      3          28  0.0965541   0.0829033      1.165
                3       1  plain      9      3          27  0.0841459   0.0667893      1.260

      These odds assume that every mark is hashed independently. Double hashing can be far worse.

      plain: 17324887931065/205891132094649
      """)
  })
}

test "when no plan qualifies, plan says how much could be remembered" with scenarios {
  with_tool(() => {
    expect run_command("plan --target 1e-3 --max-bits 500 --remember 24") == CommandResult {
      exit_code: 1,
      stdout: "No plan meets the target within 500 bits.\nThe most that fits is --remember 21.\n",
    }

    expect run_command("plan --target 1e-3 --max-bits 20 --remember 5 --messages 2")
      == CommandResult {
        exit_code: 1,
        stdout: "No plan meets the target within 20 bits.\nNot even --remember 1 fits.\n",
      }

    // The number can be typed back in, and the cap on generations counts too.
    capped = "plan --target 1/2 --max-bits 6000 --max-generations 2"
    expect run_command("{capped} --remember 5000").stdout.lines()
      == ["No plan meets the target within 6,000 bits.", "The most that fits is --remember 1168."]
    expect run_command("{capped} --remember 1168").exit_code == 0
    expect run_command("{capped} --remember 1169").exit_code == 1
  })
}

test "plan refuses what's outside its limits, and what design refuses" with scenarios {
  with_tool(() => {
    plan = "plan --target 1e-3 --max-bits 2000"
    for bad in ["0", "100000001"] {
      expect run_command("{plan} --remember {bad}") == refuses("--remember must be 1 to 100000000")
    }

    for bad in ["1", "100000001"] {
      expect run_command("{plan} --remember 24 --max-generations {bad}")
        == refuses("--max-generations must be 2 to 100000000")
    }

    expect run_command("{plan} --remember 25000000 --messages 1,4").exit_code == 1
    expect run_command("{plan} --remember 25000001 --messages 1,4")
      == refuses("--remember times the busiest step's --messages can't be more than 100000000")

    for shared in [
      "--target 1 --max-bits 9 --messages 1",
      "--target 1% --max-bits 0 --messages 1",
      "--target 1% --max-bits 9 --messages 10,000",
      "--target 1% --max-bits 9 --messages 1 --messages 2",
    ] {
      refusal = run_command("design {shared}")
      expect refusal.exit_code == 2 and run_command("plan --remember 1 {shared}") == refusal
    }
  })
}

fn no_plan(wish: Wish, remember: Int) -> Text {
  refusal = "No plan meets the target within {wish.max_bits.with_noun("bit", "bits")}.\n"
  for fewer in reverse 1..remember {
    if wish.choices(fewer).is_empty() { continue }
    return refusal + "The most that fits is --remember {fewer}.\n"
  }

  refusal + "Not even --remember 1 fits.\n"
}

// Runs plan, and returns the total bits that it recommends.
fn expect_plan(wish: Wish, remember: Int, with_fractions: Bool) -> Int? {
  command = "plan --target {wish.target.top}/{wish.target.bottom} --max-bits {wish.max_bits}"
    + " --remember {remember} --max-generations {wish.max_generations}"
    + " --messages {wish.steps.map(count => "{count}").join(",")}"
    + word_option(wish.word_bits)
  rows = wish.choices(remember)
  best = rows.last() else {
    expect run_command(command) == CommandResult { exit_code: 1, stdout: no_plan(wish, remember) }
    return none
  }

  output = output_of(command, with_fractions)
  Choice { shape, rotation } = best
  expect read_recommendation(output) == (rotation.generations, shape)
  expect_words(output, shape, wish.word_bits)
  word_lines = Int(wish.word_bits is not none)
  expect output.lines()[1 + word_lines]
    == "Rotate every {rotation.period.with_noun("step", "steps")}. A message"
      + " is remembered for at least {rotation.remembers().with_noun("more step", "more steps")}."
  expect_fraction(output, shape, shape.worst_of(rotation.step_ends(wish.steps)), with_fractions)

  has_list = wish.steps.size > 1
  expect output.lines().size == 6 + word_lines + rows.size + Int(has_list) + 2 * Int(with_fractions)
  for row in rows {
    worst = row.shape.worst_of(row.rotation.step_ends(wish.steps))
    cells = line_of(output, "{row.rotation.generations}") else panic("a row is missing")
    expect cells[..2].join(" ") == "{row.rotation.period} {row.shape.layout}"
    expect_figures(cells[2..], row.shape, row.rotation.generations, worst)
    expect cells[8..].join(" ") == if has_list { "end of step {worst.number}" } else { "" }
  }

  rotation.generations * shape.bits
}

test "plan recommends a longer period than remembering needs, if it's smaller" with scenarios {
  steps = List.filled(5, 1) + List.filled(7, 0)
  wish = Wish {
    steps,
    target: Fraction { top: whole(1), bottom: whole(4) },
    max_bits: 64,
    max_generations: 3,
  }

  expect wish.choices(14).last()?.rotation.period == 8
  with_tool(() => { _ = expect_plan(wish, 14, false) })
}

// With 0,0,1,1, the worst period ends with step 2, but its odds are there by the end of step 1.
test "plan names the first step with the worst odds, even inside a period" with scenarios {
  wish = Wish {
    steps: [each(0, 1), each(0, 1), each(0, 1), each(0..3)],
    target: Fraction { top: whole(1), bottom: whole(4) },
    max_bits: 56,
    max_generations: 4,
  }

  remember = each(2, 3)
  with_tool(() => { expect expect_plan(wish, remember, false) is not none })
}

// Asks as it is, then with just the memory that's needed, and then with a bit less.
fn expect_plan_to_the_bit(wish: Wish, remember: Int, with_fractions: Bool) {
  needed = expect_plan(wish, remember, with_fractions) else return
  expect expect_plan(Wish { ..wish, max_bits: needed }, remember, false) == needed
  expect expect_plan(Wish { ..wish, max_bits: needed - 1 }, remember, false) is none
}

type Arrivals = Int where 0 <= it <= 2
type Steps = List<Arrivals> where 1 <= it.size <= 5
type Remember = Int where 1 <= it <= 6
type Spare = Int where 0 <= it <= 5
type OddsAgainst = Int where 2 <= it <= 12
type WordBits = Int where 1 <= it <= 13

test "plan prints the model's plans, with whole words and without" (
  steps: Steps,
  remember: Remember,
  odds_against: OddsAgainst,
  unused_generations: Spare,
  word_bits: WordBits,
  with_fractions: Bool,
) with scenarios {
  in_bits = Wish {
    steps: steps.map(count => Int(count)),
    target: Fraction { top: whole(1), bottom: whole(odds_against) },
    max_bits: 56,
    max_generations: 7 - unused_generations,
  }

  // Rounding up takes more room.
  in_words = Wish { ..in_bits, max_bits: 72, max_generations: 7, word_bits }
  with_tool(() => {
    for wish in [in_bits, in_words] { expect_plan_to_the_bit(wish, remember, with_fractions) }
  })
}
