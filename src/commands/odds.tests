// The odds command: first on fixed command lines, and then on drawn ones, against the model.
import server/scenarios { run_command }
import ../main { with_tool }
import ../model { Schedule, Shape }
import ./output { expect_row, line_of, output_of, prints, refuses }

test "odds compares both layouts with the approximation" with scenarios {
  with_tool(() => {
    expect run_command("odds --bits 64 --marks 8 --messages 5") == prints("""
      layout     bits  marks  total bits  exact odds  approximation  exact/approx
      plain        64      8          64  0.00260362  0.00217605     1.196
      sectioned    64      8          64  0.00316870  0.00217605     1.456

      These odds assume that every mark is hashed independently. Double hashing can be far worse.
      """)
    expect run_command("odds --bits 4 --marks 2 --messages 1 --fractions") == prints("""
      layout     bits  marks  total bits  exact odds  approximation  exact/approx
      plain         4      2           4  0.203125    0.154818       1.312
      sectioned     4      2           4  0.250000    0.154818       1.615

      These odds assume that every mark is hashed independently. Double hashing can be far worse.

      plain: 13/64
      sectioned: 1/4
      """)
    expect run_command("odds --bits 8 --marks 2 --messages 0") == prints("""
      layout     bits  marks  total bits  exact odds  approximation  exact/approx
      plain         8      2           8  0           0              -
      sectioned     8      2           8  0           0              -

      These odds assume that every mark is hashed independently. Double hashing can be far worse.
      """)
  })
}

test "odds names the fullest moment, and a layout that can't be built" with scenarios {
  with_tool(() => {
    result = run_command("odds --bits 256 --marks 3 --messages 10,10,0,16,0 --generations 2")
    expect result == prints("""
      layout  bits  marks  total bits  exact odds  approximation  exact/approx  fullest at
      plain    256      3         512  0.00504979  0.00499766     1.010         end of period 4

      The schedule has 5 periods that repeat, and the busiest has 16 messages.
      There's no sectioned filter, as 256 bits don't make 3 equal sections.
      These odds assume that every mark is hashed independently. Double hashing can be far worse.
      """)
  })
}

test "odds says what they assume after any other notes" with scenarios {
  with_tool(() => {
    last = run_command("odds --bits 10 --marks 3 --messages 1,2 --generations 2 --fractions")
    expect last == prints("""
      layout  bits  marks  total bits  exact odds  approximation  exact/approx  fullest at
      plain     10      3          20  0.131285    0.107660       1.219         end of period 1

      The schedule has 2 periods that repeat, and the busiest has 2 messages.
      There's no sectioned filter, as 10 bits don't make 3 equal sections.
      These odds assume that every mark is hashed independently. Double hashing can be far worse.

      plain: 1312851023767/10000000000000
      """)
  })
}

test "a flooded filter's approximation isn't printed as a certainty" with scenarios {
  with_tool(() => {
    expect run_command("odds --bits 8 --marks 1 --messages 1000") == prints("""
      layout     bits  marks  total bits  exact odds  approximation  exact/approx
      plain         8      1           8  1.00000     1.00000        1.000
      sectioned     8      1           8  1.00000     1.00000        1.000

      These odds assume that every mark is hashed independently. Double hashing can be far worse.
      """)

    // Sections of one bit really are certain to match.
    expect run_command("odds --bits 8 --marks 8 --messages 40") == prints("""
      layout     bits  marks  total bits  exact odds  approximation  exact/approx
      plain         8      8           8  1.00000     1.00000        1.000
      sectioned     8      8           8  1           1.00000        1.000

      These odds assume that every mark is hashed independently. Double hashing can be far worse.
      """)
    expect run_command("odds --bits 6 --marks 6 --messages 50") == prints("""
      layout     bits  marks  total bits  exact odds  approximation  exact/approx
      plain         6      6           6  1.00000     1.00000        1.000
      sectioned     6      6           6  1           1.00000        1.000

      These odds assume that every mark is hashed independently. Double hashing can be far worse.
      """)

    // These odds are 1 - 2^-80, which happens to be what stands in for the approximation.
    expect run_command("odds --bits 2 --marks 1 --messages 80") == prints("""
      layout     bits  marks  total bits  exact odds  approximation  exact/approx
      plain         2      1           2  1.00000     1.00000        1.000
      sectioned     2      1           2  1.00000     1.00000        1.000

      These odds assume that every mark is hashed independently. Double hashing can be far worse.
      """)
  })
}

test "odds that are halfway between two printed figures go up" with scenarios {
  with_tool(() => {
    // They're 0.0001953125, so the floor prints as 0.000195312, however close it is.
    expect run_command("odds --bits 5120 --marks 1 --messages 1").stdout.contains(" 0.000195313 ")
    expect run_command("odds --bits 51200 --marks 1 --messages 1") == prints("""
      layout      bits  marks  total bits  exact odds  approximation  exact/approx
      plain      51200      1       51200  1.95313e-5  1.95311e-5     1.000
      sectioned  51200      1       51200  1.95313e-5  1.95311e-5     1.000

      These odds assume that every mark is hashed independently. Double hashing can be far worse.
      """)
  })
}

test "odds refuses a filter or a schedule that makes no sense" with scenarios {
  with_tool(() => {
    expect run_command("odds --bits 2 --marks 3 --messages 1")
      == refuses("--marks can't be more than --bits")
    expect run_command("odds --bits 0 --marks 1 --messages 1")
      == refuses("--bits must be 1 to 100000000")
    expect run_command("odds --bits 8 --marks 1 --messages 1 --generations 0")
      == refuses("--generations must be 1 to 100000000")
    expect run_command("odds --bits 8 --marks 1 --messages 1 --messages 2")
      == refuses("--messages was given twice")
    for bad in ["1,,2", "1,", "-1", "x", "100000001", "99999999999999999999"] {
      expect run_command("odds --bits 8 --marks 2 --messages {bad}") == refuses(
        "--messages must be counts from 0 to 100000000, with commas between them and none inside one"
      )
    }
  })
}

type Bits = Int where 1 <= it <= 40

test "odds prints the model's odds" (
  first: Bits,
  second: Bits,
  schedule: Schedule,
  with_fractions: Bool,
) with scenarios {
  (bits, marks) = (max(first, second), min(first, second))
  with_tool(() => {
    output = output_of("odds --bits {bits} --marks {marks} {schedule.options()}", with_fractions)
    expect_row(output, Shape { layout: "plain", bits, marks }, schedule, with_fractions)

    sectioned = Shape { layout: "sectioned", bits, marks }
    expect output.contains("There's no sectioned filter") == not sectioned.exists()
    if sectioned.exists() {
      expect_row(output, sectioned, schedule, with_fractions)
    } else {
      expect line_of(output, "sectioned") is none
    }
  })
}
