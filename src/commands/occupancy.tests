// The occupancy command: first on fixed command lines, and then on drawn ones, against the model.
import server/scenarios { CommandResult, run_command }
import ../fractions { Fraction, whole }
import ../main { with_tool }
import ../model { Few }
import ./output { line_of, output_of, prints, refuses }

test "occupancy lists each chance, and their total" with scenarios {
  with_tool(() => {
    expect run_command("occupancy --bits 4 --marks 3 --messages 1 --fractions") == prints("""
      The filter has 3 marks on 4 bits.

      bits set  chance     placements
             1  0.0625000        4/64
             2  0.562500        36/64
             3  0.375000        24/64
         total  1               64/64
      """)
    expect run_command("occupancy --bits 12 --marks 3 --messages 2 --layout sectioned")
      == prints("""
        Each section has 2 marks on 4 bits.

        bits set  chance
               1  0.250000
               2  0.750000
           total  1
        """)
    expect run_command("occupancy --bits 100000000 --marks 3 --messages 0") == prints("""
      The filter has 0 marks on 100,000,000 bits.

      bits set  chance
             0  1
         total  1
      """)
  })
}

test "occupancy warns by the section that it counts, and carries on" with scenarios {
  with_tool(() => {
    sectioned = "occupancy --layout sectioned"
    expect run_command("{sectioned} --bits 20000 --marks 5000 --messages 10").stderr == ""

    long = run_command("{sectioned} --bits 2 --marks 2 --messages 320000")
    expect long.stderr == "smallfilter: counting these occupancies exactly may take minutes\n"
    expect long.exit_code == 0 and line_of(long.stdout, "total") == ["1"]

    one_bit = run_command("{sectioned} --bits 3 --marks 3 --messages 400000")
    expect one_bit.stderr == long.stderr
    expect CommandResult { ..one_bit, stderr: "" } == prints("""
      Each section has 400,000 marks on 1 bit.

      bits set  chance
             1  1
         total  1
      """)
  })
}

test "occupancy refuses a filter that can't be built" with scenarios {
  with_tool(() => {
    expect run_command("occupancy --bits 2 --marks 3 --messages 1")
      == refuses("--marks can't be more than --bits")
    expect run_command("occupancy --bits 10 --marks 3 --messages 1 --layout sectioned")
      == refuses("--bits must be a multiple of --marks for equal sections")
  })
}

type Width = Int where 1 <= it <= 40
type Marks = Int where 1 <= it <= 12

test "occupancy prints the model's chances, which total one" (
  is_plain: Bool,
  width: Width,
  marks: Marks,
  messages: Few,
) with scenarios {
  (layout, bits, spread, load) = if is_plain {
    ("plain", max(width, marks), max(width, marks), messages * marks)
  } else {
    ("sectioned", width * marks, width, messages)
  }

  with_tool(() => {
    command = "occupancy --bits {bits} --marks {marks} --messages {messages} --layout {layout}"
    output = output_of(command, true)
    expect output.contains("has {load.with_noun("mark", "marks")} on {spread} bit")

    bottom = whole(spread).pow(load)
    var sum = whole(0), rows = 0
    for set, top in model.placements(spread, load) {
      if top.is_zero() { continue }
      cells = line_of(output, "{set}") else panic("a row is missing")
      expect Fraction { top, bottom }.is_printed_as(cells[0]) and cells[1] == "{top}/{bottom}"
      sum = sum.add(top)
      rows += 1
    }

    expect sum == bottom and output.lines().size == rows + 4
    expect line_of(output, "total") == ["1", "{bottom}/{bottom}"]
  })
}
