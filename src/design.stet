// A filter in a rotation, with its fullest moment. That's all that a row of odds shows.
import ./filter { Count, Filter, Layout, can_build }
import ./peak { Peak, fullest }
import ./rotation { Schedule }

pub data Design { filter: Filter, schedule: Schedule, peak: Peak }

// The design of each layout that can be built in this size, with the plain one first.
pub fn designs_of_size(schedule: Schedule, bits: Count, marks: Count) -> List<Design> {
  require marks <= bits

  Layout.all.filter(layout => can_build(layout, bits, marks)).map(layout => {
    filter = Filter { layout, bits, marks }
    Design { filter, schedule, peak: fullest(schedule, filter) }
  })
}
