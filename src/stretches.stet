// Finds the earliest fault in a part of the queue's line. This is only for speed: a large part of a
// batch may start many times, and looking at all its changes each time would be too slow.
//
// A place's stretch runs back from it to just after the nearest place with an earlier fault, or to
// the front of the line if there's none. So a place has the earliest fault in its stretch, and a
// search can skip the rest. For example:
//
//     place              0     1     2     3     4     5
//     fault              none  0     none  1     none  none
//     stretch starts at  0     0     2     2     4     4
//
// A search of those six looks only at places 5, 3 and 1. Each step back finds an earlier fault, so
// it looks at no more than one place for each stage, and one with no fault.
import ./faults { fault_of, is_earlier, is_earliest_fault, is_no_later }
import ./pipeline { Fault }
import ./workload { Change }

// `starts` has the start of each place's stretch. The methods are given the queue's `changes`, and
// its `line`, which has the id of the change in each place.
pub type Stretches { starts: List<Size> = [] }

pub fn Stretches.new() -> Stretches { Stretches {} }

pub spec fn Stretches.describe(self, changes: [Change], line: [Int]) -> Bool {
  @starts.size == line.size
    and (every id in line { 0 <= id < changes.size })
    and every place in 0..line.size { is_stretch(changes, line, @starts[place], place) }
}

// Takes note of a change with this fault, which is about to join the back of the line.
pub fn Stretches.add(edit self, changes: [Change], line: [Int], fault: Fault?) {
  proved require @describe(changes, line)

  var start = line.size
  while start > 0 and not is_earlier(changes[line[start - 1]].fault, fault) {
    invariant have_none_earlier(changes, line, start, line.size, fault)

    start = @starts[start - 1]
  }

  @starts.push(start)
}

// The earliest fault of the changes in the places first..end.
pub fn Stretches.earliest_fault(
  self,
  changes: [Change],
  line: [Int],
  first: Size,
  end: Size,
) -> Fault? {
  require first <= end <= line.size
  proved require @describe(changes, line)
  claim is_earliest_fault(result, changes, line[first..end])

  var earliest: Fault? = none, start = end
  while start > first {
    // None of the places that have been passed has an earlier fault.
    invariant start <= end and have_none_earlier(changes, line, start, end, earliest)
    invariant start == 0 or is_no_later(changes[line[start - 1]].fault, earliest)

    // The fault is that of one of the changes that were asked about.
    prove line[first..end][start - 1 - first] == line[start - 1]
    earliest = changes[line[start - 1]].fault
    start = @starts[start - 1]
  }

  earliest
}

spec fn is_stretch(changes: [Change], line: [Int], start: Int, place: Int) -> Bool {
  0 <= start <= place < line.size
    and have_none_earlier(changes, line, start, place, fault_of(changes, line[place]))
    and (start == 0
      or not is_no_later(fault_of(changes, line[place]), fault_of(changes, line[start - 1])))
}

spec fn have_none_earlier(
  changes: [Change],
  line: [Int],
  first: Int,
  end: Int,
  fault: Fault?,
) -> Bool {
  every place in 0..line.size {
    if first <= place < end { is_no_later(fault, fault_of(changes, line[place])) }
  }
}
