// Compares real faults, and gives claims their terms for them. Of two faults, the earlier is the
// one that an earlier stage catches. A build never gets past the earliest of its faults.
import ./pipeline { Fault }
import ./workload { Change }

// Any fault is earlier than none.
pub fn is_earlier(fault: Fault?, other: Fault?) -> Bool {
  stage = fault else return false
  other_stage = other else return true
  stage < other_stage
}

pub spec fn is_no_later(fault: Fault?, other: Fault?) -> Bool {
  other is not some(stage) or (fault is some(earliest) and earliest <= stage)
}

pub spec fn fault_of(changes: [Change], id: Int) -> Fault? { changes.get(id)?.fault }

pub spec fn are_good(changes: [Change], ids: [Int]) -> Bool {
  every id in ids { 0 <= id < changes.size and changes[id].fault is none }
}

pub spec fn count_faulty(changes: [Change]) -> Int {
  changes.count(change => change.fault is not none)
}

pub spec fn count_faulty_among(changes: [Change], ids: [Int]) -> Int {
  ids.count(id => fault_of(changes, id) is not none)
}

// No change among `ids` has an earlier fault, and unless it's none, one of them has this one.
pub spec fn is_earliest_fault(fault: Fault?, changes: [Change], ids: [Int]) -> Bool {
  (every id in ids {
    0 <= id < changes.size and is_no_later(fault, changes[id].fault)
  }) and (fault is none or any id in ids { changes[id].fault == fault })
}
