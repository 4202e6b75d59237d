// Words for claims about a list of edges, which has the start and then the end of each run of
// slots.

// Every run has an end, no run is empty, and no two runs touch.
pub spec fn are_edges(edges: [u32]) -> Bool { edges.size % 2 == 0 and is_rising(edges) }

pub spec fn is_rising(edges: [u32]) -> Bool {
  every j in 0..edges.size {
    every i in 0..j { edges[i] < edges[j] }
  }
}

// Whether one of the runs has this slot. If the last run has no end yet, it goes on forever.
pub spec fn in_runs(edges: [u32], slot: Int) -> Bool {
  if edges.size == 0 { return false }
  last = edges.size - 1
  if edges[last] <= slot { last % 2 == 0 } else { in_runs(edges[..last], slot) }
}

// The slots of the first `count` runs, in order.
pub spec fn slots_of(edges: [u32], count: Int) -> [Int] {
  require 0 <= 2 * count <= edges.size

  if count == 0 { return [] }
  slots_of(edges, count - 1) + range_list(edges[2 * count - 2], edges[2 * count - 1])
}

pub proof fn runs_of_edges(edges: [u32]) {
  require are_edges(edges)

  claim every run in 0..edges.size / 2 {
    every slot in edges[2 * run]..edges[2 * run + 1] { in_runs(edges, slot) }
  }

  claim every slot: Int {
    if in_runs(edges, slot) {
      any run in 0..edges.size / 2 { edges[2 * run] <= slot < edges[2 * run + 1] }
    }
  }

  if edges.size > 0 {
    earlier = edges[..edges.size - 2]
    runs_of_edges(earlier)
  }
}

pub proof fn slots_of_runs(edges: [u32], count: Int) {
  spec slots = slots_of(edges, count)

  require are_edges(edges), 0 <= 2 * count <= edges.size

  claim every j in 0..slots.size {
    every i in 0..j { slots[i] < slots[j] }
  }

  claim every slot in slots {
    count > 0 and 0 <= slot < edges[2 * count - 1] and in_runs(edges, slot)
  }

  claim every run in 0..count {
    every slot in edges[2 * run]..edges[2 * run + 1] { slots.has(slot) }
  }

  if count > 0 {
    slots_of_runs(edges, count - 1)
    prove every slot in edges[2 * count - 2]..edges[2 * count - 1] {
      slots[slots_of(edges, count - 1).size + slot - edges[2 * count - 2]] == slot
    }
  }
}

// Which run has this slot.
pub spec fn run_with(edges: [u32], slot: Int) -> Int {
  require edges.size % 2 == 0, in_runs(edges, slot)
  claim 0 <= result < edges.size / 2 and edges[2 * result] <= slot < edges[2 * result + 1]

  if edges[edges.size - 2] <= slot {
    edges.size / 2 - 1
  } else {
    run_with(edges[..edges.size - 2], slot)
  }
}
