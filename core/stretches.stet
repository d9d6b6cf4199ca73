// Merges every member's ranges into stretches of code points that have the same members.

import ./bit_sets { Width, holds }
import ./ranges { CodePoint, Range, has_code, last_code_point }

// Ids can't run out, as there are no more sets than code points.
pub const id_bits = 21

pub type SetId = u32 where it < 1 << id_bits

// A stretch goes on until the next one begins.
pub data Stretch { first: CodePoint, set_id: SetId }

// Each distinct set of members is in `sets` once, at the position of its id.
pub data Merged { stretches: List<Stretch>, sets: List<List<u64>> }

// From `code` on, `member` has one more range that covers it, or one fewer.
type Edge { code: CodePoint, member: Size, step: Step }

type Step = Int where -1 <= it <= 1

// `set` has exactly the members whose ranges have `code`.
pub spec fn is_set_for(set: [u64], members: [List<Range>], code: Int) -> Bool {
  opaque

  every member: Size {
    holds(set, member) == (member < members.size and has_code(members[member], code))
  }
}

pub spec fn is_in_stretch(stretches: [Stretch], at: Int, code: Int) -> Bool {
  0 <= at < stretches.size
    and stretches[at].first <= code
    and (at == stretches.size - 1 or code < stretches[at + 1].first)
}

pub spec fn are_in_order(stretches: [Stretch]) -> Bool {
  every later in 0..stretches.size {
    every earlier in 0..later { stretches[earlier].first < stretches[later].first }
  }
}

// Each code point below `end` is in a stretch that names the right set.
spec fn name_right_sets(
  stretches: [Stretch],
  sets: [List<u64>],
  members: [List<Range>],
  end: Int,
) -> Bool {
  every at, stretch in stretches {
    stretch.set_id < sets.size and every code in 0..end {
      if is_in_stretch(stretches, at, code) { is_set_for(sets[stretch.set_id], members, code) }
    }
  }
}

// Every code point is in one stretch, whose set has exactly the members that have that code point.
pub spec fn Merged.describes(self, members: [List<Range>], width: Int) -> Bool {
  0 < @stretches.size <= last_code_point + 1
    and @stretches[0].first == 0
    and are_in_order(@stretches)
    and name_right_sets(@stretches, @sets, members, last_code_point + 1)
    and every set in @sets { set.size == width }
}

// Takes each member's ranges, which may be in any order and may overlap.
pub fn merge(members: [List<Range>], width: Width) -> Merged {
  require members.size <= 64 * width
  claim never panics
  claim terminates
  claim result.describes(members, width)

  edges = sorted_edges(members)
  var sweep = Sweep {
    depths: List.filled(members.size, 0),
    active: bit_sets.empty(width),
    passed: 0,
  }

  var ids = Map<List<u64>, SetId>(), stretches = List<Stretch>()
  var code: CodePoint = 0
  spec var sets: [List<u64>] = []
  loop {
    // The sweep has passed just the edges that are below `code`.
    invariant every at in 0..edges.size { (at < sweep.passed) == (edges[at].code < code) }
    invariant ids.size <= code and stretches.size <= code and numbers(ids, sets)
    invariant if stretches.is_empty() { code == 0 } else { stretches[0].first == 0 }
    invariant are_in_order(stretches) and every stretch in stretches { stretch.first < code }
    invariant name_right_sets(stretches, sets, members, code)
    decreases last_code_point - code

    sweep.pass(edges, code)
    spec end = edges.get(sweep.passed)?.code else last_code_point + 1
    prove every inside in code..end { is_set_for(sweep.active, members, inside) } by {
      active_is_right(sweep, edges, members, inside)
    }

    spec sets = if ids.has(sweep.active) { sets } else { sets + [sweep.active] }
    set_id = ids.get_or_insert(sweep.active, u32(ids.size))
    prove numbers(ids, sets)
    prove set_id < sets.size and sets[set_id] == sweep.active
    if stretches.last()?.set_id != set_id { stretches.push(Stretch { first: code, set_id }) }
    prove name_right_sets(stretches, sets, members, end)
    code = edges.get(sweep.passed)?.code else break
  }

  Merged { stretches, sets: ids.keys() }
}

// `ids` gives each of `sets` its position there.
spec fn numbers(ids: Map<List<u64>, SetId>, sets: [List<u64>]) -> Bool {
  ids.size == sets.size
    and every id, entry in ids.entry_list() { entry.key == sets[id] and entry.value == id }
}

// Goes through the edges in order, and keeps the set of members that have a range open.
type Sweep {
  depths: List<Int>,  // How many ranges each member has open.
  active: List<u64>,
  passed: Size,  // A number of edges.
}

spec fn Sweep.is_valid(self, edges: [Edge], member_count: Int) -> Bool {
  @passed <= edges.size
    and @depths.size == member_count <= 64 * @active.size
    and (every edge in edges { edge.member < member_count })
    and (every member, depth in @depths { depth == total_step(edges[..@passed], member) })
    and (every member: Size {
      holds(@active, member) == (member < member_count and @depths[member] > 0)
    })
}

// Passes the edges that are at `code`.
fn Sweep.pass(edit self, edges: [Edge], code: CodePoint) {
  proved require @is_valid(edges, @depths.size) and is_sorted(edges)
  proved require every at in 0..edges.size { (at < @passed) == (edges[at].code < code) }
  claim never panics
  claim terminates
  claim @is_valid(edges, old @depths.size) and @active.size == old @active.size
  claim every at in 0..edges.size { (at < @passed) == (edges[at].code <= code) }

  while edges.get(@passed) is some(edge) and edge.code == code {
    invariant @is_valid(edges, old @depths.size) and @active.size == old @active.size
    decreases edges.size - @passed

    @depths[edge.member] += edge.step
    if @depths[edge.member] > 0 {
      bit_sets.add(edit @active, edge.member)
    } else {
      bit_sets.remove(edit @active, edge.member)
    }

    @passed += 1
  }
}

spec fn total_step(edges: [Edge], member: Int) -> Int {
  claim -edges.size <= result <= edges.size

  edges.sum(edge => if edge.member == member { edge.step } else { 0 })
}

// How many ranges `member` has open at `code`, going by edges that may be in any order.
spec fn depth_at(edges: [Edge], member: Int, code: Int) -> Int {
  edges.sum(edge => if edge.member == member and edge.code <= code { edge.step } else { 0 })
}

spec fn count_with(ranges: [Range], code: Int) -> Int {
  ranges.count(range => range.first <= code <= range.last)
}

spec fn is_sorted(edges: [Edge]) -> Bool { edges.sorted((a, b) => a.code < b.code) }

spec fn are_edges_of(edges: [Edge], members: [List<Range>]) -> Bool {
  every member in 0..members.size {
    every code in 0..=last_code_point {
      depth_at(edges, member, code) == count_with(members[member], code)
    }
  }
}

fn sorted_edges(members: [List<Range>]) -> List<Edge> {
  claim never panics
  claim terminates
  claim is_sorted(result) and are_edges_of(result, members)
  claim every edge in result { edge.member < members.size }

  var edges = List<Edge>()
  for member, covered in members {
    invariant every edge in edges { edge.member < member }

    push_edges(edit edges, member, covered)
  }

  edges.sort_by_int(edge => edge.code)
  edges
}

fn push_edges(edit edges: List<Edge>, member: Size, covered: [Range]) {
  claim every at, edge in edges {
    if at < old edges.size { edge == (old edges)[at] } else { edge.member == member }
  }

  claim every other: Size {
    every code in 0..=last_code_point {
      depth_at(edges, other, code)
        == depth_at(old edges, other, code)
          + if other == member { count_with(covered, code) } else { 0 }
    }
  }

  for range in covered {
    edges.push(Edge { code: range.first, member, step: 1 })
    if range.last < last_code_point { edges.push(Edge { code: range.last + 1, member, step: -1 }) }
  }
}

proof fn active_is_right(sweep: Sweep, edges: [Edge], members: [List<Range>], code: Int) {
  require sweep.is_valid(edges, members.size) and are_edges_of(edges, members)
  require 0 <= code <= last_code_point
  require every at in 0..edges.size { (at < sweep.passed) == (edges[at].code <= code) }
  claim is_set_for(sweep.active, members, code)

  prove every member in 0..members.size {
    (sweep.depths[member] > 0) == has_code(members[member], code)
  } by {
    passed_edges_give_depth(edges, sweep.passed, member, code)
  }
}

proof fn passed_edges_give_depth(edges: [Edge], passed: Int, member: Int, code: Int) {
  require 0 <= passed <= edges.size
  require every at in 0..edges.size { (at < passed) == (edges[at].code <= code) }
  claim depth_at(edges, member, code) == total_step(edges[..passed], member)
}
