// Tries proposals against all that happens to one part's objects, 32 in each replay.
import hint
import parallel
import ./counters { Change, Counters, Lanes, lane_count }
import ./parts { Excerpt, Node, never_counted }
import ./replay { UnsafeFree }
import ./schema { FieldId }
import ./trace { Line, never_line }

// The fields to make weak.
pub type Proposal = List<FieldId>

pub data Savings {
  bytes: Int = 0,         // This is how much less is left at the end.
  leaked_bytes: Int = 0,  // This is the part of that which was stranded.
  early_frees: Int = 0,   // These objects are freed while still in reach, but never used again.
}

pub inline fn Savings.add(edit self, more: Savings) {
  @bytes += more.bytes
  @leaked_bytes += more.leaked_bytes
  @early_frees += more.early_frees
}

pub fn Savings.minus(self, less: Savings) -> Savings {
  Savings {
    bytes: @bytes - less.bytes,
    leaked_bytes: @leaked_bytes - less.leaked_bytes,
    early_frees: @early_frees - less.early_frees,
  }
}

pub type Verdict = safe(Savings) | unsafe(UnsafeFree)

// Returns a verdict on each of `count` proposals, whose fields all have to be in this part. Each is
// only made when its batch is replayed, since there may be many long ones.
pub fn judge(excerpt: Excerpt, count: Int, proposal_at: pure fn(Int) -> Proposal) -> List<Verdict> {
  parallel
    .filled_by(count.ceil_div(lane_count), batch => {
      first = batch * lane_count
      size = min(count - first, lane_count)
      judge_batch(excerpt, List.filled_by(size, lane => proposal_at(first + lane)))
    })
    .flatten()
}

// The state of one replay, in which each lane has its own proposal.
type Batch {
  strong_in: List<Lanes>,  // This is indexed by FieldNumber.
  running: Lanes,          // A lane stops at its first unsafe free.
  counts: Counters,
  released: List<(Node, Lanes)> = [],
  unsafe_frees: List<(Lanes, UnsafeFree)> = [],
  tally: Tally,
}

fn judge_batch(excerpt: Excerpt, proposals: [Proposal]) -> List<Verdict> {
  require 1 <= proposals.size <= lane_count

  all_lanes = u32.max_value() >> (lane_count - proposals.size)
  var batch = Batch {
    strong_in: List.filled(excerpt.field_count, all_lanes),
    running: all_lanes,
    counts: Counters.new(excerpt.members.size),
    tally: Tally.new(proposals.size),
  }

  batch.strong_in[never_counted] = 0
  for lane, proposal in proposals {
    for field in proposal {
      batch.strong_in[excerpt.field_numbers[Int(field)]] &= ~(u32(1) << lane)
    }
  }

  batch.run(excerpt)

  var verdicts = (take batch.tally).finish().map(total => Verdict.safe(total))
  for (lanes, free) in batch.unsafe_frees {
    counters.each_lane(lanes, lane => { verdicts[lane] = :unsafe(free) })
  }

  verdicts
}

simd fn Batch.run(edit self, excerpt: Excerpt) {
  // Each field has the change for adding a reference, and then the one for releasing it.
  changes = List.filled_by(2 * @strong_in.size, at => Change.new(@strong_in[at / 2], at % 2 == 1))
  running = copy @running
  for reference in excerpt.early {
    _ = @counts.apply(reference.target, changes[2 * Int(reference.field)], running)
  }

  for event in excerpt.events {
    change = changes[2 * Int(event.reference.field) + Int(event.line != 0)]
    freed_in = @counts.apply(event.reference.target, change, @running)
    if freed_in == 0 { continue }
    @free(excerpt, event.reference.target, freed_in, event.line)
    if @running == 0 { return }
  }
}

// Frees an object in these lanes, and then whatever only it held.
simd fn Batch.free(edit self, excerpt: Excerpt, first: Node, first_lanes: Lanes, line: Line) {
  hint.no_inline()
  var node = first, lanes = first_lanes
  loop {
    member = excerpt.members[node]
    if line < member.last_use {
      @unsafe_frees.push((lanes, UnsafeFree { object: excerpt.ids[node], line }))
      @running &= ~lanes
    } else {
      @tally.add(lanes, Savings {
        bytes: member.bytes_left,
        leaked_bytes: if member.reachable_until == never_line { 0 } else { member.bytes_left },
        early_frees: Int(line < member.reachable_until),
      })

      for link in excerpt.links[member.first_link..member.end_link] {
        strong = lanes & @strong_in[link.field]
        @released.push((link.target, strong))  // Taking it off again is quicker than a branch.
        @released.truncate(@released.size - Int(strong == 0))
      }
    }

    loop {
      (target, released_in) = @released.pop() else return
      (node, lanes) = (target, @counts.apply(target, Change.new(released_in, true), @running))
      if lanes != 0 { break }
    }
  }
}

// Many objects are freed in just the same lanes, so they're added up by set, in a small cache. A
// set's sum is only shared out among its lanes when it leaves the cache.
type Tally { sets: List<(Lanes, Savings)>, totals: List<Savings> }

const tally_bits = 7

fn Tally.new(lanes: Size) -> Tally {
  Tally {
    sets: List.filled(1 << tally_bits, (Lanes(0), Savings {})),
    totals: List.filled(lanes, Savings {}),
  }
}

inline fn Tally.add(edit self, lanes: Lanes, savings: Savings) {
  place = Int((lanes *% 0x9e37_79b9) >> (32 - tally_bits))
  if @sets[place].0 != lanes { @evict(place, lanes) }
  @sets[place].1.add(savings)
}

fn Tally.evict(edit self, place: Int, next: Lanes) {
  hint.no_inline()
  (lanes, sum) = replace(edit @sets[place], (next, Savings {}))
  counters.each_lane(lanes, lane => @totals[lane].add(sum))
}

fn Tally.finish(take self) -> List<Savings> {
  for place in 0..@sets.size { @evict(place, 0) }
  take @totals
}
