// Tries proposals against all that happens to an excerpt's objects, 32 in each replay.
//
// The functions that return verdicts are named for what they replay, which is one `excerpt` or all
// the sections of a `part`, and for the savings in a safe verdict. `totals` are all that a proposal
// saves, and `differences` are how much more it saves than a safe base.
import parallel
import ./counters { Adjustment, Counters, Lanes, lane_count }
import ./excerpt { Excerpt, Node, first_candidate, never_counted }
import ./replay { UnsafeFree }
import ./schema { FieldId }
import ./sections { Sections }
import ./trace { never_line }

// The fields to make weak.
pub type Proposal = List<FieldId>

// A toggle adds one field to a proposal, or takes it out. A variation has the fields that are
// toggled together.
pub type Variation = List<FieldId>

pub data Savings {
  bytes: Int = 0,           // This is how much less is left at the end.
  leaked_bytes: Int = 0,    // This is the part of that which leaked with no changes.
  freed_in_reach: Int = 0,  // This many objects are freed while in reach, but never used again.
}

pub inline fn Savings.add(edit self, more: Savings) {
  @bytes += more.bytes
  @leaked_bytes += more.leaked_bytes
  @freed_in_reach += more.freed_in_reach
}

fn Savings.plus(self, more: Savings) -> Savings {
  var sum = copy self
  sum.add(more)
  sum
}

fn Savings.minus(self, less: Savings) -> Savings {
  Savings {
    bytes: @bytes - less.bytes,
    leaked_bytes: @leaked_bytes - less.leaked_bytes,
    freed_in_reach: @freed_in_reach - less.freed_in_reach,
  }
}

// The event is the index of the one that leads to the unsafe free.
pub type Verdict = safe(Savings) | unsafe(UnsafeFree, event: Int)

// Returns a verdict on each of `count` proposals, whose fields all have to be the excerpt's. Each
// is only made when its replay starts, since there may be many long ones.
pub fn excerpt_totals(
  excerpt: Excerpt,
  count: Int,
  proposal_at: pure fn(Int) -> Proposal,
) -> List<Verdict> {
  parallel
    .filled_by(count.ceil_div(lane_count), at => {
      first = at * lane_count
      size = min(count - first, lane_count)
      flips = flips_of(List.filled_by(size, lane => proposal_at(first + lane)))
      replay_in_lanes(excerpt, strengths(excerpt, []), flips, size).verdicts()
    })
    .flatten()
}

// Toggles each field by itself.
pub fn excerpt_differences_by_field(
  excerpt: Excerpt,
  base: Proposal,
  fields: [FieldId],
) -> List<Verdict> {
  excerpt_differences(excerpt, base, fields.size, (first, end) => {
    List.filled_by(end - first, lane => (fields[first + lane], u32(1) << lane))
  })
}

// Toggles each field along with all those before it.
pub fn excerpt_differences_by_prefix(
  excerpt: Excerpt,
  base: Proposal,
  fields: [FieldId],
) -> List<Verdict> {
  excerpt_differences(excerpt, base, fields.size, (first, end) => {
    lanes = first_lanes(end - first)
    List.filled_by(end, at => (fields[at], lanes & ~first_lanes(max(at - first, 0))))
  })
}

// A field, and the lanes in which it's toggled.
type Flip = (FieldId, Lanes)

fn flips_of(variations: [Variation]) -> List<Flip> {
  var flips = List<Flip>()
  for lane, fields in variations {
    for field in fields { flips.push((field, u32(1) << lane)) }
  }

  flips
}

// `flips_for` says how a range of the proposals differ from the base, which takes the last lane.
fn excerpt_differences(
  excerpt: Excerpt,
  base: Proposal,
  count: Int,
  flips_for: pure fn(Int, Int) -> List<Flip>,
) -> List<Verdict> {
  if count == 0 { return [] }

  in_base = strengths(excerpt, base)
  var verdicts = parallel
    .filled_by((count + 1).ceil_div(lane_count), at => {
      (first, end) = (at * lane_count, (at + 1) * lane_count)
      flips = flips_for(first, min(end, count))
      replay_in_lanes(excerpt, in_base, flips, min(end, count + 1) - first).verdicts()
    })
    .flatten()

  before = savings_in(verdicts.remove(count))
  for edit verdict in verdicts {
    if edit verdict is :safe(savings) { savings = savings.minus(before) }
  }

  verdicts
}

// Toggles each of a part's fields that's wanted, by itself.
pub fn part_differences_by_field(
  sections: Sections,
  base: Proposal,
  is_wanted: pure fn(FieldId) -> Bool,
) -> Map<FieldId, Verdict> {
  bases = sections.split(base)
  shares = parallel.map(sections.excerpts, excerpt => excerpt.fields.filter(is_wanted))
  results = parallel.filled_by(bases.size, index => {
    excerpt_differences_by_field(sections.excerpts[index], bases[index], shares[index])
  })

  var sums = Map<FieldId, Verdict>()
  for index, verdicts in results {
    for at, field in shares[index] {
      verdict = match verdicts[at] {
        :safe(savings) => Verdict.safe(savings)
        :unsafe(free, event) => Verdict.unsafe(free, sections.place_of(index, event))
      }

      sums[field] = combined(sums.get(field) else Verdict.safe(Savings {}), verdict)
    }
  }

  sums
}

fn combined(first: Verdict, second: Verdict) -> Verdict {
  match (first, second) {
    (:safe(some_savings), :safe(more)) => :safe(some_savings.plus(more))
    (:unsafe(_, event), :unsafe(_, other)) => if event < other { first } else { second }
    (:unsafe(_, _), _) => first
    (_, :unsafe(_, _)) => second
  }
}

// What a variation does in the whole part: how much more it saves, or a section that's unsafe.
pub type VariationVerdict = safe(Savings) | unsafe(section: Int)

pub fn part_differences_by_variation(
  sections: Sections,
  base: Set<FieldId>,
  variations: [Variation],
) -> List<VariationVerdict> {
  var sums = List.filled(variations.size, VariationVerdict.safe(Savings {}))
  each_section_result(
    sections,
    base,
    variations,
    (excerpt, own, shares) => {
      excerpt_differences(excerpt, own, shares.size, (first, end) => flips_of(shares[first..end]))
    },
    (at, section, verdict) => match verdict {
      :safe(more) => if edit sums[at] is :safe(sum) { sum.add(more) }
      :unsafe(_, _) => sums[at] = :unsafe(section)
    },
  )

  sums
}

// Has each section judge its shares of some variations, against its share of the base. A variation
// is only replayed in the sections that have its fields, and those that are the same there share a
// lane. `note` gets a variation's place, a section, and what was found there.
pub fn each_section_result<V: Owned>(
  sections: Sections,
  base: Set<FieldId>,
  variations: [Variation],
  judge_shares: pure fn(Excerpt, Proposal, [Variation]) -> List<V>,
  note: fn(Int, Int, V),
) {
  // For each section, this has its different shares, and the variations that each one comes from.
  var users = Map<Int, Map<List<FieldId>, List<Int>>>()
  for at, shares in parallel.map(variations, fields => sections.shares_of(fields)) {
    for home, share in shares {
      users.get_or_insert(home, Map()).get_or_insert(share, []).push(at)
    }
  }

  results = parallel.filled_by(users.size, index => {
    excerpt = sections.excerpts[users.key_at(index)]
    own = excerpt.fields.filter(field => base.has(field))
    judge_shares(excerpt, own, users.value_at(index).keys())
  })

  for index, verdicts in results {
    for lane, verdict in verdicts {
      for at in users.value_at(index).value_at(lane) { note(at, users.key_at(index), verdict) }
    }
  }
}

pub fn savings_in(verdict: Verdict) -> Savings {
  :safe(savings) = verdict else panic("any part of a safe proposal is safe")
  savings
}

pub fn toggled(proposal: [FieldId], fields: [FieldId]) -> Proposal {
  var result = Set.of(proposal)
  for field in fields {
    if not result.swap_remove(field) { result.add(field) }
  }

  result.into_list()
}

// How an object ends up in each lane that's safe.
pub data Fate { in_reach: Lanes = 0, freed: Lanes }

pub inline fn Fate.leaked(self) -> Lanes { ~(@in_reach | @freed) }

// Judges up to 32 variations of the base in one replay, and also returns each member's fate.
pub fn excerpt_totals_and_fates(
  excerpt: Excerpt,
  variations: [Variation],
  base: Proposal = [],
) -> (List<Verdict>, List<Fate>) {
  replay = replay_in_lanes(excerpt, strengths(excerpt, base), flips_of(variations), variations.size)
  fates = replay.fates(excerpt)
  (replay.verdicts(), fates)
}

// The state of one replay, in which each lane has its own proposal.
type LaneReplay {
  strong_in: List<Lanes>,  // This is indexed by FieldNumber.
  running: Lanes,          // A lane stops at its first unsafe free.
  counts: Counters,
  released: List<(Node, Lanes)> = [],
  unsafe_frees: List<(Lanes, Verdict)> = [],
  tally: Tally,
}

// Returns the lanes in which each field is strong, if they all have this proposal.
fn strengths(excerpt: Excerpt, proposal: Proposal) -> List<Lanes> {
  var strong_in = List.filled(first_candidate + excerpt.fields.size, first_lanes(lane_count))
  strong_in[never_counted] = 0
  for field in proposal { strong_in[excerpt.number_of(field)] = 0 }
  strong_in
}

fn replay_in_lanes(excerpt: Excerpt, in_base: [Lanes], flips: [Flip], count: Int) -> LaneReplay {
  require 1 <= count <= lane_count

  var replay = LaneReplay {
    strong_in: in_base.map(lanes => lanes & first_lanes(count)),
    running: first_lanes(count),
    counts: Counters.new(excerpt.members.size),
    tally: Tally.new(count),
  }

  for (field, lanes) in flips { replay.strong_in[excerpt.number_of(field)] ^= lanes }
  replay.play(excerpt)
  replay
}

inline fn first_lanes(count: Int) -> Lanes { Lanes((1 << count) - 1) }

fn LaneReplay.verdicts(take self) -> List<Verdict> {
  var verdicts = (take @tally).finish().map(total => Verdict.safe(total))
  for (lanes, verdict) in @unsafe_frees {
    counters.each_lane(lanes, lane => { verdicts[lane] = verdict })
  }

  verdicts
}

simd fn LaneReplay.play(edit self, excerpt: Excerpt) {
  // Each field has the adjustment for adding a reference, and then the one for releasing it.
  adjustments =
    List.filled_by(2 * @strong_in.size, at => Adjustment.new(@strong_in[at / 2], at % 2 == 1))
  running = copy @running
  for reference in excerpt.early {
    _ = @counts.apply(reference.target, adjustments[2 * Int(reference.field)], running)
  }

  for index, event in excerpt.events {
    adjustment = adjustments[2 * Int(event.reference.field) + Int(event.line != 0)]
    freed_in = @counts.apply(event.reference.target, adjustment, @running)
    if freed_in == 0 { continue }
    @free(excerpt, index, freed_in)
    if @running == 0 { return }
  }
}

// Frees an event's object in these lanes, and then whatever only it held.
simd fn LaneReplay.free(edit self, excerpt: Excerpt, event: Int, freed_in: Lanes) {
  line = excerpt.events[event].line
  var node = excerpt.events[event].reference.target, lanes = freed_in
  loop {
    member = excerpt.members[node]
    if line < member.last_use {
      @unsafe_frees.push(
        (lanes, Verdict.unsafe(UnsafeFree { object: excerpt.ids[node], line }, event))
      )
      @running &= ~lanes
    } else {
      @tally.add(lanes, Savings {
        bytes: member.bytes_left,
        leaked_bytes: if member.reachable_until == never_line { 0 } else { member.bytes_left },
        freed_in_reach: Int(line < member.reachable_until),
      })

      for link in excerpt.links[member.first_link..member.end_link] {
        strong = lanes & @strong_in[link.field]
        @released.push((link.target, strong))  // Taking it off again is quicker than a branch.
        @released.truncate(@released.size - Int(strong == 0))
      }
    }

    loop {
      (target, released_in) = @released.pop() else return
      (node, lanes) = (target, @counts.apply(target, Adjustment.new(released_in, true), @running))
      if lanes != 0 { break }
    }
  }
}

simd fn LaneReplay.fates(self, excerpt: Excerpt) -> List<Fate> {
  var fates =
    List.filled_by(excerpt.members.size, node => Fate { freed: @counts.empty_lanes(node) })
  var pending = excerpt.roots.map(root => (root.target, @strong_in[root.field]))
  while pending.pop() is some((node, lanes)) {
    fresh = lanes & ~fates[node].in_reach
    if fresh == 0 { continue }
    fates[node].in_reach |= fresh
    for link in excerpt.links_of(node) {
      pending.push((link.target, fresh & @strong_in[link.field]))
    }
  }

  fates
}

// Many objects are freed in just the same lanes, so they're added up by set, in a small cache. A
// set's sum is only shared out among its lanes when it leaves the cache.
type Tally { sets: List<(Lanes, Savings)>, totals: List<Savings> }

const tally_bits = 7

fn Tally.new(lanes: Size) -> Tally {
  Tally {
    sets: List.filled(1 << tally_bits, (Lanes(0), Savings {})),
    totals: List.filled(lanes, Savings {}),
  }
}

inline fn Tally.add(edit self, lanes: Lanes, savings: Savings) {
  place = Int((lanes *% 0x9e37_79b9) >> (32 - tally_bits))
  if @sets[place].0 != lanes { @evict(place, lanes) }
  @sets[place].1.add(savings)
}

fn Tally.evict(edit self, place: Int, next: Lanes) {
  (lanes, sum) = replace(edit @sets[place], (next, Savings {}))
  counters.each_lane(lanes, lane => @totals[lane].add(sum))
}

fn Tally.finish(take self) -> List<Savings> {
  for place in 0..@sets.size { @evict(place, 0) }
  take @totals
}
