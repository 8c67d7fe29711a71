// Gives first place to fields that a part's plan refused, and makes the swaps that then do better.
//
// There's an attempt for each such field on each group of rings, and each is an order of all the
// fields. But most come to the same few plans. So each order's plan is guessed from the conflicts
// that are known, and each different guess is replayed once.
import parallel
import ./classes { Class, Classes }
import ./conflicts { Conflicts, Unsafe, batch_size }
import ./counters { lane_count }
import ./schema { FieldId }
import ./sections { Sections }
import ./share { Share }
import ./trials { Variation, part_differences_by_variation }
import ./turns { Growth, grow }

// A field that was refused, and the ranked fields of a ring that it's still on. What was needed
// comes second, so that it's all kept if none of it conflicts. If some has to give way, that's the
// worst ranked in one attempt, and the best in the one that's reversed.
pub data Attempt { field: FieldId, is_reversed: Bool, on_ring: [FieldId] }

pub fn attempts_on(share: Share, on_rings: [List<FieldId>]) -> List<Attempt> {
  taken = Set.of(share.plan.taken)
  var attempts = List<Attempt>()
  for on_ring in on_rings {
    for field in on_ring {
      if taken.has(field) { continue }
      for is_reversed in [false, true] { attempts.push(Attempt { field, is_reversed, on_ring }) }
    }
  }

  attempts
}

fn Attempt.order(self, share: Share) -> List<FieldId> {
  var order = Set.of([@field])
  order.extend(if @is_reversed { share.needed.reversed() } else { copy share.needed })
  order.extend(@on_ring)
  order.extend(share.ranked)
  order.into_list()
}

// A swap has the fields that are in just one of the part's plan and a better one, in the order of
// their ranks. Each attempt has its own swap's place in the list, unless it does no better.
data Swaps { found: Set<Variation> = Set(), by_attempt: List<Int?> = [] }

// The attempts are all tried side by side against the same plan. The swaps that do better are then
// made in turn, if they still do. Returns none if there are no such swaps.
//
// Each turn is a replay that has to wait for the last, and thousands of attempts may come to one
// swap. So two kinds of turn are skipped. The plain adviser takes them all (`improve` in
// plain/search.tests).
pub fn improved_share(sections: Sections, share: Share, attempts: [Attempt]) -> Share? {
  swaps = find_swaps(sections, share, attempts)
  if swaps.found.is_empty() { return none }

  plan = Set.of(share.plan.taken)
  added = swaps.found.map(swap => Set.of(swap.filter(field => not plan.has(field))))
  var best = copy plan, had_turn = Set<(Int, List<FieldId>)>(), tried_on_best = Set<Int>()
  for at, found in swaps.by_attempt {
    swap = found else continue

    // A swap that repeats an earlier one, adding its fields in the same order, is skipped even if
    // `best` has changed since. One that failed then might do better now, and the plain adviser
    // would make it. So the two could choose differently, though no test has shown that.
    if not had_turn.add((swap, added_first(attempts[at], added[swap]))) { continue }

    // This skip loses nothing. Until `best` changes, a swap that failed would fail again, and the
    // one that was just made has nothing left to do.
    if not tried_on_best.add(swap) { continue }

    variation = swaps.found.key_at(swap).filter(field => best.has(field) == plan.has(field))
    :safe(more) = part_differences_by_variation(sections, best, [variation])[0] else continue
    if more.leaked_bytes <= 0 { continue }
    for field in variation {
      if not best.swap_remove(field) { best.add(field) }
    }

    tried_on_best = Set.of([swap])
  }

  Share.around(sections, share.ranked, best)
}

// Returns a short key for the order in which an attempt adds its swap's fields. That order is these
// fields, and then the rest by their ranks, which is how `added` has them.
//
// The order makes no difference to what a swap does. But each new order earns it another turn,
// after other swaps may have been made, so leaving it out of the key could change a report.
fn added_first(attempt: Attempt, added: Set<FieldId>) -> List<FieldId> {
  next = attempt.on_ring.filter(field => field != attempt.field and added.has(field))
  by_rank =
    List.filled_by(next.size + 1, at => added.key_at(at)).filter(field => field != attempt.field)
  if by_rank.starts_with(next) { [attempt.field] } else { [attempt.field] + next }
}

// This is enough replays to find a conflict of ten fields among thousands.
const learning_steps = 128

// Growing a plan takes a lane for each field, and a few replays even if there are few fields.
fn is_worth_learning(attempts: Int, fields: Int, steps: Int = learning_steps) -> Bool {
  attempts * (fields + 2 * lane_count) > 2 * min(steps, fields) * lane_count
}

// The limit on steps only changes how the work is done.
fn find_swaps(
  sections: Sections,
  share: Share,
  attempts: [Attempt],
  steps: Int = learning_steps,
) -> Swaps {
  var finder = Finder {
    sections,
    share,
    steps,
    plan: Set.of(share.plan.taken),
    ranks: Set.of(share.ranked),
    swaps: Swaps { by_attempt: List.filled(attempts.size, none) },
  }

  all = List.filled_by(attempts.size, at => at)
  if not is_worth_learning(attempts.size, share.ranked.size, steps) {
    _ = finder.grow_each(attempts, all)
    return take finder.swaps
  }

  finder.conflicts.explain(sections, share.plan, steps)
  var guesses = finder.start_guessing()
  for batch in all.chunks(2 * batch_size) { finder.settle(edit guesses, attempts, batch) }
  take finder.swaps
}

type Finder {
  sections: read Sections,
  share: read Share,
  steps: Int,
  plan: Set<FieldId>,
  ranks: Set<FieldId>,
  conflicts: Conflicts = Conflicts.new(),
  swaps: Swaps,
}

// All that an attempt's guess depends on: whether it's reversed, and then its own field's class and
// its ring's.
type Lead = (Bool, List<Class>)

type Finding = better(swap: Int) | no_better | unsafe(section: Int)

// What has been guessed since the last conflict was learned.
type Guesses {
  classes: Classes,
  needed: [List<Class>; 2],  // The second is reversed.
  ranked: List<Class>,
  findings: Map<List<Class>, Finding> = Map(),
  by_lead: Map<Lead, Int> = Map(),  // These are places in `findings`.
}

fn Finder.start_guessing(self) -> Guesses {
  classes = Classes.new(@conflicts, @share.ranked, @plan)
  Guesses {
    needed: [classes.in_order(@share.needed), classes.in_order(@share.needed.reversed())],
    ranked: classes.in_order(@share.ranked),
    classes,
  }
}

// One conflict from each unsafe guess is usually enough, in this many rounds.
const quick_rounds = 3

// Guesses for some of the attempts, and learns more conflicts until each guess is safe.
fn Finder.settle(edit self, edit guesses: Guesses, attempts: [Attempt], batch: [Int]) {
  var pending = copy batch, round = 0
  loop {
    // This has the first attempt that made each unsafe guess.
    var unsafe = Map<Int, Int>(), left = List<Int>()
    for index, place in @guess_each(edit guesses, pending.map(at => attempts[at])) {
      match guesses.findings.value_at(place) {
        :better(swap) => @swaps.by_attempt[pending[index]] = swap
        :no_better => {}
        :unsafe(_) => {
          _ = unsafe.get_or_insert(place, pending[index])
          left.push(pending[index])
        }
      }
    }

    if left.is_empty() { return }
    if round < quick_rounds and is_worth_learning(left.size, @share.ranked.size, @steps) {
      @conflicts.learn(@sections, unsafe.keys().map(place => @fault_in(guesses, place)), @steps)
    } else {
      // A guess may have thousands of conflicts in it. Growing its plan meets them all at once.
      grown = copy unsafe.values().first_items(4 << round)
      for growth in @grow_each(attempts, grown) { @conflicts.explain(@sections, growth, @steps) }
      left.retain(at => not grown.has(at))
    }

    (guesses, pending) = (@start_guessing(), left)
    round = min(round + 1, 16)
  }
}

// Returns the place of each attempt's guess in the findings.
fn Finder.guess_each(edit self, edit guesses: Guesses, attempts: [Attempt]) -> List<Int> {
  leads = parallel.map(attempts, attempt => {
    (attempt.is_reversed, guesses.classes.in_order([attempt.field] + attempt.on_ring))
  })

  new_leads = Set.of(leads.filter(lead => not guesses.by_lead.has(lead))).into_list()
  made = parallel.map(new_leads, ((is_reversed, own)) => {
    needed = guesses.needed[Int(is_reversed)]
    guesses.classes.guess([own[0]] + needed + own + guesses.ranked)
  })

  fresh = Set.of(made.filter(guess => not guesses.findings.has(guess))).into_list()
  for at, finding in @note_swaps(fresh.map(guess => guesses.classes.fields_in(guess))) {
    guesses.findings[fresh[at]] = finding
  }

  for at, lead in new_leads {
    guesses.by_lead[lead] = guesses.findings.position(made[at]) else panic("it has been judged")
  }

  leads.map(lead => guesses.by_lead[lead])
}

// Returns an unsafe guess's fields in the section that it's unsafe in.
fn Finder.fault_in(self, guesses: Guesses, place: Int) -> Unsafe {
  :unsafe(section) = guesses.findings.value_at(place) else panic("the guess is unsafe")
  changed = Set.of(guesses.classes.fields_in(guesses.findings.key_at(place)))
  fields =
    @sections.excerpts[section].fields.filter(field => @plan.has(field) != changed.has(field))
  Unsafe { section, fields }
}

// Settles the attempts at these places with no guessing.
fn Finder.grow_each(edit self, attempts: [Attempt], places: [Int]) -> List<Growth> {
  orders = places.map(at => attempts[at].order(@share))
  distinct = Set.of(orders)
  grown = parallel.map(distinct.keys(), order => grow(@sections, order))
  findings = @note_swaps(grown.map(growth => {
    taken = Set.of(growth.taken)
    @share.ranked.filter(field => taken.has(field) != @plan.has(field))
  }))

  for index, at in places {
    own = distinct.position(orders[index]) else panic("it's one of them")
    if findings[own] is :better(swap) { @swaps.by_attempt[at] = swap }
  }

  grown
}

// Judges some variations of the plan, and notes those that do better.
fn Finder.note_swaps(edit self, variations: [Variation]) -> List<Finding> {
  verdicts = part_differences_by_variation(@sections, @plan, variations)
  List.filled_by(variations.size, at => match verdicts[at] {
    :unsafe(section) => Finding.unsafe(section)
    :safe(more) if more.leaked_bytes <= 0 => Finding.no_better
    :safe(_) => {
      swap = variations[at].sorted_by(field => @ranks.position(field) else panic("it's ranked"))
      @swaps.found.add(swap)
      Finding.better(@swaps.found.position(swap) else panic("it has been added"))
    }
  })
}
