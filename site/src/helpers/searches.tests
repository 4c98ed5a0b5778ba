// Each method's curve, the lead and the verdict, worked out by hand from the tries that are kept.
import ../rules/curves { Measure }
import ../rules/runs { Method }
import ./by_hand { Try, expected }

// A log's tries, and what the reader has chosen.
pub data Case {
  methods: List<Method>,
  measure: Measure,
  left_out: Method?,
  all: List<Try>,
  kept: List<Try>,
  // The place of each try's region in the maps, in reading order.
  regions: List<Int>,
  region_count: Int,
}

pub fn tries_of(method: Method, tries: [Try]) -> List<Try> {
  tries.filter(it => it.recipe.method == method)
}

// Budgets are in tries or in milliseconds. `bests` has the score to expect from 1 try, from 2, and
// so on. `least_to_win` is the least budget that pays for whichever of its tries comes first.
pub data Search { method: Method, given: Int, least_to_win: Int, bests: List<F64> }

pub fn searches_of(case: Case) -> List<Search> {
  case.methods.filter(method => tries_of(method, case.kept).size > 0).map(method => {
    own = tries_of(method, case.kept)
    given = if case.measure == :tries { own.size } else { own.sum(it => it.milliseconds) }
    least_to_win = if case.measure == :tries {
      1
    } else {
      own.sorted_by(it => -it.milliseconds)[0].milliseconds
    }

    bests = List.filled_by(own.size, i => expected(own, i + 1))
    Search { method, given, least_to_win, bests }
  })
}

pub fn Search.can_buy_a_try(self, budget: Int) -> Bool { budget * @bests.size >= @given }

pub fn Search.bought(self, budget: Int) -> F64 { F64(budget * @bests.size) / F64(@given) }

pub fn Search.score(self, budget: Int) -> F64 {
  bought = @bought(budget)
  whole = bought.to_int_clamped(1, @bests.size)
  (low, high) = (@bests[whole - 1], @bests[min(whole, @bests.size - 1)])
  low + (high - low) * (bought - F64(whole))
}

fn best_first(searches: [Search], budget: Int) -> List<Search> {
  searches.sorted_by(it => (-it.score(budget)).round_to(7).ordered_bits())
}

fn is_clear(gap: F64) -> Bool { gap >= 0.2 - 1e-9 }

// The first budget from `low` to `high` that passes a test which every later one passes too, or
// else `high`.
fn first_budget_where(low: Int, high: Int, passes: fn(Int) -> Bool) -> Int {
  if low == high { return high }
  middle = (low + high) / 2
  if passes(middle) {
    first_budget_where(low, middle, passes)
  } else {
    first_budget_where(middle + 1, high, passes)
  }
}

pub fn Search.first_budget(self) -> Int { @given.ceil_div(@bests.size) }

pub fn Search.budget_for(self, score: F64) -> Int {
  wanted = min(score, @score(@given)) - 1e-7
  first_budget_where(@first_budget(), @given, budget => @score(budget) >= wanted)
}

fn on_top(searches: [Search], budget: Int) -> List<Text> {
  top = best_first(searches, budget)[0].score(budget)
  searches.filter(it => it.score(budget) > top - 1e-7).map(it => it.method.label)
}

// The methods that take the lead in turn, at every try or millisecond up to the equal budget.
pub fn leaders(searches: [Search], equal: Int) -> List<Text> {
  var found = List<Text>(), budget = searches.map(it => it.first_budget()).max() else 0
  while budget <= equal {
    top = on_top(searches, budget)
    if top.size == 1 and found.last() != top[0] { found.push(top[0]) }

    // Every curve is straight until some method has paid for its next try, so until then nobody
    // who loses the top can get it back.
    bends = searches.map(it => (budget * it.bests.size / it.given + 1) * it.given / it.bests.size)
    end = max(budget + 1, bends.min() else 0)
    budget = first_budget_where(budget + 1, end, later => on_top(searches, later) != top)
  }

  found
}

// The table's leader against the best of the others, at the equal budget. `ranked` has all the
// searches, with the one that can expect most from that budget first.
pub data Duel { equal: Int, leader: Search, rival: Search, ranked: List<Search> }

pub fn duel_of(searches: [Search], top: Method, equal: Int) -> Duel {
  ranked = best_first(searches, equal)
  leader = ranked.filter(it => it.method == top)[0]
  Duel { equal, leader, rival: ranked.filter(it => it.method != top)[0], ranked }
}

// Whether a search is too close to call against the one that can expect most.
pub fn Duel.is_near_top(self, search: Search) -> Bool {
  not is_clear(@ranked[0].score(@equal) - search.score(@equal))
}

pub type Ending = too_few | too_close | too_dear | leader_wins | rival_wins

pub fn Duel.ending(self) -> Ending {
  gap = @leader.score(@equal) - @rival.score(@equal)
  if @ranked.any(it => it.bests.size < 5) { return :too_few }
  if not is_clear(gap.abs()) { return :too_close }
  if @ranked[0].least_to_win > @equal { return :too_dear }
  if gap > 0.0 { :leader_wins } else { :rival_wins }
}

pub fn Duel.fair_winner(self) -> Method? {
  best = @ranked[0]
  if @ranked.any(it => it.bests.size < 5) or best.least_to_win > @equal { return none }
  if @is_near_top(@ranked[1]) { none } else { best.method }
}
