// How hard learning tries. That goes by counts, and never by the clock.
import ./work { Load, Tried }

// In a round, each bundle proposes at most `bundle_partners` merges. A merge has to promise, and
// then save, more than `margin` bits. It isn't tried if either half has fewer baskets left than
// `least_left` percent of those that it was proposed for.
pub table Manner | bundle_partners: Size | margin: Size | least_left: Size {
  thorough       | 4                     | 0            | 50
  hurried        | 1                     | 44           | 90
}

// Learning is thorough until its trials have looked at this many baskets, with `trial_size` more
// for each trial. A chain's month of three million baskets needs fewer.
pub const default_patience = 50_000_000
const trial_size = 100

// In a hurry, merging ends after a round that saves less than one bit in this many.
const least_progress = 300

// This much work takes about half a minute on four cores.
const total_work = 27_500_000_000

// Returns the work that merging and pruning may take. More items leave less for that, but too many
// to pack in a minute still get their share.
pub fn budget_for(item_count: Int) -> Int {
  unavoidable = work.per_item * item_count
  max(total_work - unavoidable, unavoidable / 2)
}

// The load is looked at again this many times while the budget is spent.
const review_count = 128

// One part in this many of the budget is kept for pairs, however much the regulars' lists need.
const pairs_share = 8

// `looked_at` counts toward the patience, and `spent` toward the budget. `edits` is how many
// changes and moves the trials have made.
pub type Effort {
  patience: Int,
  budget: Int,
  looked_at: Int = 0,
  spent: Int = 0,
  reserved: Int = 0,
  edits: Int = 0,
  load: Load = Load {},
  next_review: Int = 0,
  pub readonly manner: Manner = :thorough,
  pub readonly may_merge: Bool = true,
}

pub fn Effort.new(patience: Int = default_patience, budget: Int = total_work) -> Effort {
  Effort { patience, budget }
}

// Returns the work that's left for merging, since pruning has to go on to the end.
fn Effort.left(self) -> Int { @budget - @reserved - @spent - @load.pruning(@edits) }

pub fn Effort.needs_review(self) -> Bool { @spent >= @next_review }

pub fn Effort.review(edit self, load: Load) {
  (@load, @next_review) = (load, @spent + @budget / review_count)
}

// Holds back the pairs' share while the regulars' lists are tried.
pub fn Effort.start_lists(edit self) { @reserved = @budget / pairs_share }

pub fn Effort.end_lists(edit self) { (@reserved, @may_merge) = (0, true) }

// A search may take half of what's left.
pub fn Effort.allows_search(self, symbol_count: Int, visits: Int) -> Bool {
  2 * @load.search(symbol_count, visits) <= @left()
}

pub fn Effort.count_search(edit self, symbol_count: Int, visits: Int) {
  @spent += @load.search(symbol_count, visits)
}

// Merging ends with the trial that spends the budget, even in the middle of a round.
pub fn Effort.count_trial(edit self, tried: Tried) {
  @looked_at += trial_size + tried.holders
  @edits += tried.changes + tried.moves
  @spent += @load.trial(tried)
  if @left() <= 0 { @may_merge = false }
}

// Decides how to go on, after a round that took the description from `before` bits to `after`.
pub fn Effort.end_round(edit self, before: Int, after: Int) {
  if @manner is :hurried and before - after < before / least_progress { @may_merge = false }
  if @looked_at >= @patience { @manner = :hurried }
}

test "learning hurries once its patience is spent, and then ends when a round saves little" {
  var effort = Effort.new(patience: 2 * trial_size + 10)
  effort.count_trial(Tried { holders: 10 })
  effort.end_round(3000, 3000)
  expect effort.manner is :thorough and effort.may_merge

  effort.count_trial(Tried { holders: 0 })
  effort.end_round(3000, 3000)
  expect effort.manner is :hurried and effort.may_merge

  effort.end_round(3000, 2990)
  expect effort.may_merge
  effort.end_round(3000, 2991)
  expect not effort.may_merge
}

// Returns how many more trials of a hundred baskets are allowed.
fn Effort.spend_all(edit self) -> Int {
  var count = 0
  while @may_merge {
    @count_trial(Tried { holders: 100, changes: 100, moves: 10 })
    count += 1
  }

  count
}

test "merging ends with the trial that spends the budget, however much the round saved" {
  tried = Tried { holders: 9 }
  var effort = Effort.new(budget: Load {}.trial(tried) + 1)
  effort.count_trial(tried)
  effort.end_round(3000, 2000)
  expect effort.may_merge

  effort.count_trial(Tried { holders: 0 })
  expect not effort.may_merge
  effort.end_round(2000, 1000)
  expect not effort.may_merge
}

test "bigger baskets, a crowded index, searching and the pruning to come all leave fewer trials" {
  var light = Effort.new(budget: 10_000_000), heavy = copy light
  match each(0..5) {
    0 => heavy.review(Load { basket_size: 100 })
    1 => heavy.review(Load { crowding: 1000 })
    2 => heavy.review(Load { bundle_count: 100 })
    3 => heavy.review(Load { bundle_uses: 10_000 })
    else => heavy.count_search(100, 100_000)
  }

  expect heavy.spend_all() < light.spend_all()
}

test "intersecting bitsets spends the budget, even if it finds no baskets" {
  var effort = Effort.new(budget: 100_000)
  effort.count_trial(Tried { holders: 0 })
  expect effort.may_merge

  effort.count_trial(Tried { words: 100_000, holders: 0 })
  expect not effort.may_merge
}

test "the lists can't spend the pairs' share" {
  var effort = Effort.new(budget: 10_000_000)
  effort.start_lists()
  for_lists = effort.spend_all()
  effort.end_lists()
  expect effort.spend_all() > for_lists / pairs_share
}
