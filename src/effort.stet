// How hard learning tries. Its work is counted and never timed, so what it finds depends only on
// the baskets. The unit is about the time that it takes to recount one basket.

// In a round, each bundle proposes at most `bundle_partners` merges. A merge has to promise, and
// then save, more than `margin` bits. It isn't tried if either half has fewer baskets left than
// `least_left` percent of those that it was proposed for.
pub table Manner | bundle_partners: Size | margin: Size | least_left: Size {
  thorough       | 4                     | 0            | 50
  hurried        | 1                     | 44           | 90
}

// A trial takes this much work, besides its baskets.
const trial_work = 100

// Learning is thorough for this much work. A chain's month of three million baskets needs less.
pub const default_patience = 50_000_000

// In a hurry, merging ends after a round that saves less than one bit in this many.
const least_progress = 300

// This much work takes about half a minute on four cores.
const total_work = 320_000_000

// Returns the work after which merging ends. Each item is also searched, weighed and packed, so
// more of them leave less for trials. But too many to pack in a minute still get their share.
pub fn budget_for(item_count: Int) -> Int { max(total_work - 2 * item_count, item_count) }

pub type Effort {
  patience: Int,
  budget: Int,
  spent: Int = 0,
  pub readonly manner: Manner = :thorough,
  pub readonly may_merge: Bool = true,
}

pub fn Effort.new(patience: Int = default_patience, budget: Int = total_work) -> Effort {
  Effort { patience, budget }
}

pub fn Effort.count_trial(edit self, basket_count: Size) { @spent += trial_work + basket_count }

// Decides how to go on, after a round that took the description from `before` bits to `after`.
pub fn Effort.end_round(edit self, before: Int, after: Int) {
  if @manner is :hurried and before - after < before / least_progress { @may_merge = false }
  if @spent >= @budget { @may_merge = false }
  if @spent >= @patience { @manner = :hurried }
}

test "learning hurries once its patience is spent, and then ends when a round saves little" {
  var effort = Effort.new(patience: 2 * trial_work + 10)
  effort.count_trial(10)
  effort.end_round(3000, 3000)
  expect effort.manner is :thorough and effort.may_merge

  effort.count_trial(0)
  effort.end_round(3000, 3000)
  expect effort.manner is :hurried and effort.may_merge

  effort.end_round(3000, 2990)
  expect effort.may_merge
  effort.end_round(3000, 2991)
  expect not effort.may_merge
}

test "merging ends with the round that spends the budget, however much it saved" {
  var effort = Effort.new(budget: trial_work + 10)
  effort.count_trial(9)
  effort.end_round(3000, 2000)
  expect effort.may_merge

  effort.count_trial(0)
  effort.end_round(2000, 1000)
  expect not effort.may_merge
}
