// The baskets that use a bundle.
import sorted/numbers
import ./records { Basket }

// A basket is a user if it's in the two lists an odd number of times. `settled` is in order.
pub type Users { settled: List<Basket> = [], toggled: List<Basket> = [] }

pub fn Users.new() -> Users { Users {} }

// Notes that a basket has started or stopped using the bundle.
pub inline fn Users.toggle(edit self, basket: Basket) { @toggled.push(basket) }

pub fn Users.toggle_all(edit self, baskets: [Basket]) { @toggled.extend(baskets) }

// Tidies the lists, unless they've changed too little for that to be worth it.
pub fn Users.settle(edit self) {
  if 8 * @toggled.size > @settled.size { self = Users { settled: @list() } }
}

pub inline fn Users.prefetch(self) { @settled.prefetch(0) }

// Whether `test` holds for a user, or for a basket that was one lately.
pub inline fn Users.may_have(self, test: fn(Basket) -> Bool) -> Bool {
  @settled.count(test) + @toggled.count(test) > 0
}

// Returns the users in order.
pub fn Users.list(self) -> List<Basket> {
  var toggled = copy @toggled, users = List<Basket>(), next = 0
  numbers.sort_u32s(edit toggled)
  users.reserve_exact(@settled.size + toggled.size)
  for basket in toggled {
    while next < @settled.size and @settled[next] <= basket {
      users.push(@settled[next])
      next += 1
    }

    if users.last() == basket { users.pop() } else { users.push(basket) }
  }

  users.extend(@settled[next..])
  users.shrink_to_fit()
  users
}

test "the users are those that were toggled an odd number of times" (steps: List<u8>) {
  var users = Users.new(), model = Set<Basket>()
  for step in steps {
    basket = Basket(step % 16)
    users.toggle(basket)
    if not model.swap_remove(basket) { model.add(basket) }
    if step >= 200 { users.settle() }
    expect users.list() == model.keys().sorted()
  }
}
