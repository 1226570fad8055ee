import random
import ./basket_text
import ./baskets { Baskets }
import ./made_up

fn names_in(proposal: Proposal, all: Baskets) -> List<Text> {
  match proposal.parts {
    :pair((first, second)) => [all.names[first], all.names[second]]
    :list(products) => products.map(product => all.names[product])
  }
}

fn list_of(prefix: Str, size: Size) -> List<Text> {
  List.filled_by(size, i => "{prefix}{i.zero_pad(4)}")
}

test "a list that never varies is proposed whole, if it's long and is bought often enough" {
  (size, count) = (each(15, 16, 1000, 1001), each(7, 8, 20))
  list = list_of("a", size)
  all = basket_text.parse((list.join(",") + "\n").repeat(count) + "tea\n".repeat(100))
  found = propose(Draft.new(all)).map(proposal => (names_in(proposal, all), proposal.together))
  if 16 <= size <= 1000 and count >= 8 {
    expect found == [(list, count)]
  } else {
    expect found.is_empty()
  }
}

test "a list that varies is cut so that what's bought together stays together" {
  var rng = random.new(each(0..4)), text = ""
  for household in 0..20 {
    for _ in 0..40 {
      rooms = list_of("{household}.", 15).filter(_ => rng.chance(0.85))
      text.add(rooms.map(room => "lamp {room},shade {room}").join(",") + "\n")
    }
  }

  all = basket_text.parse(text)
  bundles = propose(Draft.new(all)).map(proposal => names_in(proposal, all))
  expect Set.of(bundles.flatten()).size > all.names.size * 3 / 4
  for names in bundles {
    expect names.all(name => names.has(name.replace("lamp", "shade")))
    expect names.all(name => names.has(name.replace("shade", "lamp")))
  }
}

test "a shop with no regulars has no lists" {
  expect propose(Draft.new(made_up.generate(3000, 100, 1))).is_empty()
  expect propose(Draft.new(basket_text.parse(each("", "\n")))).is_empty()
}
