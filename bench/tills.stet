// Turns the baskets on standard input into a chain's till export, to time the tool on.
//
//     month 3000000 1 | tills
//
// Each basket goes to one of 300 tills, whose receipts count up, and has one of 200,000 cards. Its
// first row is printed at once, so the baskets keep their order, and the others are mixed in with
// those of the next few hundred. Now and then, an item that nobody buys is scanned and voided.
import io
import random

const till_count = 300
const card_count = 200_000
const most_waiting = 4000

fn main() {
  var rng = random.new(0), waiting = List<Text>()
  cards = List.filled_by(card_count, _ => rng.below(10_000_000_000_000).zero_pad(13))
  var counters = List.filled_by(till_count, _ => rng.below(1_000_000))
  text = io.read_stdin().into_text() else panic("the baskets are UTF-8")

  io.with_stdout(add => {
    add("time,receipt,card,product,quantity\n")
    for line in text.lines() {
      till = rng.below(till_count)
      counters[till] += 1
      receipt = "T{till.zero_pad(3)}-{counters[till].zero_pad(7)}"
      opening = "09:41,{receipt},{cards[rng.below(card_count)]},"
      var rows = line.split(',').map(item => {
        (name, quantity) = item.trim().cut('*')
        "{opening}{name},{quantity else "1"}\n"
      })

      if rng.chance(0.05) { rows += ["{opening}mistake,1\n", "{opening}mistake,-1\n"] }
      add(rows.swap_remove(0))
      waiting.append(rows)
      while waiting.size > most_waiting { add(waiting.swap_remove(rng.below(waiting.size))) }
    }

    for row in waiting { add(row) }
  })
}
