// Each basket's receipt and card number, and how a packed file stores them.
//
//   receipts  one for each basket (serials.stet)
//   cards     the different ones, in order, so that each is a small step from the last (the same)
//   choices   which card each basket has, at a fixed width. It's 0 for none, and they count from 1
import cursor/bits { Reader, Writer }
import ./fields { Malformed }
import ./serials { Choices }

// `card` is empty if none was shown.
pub data Numbers { receipt: Text, card: Text }

pub fn write(edit out: Writer, all: [Numbers]) {
  var cards = Choices.of(all.size, i => all[i].card)
  if cards.options.first() != "" {
    cards.options.insert(0, "")
    for edit choice in cards.chosen { choice += 1 }
  }

  serials.write(edit out, all.map(numbers => numbers.receipt[..]))
  serials.write(edit out, cards.options[1..].map(card => card[..]))
  cards.write(edit out)
}

// `input` is reading `bytes`.
pub fn read(bytes: [u8], edit input: Reader) -> List<Numbers> fails Malformed {
  receipts = serials.read(bytes, edit input)
  var cards = serials.read(bytes, edit input), all = List<Numbers>()
  cards.insert(0, "")
  all.reserve(receipts.size)
  for receipt in take receipts {
    all.push(Numbers { receipt, card: cards[serials.read_choice(edit input, cards.size)] })
  }

  all
}
