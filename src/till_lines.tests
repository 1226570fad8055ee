import ./batch { Multiple }

test "just the baskets that match get a line, and an empty one's is blank" {
  batch = Batch {
    starts: [0, 2, 3, 3, 4],
    products: [0, 1, 1, 0],
    multiples: [Multiple { at: 1, quantity: 2 }, Multiple { at: 3, quantity: 30 }],
  }

  numbers = [("007", "9001"), ("7", ""), ("A-3", "9001"), ("B", "9001")].map(
    ((receipt, card)) => Numbers { receipt, card }
  )

  var lines = Lines.new()
  for (lookup, expected) in [
    (Lookup {}, "jam, tea*2\ntea\n\njam*30\n"),
    (Lookup { card: "9001" }, "jam, tea*2\n\njam*30\n"),
    (Lookup { card: "" }, "tea\n"),
    (Lookup { receipt: "B" }, "jam*30\n"),
    (Lookup { receipt: "A-3", card: "9001" }, "\n"),
    (Lookup { receipt: "7", card: "9001" }, ""),
  ] {
    print(Printer.new(["jam", "tea"]), batch, numbers, lookup, edit lines)
    expect lines.bytes() == expected.bytes
  }
}
