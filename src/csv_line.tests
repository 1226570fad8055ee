fn values_in(line: Str) -> List<Text> {
  var values = Values.new()
  values.read("left,over")
  values.read(line)
  List.filled_by(values.count(), column => values.at(column).utf8_lossy())
}

test "a quoted field may hold commas and quotes, and elsewhere a quote is ordinary" {
  expect values_in(`"Milk 1,5%","12"" pizza",12" pizza,a""b,""""`)
    == ["Milk 1,5%", `12" pizza`, `12" pizza`, `a""b`, `"`]
  expect values_in(`a"b,c"`) == [`a"b`, `c"`]
}

test "spaces around a value are dropped, quoted or not" {
  expect values_in(" a b , \" c \"\t,\"d\"\r") == ["a b", "c", "d"]
  expect values_in(`, ,""," ",`) == ["", "", "", "", ""]
}

test "an unclosed quote, or text after a closing one, is refused" {
  expect values_in(each(`"`, `a, "b,c`, `"a""`)) fails :unclosed
  expect values_in(each(`"a"b`, `"a" "b"`, `""a,b`)) fails :text_after
}

test "a field is quoted only if it holds a comma or a quote" {
  expect ["cola 6*330ml", "1,5%", `12"`, ""].map(value => field(value))
    == ["cola 6*330ml", `"1,5%"`, `"12"""`, ""]
}

test "any values come back from their fields" (first: List<u8>, others: List<List<u8>>) {
  values = ([first].list() + others).map(picks => {
    text = picks.map(pick => ["a", ",", `"`, " ", "é"][pick % 5]).join("")
    "{text.trim()}"
  })

  expect values_in(values.map(value => field(value)).join(",")) == values
}
