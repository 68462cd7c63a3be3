expect parse("OPEN clean") == :open(:clean)
expect parse("  CLOSE   dirty ") == :close(:dirty)
expect parse([0xff]) fails :unknown_command

test "a line that doesn't begin with a command is unknown" {
  expect parse(each("", " ", "status", "HELLO there")) fails :unknown_command
}

test "a door has to be named, once" {
  expect parse(each("OPEN", "OPEN side", "CLOSE dirty clean", "STATUS dirty")) fails :bad_argument
}

expect parse("LOAD tray-7 liquid 100") == :load(Load { label: "tray-7", kind: :liquid, kg: 100 })

test "a load needs a label, a kind and a weight that fits" {
  expect parse(
    "LOAD a textiles {each("", "0", "101", "-1", "1.5", "9".repeat(30))}"
  ) fails :bad_argument
  expect parse("LOAD a sand 5") fails :bad_argument
  expect parse("LOAD {"a".repeat(201)} textiles 5") fails :bad_argument
}

expect parse("START liquid_121") == :start(:liquid_121)
expect parse("START warm") fails :bad_argument
expect parse("ADVANCE 86400") == :advance(86_400)
expect parse("ADVANCE 86401") fails :bad_argument
