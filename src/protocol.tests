expect parse("OPEN clean") == :open(:clean)
expect parse("  CLOSE   dirty ") == :close(:dirty)
expect parse([0xff]) fails :unknown_command

test "a line that doesn't begin with a command is unknown" {
  expect parse(each("", " ", "status", "HELLO there")) fails :unknown_command
}

test "a door has to be named, once" {
  expect parse(each("OPEN", "OPEN side", "CLOSE dirty clean", "STATUS dirty")) fails :bad_argument
}

expect parse("LOAD tray-7 liquid 100") == :load(Load { label: "tray-7", kind: :liquid, kg: 100 })

test "a load needs a label, a kind and a weight that fits" {
  expect parse(
    "LOAD a textiles {each("", "0", "101", "-1", "1.5", "9".repeat(30))}"
  ) fails :bad_argument
  expect parse("LOAD a sand 5") fails :bad_argument
  expect parse("LOAD {"a".repeat(201)} textiles 5") fails :bad_argument
}

test "a test pack weighs 7 kg" {
  expect parse("LOAD p test_pack 7") == :load(Load { label: "p", kind: :test_pack, kg: 7 })
  expect parse("LOAD p test_pack {each(1, 6, 8, 100)}") fails :bad_argument
}

test "a label that isn't UTF-8 is a bad argument" {
  expect parse(concat(["LOAD caf", [0xe9], " textiles 5"])) fails :bad_argument
}

expect parse("START liquid_121") == :start(:liquid_121)
expect parse("START warm") fails :bad_argument
expect parse("RECALL 5") == :recall(5)
expect parse("RECALL -1") fails :bad_argument
expect parse("RECALL") fails :bad_argument
expect parse("ADVANCE 86400") == :advance(86_400)
expect parse("ADVANCE 86401") fails :bad_argument

expect parse("ABORT") == :abort(:plain)
expect parse("ABORT now") == :abort(:now)

test "only `now` may follow ABORT" {
  expect parse("ABORT {each("later", "plain", "NOW", "now now")}") fails :bad_argument
}

expect parse("SET leak 0.13") == :set(:leak(0.13))
expect parse("SET steam_pressure 600") == :set(:steam_pressure(600))
expect parse("SET steam_air 3.5") == :set(:steam_air(3.5))
expect parse("SET superheat 0") == :set(:superheat(0))

test "a setting has to be a number in its range" {
  setting = each(
    "leak",
    "leak -1",
    "leak NaN",
    "leak 0.001",
    "leak 1000.01",
    "steam_pressure 600.1",
    "steam_air 101",
    "superheat 101",
    "rust 1",
  )
  expect parse("SET {setting}") fails :bad_argument
}

test "any line is parsed or refused, and a known verb is never unknown" (verb: u8, rest: List<u8>) {
  verbs = [
    "", "OPEN ", "LOAD x liquid ", "START ", "ABORT ", "RECORD ", "RECALL ", "SET leak ",
    "ADVANCE ",
  ]
  start = verbs[Int(verb) % verbs.size]
  _ = parse(concat([start, rest])) catch reason {
    expect reason is :bad_argument or (reason is :unknown_command and start.is_empty())
    return
  }
}
