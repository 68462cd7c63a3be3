expect parse("OPEN clean") == :open(:clean)
expect parse("  CLOSE   dirty ") == :close(:dirty)
expect parse([0xff]) fails :unknown_command

test "a line that doesn't begin with a command is unknown" {
  expect parse(each("", " ", "status", "HELLO there")) fails :unknown_command
}

test "a door has to be named, once" {
  expect parse(each("OPEN", "OPEN side", "CLOSE dirty clean", "STATUS dirty")) fails :bad_argument
}
