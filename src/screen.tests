fn showing(output: Str, columns: tui.Dimension = 40) -> Screen {
  var screen = Screen.new(columns, 5)
  screen.push(output.replace("\n", "\r\n"))
  screen
}

// She answers a first question, and then the program prints `output`.
fn after_answer(output: Str) -> Screen {
  var screen = showing("Welcome\nDate: ")
  screen.await_reply()
  screen.push("31/02{output}".replace("\n", "\r\n"))
  screen
}

expect showing("\u{1b}[1mClient:\u{1b}[0m \u{1b}[?25l").line()
  == Line { before: "Client: ", room: 31 }

expect showing("顧客: abc\u{8}\u{8}").line() == Line { before: "顧客: a", after: "bc", room: 32 }

test "a line that wraps is read whole" {
  line = showing("1\n2\n3\n4\nAddress:  12 High Street", 10).line()
  expect line == Line { before: "Address:  12 High Street", first_row: 4, room: 5 }
}

test "a reply is kept even if the screen is then cleared" {
  screen = after_answer("\n\n  Invalid date\n\u{1b}[H\u{1b}[2JDate: ")
  expect screen.speech() == Speech { reply: ["Invalid date"], prompt: "Date:" }
  expect screen.shows_prompt()
}

test "a question may be on the line above" {
  screen = after_answer("\nOK\nAmount (must be in euros):\n{each("", "> ", "\n> ")}")
  expect screen.speech() == Speech { reply: ["OK"], prompt: "Amount (must be in euros):" }
  expect screen.shows_prompt()
}

test "a pause isn't a prompt" {
  expect not after_answer(each("", "\n", "\nPrinting\n", "\nPrinting... ")).shows_prompt()
  expect after_answer(each("", "\n")).speech() == Speech {}
}

test "any output can be read" (output: List<u8>, columns: u8) {
  var screen = Screen.new(1 + Int(columns) % 12, 3)
  screen.push(output)
  expect screen.speech().reply.size <= reply_lines + 1
  expect screen.line().room >= -1
}
