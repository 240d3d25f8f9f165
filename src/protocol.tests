expect split_line("  JOIN\t Ann ") == Line { word: "join", rest: "Ann" }
expect split_line("") == Line { word: "", rest: "" }
expect split_line([0xff]) fails :not_plain_text

test "a line can't hold what would rewrite a terminal" {
  expect split_line(each("a\rb", "a\u{1b}[2J", "a\u{9b}", "a\u{202e}b")) fails :not_plain_text
}

test "a direction mark is refused" {
  expect split_line(each("a\u{200e}b", "a\u{200f}b", "a\u{61c}b")) fails :not_plain_text
}

expect parse_line(" \r") is none
expect parse_line("{"who".pad_end(2_000)}\r") == :who
expect parse_line("who".pad_end(2_001)) fails :line_too_long

expect parse_greeting("Join Ann") == :join("Ann")
expect parse_greeting("who") fails :unknown_command
expect parse_command("WHO") == :who
expect parse_command("dispute Q3  it's Perth") == :dispute(3, "it's Perth")
expect parse_command("dispute 3 ") fails :no_reason
expect parse_command("B") == :answer(1)
expect parse_command("a good question") fails :unknown_command
expect parse_command("quit stalling") fails :unknown_command

test "no line causes a panic" (bytes: List<u8>) {
  _ = parse_greeting(bytes) catch _ {}
  _ = parse_command(bytes) catch _ {}
  _ = parse_line(bytes) catch _ {}
}
