fn line_of(text: Str) -> Line { Line(Place { file: "rules", line: 1 }, text) }

test "a quoted name keeps its spaces and its #, and is never a keyword" {
  var line = line_of("\tdeadline pay-2 \"São João #1\" \"month\" end # a \"comment")
  expect not line.eat("deadline x") and line.eat("deadline")
  expect line.ids() == ["pay-2"]
  expect line.title() == "São João #1"
  expect not line.eat("month end")
  expect line.title() == "month"
  expect line.finish() fails Mistake { .. }
  expect line.eat("end") and line.is_done()
}

test "an id can't name another folder, or differ from another only by case" {
  var line = line_of(each("../x", "a/b", "BR", "-x", "são", "\"a\"", ""))
  expect line.id() fails Mistake { .. }
}

expect line_of("holiday \"Natal") fails Mistake { message: "the closing quote is missing", .. }
expect line_of("\"a\u{1b}[2J\"") fails Mistake { message: "this line has a control character", .. }
