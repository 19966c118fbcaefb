fn parse_fields(fields: Str) -> Report { parse(`{"at":"1970-01-01T00:01:00Z",` + fields + `}`) }

test "a result names the tests that passed and failed" {
  expect parse_fields(`"student":"ann","seat":"B4","passed":["a"],"failed":["b","c"]`) == Report {
    at: Moment.epoch() + 1m,
    student: "ann",
    seat: "B4",
    passed: ["a"],
    failed: ["b", "c"],
  }
}

test "an arrival and a failed build name no tests" {
  expect parse_fields(`"student":"ann","kind":"arrived"`).kind == :arrived
  expect parse_fields(`"student":"ann","kind":"no_build"`).kind == :no_build
  expect parse_fields(
    `"student":"ann","kind":"no_build","passed":["a"]`
  ) fails Unreadable.unexpected_tests
}

test "a field that the board has no use for is skipped" {
  expect parse_fields(`"student":"ann","passed":["a"],"seconds":3`).passed == ["a"]
}

test "a time may have an offset" {
  line = `{"at":"1970-01-01T02:00:00+02:00","student":"ann","kind":"arrived"}`
  expect parse(line).at == Moment.epoch()
}

test "a report that makes no sense is refused" {
  expect parse_fields(`"student":"ann"`) fails Unreadable.no_tests
  expect parse_fields(
    `"student":"ann","passed":["a"],"failed":["a"]`
  ) fails Unreadable.passed_and_failed("a")
  expect parse_fields(`"student":" ","passed":["a"]`) fails Unreadable.not_json(_)
  expect parse("shopping list") fails Unreadable.not_json(_)
}
