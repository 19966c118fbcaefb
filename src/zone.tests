fn covers(text: Str, seat: Seat?) -> Bool { (Zone.read(text) else panic("not a zone")).has(seat) }

test "spaces around an item are dropped, and those inside it are kept" {
  expect Zone.read(" b , Z,\trow 2\u{a0}")?.text() == "b,Z,row 2"
  expect covers("row 2", "Row 21") and not covers("row 2", "row21")
}

test "no item can be empty" {
  expect Zone.read(each("", " ", ",", "A,,B", "A, ,B", "A,", ",A", "A,\u{3000}")) is none
}

test "a zone has the seats that begin with one of its items, in any case" {
  expect covers("A,b", each("A", "A2", "a2", "B3", " B3"))
  expect not covers("A,b", each("C1", "CA", "1A"))
  expect covers("A1", "A10") and not covers("A1", each("A", "A2"))
}

test "case is ignored in any alphabet, and accents count however they're typed" {
  expect covers(each("é", "e\u{301}"), each("É1", "E\u{301}1"))
  expect not covers("E", each("É1", "E\u{301}1"))
  expect covers("ΟΣ", "οσα1") and covers("室", "室7")
}

test "a student with no seat, or a blank one, is in every zone" {
  expect covers("Z", none) and covers("Z", Seat.of(each("", " ")))
}

test "whatever is typed, a zone has the seats that its own items name" (text: Text) {
  zone = Zone.read(text) else return
  expect Zone.read(zone.text()) == zone
  for item in text.split(',') { expect zone.has(Seat.of(item)) }
}
