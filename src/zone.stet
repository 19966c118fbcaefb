// The part of the room that one assistant would like to keep to.
import unicode
import ./report { Seat }

pub type Zone {
  // As they were typed, without the spaces around them.
  items: List<Text>,
  // The same, in the form that seats are compared in.
  keys: List<Text>,
}

pub Zone is Shown {
  fn text(self) -> Text { @items.join(",") }
}

pub Zone is FromText {
  misfit = "must be a list such as A,B, with no empty item"

  fn read(text: Str) -> Zone? {
    items: List<Text> = text.split(',').map(item => unicode.trim(item))
    if items.any(item => item.is_empty()) { return none }
    Zone { items, keys: items.map(item => unicode.name_key(item)) }
  }
}

// A student with no seat could be anywhere, so they're in every zone.
pub fn Zone.has(self, seat: Seat?) -> Bool {
  key = unicode.name_key(seat else return true)
  @keys.any(start => key.starts_with(start))
}
