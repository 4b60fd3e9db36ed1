// Fits a name, a bundle or a list into a number of characters. Dots stand for what's left out.

const dots = "... "

pub type Width = Int where it >= 20

// If the text is too long, this keeps the stretch that differs from the other text. If even that is
// too long, it keeps both of its ends, which is where a good that was moved came from and went to.
pub fn excerpt(text: Str, width: Width, other: Str = "") -> Text {
  if text.char_count() <= width { return text }

  (items, others) = (items_of(text), items_of(other))
  from = count_alike(items, others)
  to = items.size - count_alike(items[from..].reversed(), others[from..].reversed())
  with_neighbors = stretch(items, max(from - 1, 0), min(to + 1, items.size))
  if with_neighbors.char_count() <= width { return with_neighbors }

  bare = stretch(items, from, to)
  if bare.char_count() <= width { bare } else { both_ends(bare, width) }
}

// Cuts after each " + " of a bundle or ", " of a list. A text that has neither is cut into words.
fn items_of(text: Str) -> List<Text> {
  is_list = text.contains(" + ") or text.contains(", ")
  var items = List<Text>(), item = ""
  for char in text.chars {
    item.push_char(char)
    if char == ' ' and (not is_list or item.ends_with(" + ") or item.ends_with(", ")) {
      items.push(replace(edit item, ""))
    }
  }

  if not item.is_empty() { items.push(item) }
  items
}

// How many items both lists start with.
fn count_alike(items: [Text], others: [Text]) -> Size {
  var count = 0
  while count < items.size and others.get(count) == items[count] { count += 1 }
  count
}

fn stretch(items: [Text], from: Size, to: Size) -> Text {
  var text = items[from..to].join("")
  if from > 0 { text.insert(0, dots) }
  if to < items.size { text += dots.trim_end() }
  text
}

// Cuts between items, unless that would waste more than half of the room at that end.
fn both_ends(text: Str, width: Width) -> Text {
  (items, chars, room) = (items_of(text), text.char_list(), (width - dots.size) / 2)
  (head, tail) = (length_within(items, room), length_within(items.reversed(), room))
  var ends = ""
  for char in chars.first_items(if 2 * head < room { room } else { head }) { ends.push_char(char) }
  ends += dots
  for char in chars.last_items(if 2 * tail < room { room } else { tail }) { ends.push_char(char) }
  ends
}

// The length of as many of the first items as fit.
fn length_within(items: [Text], room: Int) -> Int {
  var length = 0
  for item in items {
    if length + item.char_count() > room { break }
    length += item.char_count()
  }

  length
}
