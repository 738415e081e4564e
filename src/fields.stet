// Fills in the fields in an item's text, such as {Name}, for one recipient.
import unicode
import ./addresses { Recipient }
import ./items { Item }

pub data Filled {
  text: Text = "",
  // Some field names a column of the list.
  uses_column: Bool = false,
  // Some other pair of braces is left as it was typed.
  lacks_column: Bool = false,
}

// Returns the items as they print. With no list, braces are ordinary text.
pub fn filled_items(items: [Item], recipient: Recipient?) -> List<Item> {
  // Nothing grows or moves for a recipient.
  claim result.size == items.size
  claim every position, item in items {
    result[position] == Item { ..item, text: result[position].text }
  }

  claim if recipient is none { result == items }

  some(someone) = recipient else return copy items
  items.map(item => Item { ..item, text: filled(item.text, someone).text })
}

pub fn filled(text: Str, recipient: Recipient) -> Filled {
  var lines = List<Text>(), uses_column = false, lacks_column = false
  for typed in text.split('\n') {
    line = filled_line(typed, recipient)
    uses_column = uses_column or line.uses_column
    lacks_column = lacks_column or line.lacks_column
    if not (line.uses_column and line.is_blank()) { lines.push(line.text) }
  }

  Filled { text: lines.join("\n"), uses_column, lacks_column }
}

pub fn Filled.is_blank(self) -> Bool { unicode.trim(@text).is_empty() }

// Only what was typed is searched for braces, so what a cell holds is never read as a field.
fn filled_line(typed: Str, recipient: Recipient) -> Filled {
  var line = Filled {}, rest = typed, has_open_brace = false
  loop {
    (plain, after_brace) = rest.cut('{')
    line.text.add(plain)
    if has_open_brace and plain.has('}') { line.lacks_column = true }

    rest = after_brace else return line
    if field_at(rest, recipient) is some((cell, after)) {
      line.text.add(cell)
      line.uses_column = true
      rest = if cell.is_empty() { after.trim_prefix(" ") } else { after }
    } else {
      line.text.push('{')
      has_open_brace = true
    }
  }
}

// If the text starts with a column's name and a closing brace, returns that column's cell and the
// rest of the text. A name may have closing braces of its own.
fn field_at(text: Str, recipient: Recipient) -> (Str, Str)? {
  var rest = text
  for _ in 0..=recipient.most_braces {
    rest = try rest.cut('}').1
    if recipient.cell(text[..text.size - rest.size - 1]) is some(cell) { return (cell, rest) }
  }

  none
}
