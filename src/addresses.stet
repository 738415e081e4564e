// Reads the list of recipients, as a spreadsheet saves it.
import csv
import unicode
import ./items { tidied }
import ./unreadable { Unreadable }

const max_recipients = 5000

// One row of the list. It holds nothing from any other recipient's.
pub type Recipient {
  // As the spreadsheet numbers it.
  pub readonly row: Int,
  // The position of each named column, by the name's key.
  columns: Frozen<Map<Text, Size>>,
  cells: List<Text>,
  // No column's name has more closing braces than this, which limits the search for a field's end.
  pub readonly most_braces: Int,
}

// Returns none if the list has no such column. A short row's missing cells are blank.
pub fn Recipient.cell(self, name: Str) -> Str? {
  column = try @columns.get(key_of(name))
  if column < @cells.size { @cells[column] } else { "" }
}

fn key_of(name: Str) -> Text { unicode.fold_full(name) }

pub type AddressList { pub readonly names: List<Text>, pub readonly recipients: List<Recipient> }
  claim 1 <= @recipients.size <= 5000

  // No row is there twice, and they're in the list's order.
  claim are_in_order(@recipients)

pub spec fn are_in_order(recipients: [Recipient]) -> Bool {
  every later in 0..recipients.size {
    every earlier in 0..later { recipients[earlier].row < recipients[later].row }
  }
}

pub type Refusal =
  | unreadable(Unreadable)
  | not_utf8
  | malformed(row: Int, csv.ErrorKind)
  | repeated_name(Text)
  | extra_cells(row: Int)
  | nobody
  | too_many

pub fn Refusal.reason(self) -> Text {
  match self {
    :unreadable(why) => "it can't be read: {why}"
    :not_utf8 => "it isn't UTF-8"
    :malformed(row, :bare_cr) => "row {row} has a stray carriage return"
    :malformed(row, _) => "row {row} has broken quoting"
    :repeated_name(name) => "row 1 repeats the name \"{name}\""
    :extra_cells(row) => "row {row} has more cells than row 1"
    :nobody => "it has no recipients"
    :too_many => "it has over {max_recipients.with_commas()} recipients"
  }
}

// What the folder had when it was last looked at. A refused list counts as no list.
pub type Listing = missing | refused(Refusal) | found(Frozen<AddressList>)

pub fn Listing.of(contents: [u8]) -> Listing {
  :found(Frozen.of(parse(contents) catch refusal { return :refused(refusal) }))
}

pub fn Listing.recipient(self, position: Size) -> Recipient? {
  :found(list) = self else return none
  list.recipients.get(position)
}

pub fn parse(contents: [u8]) -> AddressList {
  text = contents.utf8() else fail Refusal.not_utf8

  // An empty line is a row in the spreadsheet too, even if it's the first.
  var reader = csv.reader_with_blank_lines(text.trim_prefix("\u{feff}"), ',')
  header = next_row(edit reader, 1) else fail Refusal.nobody

  // A field is typed within one line.
  names = header.map(name => name.replace("\n", " "))
  columns = Frozen.of(columns_named(names))
  most_braces = names.map(name => name.count("}")).max() else 0

  var recipients = List<Recipient>(), row = 2
  while next_row(edit reader, row) is some(cells) {
    if cells.size > names.size { fail Refusal.extra_cells(row) }
    if columns.any((_, column) => column < cells.size and not cells[column].is_empty()) {
      if recipients.size == max_recipients { fail Refusal.too_many }
      recipients.push(Recipient { row, columns, cells, most_braces })
    }

    row += 1
  }

  if recipients.is_empty() { fail Refusal.nobody }
  AddressList { names: names.filter(name => not name.is_empty()), recipients }
}

fn next_row(edit reader: csv.Reader, row: Int) -> List<Text>? {
  has_row = reader.next() catch e { fail Refusal.malformed(row, e.kind) }
  if has_row { reader.row.map(cell => copy unicode.trim(tidied(cell))) } else { none }
}

fn columns_named(names: [Text]) -> Map<Text, Size> {
  var columns = Map<Text, Size>()
  for column, name in names {
    if name.is_empty() { continue }
    key = key_of(name)
    if columns.has(key) { fail Refusal.repeated_name(name) }
    columns[key] = column
  }

  columns
}
