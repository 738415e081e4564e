// A leaflet that has been checked for everybody in a list.
import ./addresses { AddressList, Recipient, are_in_order }
import ./fields { filled, filled_items }
import ./flags { Flag }
import ./leaflet { Leaflet }
import ./printing { Pdf }

// It keeps the leaflet and the list as they were, so what's saved is what was checked.
pub type Mailing {
  pub readonly leaflet: Frozen<Leaflet>,
  pub readonly list: Frozen<AddressList>,
  // The rows that have each flag, in the list's order.
  pub readonly flagged: Map<Flag, List<Int>>,
}
  // No recipient's flag is missed.
  claim every recipient in @list.recipients {
    every flag in @leaflet.flags_of(recipient) {
      @flagged.get(flag) is some(rows) and rows.has(recipient.row)
    }
  }

  // A row is only given for a flag that it has.
  claim every flag, rows in @flagged {
    every row in rows {
      any recipient in @list.recipients {
        recipient.row == row and @leaflet.flags_of(recipient).has(flag)
      }
    }
  }

pub fn Mailing.new(take leaflet: Frozen<Leaflet>, take list: Frozen<AddressList>) -> Mailing {
  claim result.leaflet == leaflet and result.list == list

  var flagged = Map<Flag, List<Int>>()
  for recipient in list.recipients {
    for flag in leaflet.flags_of(recipient) { flagged.get_or_insert(flag, []).push(recipient.row) }
  }

  Mailing { leaflet, list, flagged }
}

// Otherwise every sheet would be the same. Any recipient will do, since they share their columns.
pub fn uses_column(leaflet: Leaflet, list: AddressList) -> Bool {
  leaflet.design.items.any(item => filled(item.text, list.recipients[0]).uses_column)
}

pub fn Mailing.is_everyone(self, rows: [Int]) -> Bool { rows.size == @list.recipients.size }

// A flag that everyone has names no rows.
pub fn Mailing.names_rows(self) -> Bool { @flagged.any((_, rows) => not @is_everyone(rows)) }

pub type Choice = everybody | all_but_named_rows

// Returns those who get a sheet.
pub fn Mailing.chosen(self, choice: Choice) -> List<Recipient> {
  // Each recipient who isn't left out is there once, in the list's order, and nobody else is.
  claim are_in_order(result) and every recipient in result { @list.recipients.has(recipient) }
  claim every recipient in @list.recipients {
    result.has(recipient) == (choice is :everybody or not @is_named(recipient.row))
  }

  if choice is :everybody { return @list.recipients }

  var named = Set<Int>()
  for _, rows in @flagged {
    invariant every row in named { @is_named(row) }
    invariant every flag, done in @flagged {
      if not _rest.has(flag) and not @is_everyone(done) {
        every row in done { named.has(row) }
      }
    }

    if not @is_everyone(rows) { named.extend(rows) }
  }

  @list.recipients.filter(recipient => not named.has(recipient.row))
}

spec fn Mailing.is_named(self, row: Int) -> Bool {
  any _, rows in @flagged { rows.size != @list.recipients.size and rows.has(row) }
}

pub fn Mailing.pdf(self, recipients: [Recipient]) -> Pdf {
  // Each sheet is filled in from one row, as `p` would print it for that recipient.
  claim before printing.pdf_of_sheets(sheets, layout) {
    layout == @leaflet.layout
      and sheets.size == recipients.size
      and every position, recipient in recipients {
        sheets[position] == filled_items(@leaflet.design.items, recipient)
      }
  }

  sheets = recipients.map(recipient => filled_items(@leaflet.design.items, recipient))
  printing.pdf_of_sheets(sheets, @leaflet.layout)
}
