// Writes the two flat sides as a PDF file, the front and then the back, at their real size. A
// mailing has those pages for each of its sheets. Blank sides are left out where they can be.
import ./font
import ./geometry { Axis, Rect, Span, mm }
import ./items { Item }
import ./layout { Layout }
import ./sheet { Sheet, Side }
import ./typeset { scaled, typeset }

// Long enough to reach past the margin that an office printer leaves blank.
const tick_length = 8 * mm

// `duplex` is how a PDF asks for the sheet to be flipped on that edge.
pub table Edge | duplex: Str {
  short        | "DuplexFlipShortEdge"
  long         | "DuplexFlipLongEdge"
}

// The edge that a printer has to flip the sheet on, so that it turns from left to right.
pub fn flip_edge(sheet: Sheet) -> Edge {
  if sheet.orientation is :landscape { :short } else { :long }
}

// A file has two pages for every sheet, or else one for every sheet.
pub data Pdf { contents: Text, is_two_sided: Bool }

pub fn pdf(items: [Item], layout: Layout) -> Pdf { pdf_of_sheets([copy items], layout) }

// Each sheet has its own items, and they're all folded alike.
pub fn pdf_of_sheets(sheets: [List<Item>], layout: Layout) -> Pdf {
  claim result.is_two_sided == any items in sheets { has_both_sides(items) }

  // Whatever prints has its page, on the right side of its own sheet of paper.
  claim any streams(_, _, _) returned written {
    per_sheet = if result.is_two_sided { 2 } else { 1 }
    written.size == per_sheet * sheets.size and every position, items in sheets {
      every item in items {
        behind = if result.is_two_sided and item.side is :back { 1 } else { 0 }
        if prints_something(item) {
          written[per_sheet * position + behind] == stream(page(item.side, items, layout))
        }
      }
    }
  }

  // A printer pairs the pages off in order. So if one sheet needs both of its pages, the rest keep
  // theirs too, or a page would print on the back of somebody else's.
  is_two_sided = sheets.any(items => not is_blank(:front, items) and not is_blank(:back, items))
  pages = streams(sheets, layout, is_two_sided)
  Pdf { contents: file(objects_for(pages, layout.panels.sheet, is_two_sided)), is_two_sided }
}

spec fn prints_something(item: Item) -> Bool {
  item.kind is :coupon or any line in typeset(item).lines {
    any char in line.text.chars { char != ' ' and char != '\u{a0}' }
  }
}

spec fn has_both_sides(items: [Item]) -> Bool {
  (any item in items { item.side is :front and prints_something(item) })
    and any item in items { item.side is :back and prints_something(item) }
}

// The marks for creases and cuts don't count.
fn is_blank(side: Side, items: [Item]) -> Bool {
  claim result == every item in items { item.side != side or not prints_something(item) }

  not items.any(item => {
    item.side == side and (item.kind is :coupon or typeset(item).lines.any(line => line.has_ink()))
  })
}

// The side that's kept of a sheet that has a blank one. If both are blank, it's the front.
fn only_side(items: [Item]) -> Side {
  claim if every item in items { not prints_something(item) } { result is :front }

  if is_blank(:back, items) { :front } else { :back }
}

// Returns the contents of every page.
fn streams(sheets: [List<Item>], layout: Layout, is_two_sided: Bool) -> List<Text> {
  // A sheet's pages are drawn from that sheet's items alone.
  claim result.size == if is_two_sided { 2 * sheets.size } else { sheets.size }
  claim every position, items in sheets {
    if is_two_sided {
      result[2 * position] == stream(page(:front, items, layout))
        and result[2 * position + 1] == stream(page(:back, items, layout))
    } else {
      result[position] == stream(page(only_side(items), items, layout))
    }
  }

  if not is_two_sided {
    return sheets.map(items => stream(page(only_side(items), items, layout)))
  }

  var pages = List<Text>()
  for items in sheets {
    pages.push(stream(page(:front, items, layout)))
    pages.push(stream(page(:back, items, layout)))
  }

  pages
}

fn page(side: Side, items: [Item], layout: Layout) -> Text {
  sheet = layout.panels.sheet
  to_page = sheet.to_page(side)

  var commands = "0.6 G 0.3 w\n"
  for guide in guides(layout) { commands.add(outline(to_page.apply(guide), sheet)) }

  commands.add("0 G 0.8 w [4 3] 0 d\n")
  for item in items {
    if item.side != side { continue }
    if item.kind is :coupon { commands.add(outline(to_page.apply(item.area), sheet)) }
    commands.add(lettering(item, layout))
  }

  commands
}

// Returns a tick at both ends of each crease, and a line along each cut, as rectangles with no
// width.
fn guides(layout: Layout) -> List<Rect> {
  whole = layout.panels.sheet.area()
  var lines = List<Rect>()
  for axis in Axis.all {
    end = whole.along(axis.other()).end
    for strip in layout.panels.strips(axis)[1..] {
      crease = whole.with_span(axis, Span { start: strip.start, end: strip.start })
      lines.push(crease.with_span(axis.other(), Span { start: 0, end: tick_length }))
      lines.push(crease.with_span(axis.other(), Span { start: end - tick_length, end }))
    }

    for at in layout.cuts(axis) {
      lines.push(whole.with_span(axis, Span { start: at, end: at }))
    }
  }

  lines
}

// Strokes a rectangle on the page, or a line if it has no width. In PDF, y runs up from the bottom.
fn outline(rect: Rect, sheet: Sheet) -> Text {
  corner = "{points(rect.x.start)} {points(sheet.length(:y) - rect.y.end)}"
  if rect.is_empty() {
    "{corner} m {points(rect.x.end)} {points(sheet.length(:y) - rect.y.start)} l S\n"
  } else {
    "{corner} {points(rect.x.length())} {points(rect.y.length())} re S\n"
  }
}

fn lettering(item: Item, layout: Layout) -> Text {
  to_page = item.to_page(layout)
  font_name = if item.lettering.is_bold { "Bold" } else { "Regular" }
  across = if to_page.x.is_reversed { -1 } else { 1 }
  up = if to_page.y.is_reversed { -1 } else { 1 }

  var commands = ""
  for line in typeset(item).lines {
    baseline = line.box.y.start + scaled(950, item.lettering)
    origin = to_page.apply(Rect.at(line.box.x.start, baseline, 0, 0))
    place = "{points(origin.x.start)} {points(layout.panels.sheet.length(:y) - origin.y.start)}"
    commands.add("BT /{font_name} {item.lettering.points} Tf {across} 0 0 {up} {place} Tm ")
    commands.add("({escaped(line.text)}) Tj ET\n")
  }

  commands
}

fn escaped(text: Str) -> Text {
  var written = ""
  for char in text.chars {
    code = font.printed_as(char).code
    if code is '(' | ')' | '\\' or code > '~' {
      written.add("\\{Int(code).to_radix(8, 3)}")
    } else {
      written.push(code)
    }
  }

  written
}

fn points(length: Int) -> Text { (F64(length) * 72.0 / 254.0).to_fixed(2) }

fn stream(contents: Str) -> Text {
  "<< /Length {contents.size} >>\nstream\n{contents}\nendstream"
}

// Returns the objects of a file with these pages' contents. They refer to each other by their
// positions, counting from 1.
fn objects_for(take pages: List<Text>, sheet: Sheet, is_two_sided: Bool) -> List<Text> {
  duplex = if is_two_sided { flip_edge(sheet).duplex } else { "Simplex" }
  size = "[0 0 {points(sheet.length(:x))} {points(sheet.length(:y))}]"

  // After the first two objects come the pages, then their contents, and then the fonts.
  count = pages.size
  (first_page, first_stream, first_font) = (3, 3 + count, 3 + 2 * count)
  kids = List.filled_by(count, number => "{first_page + number} 0 R").join(" ")
  fonts = "<< /Font << /Regular {first_font} 0 R /Bold {first_font + 1} 0 R >> >>"

  var objects: List<Text> = [
    "<< /Type /Catalog /Pages 2 0 R /ViewerPreferences << /Duplex /{duplex} /PrintScaling /None >> >>",
    "<< /Type /Pages /Kids [{kids}] /Count {count} >>",
  ]
  for number in 0..count {
    objects.push(
      "<< /Type /Page /Parent 2 0 R /MediaBox {size} /Resources {fonts} /Contents {first_stream + number} 0 R >>"
    )
  }

  objects.append(pages)
  objects.append([
    "<< /Type /Font /Subtype /Type1 /BaseFont /Helvetica /Encoding /WinAnsiEncoding >>",
    "<< /Type /Font /Subtype /Type1 /BaseFont /Helvetica-Bold /Encoding /WinAnsiEncoding >>",
  ])
  objects
}

// Numbers the objects from 1, and adds the table that says where each begins.
fn file(objects: [Text]) -> Text {
  var written = "%PDF-1.7\n", offsets = "0000000000 65535 f \n"
  for position, object in objects {
    offsets.add("{written.size.zero_pad(10)} 00000 n \n")
    written.add("{position + 1} 0 obj\n{object}\nendobj\n")
  }

  table_start = written.size
  count = objects.size + 1
  written.add("xref\n0 {count}\n{offsets}trailer\n<< /Size {count} /Root 1 0 R >>\n")
  written.add("startxref\n{table_start}\n%%EOF\n")
  written
}
