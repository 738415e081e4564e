// Draws the paper as it lies in the current view, as large as the frame allows.
part picture_text

import extra/tui { Frame, Style }
import ./app { App }
import ./folding { Leaf }
import ./geometry { Axis, Point, Rect, Span, in_mm, mm }
import ./glyphs
import ./items { Item, Kind }
import ./letters { Letters, windows_on }
import ./panels { Face }
import ./sheet { Side }

// Takes places in the view to cells. A cell is twice as tall as it's wide.
data Zoom { outline: Rect, per_column: Int, left: Int, top: Int }

fn Zoom.new(outline: Rect, columns: Int, rows: Int) -> Zoom {
  (width, height) = (outline.x.length(), outline.y.length())
  per_column = max(width.ceil_div(columns - 1), height.ceil_div(2 * (rows - 1)))
  Zoom {
    outline,
    per_column,
    left: (columns - 1 - width / per_column) / 2,
    top: (rows - 1 - height / (2 * per_column)) / 2,
  }
}

fn Zoom.cell(self, point: Point) -> Point {
  Point {
    x: @left + (point.x - @outline.x.start + @per_column / 2).floor_div(@per_column),
    y: @top + (point.y - @outline.y.start + @per_column).floor_div(2 * @per_column),
  }
}

// Returns the cells of a border around the rectangle, and all those inside.
fn Zoom.cells(self, rect: Rect) -> Rect {
  first = @cell(Point { x: rect.x.start, y: rect.y.start })
  last = @cell(Point { x: rect.x.end, y: rect.y.end })
  Rect.at(first.x, first.y, last.x - first.x + 1, last.y - first.y + 1)
}

// The back is cream, so that the two sides can be told apart at a glance.
fn ink(side: Side, color: u8) -> Style {
  Style { color: :numbered(color), background: :numbered(if side is :front { 231 } else { 230 }) }
}

const black = 16
const gray = 243
const blue = 26
const red = 160

pub fn draw(edit frame: Frame, app: App) {
  if frame.columns < 2 or frame.rows < 2 { return }

  zoom = Zoom(app.scene().outline, frame.columns, frame.rows)
  for leaf in app.scene().leaves {
    cells = zoom.cells(leaf.on_table())
    fill(edit frame, cells, " ", ink(leaf.side_up(), black))
    draw_border(edit frame, cells, cells, "─", "│", ink(leaf.side_up(), gray))
    shade_coupon_backs(edit frame, zoom, leaf, app)

    // A crease shows through a box that crosses it, so that it's plain which side a letter is on.
    (across_creases, within_panels) = items_on(leaf, app)
    for position in across_creases { draw_box(edit frame, zoom, leaf, app, position) }
    draw_lines(edit frame, zoom, leaf, app)
    draw_names(edit frame, zoom, leaf, app)
    for position in within_panels { draw_box(edit frame, zoom, leaf, app, position) }
  }

  if app.mode is :browsing { draw_cursor(edit frame, zoom.cell(app.cursor), app) }

  // This comes last, so that nothing can hide a letter.
  draw_text(edit frame, zoom, app)
}

fn draw_cursor(edit frame: Frame, cell: Point, app: App) {
  if app.selected is none {
    frame.put(cell.x, cell.y, "+", Style { ..ink(app.face().side, red), bold: true })
  }

  frame.cursor = (cell.x, cell.y)
}

fn fill(edit frame: Frame, cells: Rect, mark: Str, style: Style) {
  if cells.is_empty() { return }
  line = mark.repeat(cells.x.length())
  for row in cells.y.start..cells.y.end { frame.put(cells.x.start, row, line, style) }
}

fn put_within(edit frame: Frame, shown: Rect, cell: Point, mark: Str, style: Style) {
  if shown.has(cell) { frame.put(cell.x, cell.y, mark, style) }
}

// Draws as much of the border of `cells` as is within `shown`.
fn draw_border(edit frame: Frame, cells: Rect, shown: Rect, across: Str, down: Str, style: Style) {
  (left, top, right, bottom) = (cells.x.start, cells.y.start, cells.x.end - 1, cells.y.end - 1)
  for row in [top, bottom] {
    fill(edit frame, Rect.at(left, row, cells.x.length(), 1).common(shown), across, style)
  }

  for column in [left, right] {
    fill(edit frame, Rect.at(column, top, 1, cells.y.length()).common(shown), down, style)
  }

  put_within(edit frame, shown, Point { x: left, y: top }, "┌", style)
  put_within(edit frame, shown, Point { x: right, y: top }, "┐", style)
  put_within(edit frame, shown, Point { x: left, y: bottom }, "└", style)
  put_within(edit frame, shown, Point { x: right, y: bottom }, "┘", style)
}

// Returns the cells of the line that crosses `axis` at `at` on the sheet, if it crosses this leaf.
fn line_cells(zoom: Zoom, leaf: Leaf, axis: Axis, at: Int) -> Rect? {
  span = leaf.area.along(axis)
  if not span.start < at < span.end { return none }

  cells = zoom.cells(leaf.pose.apply(leaf.area.with_span(axis, Span { start: at, end: at })))
  cells.with_span(axis.other(), cells.inset(1).along(axis.other()))
}

// Draws the creases that aren't folded yet, and the number of each fold at the end of its line.
fn draw_lines(edit frame: Frame, zoom: Zoom, leaf: Leaf, app: App) {
  (layout, side) = (app.leaflet.layout, leaf.side_up())
  for axis in Axis.all {
    mark = if axis is :x { "┆" } else { "┄" }
    for strip in layout.panels.strips(axis) {
      fill(
        edit frame,
        line_cells(zoom, leaf, axis, strip.start) else continue,
        mark,
        ink(side, blue),
      )
    }

    // A cut is usually less than a cell from the edge.
    for at in layout.cuts(axis) {
      fill(edit frame, line_cells(zoom, leaf, axis, at) else continue, "╳", ink(side, red))
    }
  }

  for position, fold in app.leaflet.design.folds {
    cells = line_cells(zoom, leaf, fold.axis, fold.at) else continue
    if app.mode == :adjusting_fold(position) {
      fill(edit frame, cells, if fold.axis is :x { "┃" } else { "━" }, ink(side, red))
    }

    number = "{position + 1}"
    (column, row) = if fold.axis is :x {
      (cells.x.start, cells.y.end)
    } else {
      (cells.x.end + 1 - number.size, cells.y.start)
    }

    frame.put(column, row, number, Style { ..ink(side, blue), bold: true })
  }
}

// Writes each face's name on its top edge, with its width if there's room.
fn draw_names(edit frame: Frame, zoom: Zoom, leaf: Leaf, app: App) {
  panels = app.leaflet.layout.panels
  for row, row_span in panels.rows {
    for column, column_span in panels.columns {
      area = Rect { x: column_span, y: row_span }.common(leaf.area)
      if area.is_empty() { continue }

      cells = zoom.cells(leaf.pose.apply(area))
      name = panels.name(Face { side: leaf.side_up(), column, row })
      labels: List<Text> = [" {name} {in_mm(column_span.length())} mm ", " {name} ", name]
      label = labels.first_where(each => each.size <= cells.x.length() - 2) else continue
      frame.put(cells.x.start + 1, cells.y.start, label, ink(leaf.side_up(), gray))
    }
  }
}

table tint(kind: Kind) -> u8 {
  :text    => 254
  :address => 153
  :coupon  => 222
}

// Returns the cells of the item's whole area, to scale. They may run off the leaf.
fn scaled_box(zoom: Zoom, leaf: Leaf, item: Item) -> Rect {
  outer = zoom.cells(leaf.pose.apply(item.area))
  Rect.at(outer.x.start, outer.y.start, max(outer.x.length() - 1, 1), max(outer.y.length() - 1, 1))
}

// An item that passes the leaf's edge by no more than this counts as all on the leaf, since it may
// just have lost its margin to trimming.
const trim_allowance = 10 * mm

// Like `scaled_box`, but an item that's all on the leaf is moved inside the leaf's border, so that
// it gets at least one cell there, however small it is.
fn fitted_box(zoom: Zoom, leaf: Leaf, item: Item, interior: Rect) -> Rect {
  box = scaled_box(zoom, leaf, item)
  if leaf.area.inset(-trim_allowance).contains(item.area) { box.fitted(interior) } else { box }
}

// Returns the part of the box that's for text. A coupon has a border, if that leaves room for any.
fn inside_border(item: Item, box: Rect) -> Rect {
  if item.kind is :coupon and box.x.length() >= 8 and box.y.length() >= 4 {
    box.inset(1)
  } else {
    box
  }
}

// Shows where not to put anything essential.
fn shade_coupon_backs(edit frame: Frame, zoom: Zoom, leaf: Leaf, app: App) {
  interior = zoom.cells(leaf.on_table()).inset(1)
  if interior.is_empty() { return }

  for item in app.leaflet.design.items {
    if item.kind is :coupon and item.side != leaf.side_up() and item.area.overlaps(leaf.area) {
      cells = fitted_box(zoom, leaf, item, interior).common(interior)
      fill(edit frame, cells, "░", ink(leaf.side_up(), tint(:coupon)))
    }
  }
}

fn item_style(app: App, position: Size) -> Style {
  item = app.leaflet.items[position]
  is_flagged = app.leaflet.flags.any(flag => flag.item == position)
  Style {
    color: :numbered(if is_flagged { red } else { black }),
    background: :numbered(tint(item.kind)),
    bold: item.lettering.is_bold,
    reverse: app.selected == position and app.mode is not :adjusting_fold(_),
  }
}

fn is_upside_down_on(leaf: Leaf, item: Item, app: App) -> Bool {
  item.prints_upside_down(app.leaflet.layout) != leaf.is_upside_down()
}

// Returns the positions of the items on the side of the leaf that's up: those that cross a crease,
// and those that don't.
fn items_on(leaf: Leaf, app: App) -> (List<Size>, List<Size>) {
  var across_creases = List<Size>(), within_panels = List<Size>()
  for position, item in app.leaflet.design.items {
    if item.side != leaf.side_up() or not item.area.overlaps(leaf.area) { continue }
    if app.leaflet.layout.panels.areas_under(item.area).size > 1 {
      across_creases.push(position)
    } else {
      within_panels.push(position)
    }
  }

  (across_creases, within_panels)
}

// Draws the item's area without its text. One that has no text is labeled with its kind.
fn draw_box(edit frame: Frame, zoom: Zoom, leaf: Leaf, app: App, position: Size) {
  interior = zoom.cells(leaf.on_table()).inset(1)
  if interior.is_empty() { return }

  item = app.leaflet.items[position]
  (box, style) = (fitted_box(zoom, leaf, item, interior), item_style(app, position))

  // The box may run round a fold, and only this much of it is on the leaf.
  shown = box.common(interior)
  inside = inside_border(item, box)
  if inside == box {
    // With no border, it has the terminal's own background, and only its words have the tint.
    fill(edit frame, shown, " ", Style {})
  } else {
    fill(edit frame, shown, " ", style)
    draw_border(edit frame, box, shown, "╌", "╎", style)
  }

  if item.text.is_empty() {
    draw_label(edit frame, item, inside, shown, is_upside_down_on(leaf, item, app), style)
  }
}

// The label lies in `cells` as the item's text would, but only what's within `shown` is drawn.
fn draw_label(
  edit frame: Frame,
  item: Item,
  cells: Rect,
  shown: Rect,
  is_upside_down: Bool,
  style: Style,
) {
  for row in glyphs.rows("({item.kind.name})", cells, item.is_centered, is_upside_down) {
    up_to_its_end = row.cells.with_span(:x, Span { start: cells.x.start, end: row.cells.x.end })
    fill(edit frame, up_to_its_end.common(shown), " ", style)
    for column, char in row.text.char_list() {
      cell = Point { x: row.cells.x.start + column, y: row.cells.y.start }
      put_within(edit frame, shown, cell, "{char}", style)
    }
  }
}
