// All that the user has chosen: the sheet, its folds in order, and the items on it.
import json { Json }
import ./folding { Fold }
import ./geometry { Rect, Span }
import ./items { Item }
import ./sheet { Sheet }

pub type Design {
  pub readonly sheet: Sheet = Sheet {},
  pub readonly folds: List<Fold> = [],
  // A later item prints on top of an earlier one.
  pub readonly items: List<Item> = [],
}
  claim @folds.all(fold => is_line_on(@sheet, fold))
  claim @items.all(item => is_area_on(@sheet, item.area) and item.view.stage <= @folds.size)

pub Design is Equal
pub Design is Json { is_saved = true }

pub fn is_line_on(sheet: Sheet, fold: Fold) -> Bool { 0 < fold.at < sheet.length(fold.axis) }

fn is_area_on(sheet: Sheet, area: Rect) -> Bool {
  not area.is_empty() and sheet.area().contains(area)
}

pub fn Design.new() -> Design { Design {} }

// The new fold is made last, so every view that there was stays as it was.
pub fn Design.add_fold(edit self, fold: Fold) {
  require is_line_on(@sheet, fold)

  @folds.push(fold)
}

pub fn Design.set_fold(edit self, position: Size, fold: Fold) {
  require is_line_on(@sheet, fold)

  @folds[position] = fold
}

pub fn Design.swap_folds(edit self, one: Size, other: Size) { @folds.swap(one, other) }

// An item that was placed after this fold now belongs to a view with one fold fewer.
pub fn Design.remove_fold(edit self, position: Size) {
  _ = @folds.remove(position)
  for edit item in @items {
    if item.view.stage > position { item.view.stage -= 1 }
  }
}

pub fn Design.add_item(edit self, take item: Item) {
  require is_area_on(@sheet, item.area), item.view.stage <= @folds.size

  @items.push(item)
}

pub fn Design.set_item(edit self, position: Size, take item: Item) {
  require is_area_on(@sheet, item.area), item.view.stage <= @folds.size

  @items[position] = item
}

pub fn Design.remove_item(edit self, position: Size) -> Item { @items.remove(position) }

// Returns the design stretched to another sheet, so that each item keeps its place in its panel.
pub fn Design.on_sheet(self, sheet: Sheet) -> Design {
  var stretched = Design { sheet }
  for fold in @folds {
    at = fold.at * sheet.length(fold.axis) / @sheet.length(fold.axis)
    stretched.add_fold(Fold { ..fold, at: max(at, 1) })
  }

  for item in @items {
    area = Rect {
      x: stretch(item.area.x, @sheet.length(:x), sheet.length(:x)),
      y: stretch(item.area.y, @sheet.length(:y), sheet.length(:y)),
    }

    stretched.add_item(Item { ..item, area })
  }

  stretched
}

// Both ends round as a fold does, so an item that stopped at a fold still does.
fn stretch(span: Span, from: Int, to: Int) -> Span {
  start = span.start * to / from
  Span { start, end: max(span.end * to / from, start + 1) }
}
