// The state of the editor, and what the user can do to it. This knows nothing about the screen.
part app_folds, app_items, app_arranging, app_list

import ./addresses { Listing }
import ./design { Design, is_line_on }
import ./folding { Fold, Leaf }
import ./geometry { Axis, Point, Rect, Span, mm }
import ./items { Item, Kind, Lettering, tidied }
import ./leaflet { Leaflet }
import ./mailing { Choice, Mailing, uses_column }
import ./panels { Face }
import ./report
import ./scene { Scene, View }
import ./sheet { Sheet }
import ./typeset { typeset }

// What the keys work on.
pub type Mode =
  | browsing
  // The fold at this position in the order.
  | adjusting_fold(Size)
  // The item at this position in the design, or else a new one.
  | typing(Size?, Item)
  | moving(Size)
  | resizing(Size)
  | choosing_sheet(Sheet)
  | confirming_print
  | confirming_mailing(Frozen<Mailing>)
  | reading_help
  | reading_report

// A design, and the view that it was being edited in.
data Version { design: Frozen<Design>, view: View }

pub type App {
  pub readonly leaflet: Frozen<Leaflet>,
  pub readonly view: View = View {},
  // A place in the view, which is always on the paper.
  pub readonly cursor: Point,
  // The position of an item that's under the cursor.
  pub readonly selected: Size? = none,
  pub readonly mode: Mode = :browsing,
  pub readonly listing: Listing = :missing,
  // The position in the list of the recipient who's showing.
  pub readonly showing: Size = 0,
  due_reading: Purpose? = none,
  clipboard: Item? = none,
  // The leaflet that's to be printed, as it was when its flags were checked.
  due_print: Frozen<Leaflet>? = none,
  due_mailing: MailingRequest? = none,
  past: List<Version> = [],
  future: List<Version> = [],
  // All the steps of one move or resize are undone together.
  is_mid_adjustment: Bool = false,
  // The text that's being typed.
  pub draft: Text = "",
  // What happened at the last key, if that needs saying.
  pub notice: Text = "",
}
  // The item that's being typed is ready to go into the design as it is now.
  claim match @mode {
    :typing(none, item) => item.lies_flat(@leaflet.layout)
    :typing(some(position), item) => @leaflet.design.items.get(position) == item
    else => true
  }

  claim if @clipboard is some(item) { not item.area.is_empty() }

  // The leaflet is always for the recipient who's said to be showing.
  claim @leaflet.recipient == @listing.recipient(@showing)

  // Only `confirm_print` lets a leaflet with flags go to print.
  claim every method except [confirm_print] {
    @due_print == old @due_print
      or not (@due_print is some(due) and (due.flags.size > 0 or due.is_split))
  }

  // Only `confirm_mailing` lets a mailing with flags be saved, or leaves anybody out.
  claim every method except [confirm_mailing] {
    @due_mailing == old @due_mailing
      or if @due_mailing is some(due) {
        due.choice is :everybody
          and due.mailing.flagged.is_empty()
          and not due.mailing.leaflet.is_split
      }
  }

pub fn App.new(take design: Design) -> App {
  claim result.leaflet.design == design and result.due_print is none
  claim result.due_mailing is none

  cursor = design.sheet.area().middle()
  var app = App { leaflet: Frozen.of(Leaflet(design)), cursor }
  app.point_at(cursor)
  app
}

pub fn App.scene(self) -> read Scene { @leaflet.layout.scene(@view) }

fn App.patch_at_cursor(self) -> Leaf {
  claim @leaflet.layout.has_flat_part(@view, result)

  @scene().patch_at(@cursor) else panic("the cursor is off the paper")
}

// Returns the place on the sheet that's under the cursor.
pub fn App.place(self) -> Point { @patch_at_cursor().pose.inverse().apply_to_point(@cursor) }

pub fn App.face(self) -> Face {
  @leaflet.layout.panels.face_at(@patch_at_cursor().side_up(), @place())
    else panic("the cursor is off the sheet")
}

// Puts the cursor as near to this point as the paper reaches, and selects the top item there.
fn App.point_at(edit self, point: Point) {
  outline = @scene().outline
  @cursor = Point {
    x: point.x.clamp(outline.x.start, outline.x.end - 1),
    y: point.y.clamp(outline.y.start, outline.y.end - 1),
  }

  (side, place) = (@face().side, @place())
  @selected =
    @leaflet.design.items.find_last_where(item => item.side == side and item.area.has(place))
}

pub fn App.move_cursor(edit self, by: Point) {
  @point_at(Point { x: @cursor.x + by.x, y: @cursor.y + by.y })
}

// Shows another view. The cursor stays over the same spot on the table if there's still paper
// there.
fn App.look(edit self, view: View) {
  x = if view.is_turned == @view.is_turned { @cursor.x } else { -1 - @cursor.x }
  @view = view
  point = Point { x, y: @cursor.y }
  @point_at(if @scene().outline.has(point) { point } else { @scene().outline.middle() })
}

pub fn App.turn_over(edit self) { @look(View { ..@view, is_turned: not @view.is_turned }) }

pub fn App.open_fold(edit self) {
  if @view.stage == 0 { return @say("It's already flat.") }
  @look(View { ..@view, stage: @view.stage - 1 })
}

pub fn App.close_fold(edit self) {
  if @leaflet.design.folds.is_empty() { return @say("Add a fold line first, with v or h.") }
  if @view.stage == @leaflet.design.folds.size { return @say("It's already closed.") }
  @look(View { ..@view, stage: @view.stage + 1 })
}

pub fn App.offer_sheet(edit self, sheet: Sheet) { @mode = :choosing_sheet(sheet) }

pub fn App.use_sheet(edit self, sheet: Sheet) {
  @finish()
  @change(@leaflet.design.on_sheet(sheet))
}

// If anything is flagged, the user has to see that first.
pub fn App.ask_to_print(edit self) {
  claim @due_print == @leaflet or @mode is :confirming_print

  if report.warnings(@leaflet.value).is_empty() {
    @due_print = @leaflet
  } else {
    @mode = :confirming_print
  }
}

pub fn App.confirm_print(edit self) {
  claim @due_print == old @leaflet

  @finish()
  @due_print = @leaflet
}

// Returns the leaflet once for each print that was asked for. The caller writes the file.
pub fn App.take_print_request(edit self) -> Frozen<Leaflet>? {
  claim result == old @due_print and @due_print is none

  @due_print.take()
}

pub fn App.open_help(edit self) { @mode = :reading_help }

pub fn App.open_report(edit self) { @mode = :reading_report }

pub fn App.finish(edit self) {
  @mode = :browsing
  @is_mid_adjustment = false
}

pub fn App.say(edit self, notice: Str) { @notice = notice }

// Every edit goes through here, so that it can be undone.
fn App.change(edit self, take design: Design) {
  claim @leaflet.design == design

  if design == @leaflet.design { return }
  if not @is_mid_adjustment { @past.push(@version()) }
  @is_mid_adjustment = @mode is :moving(_) | :resizing(_)
  @future.clear()
  @adopt(design, View { ..@view, stage: min(@view.stage, design.folds.size) })
}

fn App.adopt(edit self, take design: Design, view: View) {
  // An item that's being typed was fitted to the old design.
  if @mode is :typing(_, _) { @finish() }
  @leaflet = Frozen.of(Leaflet(design, copy @leaflet.recipient))
  @look(view)
}

fn App.version(self) -> Version { Version { design: Frozen.of(@leaflet.design), view: @view } }

pub fn App.was_edited(self) -> Bool { not (@past.is_empty() and @future.is_empty()) }

pub fn App.undo(edit self) {
  earlier = @past.pop() else return @say("There's nothing to undo.")
  @future.push(@version())
  @adopt(earlier.design.value, earlier.view)
}

pub fn App.redo(edit self) {
  later = @future.pop() else return @say("There's nothing to redo.")
  @past.push(@version())
  @adopt(later.design.value, later.view)
}
