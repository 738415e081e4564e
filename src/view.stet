// What the screen shows, and what each key does.
import extra/term_ui as ui
import extra/tui { Key, Style }
import ./app { App }
import ./geometry { Point, in_mm, mm }
import ./items { Kind }
import ./mailing { Mailing }
import ./picture
import ./report
import ./sheet { Sheet, all_sheets }

pub const sidebar_width = 31
pub const mailing_dialog_width = 76

// This runs again after every key, so change the state only inside a handler.
pub fn show(edit app: App) {
  ui.intercept_keys(_ => {
    app.notice.clear()
    false
  })

  title_bar(app)
  recipient_bar(app)
  ui.with_size((columns, _) => ui.row(height: :fill, gap: 1, () => {
    ui.canvas((edit frame) => picture.draw(edit frame, app))
    if columns >= 2 * sidebar_width { sidebar(app) }
  }))

  status_line(app)
  ui.column(height: :fixed(2), () => keys(edit app))
}

// Shows the hints or the dialog for the current mode, and handles its keys.
fn keys(edit app: App) {
  match app.mode {
    :browsing => browsing_keys(edit app)
    :adjusting_fold(position) => fold_keys(edit app, position)
    :typing(_, item) => typing_dialog(edit app, item.kind)
    :moving(position) => if adjustment("move it") is some(step) { app.move_item(position, step) }
    :resizing(position) => if adjustment("move its bottom right corner") is some(step) {
      app.resize_item(position, step)
    }
    :choosing_sheet(offered) => sheet_dialog(edit app, offered)
    :confirming_print => print_dialog(edit app)
    :confirming_mailing(mailing) => mailing_dialog(edit app, copy mailing)
    :reading_help => help_dialog(edit app)
    :reading_report => report_dialog(edit app)
  }

  if app.mode is not :browsing and is_done() { app.finish() }
}

fn title_bar(app: App) {
  layout = app.leaflet.layout
  seen = report.face_names(layout.faces_in(app.view), layout)
  ui.row(gap: 2, padding: (1, 0), style: Style { reverse: true }, () => {
    ui.label(report.view_name(app.view, layout), style: Style { bold: true, reverse: true })
    ui.label("The reader sees {seen}", style: Style { reverse: true }, width: :fill)
    ui.label(app.leaflet.design.sheet.title(), style: Style { reverse: true })
  })
}

// It has a row of its own, since the sidebar is too narrow for the longest name.
fn recipient_bar(app: App) {
  name = report.recipient_name(app.listing, app.showing) else return
  ui.row(gap: 2, padding: (1, 0), () => {
    ui.label(name, style: Style { bold: true })
    if app.mode is :browsing { hints("<,> step  L reread  P save the mailing") }
  })
}

fn heading(title: Str) { ui.label(title, style: Style { color: :cyan, bold: true }) }

fn sidebar(app: App) {
  ui.column(width: :fixed(sidebar_width), () => {
    findings(app)

    // The picture often has too few cells for an item's text, so it gets the rows that are left.
    if app.selected is some(position) {
      item = app.leaflet.items[position]
      ui.column(height: :fill, () => {
        heading(item.kind.title)
        ui.text(item.text)
      })
    }
  })
}

fn findings(app: App) {
  if app.listing is :refused(refusal) {
    heading("addresses.csv is refused")
    ui.text("Why: {refusal.reason()}.", style: Style { color: :red })
  }

  heading("Folds")
  if app.leaflet.design.folds.is_empty() {
    ui.text("None yet. Point where one should go, and press v or h.")
  }

  for position, fold in app.leaflet.design.folds {
    style = Style { reverse: app.mode == :adjusting_fold(position) }
    ui.label(report.fold_summary(position, fold), style: style)
  }

  warnings = report.warnings(app.leaflet)
  if not warnings.is_empty() { heading("Flagged ({warnings.size})") }
  for warning in warnings { ui.text("! {warning}", style: Style { color: :red }) }

  heading("Panels")
  for fact in report.panel_facts(app.leaflet.layout) { ui.text(fact) }
}

// It has all that the sidebar may have no room for.
fn report_dialog(edit app: App) {
  ui.dialog("report", "Report", width: :percent(90), height: :percent(90), () => {
    ui.scroll("lines", () => {
      if report.recipient_name(app.listing, app.showing) is some(name) { ui.text(name) }
      findings(app)
      heading("What the reader meets")
      for line in report.walk_through(app.leaflet) { ui.text(line) }
    })

    hints("Arrows scroll  Enter close")
    if is_done() { app.finish() }
  })
}

fn status_line(app: App) {
  if not app.notice.is_empty() {
    return ui.label(app.notice, style: Style { color: :yellow, bold: true })
  }

  if app.mode is :adjusting_fold(position) {
    return ui.label("Fold {report.fold_summary(position, app.leaflet.design.folds[position])}")
  }

  if app.selected is some(position) {
    return ui.label(report.item_summary(app.leaflet.items[position], app.leaflet.layout))
  }

  panels = app.leaflet.layout.panels
  outline = app.scene().outline
  across = in_mm(app.cursor.x - outline.x.start)
  down = in_mm(app.cursor.y - outline.y.start)
  face = app.face()
  ui.label(
    "{panels.name(face)}, with {panels.name(face.reverse())} behind it. {across} mm across, {down} mm down"
  )
}

fn key_run(key: Str) -> tui.Run {
  tui.Run { text: key, style: Style { color: :cyan, bold: true } }
}

// Two spaces separate the hints, and each begins with its key.
fn hints(line: Str) {
  var runs = List<tui.Run>()
  for hint in line.split_text("  ") {
    (key, action) = hint.cut(' ')
    runs.push(key_run(key))
    runs.push(tui.Run { text: " {action else ""}  " })
  }

  ui.styled_text(runs, wraps: false)
}

// Returns how far an arrow key asks to go, if one was pressed.
fn arrow() -> Point? {
  for (key, x, y) in [(Key.left, -1, 0), (Key.right, 1, 0), (Key.up, 0, -1), (Key.down, 0, 1)] {
    if ui.is_pressed(key) { return Point { x: x * 10 * mm, y: y * 10 * mm } }
    if ui.is_pressed(key, mods: :shift) { return Point { x: x * mm, y: y * mm } }
  }

  none
}

fn view_keys(edit app: App) {
  if ui.is_pressed(:char('o')) { app.open_fold() }
  if ui.is_pressed(:char('f')) { app.close_fold() }
  if ui.is_pressed(:char(' ')) { app.turn_over() }
}

fn browsing_keys(edit app: App) {
  hints("o open  f fold  Space turn over  v,h add fold line  l adjust lines  ? help")
  if app.selected is none {
    hints("t text  a address  c coupon  Tab next item  u undo  i report  p print  q quit")
  } else {
    hints("Enter retype  m move  r resize  z text size  j center  e essential  x cut")
  }

  view_keys(edit app)
  if arrow() is some(step) { app.move_cursor(step) }
  if ui.is_pressed(:char('v')) { app.add_fold(:x) }
  if ui.is_pressed(:char('h')) { app.add_fold(:y) }
  if ui.is_pressed(:char('l')) { app.adjust_folds() }
  item_keys(edit app)
  if ui.is_pressed(:char('u')) { app.undo() }
  if ui.is_pressed(:char('U')) { app.redo() }
  if ui.is_pressed(:char('n')) { app.offer_sheet(app.leaflet.design.sheet) }
  if ui.is_pressed(:char('?')) { app.open_help() }
  if ui.is_pressed(:char('p')) { app.ask_to_print() }
  list_keys(edit app)
  if ui.is_pressed(:char('i')) { app.open_report() }
  if ui.is_pressed(:char('q')) { ui.quit() }
}

fn item_keys(edit app: App) {
  if ui.is_pressed(:char('t')) { app.begin_item(:text) }
  if ui.is_pressed(:char('a')) { app.begin_item(:address) }
  if ui.is_pressed(:char('c')) { app.begin_item(:coupon) }
  if ui.is_pressed(:tab) { app.select_next() }
  if ui.is_pressed(:enter) { app.begin_retyping() }
  if ui.is_pressed(:char('m')) { app.begin_moving() }
  if ui.is_pressed(:char('r')) { app.begin_resizing() }
  if ui.is_pressed(:char('z')) { app.next_lettering() }
  if ui.is_pressed(:char('j')) { app.toggle_centered() }
  if ui.is_pressed(:char('e')) { app.toggle_essential() }
  if ui.is_pressed(:char('x')) { app.cut() }
  if ui.is_pressed(:char('y')) { app.paste() }
}

fn list_keys(edit app: App) {
  if ui.is_pressed(:char('>')) { app.step_recipient(1) }
  if ui.is_pressed(:char('<')) { app.step_recipient(-1) }
  if ui.is_pressed(:char('L')) { app.ask_to_read_list(:to_look) }
  if ui.is_pressed(:char('P')) { app.ask_to_read_list(:to_mail) }
}

fn adjustment(action: Str) -> Point? {
  hints("Arrows {action} by 10 mm  Shift-arrows by 1 mm")
  hints("Enter done")
  arrow()
}

fn is_done() -> Bool { ui.is_pressed(:enter) or ui.is_pressed(:escape) }

fn fold_keys(edit app: App, position: Size) {
  hints("Arrows move (Shift: 1 mm)  d direction  - earlier  + later  s space evenly")
  hints("Tab next line  x remove  o open  f fold  Space turn over  Enter done")
  view_keys(edit app)
  if arrow() is some(step) { app.move_fold(position, step) }
  if ui.is_pressed(:tab) { app.choose_next_fold(position) }
  if ui.is_pressed(:char('d')) { app.change_direction(position) }
  if ui.is_pressed(:char('-')) { app.reorder_fold(position, is_later: false) }
  if ui.is_pressed(:char('+')) { app.reorder_fold(position, is_later: true) }
  if ui.is_pressed(:char('s')) { app.space_folds_evenly(position) }
  if ui.is_pressed(:char('x')) { app.remove_fold(position) }
}

fn typing_dialog(edit app: App, kind: Kind) {
  ui.dialog("typing", kind.title, width: :fixed(60), gap: 1, () => {
    if ui.text_input("draft", edit app.draft, max_rows: 10) { app.accept_draft() }
    hints("Enter done  Ctrl-J new line  Esc cancel")

    // If there are very many, they scroll by themselves, so that the draft stays in view.
    if app.listing is :found(list) {
      ui.scroll("fields", takes_focus: false, height: :at_most(8), () => {
        ui.text("Fields: {list.names.map(name => "\{{name}}").join(" ")}")
      })
    }

    if ui.is_pressed(:escape) { app.finish() }
  })
}

fn sheet_dialog(edit app: App, offered: Sheet) {
  sheets = all_sheets()
  ui.dialog("sheet", "Paper", height: :fixed(sheets.size + 3), () => {
    before = sheets.find(offered) else panic("every sheet is listed")
    after = ui.list("sheets", sheets.size, before, position => {
      each = sheets[position]
      ui.label("{each.title().pad_end(20)}{in_mm(each.length(:x))} × {in_mm(each.length(:y))} mm")
    })

    if after != before { app.offer_sheet(sheets[after]) }

    hints("Enter stretch the design to fit  Esc cancel")
    if ui.is_pressed(:enter) { app.use_sheet(sheets[after]) }
    if ui.is_pressed(:escape) { app.finish() }
  })
}

fn print_dialog(edit app: App) {
  // A print is only confirmed by `y`, in a dialog that lists every flag of the same leaflet.
  claim before App.confirm_print(confirming) {
    last ui.is_pressed(key: :char('y')) returned true and every flag in confirming.leaflet.flags {
      any ui.text(line) returned _ {
        line == "! {report.flag_line(flag, confirming.leaflet.value)}"
      }
    }
  }

  // It lists the warnings that aren't about an item too.
  claim before App.confirm_print(confirming) {
    every warning in report.warnings(confirming.leaflet.value) {
      any ui.text(line) returned _ { line == "! {warning}" }
    }
  }

  ui.dialog("print", "Save it for printing, despite these flags?", width: :fixed(68), () => {
    hints("y save it anyway  Esc go back  PgDn scroll")
    for warning in report.warnings(app.leaflet.value) {
      ui.text("! {warning}", style: Style { color: :red })
    }

    if ui.is_pressed(:char('y')) { app.confirm_print() }
    if ui.is_pressed(:escape) or ui.is_pressed(:char('n')) { app.finish() }
  })
}

fn mailing_dialog(edit app: App, mailing: Frozen<Mailing>) {
  proved require app.mode == :confirming_mailing(mailing)

  // A mailing is only confirmed in a dialog that lists all of its flags.
  claim before App.confirm_mailing(confirming, _) {
    confirming.mode == :confirming_mailing(mailing)
      and every warning in report.mailing_warnings(mailing.value) {
        any ui.text(line) returned _ { line == "! {warning}" }
      }
  }

  // That takes `y` for everybody, or `s` to leave rows out.
  claim before App.confirm_mailing(_, choice) {
    last ui.is_pressed(key: :char(if choice is :everybody { 'y' } else { 's' })) returned true
  }

  warnings = report.mailing_warnings(mailing.value)
  title = "Save the mailing, despite {warnings.size.with_noun("flag", "flags")}?"
  ui.dialog("mailing", title, width: :fixed(mailing_dialog_width), () => {
    skip_hint = if mailing.names_rows() { "  s leave out the rows" } else { "" }
    hints("y save for everybody{skip_hint}  Esc go back  PgDn scroll")
    for warning in warnings { ui.text("! {warning}", style: Style { color: :red }) }

    if ui.is_pressed(:char('y')) {
      app.confirm_mailing(:everybody)
    } else if mailing.names_rows() and ui.is_pressed(:char('s')) {
      app.confirm_mailing(:all_but_named_rows)
    }

    if ui.is_pressed(:escape) or ui.is_pressed(:char('n')) { app.finish() }
  })
}

const help = [
  ("Arrows", "Move the cursor by 10 mm, or by 1 mm with Shift"),
  ("v h", "Add a vertical or horizontal fold line at the cursor"),
  ("l", "Adjust the lines: their places, order and directions"),
  ("f o", "Make the next fold, or open the last one"),
  ("Space", "Turn it over"),
  ("t a c", "Place text, an address area or a tear-off coupon"),
  ("Tab", "Go to the next item"),
  ("Enter", "Retype the item's text"),
  ("m r", "Move or resize the item"),
  ("z j", "Change the size of its text, or center it"),
  ("e", "Mark it as essential, or not"),
  ("x y", "Cut it, and paste it in any view"),
  ("u U", "Undo and redo"),
  ("n", "Choose the paper"),
  ("i", "Read the report: flags, trimming and each stage"),
  ("p", "Save the two flat sides as a PDF, for printing"),
  ("\{Name}", "In any text, stands for that column of addresses.csv"),
  ("< > L", "Show the previous or next recipient, or reread the list"),
  ("P", "Check every recipient, and save them all as mailing.pdf"),
  ("q", "Quit. The design is saved as you go"),
]

fn help_dialog(edit app: App) {
  ui.dialog("help", "Keys", width: :fixed(68), () => {
    for (keys, action) in help {
      ui.styled_text([key_run(keys.pad_end(8)), tui.Run { text: action }])
    }

    ui.text("F is the front of the sheet and B is the back. B2 is behind F2.", style: Style {
      dim: true,
    })

    hints("Enter close")
    if is_done() { app.finish() }
  })
}
