// Saves the print and the mailing, and says how to print them.
part of main

// Saves a print if one has been asked for.
fn save_print(folder: Path, edit app: App) {
  claim before io.save(path, contents, _) {
    path == print_file(folder).path
      and protect_others(folder, print_file(folder)) returned _
      and last App.take_print_request returned some(due)
      and contents == printing.pdf(due.items, due.layout).contents.bytes
  }

  leaflet = app.take_print_request() else return
  pdf = printing.pdf(leaflet.items, leaflet.layout)
  {
    protect_others(folder, print_file(folder))
    io.save(print_file(folder).path, pdf.contents)
  } catch e {
    return app.say("The print isn't saved: {e}")
  }

  edge = printing.flip_edge(leaflet.design.sheet)
  how = if pdf.is_two_sided { "two-sided, flipped on the {edge.name} edge" } else { "one-sided" }
  app.say("Saved print.pdf. Print it at actual size, {how}.")
}

// Saves a mailing if one has been asked for.
fn save_mailing(folder: Path, edit app: App) {
  claim before io.save(path, contents, _) {
    path == mailing_file(folder).path
      and protect_others(folder, mailing_file(folder)) returned _
      and last App.take_mailing_request returned some(due)
      and contents == due.mailing.pdf(due.mailing.chosen(due.choice)).contents.bytes
  }

  request = app.take_mailing_request() else return
  recipients = request.mailing.chosen(request.choice)
  if recipients.is_empty() { return app.say("That leaves nobody, so nothing is saved.") }

  pdf = request.mailing.pdf(recipients)
  is_durable = write_mailing(folder, pdf.contents) catch e {
    return app.say("The mailing isn't saved: {e}")
  }

  if not is_durable {
    return app.say("The new mailing.pdf is in place, but the disk then failed. Save it again.")
  }

  counts =
    "{recipients.size} saved, {request.mailing.list.recipients.size - recipients.size} left out"
  edge = printing.flip_edge(request.mailing.leaflet.design.sheet)
  how = if pdf.is_two_sided { "Flip it on the {edge.name} edge" } else { "Print it one-sided" }
  app.say("Saved mailing.pdf: {counts}. {how}.")
}

// If this fails, the earlier mailing is still there. It returns false if just the last step failed,
// which comes after the file has been replaced.
fn write_mailing(folder: Path, contents: [u8]) -> Bool {
  file = mailing_file(folder)
  protect_others(folder, file)
  earlier = io.stat(file.path)
  io.save(file.path, contents) catch e {
    if io.stat(file.path) == earlier { fail e }
    return false
  }

  true
}
