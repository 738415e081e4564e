// Reads addresses.csv, which is never written.
part of main

fn read_list(folder: Path) -> Listing {
  seen = look_at(list_file(folder).path) catch e {
    return :refused(:unreadable(match e {
      Unreadable(why) => why
      io.Error(error) => :failed(error.reason)
    }))
  }

  Listing.of(seen.bytes else return :missing)
}

// Reads the list again if that has been asked for.
fn reread_list(folder: Path, edit app: App) {
  purpose = app.take_list_request() else return
  app.use_list(read_list(folder))
  match purpose {
    :to_look => app.say(report.list_summary(app.listing))
    :to_mail => app.ask_to_mail()
  }
}
