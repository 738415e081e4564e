// Reads addresses.csv, which is never written.
part of main

fn read_list(folder: Path) -> Listing {
  seen = look_at(list_file(folder).path) catch e {
    return :refused(:unreadable(match e {
      NotFile(odd) => "{odd}"
      io.Error(error) => in_brief(error.reason)
    }))
  }

  Listing.of(seen.bytes else return :missing)
}

// Why the list can't be read. A status line of 80 columns has room for just 18 characters of this.
fn in_brief(reason: system.FsError) -> Text {
  match reason {
    :invalid => "it's a link loop"
    :changed => "it keeps changing"
    :too_many => "too much is open"
    :other => "a system error"
    else => "{reason}"
  }
}

// Reads the list again if that has been asked for.
fn reread_list(folder: Path, edit app: App) {
  purpose = app.take_list_request() else return
  app.use_list(read_list(folder))
  match purpose {
    :to_look => app.say(report.list_summary(app.listing))
    :to_mail => app.ask_to_mail()
  }
}
