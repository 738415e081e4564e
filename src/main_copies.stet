// Keeps a copy of whatever another program has put in design.json, before that's saved over.
part of main

// The copies of what other programs have put in design.json.
type Copies {
  names: List<Text> = [],
  // How many of them the status line has named, after a save that worked.
  told: Size = 0,
  // A copy that failed, and may be there all the same.
  unfinished: Text? = none,
}

const copy_prefix = "design.other-"
const copy_suffix = ".json"

fn copy_name(number: Int) -> Text { "{copy_prefix}{number}{copy_suffix}" }

fn is_copy_name(name: Str) -> Bool {
  name.strip_prefix(copy_prefix)?.strip_suffix(copy_suffix)?.parse_digits(10) is not none
}

// Saves the contents as design.other-N.json, with the lowest N that's free, and returns that name.
fn save_copy(folder: Path, contents: [u8], edit unfinished: Text?) -> Text {
  claim if succeeds {
    path = copy_file(folder, result).path
    io.save_new(path, contents) returned _
      or (io.sync_parent(path) returned _ and any snapshot(read_path, _) returned seen {
        read_path == path and seen.bytes == contents
      })
  }

  // Otherwise a disk that kept failing at the last step would get another copy at every try.
  if unfinished is some(name) {
    path = copy_file(folder, name).path
    if look_at(path).bytes == contents {
      io.sync_parent(path)
      return name
    }
  }

  var number = 0
  loop {
    number += 1
    file = copy_file(folder, copy_name(number))
    if io.exists(file.path) { continue }

    unfinished = file.name
    io.save_new(file.path, contents, 0s) catch io.Error { reason: :exists, .. } { continue }
    return file.name
  }
}

// Returns the names that the status line has yet to give, if there are any.
fn Copies.news(self) -> Text? {
  if @told == @names.size { none } else { @names[@told..].join(", ") }
}

// This names the earlier ones too, since a key or a dialog can take one off the status line before
// it's been read.
fn name_copies(copies: Copies) {
  for name in copies.names {
    Log.line("leaflet: what else was in design.json is kept as {name}")
  }
}
