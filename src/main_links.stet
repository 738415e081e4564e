// A save goes through a symbolic link, so any name in the folder may lead to another of the
// leaflet's files. This finds out before anything is written.
part of main

type SameFile { other: Text }

SameFile is Shown {
  fn text(self) -> LogLine { "it's the same file as {@other}" }
}

// Linux takes a longer chain of links than this to be a loop.
const most_links = 40

// Fails if this file is the same as another of the leaflet's.
fn protect_others(folder: Path, file: LeafletFile) {
  others = leaflet_files(folder).filter(other => other.name != file.name)
  own = unless_astray(() => destination(folder, file.name))
  for other in others {
    // Hard links are one file in two places, and a link to a missing file has only a place.
    if unless_astray(() => io.is_same_file(file.path, other.path)) == true
        or (own is not none and unless_astray(() => destination(folder, other.name)) == own) {
      fail SameFile { other: other.name }
    }
  }

  // Nor may a save make a file that would pass for a kept copy.
  if own is some(other) and is_copy_name(other) { fail SameFile { other } }
}

// A link that leaves the folder, loops or goes through a missing folder leads to nothing that's
// saved.
fn unless_astray<T: Owned>(look: fn() -> T? fails io.Error) -> T? {
  look() catch io.Error { reason: :denied | :invalid | :missing | :not_folder, .. } { none }
}

// Returns the place below the folder that a name leads to. There needn't be a file there yet, since
// a save would make one.
fn destination(folder: Path, name: Str) -> Text? {
  var place = copy name
  for _ in 0..=most_links {
    path = try folder.inside(place)
    if io.stat_no_follow(path)?.kind != :link { return place }

    top = io.real_path(folder)
    target = system.decode_file_name(file_details.link_target(path))
    whole = without_dots(if target.starts_with("/") { target } else { "{top}/{place}/../{target}" })
    place = file_details.resolve_inside_text(folder, try whole.strip_prefix("{top}/"), :keep_link)
  }

  none
}

fn without_dots(absolute: Str) -> Text {
  var names = List<Text>()
  for name in absolute.split('/') {
    match name {
      "" | "." => {}
      ".." => _ = names.pop()
      else => names.push(name)
    }
  }

  "/" + names.join("/")
}
