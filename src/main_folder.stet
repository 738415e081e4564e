// The leaflet's folder, and the files that are in it.
part of main

// `name` is what the user knows it by.
data LeafletFile { name: Text, path: Path }

fn design_file(folder: Path) -> LeafletFile {
  LeafletFile { name: "design.json", path: "{folder}/design.json" }
}

fn print_file(folder: Path) -> LeafletFile {
  LeafletFile { name: "print.pdf", path: "{folder}/print.pdf" }
}

fn mailing_file(folder: Path) -> LeafletFile {
  LeafletFile { name: "mailing.pdf", path: "{folder}/mailing.pdf" }
}

fn list_file(folder: Path) -> LeafletFile {
  LeafletFile { name: "addresses.csv", path: "{folder}/addresses.csv" }
}

fn copy_file(folder: Path, name: Str) -> LeafletFile {
  LeafletFile { name, path: "{folder}/{name}" }
}

// That includes the copies that earlier runs have kept.
fn leaflet_files(folder: Path) -> List<LeafletFile> {
  copies =
    io.list_names(folder).filter(name => is_copy_name(name)).map(name => copy_file(folder, name))
  [list_file(folder), design_file(folder)] + copies + [print_file(folder), mailing_file(folder)]
}

// Two copies of the program would each save over the other's work.
fn claim_folder(folder: Path) -> io.Lock {
  io.make_folders(folder) catch e { fail Failure { message: "can't make the folder: {e}" } }
  io.lock("{folder}/", 0s) catch e {
    if e.reason is :busy {
      fail Failure { message: "that leaflet is open in another window" }
    }

    fail Failure { message: "can't lock the folder: {e}" }
  }
}

fn look_at(path: Path) -> Snapshot {
  claim before snapshot(read_path, _) {
    last io.stat(read_path) returned found and (found is none or found?.kind == :file)
  }

  match io.stat(path)?.kind {
    none | some(:file) => snapshot(path)
    some(:folder) => fail io.error(path, :is_folder)
    some(kind) => fail Unreadable.not_file(kind)
  }
}
