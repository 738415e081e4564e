// Why a file can't be read, in words that leave out its path.
import system { FileKind, FsError }

pub type Unreadable = not_file(FileKind) | failed(FsError)

// After saying that the list is refused, a status line of 80 columns has room for just 18
// characters of this.
pub Unreadable is Shown {
  fn text(self) -> LogLine {
    match self {
      :not_file(:pipe) => "it's a pipe"
      :not_file(:socket) => "it's a socket"
      :not_file(:char_device | :block_device) => "it's a device"
      :not_file(_) => "it isn't a file"
      :failed(:invalid) => "it's a link loop"
      :failed(:changed) => "it keeps changing"
      :failed(:too_many) => "too much is open"
      :failed(:other) => "a system error"
      :failed(reason) => "{reason}"
    }
  }
}
