// Saves the map, unless that would destroy the setup file or anything else but a picture.
import cli
import io

pub type Refusal = is_setup | not_a_ppm(name: Text) | unreadable(io.Error)

pub fn Refusal.message(self) -> Text {
  match self {
    :is_setup => "--map would overwrite the setup file"
    :not_a_ppm(name) => "--map would overwrite {name}, which isn't a PPM"
    :unreadable(error) => "--map won't replace a file that it can't read: {error}"
  }
}

// Whether a file has nothing to lose but a picture: it's empty, or it begins as a PPM does.
spec fn is_expendable(contents: [u8]) -> Bool {
  contents.is_empty()
    or (contents.size >= 3
      and contents[0] == 'P'
      and contents[1] is '3' | '6'
      and contents[2] is ' ' | '\t'..='\r')
}

// Whether a path has been looked at, and any regular file there was read and found expendable.
pub spec fn was_found_expendable(path: Path) -> Bool {
  any io.stat(looked_at) returned found {
    looked_at == path
      and if found?.kind is :file {
        every contents: List<u8> {
          if io.holds(path.display(), contents) { is_expendable(contents) }
        }
      }
  }
}

// This takes the finished picture, so that the file is looked at just before it's replaced. It
// fails with a `Refusal`, or with an `io.Error` if the map can't be written.
pub fn save(file: cli.File, ppm: [u8], setup_file: cli.File) {
  refuse_setup(file, setup_file)
  is_allowed = may_replace(file.path()) catch e { fail Refusal.unreadable(e) }
  if not is_allowed { fail Refusal.not_a_ppm(file.text()) }

  io.save(file.path(), ppm)
}

pub fn refuse_setup(file: cli.File, setup_file: cli.File) {
  if io.is_same_file(file.path(), setup_file.path()) { fail Refusal.is_setup }
}

// Only a regular file is read, since `io.save` replaces nothing else, and a device could wait.
fn may_replace(path: Path) -> Bool {
  if io.stat(path)?.kind is not :file { return true }

  var start = [u8(0); 3]
  size = io.open(path).read_at(0, edit start)
  size == 0 or (size == 3 and start is ['P', '3' | '6', ' ' | '\t'..='\r'])
}
