// Reads and saves the commissioner's files, and words what goes wrong with them.
import io
import ./document { Document, Surroundings }
import ./league { League }
import ./results
import ./rulebook { Rulebook }

pub data FileProblem { message: Text }

pub fn load_results(path: Path) -> League {
  text = io.read_text(path) catch e { fail FileProblem { message: "{e.unquoted()}" } }
  results.parse(text) catch e {
    fail FileProblem { message: "{path.display()}, line {e.line}: {e.problem}" }
  }
}

// A file that isn't there yet is an empty rulebook.
pub fn load_rulebook(path: Path, has_divisions: Bool) -> Rulebook {
  contents = io.read(path) catch e {
    if e.reason is :missing { return Rulebook.new() }
    fail FileProblem { message: "{e.unquoted()}" }
  }

  read_document(path, contents, has_divisions).rulebook
}

fn read_document(path: Path, contents: [u8], has_divisions: Bool) -> Document {
  text = contents.utf8() else fail FileProblem { message: "{path.display()} isn't UTF-8 text" }
  document.parse(text, has_divisions) catch e {
    fail FileProblem { message: "{path.display()}, line {e.line}: {e.problem}" }
  }
}

// Someone else has changed the rules in the file.
pub data Conflict {}

// The file is read again, so that text which was added to it meanwhile is kept. Its rules are only
// replaced if `may_replace` accepts them.
pub fn save_rulebook(
  path: Path,
  may_replace: pure fn(Rulebook) -> Bool,
  write: pure fn(Surroundings) -> Text,
) {
  io.update(path, had => {
    contents = had else return write(Surroundings {}).into_bytes()

    // Someone else's rules may be for results with divisions, and are asked about like any others.
    current = read_document(path, contents, has_divisions: true)
    if not may_replace(current.rulebook) { fail Conflict {} }
    write(current.surroundings).into_bytes()
  }) catch io.Error(e) {
    fail FileProblem { message: "{e.unquoted()}" }
  }
}
