// Reads the commissioner's files, and words what goes wrong with them.
import io
import ./document { Document }
import ./league { League }
import ./results

pub data FileProblem { message: Text }

pub fn load_results(path: Path) -> League {
  text = io.read_text(path) catch e { fail FileProblem { message: "{e.unquoted()}" } }
  results.parse(text) catch e {
    fail FileProblem { message: "{path.display()}, line {e.line}: {e.problem}" }
  }
}

// A file that isn't there yet is an empty rulebook.
pub fn load_rulebook(path: Path) -> Document {
  text = io.read_text(path) catch e {
    if e.reason is :missing { return Document {} }
    fail FileProblem { message: "{e.unquoted()}" }
  }

  document.parse(text) catch e {
    fail FileProblem { message: "{path.display()}, line {e.line}: {e.problem}" }
  }
}
