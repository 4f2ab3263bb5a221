// Reads the commissioner's files, and words what goes wrong with them.
import io
import ./league { League }
import ./results

pub data FileProblem { message: Text }

pub fn load_results(path: Path) -> League {
  text = io.read_text(path) catch e { fail FileProblem { message: "{e.unquoted()}" } }
  results.parse(text) catch e {
    fail FileProblem { message: "{path.display()}, line {e.line}: {e.problem}" }
  }
}
