// Saves the editor's rules with their worked examples, and tells the commissioner how it went.
import ./app { App }
import ./document
import ./examples
import ./explain { Line }
import ./storage
import ./ties

// Returns whether it saved. With `overwrites`, it replaces rules that someone else has changed.
pub fn save(edit state: App, file: Path, overwrites: Bool = false) -> Bool {
  proved require not state.is_searching()

  state.notice = none
  season = state.league
  book = state.rulebook
  worked = examples.choose(season, book.rules(), state.outcome, state.search)
  tie_notes = state.search.findings.map(finding => {
    tied = ties.describe(season, finding.ties)
    document.TieNote {
      text: "If {finding.flip.describe(season)}, nothing separates {tied}.",
      mark: finding.mark(season),
    }
  })

  storage.save_rulebook(
    file,
    in_file => overwrites or in_file == state.saved or in_file == book,
    around => document.write(around, book, worked, tie_notes),
  ) catch e {
    match e {
      storage.Conflict(_) => state.question = :replace_changed_file
      storage.FileProblem(problem) => state.notice = Line {
        text: "Couldn't save: {problem.message}",
        tone: :unresolved,
      }
    }

    return false
  }

  state.saved = book
  state.notice = Line {
    text: "Saved {file.display()}, with {worked.size.with_noun("worked example")}.",
    tone: :settled,
  }

  true
}
