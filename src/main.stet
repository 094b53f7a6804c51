// The command line of `slips`. This is the only module that reads files or prints.
import cli
import io
import printf
import system
import ./check
import ./drift
import ./person { Person }
import ./report
import ./runs
import ./tense { Tense }
import ./verbs { Verbs }

// Finds broken quotation marks in chapters of fiction, and passages that slip out of their scene's
// tense or person.
data Options {
  chapters: Chapters,
  tense: Tense?,               // find slips against this tense, whatever a scene's own is
  person: Person?,             // find slips against this person, whatever a scene's own is
  verbs: List<cli.File>,       // add this list of verb forms to the built-in one
  sustained: runs.Length = 3,  // report a departure of this many sentences
  voices: Bool,                // list the speech, thought and narration instead
}

type Chapters = List<cli.FileOrDash> where it.size > 0, "needs a file, or - for standard input"

Options is cli.Cli {
  chapters as "CHAPTER"
  tense as "--tense"
  person as "--person"
  verbs as "--verbs FILE"
}

type Unreadable { message: Text }

const findings_code: u8 = 1
const trouble_code: u8 = 2

// Reads standard input if there's no path.
fn read_text(name: Str, path: Path?) -> Text {
  bytes = io.reader_or_stdin(path).read_all() catch e { fail Unreadable { message: "{e}" } }

  // UTF-16 can pass for UTF-8, apart from its zero bytes.
  if bytes.utf8() is some(text) and not bytes.has(0) { return text.trim_prefix("\u{feff}") }
  fail Unreadable { message: "\"{name}\": not plain text in UTF-8" }
}

fn read_verbs(files: [cli.File]) -> Verbs {
  var known = verbs.built_in()
  for file in files {
    list = read_text(file.text(), file.path())
    known.add_list(list) catch e {
      fail Unreadable { message: "{file.text()}:{e.line_number}: {e.problem.message}" }
    }
  }

  known
}

fn report_trouble(message: Str) -> u8 {
  io.report(trouble_code, "slips: {system.unquoted_line(message)}")
}

fn main() -> u8 {
  options = cli.read<Options>("slips") catch e { return cli.report(e) }
  known = read_verbs(options.verbs) catch e { return report_trouble(e.message) }
  settings = drift.Settings {
    verbs: known,
    sustained: options.sustained,
    tense: options.tense,
    person: options.person,
  }

  var exit_code: u8 = 0
  for file in options.chapters {
    chapter = read_text(file.text(), file.path()) catch e {
      exit_code = report_trouble(e.message)
      continue
    }

    name = printf.replace_control_chars(file.text())
    checked = check.chapter(chapter.split_inclusive('\n'), settings)
    output = if options.voices {
      report.separation(name, checked)
    } else {
      report.findings(name, checked)
    }

    io.with_stdout(add => add(output)) catch e { return report_trouble("output was lost: {e}") }

    if not options.voices and checked.any(placed => placed.scene.has_findings()) {
      exit_code = max(exit_code, findings_code)
    }
  }

  exit_code
}
