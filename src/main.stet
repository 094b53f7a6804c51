// The command line of `slips`. This is the only module that reads files or prints.
import cli
import io
import printf
import system
import ./scenes

// Finds broken quotation marks in chapters of fiction, and passages that slip out of their scene's
// tense or person.
data Options { chapters: Chapters }

type Chapters = List<cli.FileOrDash> where it.size > 0, "needs a file, or - for standard input"

Options is cli.Cli { chapters as "CHAPTER" }

type Unreadable { message: Text }

const trouble_code: u8 = 2

fn read_text(file: cli.FileOrDash) -> Text {
  bytes = io.reader_or_stdin(file.path()).read_all() catch e { fail Unreadable { message: "{e}" } }

  // UTF-16 can pass for UTF-8, apart from its zero bytes.
  if bytes.utf8() is some(text) and not bytes.has(0) { return text.trim_prefix("\u{feff}") }
  fail Unreadable { message: "\"{file.text()}\": not plain text in UTF-8" }
}

fn report_trouble(message: Str) -> u8 {
  io.report(trouble_code, "slips: {system.unquoted_line(message)}")
}

fn main() -> u8 {
  options = cli.read<Options>("slips") catch e { return cli.report(e) }
  var exit_code: u8 = 0
  for file in options.chapters {
    chapter = read_text(file) catch e {
      exit_code = report_trouble(e.message)
      continue
    }

    name = printf.replace_control_chars(file.text())
    for index, scene in scenes.find(chapter.split_inclusive('\n')) {
      Console.print("{name}:{scene.from + 1}: scene {index + 1}")
    }
  }

  exit_code
}
