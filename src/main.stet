// point VERSES --syllables FILE --pattern FILE
//
// Prints the choir's copy. It exits with 1 if a line is flagged or --unlisted passes over one, with
// 2 if an option or a file can't be used, and with 3 if the output couldn't be written.
import cli
import io
import system
import ./flags { Flag }
import ./input { BadInput, Mistake }
import ./pattern
import ./psalm
import ./selection
import ./sheet
import ./syllable_list
import ./unlisted
import ./verse_file

type Width = Int where it >= 1

// Fits marked psalm verses to a chant, and prints the choir's copy.
data Options {
  verses: cli.File,  // a verse on each line, with * between its halves and ^ before each stress
  syllables: cli.File,  // the words, divided like shep-herd
  pattern: cli.File,  // the melody for each half of a verse, and any intonation or flex
  width: Width = 80,  // wrap the verses at N columns
  only: List<cli.AnyText>,  // print only these verses, as in 1-6,13-18
  canticle: Bool,  // sing the intonation in every verse
  unlisted: Bool,  // print only the words that the syllable list lacks
}

Options is cli.Cli {
  verses as "VERSES",
  syllables as "-s --syllables FILE",
  pattern as "-p --pattern FILE",
  only as "--only LIST"
}

data WriteFailed { reason: Text }

fn print_error(message: Str) { Log.line("point: {system.unquoted_line(message)}") }

fn locate(file: cli.File, line_number: Int?, message: Str) -> Text {
  if line_number is some(number) {
    "{file.text()}:{number}: {message}"
  } else {
    "{file.text()}: {message}"
  }
}

fn load<T: Owned>(file: cli.File, parse: fn([u8]) -> T fails Mistake) -> T {
  contents = io.read(file.path()) catch e { fail BadInput { message: e.unquoted() } }
  parse(contents) catch Mistake(mistake) {
    fail BadInput { message: locate(file, mistake.line_number, mistake.message) }
  }
}

fn print(text: Str) {
  io.with_stdout(add => add(text)) catch e { fail WriteFailed { reason: "{e.text()}" } }
}

// Writes each flag on standard error, where it's seen even if the output goes to a file. Returns
// the exit code.
fn report(file: cli.File, found: [Flag]) -> u8 {
  for flag in found { print_error(locate(file, flag.line_number, flag.message)) }
  if found.is_empty() { 0 } else { 1 }
}

fn run(options: Options) -> u8 {
  wanted = selection.parse(options.only.map(typed => Text(typed.text())))
  chant = load(options.pattern, contents => pattern.parse(contents))
  if options.canticle and chant.intonation.is_empty() {
    message = "--canticle needs an intonation, but no line begins with \"intonation:\""
    fail BadInput { message: locate(options.pattern, none, message) }
  }

  list = load(options.syllables, contents => syllable_list.parse(contents))
  lines =
    load(options.verses, contents => verse_file.parse(contents, line => wanted.leaves_out(line)))
  first_group = wanted.first_group(lines)
  kept = wanted.kept_lines(lines)
  if options.unlisted {
    findings = unlisted.find(kept, chant, list)
    print(findings.missing.map((_, word) => "{word}\n").join(""))
    return report(options.verses, findings.passed_over)
  }

  entries = psalm.point(kept, chant, list, options.canticle, first_group)
  print(sheet.render(entries, options.width))
  report(options.verses, flags.find(entries))
}

fn main() -> u8 {
  options = cli.read<Options>("point") catch e { return cli.report(e) }
  run(options) catch failure {
    match failure {
      BadInput { message } => {
        print_error(message)
        2
      }
      WriteFailed { reason } => {
        print_error("the output is incomplete: {reason}")
        3
      }
    }
  }
}
