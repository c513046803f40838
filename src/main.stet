// point VERSES --syllables FILE --pattern FILE
//
// Prints the choir's copy. It exits with 1 if a line is flagged, with 2 if an option or a file
// can't be used, and with 3 if the output couldn't be written.
import cli
import io
import system
import ./input { Line, Mistake }
import ./pattern
import ./psalm { Entry }
import ./sheet
import ./syllable_list

type Width = Int where it >= 1

// Fits marked psalm verses to a chant, and prints the choir's copy.
data Options {
  verses: cli.File,     // a verse on each line, with * between its halves and ^ before each stress
  syllables: cli.File,  // the words, divided like shep-herd
  pattern: cli.File,    // the melody for each half of a verse
  width: Width = 80,    // wrap the verses at N columns
  unlisted: Bool,       // print only the words that the syllable list lacks
}

Options is cli.Cli {
  verses as "VERSES", syllables as "-s --syllables FILE", pattern as "-p --pattern FILE"
}

type Failure = bad_input(Text) | write_failed(Text)

fn print_error(message: Str) { Log.line("point: {system.unquoted_line(message)}") }

fn locate(file: cli.File, line_number: Int?, message: Str) -> Text {
  if line_number is some(number) {
    "{file.text()}:{number}: {message}"
  } else {
    "{file.text()}: {message}"
  }
}

fn load<T: Owned>(file: cli.File, parse: fn([Line]) -> T fails Mistake) -> T {
  contents = io.read(file.path()) catch e { fail Failure.bad_input(e.unquoted()) }
  parse(input.read_lines(contents)) catch mistake {
    fail Failure.bad_input(locate(file, mistake.line_number, mistake.message))
  }
}

fn print(text: Str) {
  io.with_stdout(add => add(text)) catch e {
    fail Failure.write_failed("the output is incomplete: {e.text()}")
  }
}

// Repeats each flag on standard error, where it's seen even if the copy goes to a file. Returns
// true if there was any.
fn report_flags(file: cli.File, entries: [Entry]) -> Bool {
  var has_flag = false
  for entry in entries {
    :verse(verse) = entry else continue
    for at, part in verse.parts {
      :flagged(_, problem) = part else continue
      half = if verse.parts.size == 1 {
        ""
      } else if at == 0 {
        "first half: "
      } else {
        "second half: "
      }

      print_error(locate(file, verse.line_number, half + problem.message()))
      has_flag = true
    }
  }

  has_flag
}

fn run(options: Options) -> u8 {
  chant = load(options.pattern, lines => pattern.parse(lines))
  list = load(options.syllables, lines => syllable_list.parse(lines))
  entries = load(options.verses, lines => {
    if lines.all(line => line.is_comment()) {
      fail Mistake { line_number: none, message: "there are no verses" }
    }

    psalm.point(lines, chant, list)
  })

  if options.unlisted {
    print(psalm.unlisted_words(entries, list).map(word => "{word}\n").join(""))
    return 0
  }

  print(sheet.render(entries, options.width))
  if report_flags(options.verses, entries) { 1 } else { 0 }
}

fn main() -> u8 {
  options = cli.read<Options>("point") catch e { return cli.report(e) }
  run(options) catch failure {
    match failure {
      :bad_input(message) => {
        print_error(message)
        2
      }
      :write_failed(message) => {
        print_error(message)
        3
      }
    }
  }
}
