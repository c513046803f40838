// Words a psalm's problems for standard error.
import ./problems { Problem }
import ./psalm { Entry, Verse }

pub data Flag { line_number: Int, message: Text }

pub fn flag(verse: Verse, part: Size, problem: Problem) -> Flag {
  Flag { line_number: verse.line_number, message: verse.role_of(part).prefix + problem.message() }
}

pub fn find(entries: [Entry]) -> List<Flag> {
  var found = List<Flag>()
  for entry in entries {
    :verse(verse) = entry else continue
    for at, part in verse.parts {
      if part is :flagged(_, problem) { found.push(flag(verse, at, problem)) }
    }
  }

  found
}
