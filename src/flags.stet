// Turns a psalm's problems into messages for standard error.
import ./problems { Problem }
import ./psalm { Entry }
import ./splitting { Role }

pub data Flag { line_number: Int, message: Text }

pub fn Flag.new(line_number: Int, role: Role, problem: Problem) -> Flag {
  Flag { line_number, message: role.prefix + problem.message() }
}

pub fn find(entries: [Entry]) -> List<Flag> {
  var found = List<Flag>()
  for entry in entries {
    :verse(verse) = entry else continue
    for part in verse.parts {
      if part.outcome is :flagged(_, problem) {
        found.push(Flag(verse.line_number, part.role, problem))
      }
    }
  }

  found
}
