// Parses a line into a request. README.md lists the commands.
import ./names { Name }
import ./pattern { Pattern }
import ./refusal { Refusal }

pub type Request = pattern(journal: Name, pattern: Pattern) | journal(journal: Name)

pub fn parse(line: [u8]) -> Request {
  text = line.utf8() else fail Refusal(:unknown, "that isn't a command")
  match text.words().list()[..] {
    ["PATTERN", journal, pattern] => :pattern(parse_name(journal), Pattern.read(pattern))
    ["JOURNAL", journal] => :journal(parse_name(journal))
    [command, ..] if usage(command) is some(form) => fail Refusal(:syntax, "usage: {form}")
    else => fail Refusal(:unknown, "that isn't a command")
  }
}

table usage(command: Str) -> Str? {
  "PATTERN" => "PATTERN journal pattern"
  "JOURNAL" => "JOURNAL journal"
  else      => none
}

fn parse_name(word: Str) -> Name {
  Name.of(word) else fail Refusal(:syntax, "a name has 1 to 64 of a-z, 0-9 and -")
}
