// Parses a line into a request. README.md lists the commands.
//
// A line names its library first. From here on, the journal always comes first, as it does in the
// key of a saved holding.
import ./holding { Record }
import ./listing { PageNumber }
import ./names { JournalName, Name }
import ./offer { Answer, OfferNumber, Status }
import ./pattern { Pattern }
import ./refusal { Refusal }
import ./review { Verdict }
import ./statement
import ./stock { Copies, max_libraries }

// The requests that edit what's saved.
pub type Change =
  | pattern(journal: JournalName, pattern: Pattern)
  | keep(journal: JournalName, copies: Copies)
  | hold(journal: JournalName, library: Name, statement: Text)
  | correct(journal: JournalName, library: Name, statement: Text, restoring: Text)
  | forget(journal: JournalName, library: Name, record: Record)
  | commit
  | answer(number: OfferNumber, answer: Answer)

pub type Request =
  | change(Change)
  | journal(journal: JournalName)
  | statement(journal: JournalName, library: Name, record: Record?)  // With none, it's the shelf.
  | expand(journal: JournalName, library: Name, page: PageNumber)
  | propose(journal: JournalName, library: Name, selection: Text)
  | review
  | page(verdict: Verdict, page: PageNumber)
  | abort
  | offers(library: Name, status: Status, page: PageNumber)

// Returns the token from a connection's first line.
pub fn parse_login(line: [u8]) -> Str? {
  if (try line.utf8()).words().list()[..] is ["LOGIN", token] { token } else { none }
}

pub fn parse(line: [u8]) -> Request {
  text = line.utf8() else fail Refusal(:unknown, "that isn't a command")
  match text.words().list()[..] {
    ["PATTERN", journal, pattern] =>
      :change(:pattern(parse_journal(journal), Pattern.read(pattern)))
    ["KEEP", journal, copies] => :change(:keep(parse_journal(journal), parse_copies(copies)))
    ["JOURNAL", journal] => :journal(parse_journal(journal))
    ["HOLD", library, journal, held] =>
      :change(:hold(parse_journal(journal), parse_name(library), held))
    ["CORRECT", library, journal, held] =>
      :change(:correct(parse_journal(journal), parse_name(library), held, statement.empty))
    ["CORRECT", library, journal, held, "restoring", issues] =>
      :change(:correct(parse_journal(journal), parse_name(library), held, issues))
    ["FORGET", library, journal] =>
      :change(:forget(parse_journal(journal), parse_name(library), :withdrawn))
    ["FORGET", library, journal, "lost"] =>
      :change(:forget(parse_journal(journal), parse_name(library), :lost))
    ["STATEMENT", library, journal] => :statement(parse_journal(journal), parse_name(library), none)
    ["STATEMENT", library, journal, word] if Record.from_name(word) is some(record) =>
      :statement(parse_journal(journal), parse_name(library), record)
    ["EXPAND", library, journal, page] =>
      :expand(parse_journal(journal), parse_name(library), parse_page(page))
    ["PROPOSE", library, journal, selection] =>
      :propose(parse_journal(journal), parse_name(library), selection)
    ["REVIEW"] => :review
    ["PAGE", list, page] if Verdict.from_name(list) is some(verdict) =>
      :page(verdict, parse_page(page))
    ["COMMIT"] => :change(:commit)
    ["ABORT"] => :abort
    ["OFFERS", library, list, page] if Status.from_name(list) is some(status) =>
      :offers(parse_name(library), status, parse_page(page))
    ["ACCEPT", number] => :change(:answer(parse_offer_number(number), :accept))
    ["RECEIVE", number] => :change(:answer(parse_offer_number(number), :receive))
    ["DECLINE", number] => :change(:answer(parse_offer_number(number), :decline))
    ["REOPEN", number] => :change(:answer(parse_offer_number(number), :reopen))
    [command, ..] if usage(command) is some(form) => fail Refusal(:syntax, "usage: {form}")
    else => fail Refusal(:unknown, "that isn't a command")
  }
}

table usage(command: Str) -> Str? {
  "PATTERN"   => "PATTERN journal pattern"
  "KEEP"      => "KEEP journal copies"
  "JOURNAL"   => "JOURNAL journal"
  "HOLD"      => "HOLD library journal statement"
  "CORRECT"   => "CORRECT library journal statement [restoring issues]"
  "FORGET"    => "FORGET library journal [lost]"
  "STATEMENT" => "STATEMENT library journal [withdrawn|lost]"
  "EXPAND"    => "EXPAND library journal page"
  "PROPOSE"   => "PROPOSE library journal statement|all"
  "REVIEW"    => "REVIEW"
  "PAGE"      => "PAGE go|stay|fill page"
  "COMMIT"    => "COMMIT"
  "ABORT"     => "ABORT"
  "OFFERS"    => "OFFERS library open|accepted|received|declined page"
  "ACCEPT"    => "ACCEPT number"
  "RECEIVE"   => "RECEIVE number"
  "DECLINE"   => "DECLINE number"
  "REOPEN"    => "REOPEN number"
  else        => none
}

fn parse_name(word: Str) -> Name {
  Name.of(word) else fail Refusal(:syntax, "a name has 1 to 64 of a-z, 0-9 and -")
}

fn parse_journal(word: Str) -> JournalName { JournalName(parse_name(word)) }

fn parse_copies(word: Str) -> Copies {
  if word.parse_digits(10) is some(number) and Copies.of(number) is some(copies) { return copies }
  fail Refusal(:syntax, "the number of copies is from 1 to {max_libraries}")
}

fn parse_page(word: Str) -> PageNumber {
  if word.parse_digits(10) is some(number) and PageNumber.of(number) is some(page) { return page }
  fail Refusal(:syntax, "pages are numbered from 1")
}

fn parse_offer_number(word: Str) -> OfferNumber {
  if word.parse_digits(10) is some(digits) and OfferNumber.of(digits) is some(number) {
    return number
  }

  fail Refusal(:syntax, "offers are numbered from 1")
}
