// The names of journals and libraries. They have no capitals, so each has just one spelling.

// A library's name, or the consortium's.
pub type Name = Text where is_name(it)

// This has a type of its own, so that a journal and a library can't change places in a call.
pub type JournalName = distinct Text where is_name(Str(it))

fn is_name(text: Str) -> Bool {
  1 <= text.size <= 64 and text.bytes.all(c => c is 'a'..='z' | '0'..='9' | '-')
}

// The libraries that are in TOKENS now. What's saved may also name others, which have left.
pub type Members = Set<Name>
