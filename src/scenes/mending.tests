// Giving a held volume another issue, by README.md's steps.
import server/scenarios
import ../plain_reader
import ./helpers { ask_as_office, members, restart, review, send, with_mind }

with scenarios

// Gives v3 a fifth issue by README.md's steps, knowing only the libraries' names and the replies.
// `leaver` is a library that's no longer in TOKENS.
fn mend_v3(leaver: Str? = none) {
  [_, agreed, ..] = ask_as_office("JOURNAL mind").words().list()[..] else panic("it has copies")
  _ = ask_as_office("KEEP mind 200")
  if leaver is not none { restart() }

  var noted = List<(Text, List<Text>, List<Text>)>()
  for library in members[1..] {
    held = spelled_out(ask_as_office("STATEMENT {library} mind"))
    withdrawn = spelled_out(ask_as_office("STATEMENT {library} mind withdrawn"))
    lost = spelled_out(ask_as_office("STATEMENT {library} mind lost"))
    earlier = held.filter(entry => not is_from_v3_on(entry))
    _ = ask_as_office("CORRECT {library} mind {joined(earlier)}")

    var erased = List<Text>()
    if (held + lost).any(entry => is_from_v3_on(entry)) {
      _ = ask_as_office("FORGET {library} mind lost")
      erased.extend(lost)
    }

    if withdrawn.any(entry => is_from_v3_on(entry)) {
      _ = ask_as_office("FORGET {library} mind")
      erased.extend(withdrawn)
    }

    noted.push((library, held, erased))
  }

  _ = ask_as_office("PATTERN mind v1-2x4,v3x5,v4-5x4")
  for (library, held, erased) in noted {
    for entries in [held + erased, held] {
      _ = ask_as_office("CORRECT {library} mind {joined(entries)}")
    }
  }

  if leaver is not none { restart(without: leaver) }
  _ = ask_as_office("KEEP mind {agreed}")
}

// Writes a statement of five quarterly volumes issue by issue, so that a new pattern can't add any.
fn spelled_out(statement: Str) -> List<Text> {
  labels = plain_reader.published(List.filled_by(5, at => (at + 1, 4)))
  var pieces = Map<(Int, Bool), List<Text>>()
  for at, place in plain_reader.places(labels, statement) else panic("the reply is malformed") {
    held = place else continue
    pieces.get_or_insert((held.piece, held.is_bound), []).push("v{labels[at].0}:{labels[at].1}")
  }

  pieces.map(((_, is_bound), issues) => if is_bound { "[{issues.join("+")}]" } else { issues[0] })
}

fn is_from_v3_on(entry: Str) -> Bool { ["v3:", "v4:", "v5:"].any(name => entry.contains(name)) }

fn joined(entries: [Text]) -> Text {
  if entries.is_empty() { "none" } else { entries.join(",") }
}

test "a library adds a mended volume's new issue by HOLD, and no discarded copy can come back" {
  with_mind(ash: "[v1]-[v4]", birch: "[v1]-[v4]", () => {
    expect review("ash", "v4") == "OK go 1 stay 0 fill 0"
    expect send("ash", "COMMIT") == "LIST 1\nash mind [v1]-[v3]"
    mend_v3()
    expect send("birch", "STATEMENT birch mind") == "OK [v1]-[v2],[v3:1-4],[v4]"

    // An old statement would be taken in the same way, which README.md gives as a limit.
    expect send("birch", "HOLD birch mind [v1]-[v4]") == "OK [v1]-[v4]"
    expect send("ash", "HOLD ash mind [v1]-[v4]") == "ERR lost v4:1 was lost"
    expect review("birch", "v3-4") == "OK go 0 stay 2 fill 0"
    expect send("birch", "PAGE stay 1")
      == "LIST 2\nbirch mind [v3] needed v3:5\nbirch mind [v4] needed v4"
  })
}

type Fate = kept | withdrawn | lost

test "mending a pattern from the replies alone keeps each copy, and lets none that's gone return" {
  volumes = [(1, each(Fate.all)), (3, each(Fate.all)), (5, each(Fate.all))]
  leaver: Str? = each(none, "dale")
  with_mind(ash: "v1-5", dale: "[v1],[v3],[v5]", () => {
    withdrawn = volumes.filter(((_, fate)) => fate is :withdrawn).map(((volume, _)) => "v{volume}")
    expect review("dale", joined(withdrawn)).starts_with("OK")
    expect send("dale", "COMMIT").starts_with("LIST")
    kept = volumes.filter(((_, fate)) => fate is :kept).map(((volume, _)) => "[v{volume}:1-4]")
    _ = ask_as_office("CORRECT dale mind {joined(kept)}")

    if leaver is not none { restart(without: leaver) }
    mend_v3(leaver)
    if leaver is not none { restart() }

    expect send("ash", "STATEMENT ash mind") == "OK v1:1-v3:4,v4-5"
    expect send("ash", "STATEMENT dale mind")
      == "OK {joined(kept).replace("v1:1-4", "v1").replace("v5:1-4", "v5")}"
    for (volume, fate) in volumes {
      if fate is :kept { continue }

      // Withdrawals that had to be erased are put back as losses.
      reason = if withdrawn == ["v1"] { fate.name } else { "lost" }
      for number in 1..=4 {
        issue = "v{volume}:{number}"
        expect send("dale", "HOLD dale mind {joined(kept + [issue])}")
          == "ERR {reason} {issue} was {reason}"
      }
    }

    expect review("ash", "all") == "OK go {4 * kept.size} stay {20 - 4 * kept.size} fill 0"
  })
}
