import ./pattern { Pattern }
import ./statement

fn quarterly() -> Pattern { Pattern.read("v1-3x4") }

fn stock_of(agreed: Copies, ash: Str, birch: Str, cedar: Str) -> Stock {
  var shelves = Map<Name, Shelf>()
  shelves["ash"] = statement.expand(quarterly(), ash)
  shelves["birch"] = statement.expand(quarterly(), birch)
  shelves["cedar"] = statement.expand(quarterly(), cedar)
  Stock(agreed, shelves)
}

fn issues(text: Str) -> Set<Issue> { Set.of(statement.expand(quarterly(), text).issues()) }

test "the spare copy can go only once" {
  var stock = stock_of(2, "v1-3", "v1-3", "v1-2")
  stock.withdraw("ash", issues("v1"))
  expect statement.rewrite(quarterly(), stock.shelves["ash"]) == "v2-3"
  expect stock.withdraw("birch", issues("v1:2")) fails :needed(1)
  expect stock.withdraw("ash", issues("v1:2")) fails :not_held(1)
}

test "an issue that already has too few copies can't go, and doesn't stop others" {
  stock = stock_of(2, "v1-3", "v1-2", "v1")
  expect stock.spare_issues("ash", issues("v1-3")) == issues("v1")
}

test "a binding or a combined issue can't be split" {
  var stock = stock_of(1, "[v1],v2:1/2", "v1-3", "none")
  expect stock.withdraw("ash", issues("v1:1-3")) fails :split(3)
  expect stock.withdraw("ash", issues("v2:2")) fails :split(4)
  expect stock.spare_issues("ash", issues("v1:2-v2:2")) == issues("v2:1-2")
}

test "one scarce issue keeps its whole binding, but not a loose issue in that binding's gap" {
  stock = stock_of(1, "[v1:1+v1:3-4],v1:2,[v2]", "v1:1-3,v2", "none")
  expect stock.spare_issues("ash", issues("v1-3")) == issues("v1:2,v2")
}
