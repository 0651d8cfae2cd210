import ./samples { delay, flat, pair, pickup }

fn book() -> Settings { pair(flat(200), flat(600)) }

fn causes(edits: [Edit]) -> List<Cause> {
  _ = merge(book(), edits, Set()) catch conflicts { return conflicts.found.map(one => one.cause) }
  []
}

test "edits of different relays, and of different parts of one, are all made" {
  edits = [pickup("feeder", 400, 500), delay("feeder", 200, 250), delay("incomer", 600, 700)]
  expect merge(book(), edits, Set()) == pair(flat(250, 500), flat(700))
}

test "two edits of the same part merge only if they agree" {
  expect causes([delay("feeder", 200, 250), delay("feeder", 200, 250)]) == []
  expect causes([delay("feeder", 200, 250), delay("feeder", 200, 260)]) == [:edits_disagree]
  expect causes([pickup("feeder", 300, 400), pickup("feeder", 400, 500)]) == [:edits_disagree]
}

test "an edit of a value that has since changed conflicts, unless it's already made" {
  expect causes([pickup("feeder", 300, 500)]) == [:changed_in_book]
  expect causes([delay("feeder", 100, 250)]) == [:changed_in_book]
  expect causes([pickup("feeder", 300, 400)]) == []
  expect causes([pickup("cable", 400, 500)]) == [:relay_removed]
}

type Choice = Int where 0 <= it <= 1

fn outcome(edits: [Edit]) -> Settings? {
  merge(book(), edits, Set()) catch _ { return none }
}

test "the order of the edits makes no difference" (choices: List<(Bool, Bool, Choice)>) {
  edits = choices.map(((is_feeder, is_pickup, step)) => {
    (relay, delay_ms) = if is_feeder { ("feeder", 200) } else { ("incomer", 600) }
    if is_pickup { pickup(relay, 400, 400 + step) } else { delay(relay, delay_ms, delay_ms + step) }
  })

  expect outcome(edits) == outcome(edits.reversed())
}
