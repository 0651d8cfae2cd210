import random
import server/scenarios { TestClient, kill, move_clock, start, wait }
import ./samples { flat, just, pair }
import ./scene {
  Crew, accept_plan, add_feeder, commission, expect_refused, logged_in, new_change, open_north,
  read_as_intended, remove_feeder, send_plan, send_reading, with_server,
}

fn installed_delay(client: TestClient, relay: Str) -> Int {
  client.get("/substations/north/field").int_at("relays.{relay}.installed.delays.0.delay_ms")
}

test "a reading that differs is shown, and leaves the book alone" with scenarios {
  with_server(() => {
    Crew { technician, senior, .. } = open_north()
    book = senior.get("/substations/north").body
    for person in [technician, senior] {
      expect send_reading(person, pair(flat(500), flat(600))).status() == 201
    }

    expect senior.get("/substations/north").body == book
    expect senior.get("/substations/north/readings").int_at("items.size") == 2

    report = senior.get("/substations/north/field")
    expect report.text_at("relays.feeder.status") == "differs"
    expect report.int_at("relays.feeder.intended.delays.0.delay_ms") == 200
    expect installed_delay(senior, "feeder") == 500
    expect report.text_at("relays.incomer.status") == "as_intended"
    expect report.int_at("findings.size") == 2 and report.int_at("findings.0.margin_ms") == 100
  })
}

test "an unread relay is shown as unread, and doesn't hide what's wrong with another"
    with scenarios {
  with_server(() => {
    tom = open_north().technician
    expect send_reading(tom, just("feeder", flat(200, 2000))).status() == 201
    report = tom.get("/substations/north/field")
    expect report.text_at("relays.incomer.status") == "unread"
    expect report.int_at("findings.size") == 1
    expect report.text_at("findings.0.verdict") == "relay_does_not_trip"
  })
}

test "an unread feeder doesn't hide a backup that can't trip" with scenarios {
  with_server(() => {
    tom = open_north().technician
    expect send_reading(tom, just("incomer", flat(600, 2000))).status() == 201
    expect tom.get("/substations/north/field").json_at("findings")
      == `[{"relay":"feeder","backup":"incomer","fault_amps":1000,"relay_ms":null,`
        + `"backup_ms":null,"margin_ms":null,"upstream":null,"verdict":"backup_does_not_trip"}]`
  })
}

test "a late upload can't replace a newer reading, and nor can one from the future" with scenarios {
  with_server(() => {
    tom = open_north().technician
    morning = Clock.now()
    wait(2h)
    expect send_reading(tom, just("incomer", flat(700)), morning + 1h).status() == 201

    both = pair(flat(200), flat(800))
    expect send_reading(tom, both, morning).text_at("error") == "out_of_date"
    expect send_reading(tom, both, morning + 3h).status() == 400
    expect installed_delay(tom, "incomer") == 700
    expect tom.get("/substations/north/field").text_at("relays.feeder.status") == "unread"

    expect send_reading(tom, both, morning + 1h).status() == 201  // A tie goes to the later upload.
    expect installed_delay(tom, "incomer") == 800
  })
}

test "a reading is refused if it's empty, of an unknown relay or from an admin" with scenarios {
  with_server(() => {
    tom = open_north().technician
    expect send_reading(tom, Settings()).status() == 400
    expect send_reading(tom, just("cable", flat(200))).text_at("error") == "unknown_relays"
    expect send_reading(logged_in("ada"), just("feeder", flat(200))).status() == 403
    expect tom.get("/substations/north/readings").int_at("items.size") == 0
  })
}

test "a relay that's removed and added again needs a new reading" with scenarios {
  with_server(() => {
    sam = commission().senior
    remove_feeder(sam, 1)
    add_feeder(sam, 2, flat(200))

    report = sam.get("/substations/north/field")
    expect report.text_at("relays.feeder.status") == "unread"
    expect report.text_at("relays.incomer.status") == "as_intended"
  })
}

test "a late upload names just the relays that it's too old for" with scenarios {
  with_server(() => {
    tom = open_north().technician
    expect send_reading(tom, pair(flat(200), flat(900)), Clock.now() - 24h).status() == 201
    expect send_reading(tom, just("incomer", flat(900))).status() == 201
    before = tom.get("/substations/north/field").body

    an_hour_ago = Clock.now() - 1h
    late = send_reading(tom, pair(flat(250), flat(800)), an_hour_ago)
    expect_refused(late, 409, "out_of_date")
    expect late.json_at("relays") == `["incomer"]`
    expect tom.get("/substations/north/field").body == before
    expect tom.get("/substations/north/readings").int_at("items.size") == 2

    expect send_reading(tom, just("feeder", flat(250)), an_hour_ago).status() == 201
  })
}

// What last happened to a relay, compared with the time of an upload.
type News = read_earlier | read_then | read_later | ordered_later

// Gives the relays this news around a moment that it returns.
fn bring_about(sam: TestClient, news: Map<Name, News>) -> Moment {
  book = sam.get("/substations/north")
  read_as_intended(sam)
  wait(1m)
  moment = Clock.now()
  wait(1m)
  var changes = List<Text>()
  for relay, latest in news {
    setting = json.decode<Setting>(book.json_at("settings.{relay}"))
    match latest {
      :read_earlier => {}
      :read_then => _ = send_reading(sam, just(relay, setting), moment)
      :read_later => _ = send_reading(sam, just(relay, setting), moment + 1ms)
      :ordered_later => {
        raised = Setting { ..setting, pickup_amps: setting.pickup_amps + 1 }
        changes.push(new_change(sam, relay, raised, book.int_at("revision")))
      }
    }
  }

  expect accept_plan(sam, send_plan(sam, changes)).status() == 200
  moment
}

test "whatever the relays' news, an upload is refused for exactly those where it's newer"
    with scenarios {
  with_server(() => {
    sam = open_north().senior
    both = pair(flat(200), flat(600))
    for feeder in News.all {
      for incomer in News.all {
        for sent in [both, just("feeder", flat(200)), just("incomer", flat(600))] {
          news: Map<Name, News> = Map.of_pairs([("feeder", feeder), ("incomer", incomer)])
          reply = send_reading(sam, sent, bring_about(sam, news))
          late = sent.keys().filter(relay => news[relay] is :read_later | :ordered_later)
          expect reply.status() == if late.is_empty() { 201 } else { 409 }
          if not late.is_empty() { expect reply.json_at("relays") == json.encode(late) }
        }
      }
    }
  })
}

fn order_slower_incomer(sam: TestClient) {
  expect accept_plan(sam, send_plan(sam, [new_change(sam, "incomer", flat(700))])).status() == 200
}

fn expect_too_old(client: TestClient, read_at: Moment) {
  late = send_reading(client, just("incomer", flat(500)), read_at)
  expect_refused(late, 409, "out_of_date")
}

test "a refused upload is still refused after a reading made while the clock was set back"
    with scenarios {
  with_server(() => {
    sam = commission().senior
    stale = Clock.now() + 10s
    wait(70s)
    order_slower_incomer(sam)
    expect_too_old(sam, stale)

    move_clock(-1h)
    failing = send_reading(sam, just("incomer", flat(100)))
    report = sam.get("/substations/north/field")
    expect failing.status() == 201 and report.int_at("findings.size") == 2
    expect report.text_at("relays.incomer.as_of") == failing.text_at("read_at")

    move_clock(1h)
    expect_too_old(sam, stale)
    kill()
    start([])
    expect_too_old(sam, stale)
    expect sam.get("/substations/north/field").body == report.body
  })
}

test "an order that's accepted while the clock is set back lets in no older upload" with scenarios {
  with_server(() => {
    sam = commission().senior
    move_clock(-1h)
    order_slower_incomer(sam)
    move_clock(1h)
    expect_too_old(sam, Clock.now() - 30m)
  })
}

// Has the feeder read, and perhaps then ordered to be set or replaced. Returns the time of that.
fn any_news_of_feeder(sam: TestClient, edit rng: random.Rng) -> Moment {
  book = sam.get("/substations/north")
  latest = book.int_at("revision")
  if rng.below(3) == 0 {
    remove_feeder(sam, latest)
    add_feeder(sam, latest + 1, flat(200))
    return last_revised(sam)
  }

  reading = send_reading(sam, pair(flat(200), flat(600)))
  expect installed_delay(sam, "feeder") == 200
  if rng.below(2) == 0 { return json.decode<Moment>(reading.json_at("read_at")) }

  plan = send_plan(sam, [new_change(sam, "feeder", flat(200, 400 + latest), latest)])
  expect accept_plan(sam, plan).status() == 200
  last_revised(sam)
}

fn last_revised(client: TestClient) -> Moment {
  json.decode<Moment>(client.get("/substations/north").json_at("accepted.at"))
}

test "however the clock moves, an upload is refused exactly if it's older than any earlier news"
    with scenarios {
  with_server(() => {
    sam = open_north().senior
    var rng = random.new(1), offset = 0s, statuses = Set<Int>()
    var newest = any_news_of_feeder(sam, edit rng)
    for _ in 0..200 {
      next_offset = 10m * (rng.below(7) - 3)
      move_clock(next_offset - offset)
      offset = next_offset
      wait(1m)
      if rng.below(2) == 0 {
        newest = max(newest, any_news_of_feeder(sam, edit rng))
        continue
      }

      read_at = newest + 1ms * (rng.below(3) - 1)
      expected = if read_at > Clock.now() { 400 } else if read_at < newest { 409 } else { 201 }
      expect send_reading(sam, just("feeder", flat(250)), read_at).status() == expected
      if expected == 201 { newest = read_at }
      statuses.add(expected)
    }

    expect statuses.size == 3
  })
}

test "readings are listed newest first, and an unknown cursor gives the first page" with scenarios {
  with_server(() => {
    tom = open_north().technician
    sent = [200, 210, 220].map(ms => send_reading(tom, just("feeder", flat(ms))).body)
    path = "/substations/north/readings"
    first = tom.get("{path}?limit=2")
    expect first.json_at("items") == "[{sent[2]},{sent[1]}]"
    last = tom.get("{path}?limit=2&from={first.text_at("next")}")
    expect last.json_at("items") == "[{sent[0]}]" and last.json_at("next") == "null"

    expect tom.get("{path}?limit=2&from=zz").body == first.body
    expect [0, 200, 201].map(limit => tom.get("{path}?limit={limit}").status()) == [400, 200, 400]
  })
}
