import /test/cards { card }
import /test/stories { alcor }
import ./report { Report }

fn alcors_card(valley: Valley, log: Logbook) -> Text { card(Report(valley, log, alcor, none)) }

test "a team's time and finds run until it's let in, and then its place replaces the distance" {
  set_time_limit(4m)
  var valley = Valley(42, out: 12), log = Logbook(valley)
  expect log.journeys.size == 12 and alcors_card(valley, log).contains(": Out 0:00, ")
  for _ in 0..19 { log.play_tick(edit valley) }
  expect alcors_card(valley, log).contains(": Out 0:00, ")
  expect alcors_card(valley, log).ends_with(", 1 find")
  log.play_tick(edit valley)
  expect alcors_card(valley, log).contains(": Out 0:01, ")

  while not valley.is_home(alcor) { log.play_tick(edit valley) }
  for _ in 0..60 {
    expect alcors_card(valley, log) == "Alcor (bilberry jam): Home in 0:18, 2nd of 12, 2 finds"
    log.play_tick(edit valley)
  }
}

// A logbook whose journeys took these many ticks.
fn logbook_of(times: [Int]) -> Logbook {
  Logbook {
    journeys: List.filled_by(times.size, number => Journey {
      id: TeamId { smell: :bilberry, number },
      ticks: times[number],
    }),
  }
}

test "teams let in on the same tick share a place, and the next is skipped" {
  log = logbook_of([1161, 1160, 320, 1160, 7140])
  expect log.journeys.map(journey => log.place(journey)) == [4, 2, 1, 2, 5]
  expect log.longest() == 7140 and logbook_of([]).longest() is none
}

test "a team that's let in after 12 minutes has 12:00, and all of its finds" {
  log = Logbook { journeys: [Journey { id: alcor, ticks: 14_400, finds: 31 }] }
  expect alcors_card(Valley(42, out: 0), log)
    == "Alcor (bilberry jam): Home in 12:00, 1st of 1, 31 finds"
}

test "a household's arrivals are in order, and have each of the teams that tied" {
  log = logbook_of([1161, 1160, 320, 1160])
  expect log.arrivals(:bilberry).map(id => id.number) == [2, 1, 3, 0]
  expect log.arrivals(none) == log.arrivals(:bilberry) and log.arrivals(:salmon).is_empty()
}

test "the difference is between the two times as they're shown" {
  home = Valley(42, out: 0)
  (taken, untouched, words) = each(
    (1159, 1140, "The same as left alone (0:57)"),
    (1159, 1160, "1 s sooner than left alone (0:58)"),
    (1160, 1159, "1 s later than left alone (0:57)"),
  )

  log = Logbook { ..logbook_of([taken]), was_meddled_with: true }
  news = Report(home, log, log.journeys[0].id, logbook_of([untouched]))
  expect news.verdict == words and news.leader?.comparison == words
}
