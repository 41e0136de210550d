import random
import ./outlook { Outlook }
import ./playing { play_by_hand, random_night }
import ./sky { Sky }

// Returns a night with up to four outlooks, and 100 equally likely skies, in which each outlook
// appears as often as its chance says. The forecast fills up the rest.
fn random_odds(seed: u64) -> (Sheet, List<Weather>) {
  var (sheet, forecast) = random_night(seed, 50, 24)
  var rng = random.new(seed + 1000), hundred = List<Weather>()
  sheet.forecast = forecast
  for number in 0..rng.below(5) {
    if hundred.size == 99 { break }
    (chance, weather) = (
      1 + rng.below(99 - hundred.size),
      Map.of(List.filled_by(24, hour => hour), hour => (hour, Sky.all[rng.below(4)])),
    )
    sheet.outlooks.push(Outlook { id: "{number}", name: "{number}", chance, weather })
    for _ in 0..chance { hundred.push(weather) }
  }

  while hundred.size < 100 { hundred.push(forecast) }
  (sheet, hundred)
}

test "expected points and chances of running are the averages of 100 nights played by hand" {
  seed = u64(each(0..200))
  (sheet, hundred) = random_odds(seed)
  var rng = random.new(seed), ranked = copy sheet.jobs
  rng.shuffle(edit ranked)

  hours = sheet.outline.hours
  undone = hundred.map(weather => play_by_hand(ranked, hours.from, hours.to, weather).1)
  runs = ranked.map(job => Int(undone.count(left => not left.has(job))))
  var total = 0
  for rank, job in ranked { total += runs[rank] * job.value }

  order = ranked.map(job => job.id)
  expect chances_of_running(sheet, order) == runs
  expect "{expected_points(sheet, order)}" == "{total / 100}.{(total % 100).zero_pad(2)}"
}

fn luck_shown(earned: Int, expected: ExactPoints) -> Text { with_sign(luck(earned, expected)) }

test "luck has two decimals, and a sign unless it's zero" {
  expect luck_shown(130, 102.5) == "+27.50" and luck_shown(360, 470) == "−110.00"
  expect luck_shown(1, 0.99) == "+0.01" and luck_shown(0, 0.01) == "−0.01"
  expect luck_shown(40, 40) == "0.00"
}
