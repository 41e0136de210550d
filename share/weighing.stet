// Proves what the odds can't do, and holds the terms that their claims use.
part of odds

// Nobody is led to expect more than the kindest sky would give, or less than the harshest.
pub proof fn expects_nothing_out_of_reach(sheet: Sheet, order: [Text], least: Int, most: Int) {
  require sheet.forecast_chance() >= 0
  require least <= play_list(sheet, order, sheet.forecast).points() <= most
  require every outlook in sheet.outlooks {
    least <= play_list(sheet, order, outlook.weather).points() <= most
  }

  claim 100 * least <= expected_points(sheet, order).units <= 100 * most

  weighing_keeps_bounds(
    sheet.outlooks,
    outlook => play_list(sheet, order, outlook.weather).points(),
    least,
    most,
  )
}

proof fn weighing_keeps_bounds(
  outlooks: [Outlook],
  points: fn(Outlook) -> Int,
  least: Int,
  most: Int,
) {
  spec total = outlooks.sum(outlook => Int(outlook.chance))

  require every outlook in outlooks { least <= points(outlook) <= most }

  claim total * least <= outlooks.sum(outlook => outlook.chance * points(outlook)) <= total * most

  if outlooks.size > 0 {
    weighing_keeps_bounds(outlooks[..outlooks.size - 1], points, least, most)
  }
}

// Outlooks never change what a list earns.
pub proof fn earns_the_same(a: Sheet, b: Sheet, order: [Text], actual: Weather, until: Hour) {
  require identical(a.outline, b.outline), identical(a.jobs, b.jobs)
  claim play_list(a, order, actual, until: until).points()
    == play_list(b, order, actual, until: until).points()
}

// ## A job's chance of running

spec fn runs(sheet: Sheet, order: [Text], weather: Weather, job: Job) -> Bool {
  opaque
  is_done_in(play_list(sheet, order, weather).slots, job)
}

spec fn chance_among(all: [Scenario], sheet: Sheet, order: [Text], job: Job) -> Int {
  all.sum(scenario => if runs(sheet, order, scenario.weather, job) { scenario.chance } else { 0 })
}

// The total chance of the skies that get the job done, among the forecast and these outlooks.
spec fn chance_of_running(sheet: Sheet, outlooks: [Outlook], order: [Text], job: Job) -> Int {
  left = 100 - sheet.outlooks.sum(outlook => Int(outlook.chance))
  (if runs(sheet, order, sheet.forecast, job) { left } else { 0 })
    + outlooks.sum(outlook => if runs(sheet, order, outlook.weather, job) {
      Int(outlook.chance)
    } else {
      0
    })
}

proof fn chances_add_up(sheet: Sheet, order: [Text], job: Job, count: Size) {
  require count <= sheet.outlooks.size
  claim chance_among(scenarios(sheet)[..count + 1], sheet, order, job)
    == chance_of_running(sheet, sheet.outlooks[..count], order, job)

  if count > 0 { chances_add_up(sheet, order, job, count - 1) }
}
