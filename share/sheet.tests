import ./scheduling { job_of }

fn sheet_of(jobs: List<Job>) -> Sheet {
  Sheet { outline: Outline { title: "Night", briefing: "", hours: Span { from: 0, to: 4 } }, jobs }
}

// Ranks three jobs, whose ids are a, b and c.
fn ranked_ids(order: Str) -> Text {
  sheet = sheet_of([job_of("a", 2, 0, 1), job_of("b", 3, 0, 1), job_of("c", 1, 0, 1)])
  sheet.ranked(order.words().list().map(id => Text(id))).map(job => job.id).join(" ")
}

// The claims cover a whole list. A page also has none at first, or one from before a job changed.
test ranked_ids {
  "c a b"   => "c a b"
  ""        => "a b c"
  "c"       => "c a b"
  "b x c a" => "b c a"
}
