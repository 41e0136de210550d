// Listing a draft's observing jobs.
import calls { Edit, Seen }
import unicode
import server/backend { Staff, Tx }
import ../share/job { Job, JobDetails }
import ../share/sheet { Sheet, max_jobs }
import ./access
import ./state { State }

export mutation add(
  staff: Staff,
  edit db: State,
  edit tx: Tx,
  night_id: Text,
  details: JobDetails,
) {
  var night = access.draft(db, staff, night_id)
  if night.sheet.jobs.size >= max_jobs {
    fail calls.invalid("A night can have at most {max_jobs} jobs.")
  }

  added = Job(tx.new_id(), details)
  check_fits(night.sheet, added)
  night.sheet.jobs.push(added)
  db.nights.put(night_id, night)
}

export mutation change(
  staff: Staff,
  edit db: State,
  night_id: Text,
  job_id: Text,
  details: Edit<JobDetails>,
) -> JobDetails {
  var night = access.draft(db, staff, night_id)
  at = position_of(night.sheet, job_id)
  changed = Job(job_id, details.over(night.sheet.jobs[at].details()))
  check_fits(night.sheet, changed)
  night.sheet.jobs[at] = changed
  db.nights.put(night_id, night)
  changed.details()
}

export mutation remove(staff: Staff, edit db: State, night_id: Text, seen: Seen<Job>) {
  var night = access.draft(db, staff, night_id)
  at = position_of(night.sheet, seen.value.id)
  seen.check_unchanged(night.sheet.jobs[at])
  _ = night.sheet.jobs.remove(at)
  db.nights.put(night_id, night)
}

fn position_of(sheet: Sheet, job_id: Str) -> Size {
  sheet.jobs.find_where(job => job.id == job_id)
    else fail calls.not_found("That job has been removed.")
}

fn check_fits(sheet: Sheet, job: Job) {
  hours = sheet.outline.hours
  if not hours.covers(job.window) {
    fail calls.invalid("Keep the window within the night, which is {hours.label()}.")
  }

  // A timeline tells jobs apart by their names.
  name = unicode.name_key(job.name)
  if sheet.jobs.any(other => other.id != job.id and unicode.name_key(other.name) == name) {
    fail calls.invalid("Another job has that name.", field: "name")
  }
}
