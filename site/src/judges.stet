// Judges slices away from the page. It's a port so that a test can have a worker that won't load.
import tasks
import worker
import ./progress
import ./rules/candidate
import ./rules/client { Client, TravelerNumber }
import ./rules/keepsake { judge_all }
import ./rules/pass { Tick }
import ./scouting

pub port Judges {
  judge(client: Client, ticks: [Tick]) within forever -> judged | no_worker
  audition(number: TravelerNumber) within forever -> heard | no_worker
}

pub data InWorker {}

pub InWorker is Judges {
  fn judge(self, client: Client, ticks: [Tick]) -> Judges.judge {
    findings = await worker.run(() => judge_all(client, ticks)) else return :no_worker
    progress.add_findings(findings)
    :judged
  }

  fn audition(self, number: TravelerNumber) -> Judges.audition {
    finding = await worker.run(() => candidate.audition(number)) else return :no_worker
    scouting.add_finding(number, finding)
    :heard
  }
}

// A stalled connection may never bring the worker's script, and never fail either.
const patience = 4s

var has_failed = false
var overdue_jobs = 0
live is_answering = not @has_failed and @overdue_jobs == 0

// These two return false if the page has to do the work itself. They may also return true after an
// earlier caller's job, so look again at what's left to do.
pub fn judge(client: Client, ticks: [Tick]) -> Bool {
  send_slices(client, ticks)
  await until not send_slices.running or not @is_answering
  @is_answering
}

pub fn audition(number: TravelerNumber) -> Bool {
  send_traveler(number)
  await until not send_traveler.running or not @is_answering
  @is_answering
}

// A job outlives its caller, so a new caller doesn't start the wait again, and a worker that was
// only late goes back to work. Its findings are the same as the page's own.
action send_slices(client: Client, ticks: List<Tick>) {
  skip if running

  await see_through(() => await Judges.judge(client, ticks) is :judged)
}

action send_traveler(number: TravelerNumber) {
  skip if running

  await see_through(() => await Judges.audition(number) is :heard)
}

// A panic counts as a failure, or the caller would send the same job for ever.
fn see_through(job: concurrent fn() -> Bool) {
  @has_failed = not await race(() => await tasks.isolated(job) catch _ { false }, count_as_overdue)
}

// This only ends when the job does.
fn count_as_overdue() -> Bool {
  await sleep(patience)
  @overdue_jobs += 1
  on_exit(() => @overdue_jobs -= 1)
  await sleep(forever)
  false
}
