// Who does the slow jobs. Each is sent to a worker, and the page does it too while the worker has
// failed or is overdue. Either one's report goes through `take_in`, and they're the same. So all
// that a late worker changes is that the page stops standing in for it.
import tasks
import worker
import ./known
import ./rules/candidate { Audition, Suitability, audition }
import ./rules/client { Client, TravelerNumber }
import ./rules/keepsake { Appraisal, Press, judge_all }
import ./rules/pass { Tick }

pub type Job = judge(Client, List<Tick>) | audition(TravelerNumber)
type Report = judged(Appraisal) | auditioned(TravelerNumber, Suitability)

// One job of each kind is out at a time, so a trial doesn't wait for the counting.
type Kind = judging | auditioning

// It's a port so that a test can have a worker that won't load. A test can't answer with a type
// that has claims, so the report is taken in here and isn't returned.
pub port Worker {
  run(job: Job) within forever -> done | no_worker
}

pub data WebWorker {}

pub WebWorker is Worker {
  fn run(self, job: Job) -> Worker.run {
    take_in(await worker.run(() => carry_out(job)) else return :no_worker)
    :done
  }
}

// A stalled connection may never bring the worker's script, and never fail either.
const patience = 4s

// The page rests before each job that it does, so that it can still be used.
const rest = 200ms

var has_failed = false
var overdue = Set<Kind>()
live is_answering = not @has_failed and @overdue.is_empty()

// Returns once this job's result is in `known`.
pub fn finish(job: Job) {
  kind: Kind = if job is :judge(_, _) { :judging } else { :auditioning }

  // The worker may still have an earlier job of this kind, and then this one is sent after it.
  while not is_done(job) {
    send(kind, job)
    await until not send.running_for(kind) or not @is_answering
    if not @is_answering { take_in(await carry_out_on_page(job)) }
  }
}

fn is_done(job: Job) -> Bool {
  match job {
    :judge(client, ticks) => known.things.has(client)
      and ticks.all(tick => known.judgments.find(Press { client, tick }) is not none)
    :audition(number) => known.passed_over.has(number) or known.candidate?.number == number
  }
}

fn take_in(report: Report) {
  match report {
    :judged(appraisal) => {
      known.add_thing(appraisal.client, appraisal.thing)
      for kept in appraisal.keepsakes { known.add_judgment(kept) }
    }
    :auditioned(number, suitability) => known.add_suitability(number, suitability)
  }
}

// This outlives its caller, so no report is wasted, and a new caller doesn't start the wait again.
action send(kind: Kind, job: Job) {
  skip if running for kind

  time_job(kind)

  // A panic counts as a failure, or the same job would be sent for ever.
  @has_failed = await tasks.isolated(() => await Worker.run(job) is not :done) catch _ { true }
  time_job.stop_for(kind)
  @overdue.swap_remove(kind)
}

action time_job(kind: Kind) {
  restart if running for kind

  await sleep(patience)
  @overdue.add(kind)
}

fn carry_out(job: Job) -> Report {
  match job {
    :judge(client, ticks) => :judged(judge_all(client, ticks))
    :audition(number) => :auditioned(number, audition(number))
  }
}

// An audition is too long for one frame, so the page does a little in each.
fn carry_out_on_page(job: Job) -> Report {
  await sleep(rest)
  :audition(number) = job else return carry_out(job)
  var looking = Audition(number)
  loop {
    _ = await Window.next_frame()
    for _ in 0..3 {
      if looking.step() is some(suitability) { return :auditioned(number, suitability) }
    }
  }
}
