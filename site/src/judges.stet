// Judges slices away from the page. It's a port so that a test can have a worker that won't load.
import worker
import ./progress
import ./rules/candidate
import ./rules/client { Client, TravelerNumber }
import ./rules/keepsake { judge_all }
import ./rules/pass { Tick }
import ./scouting

pub port Judges {
  judge(client: Client, ticks: [Tick]) within forever -> judged | no_worker
  audition(number: TravelerNumber) within forever -> heard | no_worker
}

pub data InWorker {}

pub InWorker is Judges {
  fn judge(self, client: Client, ticks: [Tick]) -> Judges.judge {
    findings = await worker.run(() => judge_all(client, ticks)) else return :no_worker
    progress.add_findings(findings)
    :judged
  }

  fn audition(self, number: TravelerNumber) -> Judges.audition {
    finding = await worker.run(() => candidate.audition(number)) else return :no_worker
    scouting.add_finding(number, finding)
    :heard
  }
}
