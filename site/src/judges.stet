// Judges slices away from the page. It's a port so that a test can have a worker that won't load.
import worker
import ./progress
import ./rules/client { Client }
import ./rules/keepsake { judge_all }
import ./rules/pass { Tick }

pub port Judges {
  judge(client: Client, ticks: [Tick]) within forever -> judged | no_worker
}

pub data InWorker {}

pub InWorker is Judges {
  fn judge(self, client: Client, ticks: [Tick]) -> Judges.judge {
    findings = await worker.run(() => judge_all(client, ticks)) else return :no_worker
    progress.add_findings(findings)
    :judged
  }
}
