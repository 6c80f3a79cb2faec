// A kept slice and its verdict. There's no way to read one from the storage, or to make one up: the
// slice has to be cut and judged.
import ./client { Client }
import ./commission { Commission }
import ./pass { Tick }
import ./verdict { Verdict }

// A pass is always the same, so its tick is enough to cut the slice again.
pub data Press { client: Client, tick: Tick }

pub type Keepsake {
  pub readonly client: Client,
  pub readonly tick: Tick,
  pub readonly verdict: Verdict,
}
  claim @verdict == @client.request().verdict_at(@tick)

pub fn Keepsake.new(commission: Commission, tick: Tick) -> Keepsake {
  claim result.client == commission.client and result.tick == tick

  Keepsake { client: commission.client, tick, verdict: commission.request.verdict_at(tick) }
}

pub fn Keepsake.press(self) -> Press { Press { client: @client, tick: @tick } }

// Whatever is shown with stars has the pieces and holes that its client asked for.
pub proof fn stars_are_earned(kept: Keepsake) {
  spec request = kept.client.request()
  claim if kept.verdict.stars() > 0 {
    request.pass.slice_at(kept.tick).counts() == request.wanted.counts()
  }
}

// What comes of working out a client's request: the thing that they want, and their verdicts.
pub data Appraisal { client: Client, thing: Text, keepsakes: List<Keepsake> }

pub fn judge_all(client: Client, ticks: [Tick]) -> Appraisal {
  claim result.client == client and result.keepsakes.size == ticks.size
  claim every i, kept in result.keepsakes { kept.client == client and kept.tick == ticks[i] }

  commission = Commission(client)
  keepsakes = ticks.map(tick => Keepsake(commission, tick))
  Appraisal { client, thing: commission.thing(), keepsakes }
}

// The presses that have been judged so far.
pub type Judgments { known: Map<Press, Keepsake> = Map() }
  claim every press, kept in @known { kept.press() == press }

pub fn Judgments.new() -> Judgments { Judgments {} }

pub fn Judgments.add(edit self, kept: Keepsake) {
  claim @find(kept.press()) == kept
  claim every other: Press { other == kept.press() or @find(other) == old @find(other) }

  @known[kept.press()] = kept
}

pub fn Judgments.find(self, press: Press) -> Keepsake? {
  claim if result is some(kept) { kept.press() == press }

  @known.get(press)
}
