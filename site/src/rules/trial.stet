// A trial by fog that's under way, and what its rounds have earned.
import ../solids/solid { Solid }
import ./attempt { Attempt }
import ./client { TravelerNumber }
import ./commission { Commission }
import ./fog { RoundNumber, round_count }
import ./keepsake { Keepsake }
import ./traveler { solid_of }
import ./verdict { Stars }

pub const name_points = 2
pub const perfect_total = round_count * (3 + name_points)

// A round that has been played and answered.
pub type Mark {
  pub readonly traveler: TravelerNumber,
  pub readonly attempt: Attempt,
  pub readonly kept: Keepsake?,
  pub readonly answer: Solid,
}
  // The attempt has ended, and was at this traveler's own pass.
  claim @attempt.request.pass.solid == solid_of(@traveler)
  claim if @kept is some(kept) {
    kept.client == :traveler(@traveler)
      and kept.tick == @attempt.tick
      and @attempt.outcome == :kept(kept.verdict)
  } else {
    @attempt.outcome == :missed
  }

pub fn Mark.new(commission: Commission, attempt: Attempt, answer: Solid) -> Mark {
  proved require identical(attempt.request, commission.request) and attempt.is_over()
  claim commission.client == :traveler(result.traveler)
  claim identical(result.attempt, attempt) and result.answer == answer

  traveler = commission.client.number() else panic("a trial only has travelers")
  kept: Keepsake? = if attempt.outcome == :missed {
    none
  } else {
    Keepsake(commission, attempt.tick)
  }

  Mark { traveler, attempt, kept, answer }
}

pub fn Mark.solid(self) -> Solid { @attempt.request.pass.solid }

pub fn Mark.is_right(self) -> Bool { @answer == @solid() }

pub fn Mark.stars(self) -> Stars { @kept?.verdict.stars() else 0 }

pub fn Mark.points(self) -> Int {
  @stars() + if @is_right() { name_points } else { 0 }
}

pub type Trial { pub readonly is_slow: Bool, pub readonly marks: List<Mark> = [] }
  claim @marks.size <= 5
  // No pass comes twice.
  claim every i in 1..@marks.size { @marks[i - 1].traveler < @marks[i].traveler }

pub fn Trial.new(is_slow: Bool) -> Trial {
  claim result.is_slow == is_slow and result.marks.is_empty()

  Trial { is_slow }
}

pub fn Trial.is_finished(self) -> Bool {
  claim result == (@marks.size == 5)

  @marks.size == round_count
}

pub fn Trial.next_round(self) -> RoundNumber { @marks.size + 1 }

// Everyone up to here has been met or passed over. It's 0 before the first answer.
pub fn Trial.last_traveler(self) -> Size { @marks.last()?.traveler else 0 }

pub fn Trial.total(self) -> Int { @marks.sum(mark => mark.points()) }

pub fn Trial.add(edit self, mark: Mark) {
  proved require not @is_finished() and mark.traveler > @last_traveler()
  claim identical(@marks, old @marks + [mark]) and @is_slow == old @is_slow

  @marks.push(mark)
}
