// A trial by fog that's under way.
import ./fog { RoundNumber }

pub type Trial { pub readonly is_slow: Bool }

pub fn Trial.new(is_slow: Bool) -> Trial {
  claim result.is_slow == is_slow

  Trial { is_slow }
}

pub fn Trial.next_round(self) -> RoundNumber { 1 }
