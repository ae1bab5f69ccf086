// What makes a choice of hands easy. The planner and the review use this same measure.
import ./sticks { step_ms }

const rush_penalty = 2

// A trip is rushed if it takes over half of the time since that hand's last note.
pub fn is_rushed(steps: Int, ms_since_last_note: Int) -> Bool {
  steps * step_ms * 2 > ms_since_last_note
}

pub data Effort { steps: Int = 0, rushes: Int = 0 }

pub fn Effort.with_trip(self, steps: Int, ms_since_last_note: Int) -> Effort {
  Effort {
    steps: @steps + steps,
    rushes: @rushes + if is_rushed(steps, ms_since_last_note) { 1 } else { 0 },
  }
}

pub fn Effort.total(self) -> Int { @steps + @rushes * rush_penalty }

// Two steps take 300 ms, which is exactly half of 600.
expect is_rushed(2, 599) and not is_rushed(2, 600)
