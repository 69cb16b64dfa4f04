// Explains an employee's leave balance, and tests whether it covers a new vacation. It keeps
// nothing between calls and reads no clock, so the same records always give the same answer.

import ./src/history { History }
import ./src/policy { Policy }
import ./src/problem { Problem }
import ./src/statement { Period, Statement }
import ./src/timeline { Timeline }

// Returns the statement for a period, past or future, from the morning of its first day to the end
// of its last.
export fn explain(policy: Policy, history: History, period: Period) -> Statement fails Problem
    uses nothing {
  claim if succeeds { result.period == period and result.is_sound() }

  Timeline.new(policy, history, period).statement()
}
