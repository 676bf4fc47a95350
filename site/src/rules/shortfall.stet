// Why a session can't go ahead.
import ./day { SessionId }

// `designer_away` is for one who misses the whole meeting. `too_few` has the most players that the
// session could get. `refused` is for a slip of the planner's, when a Plan doesn't accept what it
// proposed.
pub type Shortfall =
  | locked_empty
  | table_taken(by: SessionId)
  | designer_away
  | outside_designers_hours
  | designer_busy(at: SessionId)
  | no_time_to_teach
  | too_few(found: Int)
  | refused

pub type Shortfalls = Map<SessionId, Shortfall>
