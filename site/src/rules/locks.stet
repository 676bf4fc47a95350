// The seats that the host has locked, which are settled before anything is planned, and the other
// sessions that a new lock takes in.
import ./day { Day, Session }
import ./schedule { Schedule, Sitting, has_one_like, is_like, leads_up_to }

// If the locked sessions keep the rules by themselves, each goes ahead with all of its players,
// whatever else the day has. One that's locked with nobody never goes ahead, and doesn't count.
pub spec fn are_kept(schedule: Schedule) -> Bool {
  every wanted: Schedule {
    if is_just_the_locks(wanted, schedule.day) {
      every _, session in schedule.day.sessions {
        not has_locked_seats(session) or has_all_it_asked_for(schedule, session)
      }
    }
  }
}

// There's such a Schedule just if the day's locked sessions keep the rules by themselves.
spec fn is_just_the_locks(schedule: Schedule, day: Day) -> Bool {
  identical(schedule.day, day)
    and every sitting in schedule.sittings { is_as_locked(sitting) }
    and every _, session in day.sessions {
      not has_locked_seats(session)
        or any sitting in schedule.sittings { sitting.session == session }
    }
}

spec fn has_locked_seats(session: Session) -> Bool {
  session.is_locked and session.asked_for.size > 0
}

spec fn is_as_locked(sitting: Sitting) -> Bool {
  sitting.session.is_locked and sitting.players == sitting.session.asked_for
}

spec fn has_all_it_asked_for(schedule: Schedule, session: Session) -> Bool {
  any sitting in schedule.sittings {
    sitting.session.id == session.id and every it in session.asked_for { sitting.players.has(it) }
  }
}

// If the schedule has lost a player who was locked in, only the locked sessions go ahead. That
// would take a slip of the planner's.
pub fn enforce(edit schedule: Schedule) {
  claim identical(schedule.day, old schedule.day) and are_kept(schedule)

  locked = settled(schedule.day)
  if not locked.sittings.all(it => keeps_lock(schedule, it.session)) { schedule = locked }
}

fn keeps_lock(schedule: Schedule, session: Session) -> Bool {
  claim result == has_all_it_asked_for(schedule, session)

  sitting = schedule.sitting(session.id) else return false
  session.asked_for.all(person => sitting.players.has(person))
}

// Returns the locked sessions that can have all of their players, with no help from the rest. If
// two of them clash, the earlier is kept.
pub fn settled(day: Day) -> Schedule {
  claim identical(result.day, day)
  claim every sitting in result.sittings { is_as_locked(sitting) }
  claim every wanted: Schedule {
    if is_just_the_locks(wanted, day) {
      every it in wanted.sittings { has_one_like(result, it) }
    }
  }

  var schedule = Schedule(day)
  sessions = day.sessions_in_order()
  for at, session in sessions {
    invariant identical(schedule.day, day)
    invariant every done in schedule.sittings {
      is_as_locked(done) and sessions[..at].has(done.session)
    }

    invariant every wanted: Schedule {
      if is_just_the_locks(wanted, day) { agree_on(sessions[..at], schedule, wanted) }
    }

    if not session.is_locked or session.is_locked_empty() { continue }
    spec before = schedule
    prove every it in sessions[..at] { it != session and it.start <= session.start }
    prove every _, it in day.sessions { it.start >= session.start or sessions[..at].has(it) }
    _ = schedule.seat(session.id, session.asked_for)
    prove every wanted: Schedule {
      if is_just_the_locks(wanted, day) { agree_on(sessions[..at + 1], schedule, wanted) }
    } by {
      prove any it in wanted.sittings { it.session == session }
      if wanted.sittings.first_where(it => it.session == session) is some(next) {
        prove leads_up_to(before, next, wanted)
        prove schedule.sittings.last() is some(added)
          and is_like(added, next)
          and schedule.sittings == before.sittings + [added]
      }
    }
  }

  schedule
}

spec fn agree_on(sessions: [Session], part: Schedule, whole: Schedule) -> Bool {
  every it in part.sittings { has_one_like(whole, it) }
    and every it in whole.sittings { not sessions.has(it.session) or has_one_like(part, it) }
}

// Returns the day with the session, whose lock takes in the others that start before `end`. Those
// are locked as they're seated now. Once this one has been played their players have sat down too,
// and its lock alone could reshuffle them.
pub fn with_lock_until(schedule: Schedule, end: Int, session: Session) -> Day {
  proved require session.is_locked
  claim every _, it in result.sessions { it.is_locked or it.start >= end }
  claim every id, it in result.sessions { id == session.id or is_as_played(schedule, it) }
  claim result.sessions.get(session.id) == session and identical(result.games, schedule.day.games)

  var day = copy schedule.day
  for id, other in schedule.day.sessions {
    invariant every key, it in day.sessions {
      is_as_played(schedule, it)
        and if _rest.has(key) {
          schedule.day.sessions.get(key) == it
        } else {
          it.is_locked or it.start >= end
        }
    }

    if other.start < end { day.put_session(taken_in(schedule, other)) }
  }

  day.put_session(session)
  day
}

// A session that can't fill is locked with nobody, so that it can't go ahead once its time is past.
fn taken_in(schedule: Schedule, take session: Session) -> Session {
  proved require schedule.day.sessions.get(session.id) == session
  claim result.is_locked and result.id == (old session).id
  claim is_as_played(schedule, result)

  players = schedule.sitting(session.id)?.players else []

  // An earlier lock may name someone who can't be seated just now. While there's a seat for them to
  // come back to, it stays as it is.
  if session.is_locked and players.size < session.most { return session }

  // Marking someone away loses nothing, so they stay in the lock whoever has their seat.
  away = if session.is_locked {
    session.asked_for.filter(id => schedule.day.is_away(id))
  } else {
    []
  }

  prove away.count(id => not schedule.day.is_away(id)) == 0
  prove players.count(id => not schedule.day.is_away(id)) == players.size
  session.lock(players + away)
  session
}

// A session that can't fill is left as it was, or gets its first lock, which names nobody.
pub spec fn is_as_played(schedule: Schedule, session: Session) -> Bool {
  before = schedule.day.sessions.get(session.id) else return false
  respects_earlier_lock(schedule.day, session)
    and (schedule.goes_ahead(session.id)
      or session == before
      or (not before.is_locked and session.is_locked and session.asked_for.size == 0))
}

// An earlier lock changes only if all of its seats are taken, and never drops someone who's away.
spec fn respects_earlier_lock(day: Day, session: Session) -> Bool {
  before = day.sessions.get(session.id) else return false
  if not before.is_locked or session == before { return true }
  session.asked_for.count(id => not day.is_away(id)) == before.most
    and every id in before.asked_for { not day.is_away(id) or session.asked_for.has(id) }
}
