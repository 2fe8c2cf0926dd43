// Turns a session's running order into start times, with breaks where the break rule puts them.
import ./calendar { Session }
import ./program { Movement }
import ./week_hours { WeekHours }

// The orchestra plays for at most this many minutes on end, and then has a break.
pub const longest_stretch = 90
pub const break_minutes = 15

// The page splits movements in steps of this many minutes.
pub const split_step = 5

// A break never interrupts a part, so no part can be longer than a stretch.
pub type PartMinutes = Int where 1 <= it <= longest_stretch

// Some or all of a movement's rehearsal time, in one session. The movement is frozen, since a
// search for the best move copies every part thousands of times.
pub data Part { key id: Int, movement: Frozen<Movement>, minutes: PartMinutes, session: Session }

// `playing_since` is when the session began, or when its latest break ended.
pub data Timed { part: Part, start: Int, end: Int, playing_since: Int, follows_break: Bool }

pub fn timetable(opening: Int, parts: [Part]) -> List<Timed> {
  // Each part gets all of its minutes, in the order given.
  claim result.size == parts.size
  claim every i, it in result {
    it.part == parts[i] and it.end == it.start + parts[i].minutes
  }

  // Each starts when the one before it ends, or a break later.
  claim every i, it in result {
    if i == 0 {
      it.start == opening and not it.follows_break
    } else {
      it.start == result[i - 1].end + if it.follows_break { break_minutes } else { 0 }
    }
  }

  // No two overlap.
  claim every i, later in result {
    every j in 0..i { result[j].end <= later.start }
  }

  // No stretch is too long, and a break only comes where the stretch would otherwise be.
  claim every i, it in result {
    it.playing_since
      == if i == 0 or it.follows_break { it.start } else { result[i - 1].playing_since }
  }

  claim every it in result { it.end - it.playing_since <= longest_stretch }
  claim every i in 1..result.size {
    played = result[i - 1].end - result[i - 1].playing_since
    result[i].follows_break == (played + parts[i].minutes > longest_stretch)
  }

  // So the whole takes just the parts' minutes and the breaks.
  claim (result.last()?.end else opening)
    == opening
      + parts.sum(part => Int(part.minutes))
      + break_minutes * result.count(it => it.follows_break)

  var times = List<Timed>(), now = opening, playing_since = opening
  for part in parts {
    invariant now == (times.last()?.end else opening)
    invariant playing_since == (times.last()?.playing_since else opening)

    follows_break = now - playing_since + part.minutes > longest_stretch
    if follows_break {
      now += break_minutes
      playing_since = now
    }

    times.push(Timed { part, start: now, end: now + part.minutes, playing_since, follows_break })
    now += part.minutes
  }

  times
}

// The running order of one session, out of a whole week's parts.
pub spec fn order_in(session: Session, parts: [Part]) -> [Part] {
  parts.filter(part => part.session == session)
}

// The timetable of one session, out of a whole week's parts.
pub fn times_in(session: Session, week_hours: WeekHours, parts: [Part]) -> List<Timed> {
  claim result.map(it => it.part) == order_in(session, parts)
  claim if result.first() is some(first) { first.start == week_hours.of(session).start }

  timetable(week_hours.of(session).start, parts.filter(part => part.session == session))
}

// When the last note of a session is played.
pub fn finish(session: Session, week_hours: WeekHours, parts: [Part]) -> Int {
  // An overrun is judged by this, so it counts all of the minutes and the breaks, and nothing else.
  claim result
    == week_hours.of(session).start
      + order_in(session, parts).sum(part => Int(part.minutes))
      + break_minutes * times_in(session, week_hours, parts).count(it => it.follows_break)

  times_in(session, week_hours, parts).last()?.end else week_hours.of(session).start
}

// Under other hours, a session's movements and breaks all move by just as much as its start.
pub proof fn starts_shift_everything(
  session: Session,
  was: WeekHours,
  now: WeekHours,
  parts: [Part],
) {
  spec shift = now.of(session).start - was.of(session).start
  spec before = times_in(session, was, parts)
  spec after = times_in(session, now, parts)
  claim after.size == before.size
  claim every i in 0..before.size {
    after[i].part == before[i].part
      and after[i].start == before[i].start + shift
      and after[i].end == before[i].end + shift
      and after[i].playing_since == before[i].playing_since + shift
      and after[i].follows_break == before[i].follows_break
  }

  claim finish(session, now, parts) == finish(session, was, parts) + shift
}
