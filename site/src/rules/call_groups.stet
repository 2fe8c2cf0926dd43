// A session's calls, with the players who have just the same session listed together.
import ./calls { Activity, Attendance, Call, everyone_at }
import ./program { Soloist }
import ./roster { Player, list_by_section }
import ./timetable { Timed }

// `activities` has what these players do during each row of the timetable.
pub data Group { players: List<Player>, call: Call?, activities: List<Activity>, waiting: Int }

// All that the group says is true of this player.
spec fn Group.describes(self, player: Player, times: [Timed]) -> Bool {
  attendance = Attendance(player, times)
  @call == attendance.call
    and @activities == times.map(timed => attendance.during(timed))
    and @waiting == attendance.tally(times).waiting
}

// Those who come first are listed first, and those who aren't called last. Of those who come
// together, the first to leave are first.
spec fn are_in_order(upper: Call?, lower: Call?) -> Bool {
  second = lower else return true
  first = upper else return false
  first.from < second.from or (first.from == second.from and first.until <= second.until)
}

pub fn groups_in(times: [Timed]) -> List<Group> {
  // Everyone is listed exactly once, in a group that tells the truth about them.
  claim every player: Player { result.sum(group => group.players.count_of(player)) == 1 }
  claim every group in result { not group.players.is_empty() }
  claim every group in result {
    every player in group.players { group.describes(player, times) }
  }

  claim every i, lower in result {
    every j in 0..i { are_in_order(result[j].call, lower.call) }
  }

  claim never panics

  // A group's key is all that it says of its players.
  var groups = Map<Group, Group>()
  for at, attendance in everyone_at(times) {
    invariant every player: Player {
      groups.values().sum(group => group.players.count_of(player))
        == if Int(player) < at { 1 } else { 0 }
    }

    invariant every key, group in groups {
      group.call == key.call and group.activities == key.activities and group.waiting == key.waiting
    }

    invariant every _, group in groups {
      every player in group.players { group.describes(player, times) }
    }

    prove Int(attendance.player) == at by { prove Int(Player.all[at]) == at }
    prove attendance == Attendance(attendance.player, times)
    empty = Group {
      players: [],
      call: attendance.call,
      activities: times.map(timed => attendance.during(timed)),
      waiting: attendance.tally(times).waiting,
    }

    prove empty.describes(attendance.player, times)
    groups.get_or_insert(empty, empty).players.push(attendance.player)
  }

  groups.values().sorted_by(group => if group.call is some(call) {
    (false, call.from, call.until)
  } else {
    (true, 0, 0)
  })
}

// Such as "Flutes, Oboe 1, Strings". Whole sections are named in place of their chairs.
pub fn Group.title(self, soloist: Soloist) -> Text {
  list_by_section(
    section => section.players().all(it => @players.has(it)),
    section => {
      members = @players.filter(it => it.instrument.section == section)
      if members == section.players() { return [section.title(soloist)] }
      members.map(it => it.chair(soloist))
    },
  )
}
