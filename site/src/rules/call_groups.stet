// A session's calls, with the players who have just the same session listed together.
import ./calls { Activity, Call, everyone_at }
import ./roster { Player, Section }
import ./timetable { Timed }

// `activities` has what these players do during each row of the timetable.
pub data Group { players: List<Player>, call: Call?, activities: List<Activity>, waiting: Int }

// Those who come first are listed first, and those who aren't called last.
pub fn groups_in(times: [Timed]) -> List<Group> {
  var groups = Map<List<Activity>, Group>()
  for attendance in everyone_at(times) {
    activities = times.map(timed => attendance.during(timed))
    empty = Group {
      players: [],
      call: attendance.call,
      activities,
      waiting: attendance.tally(times).waiting,
    }

    groups.get_or_insert(activities, empty).players.push(attendance.player)
  }

  groups.values().sorted_by(group => if group.call is some(call) {
    (false, call.from, call.until)
  } else {
    (true, 0, 0)
  })
}

// Such as "Flutes, Oboe 1, Strings". Whole sections are named in place of their chairs.
pub fn Group.title(self) -> Text {
  has_all_strings =
    Player.all.all(player => @players.has(player) or not player.part.section.is_strings())

  var names = List<Text>()
  for section in Section.all {
    if has_all_strings and section.is_strings() { continue }
    members = @players.filter(player => player.part.section == section)
    if members == section.players() {
      names.push(section.title)
    } else {
      names.append(members.map(player => player.chair()))
    }
  }

  if has_all_strings { names.push("Strings") }
  names.join(", ")
}
