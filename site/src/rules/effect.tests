import ./changes { Place }
import ./first_draft { first_draft }
import ./gestures { Gesture, played }
import ./model { Model }

fn wording(waiting: Int, calls_added: Int, calls_dropped: Int) -> Text {
  Effect { waiting, calls_added, calls_dropped }.describe()
}

test wording {
  -120, 3, 1 => "2 h less waiting, 3 calls added, 1 call dropped"
  20, 1, 0   => "20 min more waiting, 1 call added"
  0, 0, 2    => "no change in waiting, 2 calls dropped"
  0, 0, 0    => "no change in waiting"
}

fn moving_to_thursday_evening(id: Int) -> Effect {
  var week = first_draft()
  week.apply(:move([id], Place { session: :thursday_evening, before: none }))
  Effect.between(first_draft(), week)
}

test "the calls that are added and dropped aren't set against each other" {
  // The trombones come on Thursday for the Finale, and no longer on Friday.
  expect moving_to_thursday_evening(19)
    == Effect { waiting: -120, calls_added: 3, calls_dropped: 3 }
}

test "someone who doubles isn't called again for their second instrument" {
  // The Pavane brings the harp, but its English horn is there already as second oboe.
  expect moving_to_thursday_evening(5) == Effect { waiting: -525, calls_added: 1, calls_dropped: 0 }
}

test "the effect of going from one week to any other is the model's" (
  first: [Gesture; 16],
  second: [Gesture; 16],
) {
  (before, after) = (played(first), played(second))
  (called_before, called_after) = (Model(before).calls(), Model(after).calls())
  expect Effect.between(before, after) == Effect {
    waiting: Model(after).waiting() - Model(before).waiting(),
    calls_added: called_after.count(call => not called_before.has(call)),
    calls_dropped: called_before.count(call => not called_after.has(call)),
    rehearsed: Model(after).rehearsed() - Model(before).rehearsed(),
  }
}
