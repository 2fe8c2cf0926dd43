import ./comparisons { play_and_compare }
import ./gestures { EditGesture, Gesture, played }

test "edits to a rearranged week do what the model does" (
  gestures: [Gesture; 12],
  drawn_edits: [EditGesture; 8],
) {
  var week = played(gestures)
  for drawn in drawn_edits { play_and_compare(:edit_program(drawn), edit week) }
}
