import ./comparisons { play_and_compare }
import ./gestures { Gesture, Revision, played }

test "edits to a rearranged week do what the model does" (
  gestures: [Gesture; 12],
  revisions: [Revision; 8],
) {
  var week = played(gestures)
  for revision in revisions { play_and_compare(:revise(revision), edit week) }
}
