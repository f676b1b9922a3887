// Finds the fragments of one submission that have remarks, with their lines and columns.
import ./classroom { Submission }
import ./position { Position }
import ./remarks { Remarks }
import ./shape_table { Shape }
import ./shapes { Fragment }

// A fragment that has remarks. `end` is just past its last character.
pub data Occurrence { shape: Shape, start: Position, end: Position }

pub fn occurrences_in(submission: Submission, attached: Remarks) -> List<Occurrence> {
  // Each fragment that has a remark is found once, in order, and nothing else is.
  claim result.size == with_remarks(submission.fragments, attached).size
  claim every at, fragment in with_remarks(submission.fragments, attached) {
    is_at(result[at], fragment)
  }

  // The lines and columns are those of this student's own text.
  claim every found in result {
    found.start.is_in(submission.text) and found.end.is_in(submission.text)
  }

  var occurrences = List<Occurrence>(), start = Position {}
  for done, fragment in submission.fragments {
    invariant start.is_in(submission.text)
    invariant occurrences.size == with_remarks(submission.fragments[..done], attached).size

    if not attached.by_shape.has(fragment.shape) { continue }

    // The whole comes first, though an answer may be shown further down than the next fragment.
    if fragment.start < start.offset { start = Position {} }
    start = start.moved_to(submission.text, fragment.start)
    end = start.moved_to(submission.text, fragment.end)
    occurrences.push(Occurrence { shape: fragment.shape, start, end })
  }

  occurrences
}

spec fn is_at(found: Occurrence, fragment: Fragment) -> Bool {
  found.shape == fragment.shape
    and found.start.offset == fragment.start
    and found.end.offset == fragment.end
}

pub spec fn with_remarks(fragments: [Fragment], attached: Remarks) -> [Fragment] {
  fragments.filter(fragment => attached.by_shape.has(fragment.shape))
}
