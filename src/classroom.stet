// The submissions for one exercise, all interned in one table.
import ./shape_table { Shape, ShapeTable }
import ./shapes { Fragment }
import ./syntax

pub type Submission {
  pub readonly name: Text,
  pub readonly text: List<u8>,
  pub readonly fragments: List<Fragment>,
} where fragments.size > 0

pub fn Submission.shape(self) -> Shape { @fragments[0].shape }

pub type Classroom { shapes: ShapeTable, pub readonly submissions: List<Submission> }

pub fn Classroom.new() -> Classroom { Classroom { shapes: ShapeTable.new(), submissions: [] } }

pub fn Classroom.add(edit self, name: Str, text: [u8]) {
  require text.size <= syntax.max_text_bytes

  // A submission that's refused leaves the others as they were.
  claim if fails { @submissions == old @submissions }

  fragments = shapes.intern_program(edit @shapes, text)
  @submissions.push(Submission { name, text, fragments })
}

pub fn Classroom.is_lone_variable(self, shape: Shape) -> Bool {
  @shapes.kind_of(shape) is :binder | :variable
}

// Returns the indexes of each group's submissions. The largest group is first, and ties stay in the
// order that they were added.
pub fn Classroom.groups(self) -> List<List<Size>> {
  members = members_by_shape(@submissions.map(submission => submission.shape()))
  members.values().sorted_by(group => -group.size)
}

fn members_by_shape(programs: [Shape]) -> Map<Shape, List<Size>> {
  // Everyone is listed under their own shape, and under no other.
  claim every index, shape in programs { result.get(shape) is some(group) and group.has(index) }
  claim every shape, group in result {
    every index in group { index < programs.size and programs[index] == shape }
  }

  var members = Map<Shape, List<Size>>()
  for index, shape in programs { members.get_or_insert(shape, []).push(index) }
  members
}
