// The submissions for one exercise, all interned in one table.
import ./shape_table { Shape, ShapeTable, Stored }
import ./shapes { Fragment }
import ./syntax
import ./trees { Tree }

pub type Submission {
  pub readonly name: Text,
  pub readonly text: List<u8>,
  pub readonly fragments: List<Fragment>,
} where fragments.size > 0
  claim any shown in 0..@fragments.size { shapes.are_fragments_of(@text, @fragments, shown) }

// The fragment that stands for the whole program, or with --for, for its answer.
pub fn Submission.whole(self) -> Fragment { @fragments[syntax.root] }

// Every word, string, list and quotation, in the order that they start.
pub fn Submission.parts(self) -> [Fragment] {
  // Other claims use these two, so this pins them down.
  claim [@whole()] + result == @fragments

  @fragments[syntax.root + 1..]
}

// `asked` has the names that the exercise asks for, or none if whole programs are compared.
// `left_out` has the names of the files that couldn't be read, which a remark may still use.
pub type Classroom {
  shapes: ShapeTable,
  pub readonly asked: List<Text>,
  pub readonly submissions: List<Submission> = [],
  pub readonly left_out: List<Text> = [],
}
  // Every fragment's shape is the number of its own tree.
  claim every submission in @submissions { submission.is_interned_in(@shapes.stored(), @asked) }
  // Every fragment has its own place, and an answer has that of its first definition.
  claim every submission in @submissions {
    shapes.program_of(submission.text, @asked) is some(program)
      and shapes.are_fragments_of(submission.text, submission.fragments, shapes.shown_node(program))
  }

spec fn Submission.is_interned_in(self, stored: [Stored], asked: [Text]) -> Bool {
  every index, fragment in @fragments {
    @tree_at(index, asked) is some(tree) and trees.shape_of(stored, tree) == fragment.shape
  }
}

pub spec fn Submission.tree_at(self, index: Int, asked: [Text]) -> Tree? {
  (try shapes.program_of(@text, asked)).fragment_tree(index)
}

// Two fragments, from any two submissions, have one shape exactly when they're the same tree.
pub proof fn shapes_match_trees(
  class: Classroom,
  one: Size,
  in_one: Size,
  other: Size,
  in_other: Size,
) {
  require one < class.submissions.size, in_one < class.submissions[one].fragments.size
  require other < class.submissions.size, in_other < class.submissions[other].fragments.size

  spec first = class.submissions[one]
  spec second = class.submissions[other]
  claim (first.fragments[in_one].shape == second.fragments[in_other].shape)
    == (first.tree_at(in_one, class.asked) == second.tree_at(in_other, class.asked))

  if first.tree_at(in_one, class.asked) is some(ours)
      and second.tree_at(in_other, class.asked) is some(theirs) {
    trees.never_merged(class.shapes.stored(), ours, theirs)
  }
}

pub fn Classroom.new(asked: [Text] = []) -> Classroom {
  Classroom { shapes: ShapeTable.new(), asked }
}

pub fn Classroom.leave_out(edit self, name: Str) { @left_out.push(name) }

pub fn Classroom.add(edit self, name: Str, text: [u8]) {
  require text.size <= syntax.max_text_bytes

  // A submission that's refused leaves the others as they were.
  claim if fails { @submissions == old @submissions and @shapes == old @shapes }

  // So does one that's accepted, which is added after them with its own name and text.
  claim if succeeds {
    @submissions.last() is some(added)
      and @submissions == old @submissions + [added]
      and added.name == name
      and added.text == text
  }

  claim @left_out == old @left_out and @asked == old @asked

  fragments = shapes.intern_program(edit @shapes, text, @asked)
  proof others_keep_shapes(@submissions, @asked, (old @shapes).stored(), @shapes.stored())
  @submissions.push(Submission { name, text, fragments })
}

proof fn others_keep_shapes(
  submissions: [Submission],
  asked: [Text],
  earlier: [Stored],
  later: [Stored],
) {
  require earlier.is_prefix_of(later),
    every submission in submissions { submission.is_interned_in(earlier, asked) }
  claim every submission in submissions { submission.is_interned_in(later, asked) } by {
    prove every index, fragment in submission.fragments {
      submission.tree_at(index, asked) is some(tree)
        and trees.shape_of(later, tree) == fragment.shape
    } by {
      if submission.tree_at(index, asked) is some(kept) { trees.keeps_shape(earlier, later, kept) }
    }
  }
}

pub fn Classroom.is_lone_variable(self, shape: Shape) -> Bool {
  @shapes.kind_of(shape) is :binder | :variable
}

pub fn Classroom.is_outside_answer(self, shape: Shape) -> Bool {
  @shapes.kind_of(shape) is :ignored_atom | :ignored_list
}

// Returns the indexes of each group's submissions. The largest group is first, and ties stay in the
// order that they were added.
pub fn Classroom.groups(self) -> List<List<Size>> {
  // Everyone is listed exactly once, and nobody else is.
  claim every index in 0..@submissions.size { result.sum(group => group.count_of(index)) == 1 }
  claim every group in result {
    group.size > 0 and every member in group { member < @submissions.size }
  }

  // A group has everyone with its shape, and nobody with another.
  claim every group in result {
    every index, submission in @submissions {
      group.has(index) == (submission.whole().shape == @submissions[group[0]].whole().shape)
    }
  }

  // Members are in the order that they were added, and no group follows a smaller one.
  claim every group in result { is_rising(group) }
  claim every at in 1..result.size { result[at - 1].size >= result[at].size }

  members = members_by_shape(@submissions.map(submission => submission.whole().shape))
  members.values().sorted_by(group => -group.size)
}

spec fn is_rising(group: [Size]) -> Bool {
  every at in 1..group.size { group[at - 1] < group[at] }
}

fn members_by_shape(programs: [Shape]) -> Map<Shape, List<Size>> {
  // Everyone is listed under their own shape, and under no other.
  claim every index, shape in programs { result.get(shape) is some(group) and group.has(index) }
  claim every shape, group in result {
    every index in group { index < programs.size and programs[index] == shape }
  }

  claim every index in 0..programs.size { result.values().sum(group => group.count_of(index)) == 1 }
  claim every _, group in result { group.size > 0 and is_rising(group) }

  var members = Map<Shape, List<Size>>()
  for index, shape in programs {
    invariant every other in 0..programs.size {
      members.values().sum(group => group.count_of(other)) == if other < index { 1 } else { 0 }
    }

    members.get_or_insert(shape, []).push(index)
  }

  members
}
