// Why a line of a remarks file is refused.

pub table Problem | message: Str {
  malformed       | "expected FILE:LINE:COLUMN: REMARK, FILE:LINE: REMARK or FILE: REMARK"
  unknown_file    | "no submission that was read has that name"
  ambiguous_file  | "several submissions have that name, so give more of its path"
  no_fragment     | "no fragment starts there"
  lone_variable   | "that's a local variable by itself, which would match every other one"
  lone_name       | "that's a local variable by itself, or a helper's name, which would match every other one"
  outside_answer  | "that's outside the answer, which is the definitions asked for and their helpers"
}
