// Each piece of a key says where it ends, so it can be told apart whatever follows it.
part of list_key

proof fn number_is_told_apart(first: Int, after_first: [u8], second: Int, after_second: [u8]) {
  require first >= 0, second >= 0
  decreases first
  claim if leb128.encoding(first) + after_first == leb128.encoding(second) + after_second {
    first == second and after_first == after_second
  }

  if first >= 128 and second >= 128 {
    number_is_told_apart(first / 128, after_first, second / 128, after_second)
  }
}

proof fn runs_are_told_apart(first: [u64], after_first: [u8], second: [u64], after_second: [u8]) {
  decreases first.size
  claim if runs(first) + after_first == runs(second) + after_second {
    first == second and after_first == after_second
  }

  if first.size > 0 and second.size > 0 {
    first_rest = runs(first[run_length(first)..]) + after_first
    second_rest = runs(second[run_length(second)..]) + after_second
    number_is_told_apart(
      run_length(first),
      leb128.encoding(Int(first[0])) + first_rest,
      run_length(second),
      leb128.encoding(Int(second[0])) + second_rest,
    )
    number_is_told_apart(Int(first[0]), first_rest, Int(second[0]), second_rest)
    runs_are_told_apart(
      first[run_length(first)..],
      after_first,
      second[run_length(second)..],
      after_second,
    )
  }
}

proof fn part_is_told_apart(first: Part, after_first: [u8], second: Part, after_second: [u8]) {
  claim if part_bytes(first) + after_first == part_bytes(second) + after_second {
    first == second and after_first == after_second
  }

  runs_are_told_apart(first.numbers, after_first, second.numbers, after_second)
}

proof fn run_length_is(numbers: [u64], length: Int) {
  require 1 <= length <= numbers.size,
    every step in 0..length { numbers[step] == numbers[0] + step }
  require length == numbers.size or numbers[length] != numbers[0] + length
  claim run_length(numbers) == length

  if length > 1 { run_length_is(numbers[1..], length - 1) }
}
