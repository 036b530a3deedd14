expect parse("# A comment\n\n5 -7\n5\t8  # at the same time\n")
  == [Input { at: 5us, value: -7 }, Input { at: 5us, value: 8 }]

expect parse("").is_empty()
expect parse("1 2\n3") fails BadLine { line: 2, problem: :not_two_numbers }
expect parse("1 9223372036854775808") fails BadLine { line: 1, problem: :not_two_numbers }
expect parse("-1 0") fails BadLine { line: 1, problem: :time_out_of_range }
expect parse("9223372036854775807 0") fails BadLine { line: 1, problem: :time_out_of_range }
expect parse("2 0\n1 0") fails BadLine { line: 2, problem: :out_of_order }
