// Wrong options and bad lines, which get exit code 2 and no report.
import server/scenarios { run_command, write_file }
import ../main { with_tool }

const on_log = "--log - --data-bits 4 --check-bits 3"
const not_with_log = "--log is of a real chip, so it can't go with"

table Mistake   | arguments: Str                                | message: Str {
  too_wide      | "--data-bits 65"                              | "--data-bits must be 2 to 64"
  no_codes      | "--codes 0"                                   | "--codes must be at least 1"
  few_checks    | "--check-bits 5"                              | "no code has 32 data bits and 5 check bits"
  many_checks   | "--data-bits 2 --check-bits 4"                | "no code has 2 data bits and 4 check bits"
  two_sizes     | "--secret b,d,e --data-bits 4"                | "--secret sets the chip's size"
  not_hex       | "--secret b,,e"                               | "--secret must be hexadecimal"
  long_mask     | "--secret b,d,10000000000000000"              | "--secret must be hexadecimal"
  weak_secret   | "--secret 1,2,4"                              | "--secret: each data bit has to be in at least"
  no_failure    | "--failure 5 0x5"                             | "--failure: the two words are the same"
  lone_next     | "--next 5"                                    | "--next needs --log"
  wide_failure  | "--data-bits 4 --failure 1 11"                | "--failure: the chip has only 4 data bits"
  log_no_sizes  | "--log -"                                     | "--log needs --data-bits"
  log_no_data   | "--log - --check-bits 3"                      | "--log needs --data-bits"
  log_no_codes  | "--log - --data-bits 5 --check-bits 3"        | "no code has 5 data bits and 3 check bits"
  log_secret    | "--log - --secret b,d,e"                      | "{not_with_log} --secret"
  log_leak      | "{on_log} --leak 50"                          | "{not_with_log} --leak, --reads or --save"
  log_reads     | "{on_log} --reads 100000"                     | "{not_with_log} --leak, --reads or --save"
  log_save      | "{on_log} --save out.log"                     | "{not_with_log} --leak, --reads or --save"
  log_failure   | "{on_log} --failure 1 11"                     | "--failure: the chip has only 4 data bits"
  no_patterns   | "{on_log} --next 0"                           | "--next must be 1 to 100"
  many_patterns | "{on_log} --next 100001"                      | "--next must be 1 to 100"
  missing_log   | "--log gone.log --data-bits 4 --check-bits 3" | "--log: \"gone.log\""
}

test "a mistake in the options is refused, with exit code 2" with scenarios {
  mistake = each(Mistake.all)
  with_tool(() => {
    outcome = run_command(mistake.arguments, input: "5 c\n")
    expect outcome.exit_code == 2 and outcome.stdout == ""
    expect outcome.stderr.starts_with("codefinder: {mistake.message}")
  })
}

table BadLogCase | log: Str                      | message: Str {
  two_flips      | "# run 2\n5 c\n\n1 6\n5 zz\n" | "line 4: two or more 0s"
  not_hex        | "5 c\r\n\r\n5 zz\r\n1 6\r\n"  | "line 3: expected the word written"
  too_wide       | "10 0"                        | "line 1: a word is wider than the chip"
}

test "a log's first bad line is named, with exit code 2 and no report" with scenarios {
  bad = each(BadLogCase.all)
  with_tool(() => {
    write_file("bad.log", bad.log)
    outcome = run_command("--log bad.log --data-bits 4 --check-bits 3")
    expect outcome.exit_code == 2 and outcome.stdout == ""
    expect outcome.stderr.starts_with("codefinder: --log: {bad.message}")
  })
}

test "a bad line is refused without the check bits too" with scenarios {
  with_tool(() => {
    outcome = run_command("--log - --data-bits 4", input: "5 c\n# next\n15 c\n")
    expect outcome.exit_code == 2 and outcome.stdout == "" and outcome.stderr.contains("line 3")
  })
}
