// Prints answers and reports bad input, and works out the exit code that they call for.
import io
import system
import ./answers { Answers }

const exit_too_far: u8 = 1
const exit_bad_input: u8 = 2

// How far the printing of answers has got.
pub data Progress { line_count: Size = 0, exit_code: u8 = 0 }

// Prints answers, with the report of each bad line in its place among them.
pub fn Progress.print(edit self, answered: Answers) {
  io.with_stdout(add => {
    var printed = 0
    for bad in answered.bad_lines {
      add(answered.sheet.text()[printed..bad.at])
      printed = bad.at
      @exit_code = report_bad_input("line {@line_count + bad.line_index + 1}: {bad.message}")
    }

    add(answered.sheet.text()[printed..])
  })

  @line_count += answered.line_count
  if answered.has_too_far { @exit_code = max(@exit_code, exit_too_far) }
}

pub fn report_bad_input(message: Str) -> u8 {
  io.report(exit_bad_input, "river: {system.unquoted_line(message)}")
}
