// Puts a survey into words. Lines begin with FILE:LINE:COLUMN, which editors can jump to.
import printf
import ./facts { Position }
import ./finder { Finding }
import ./folders
import ./loader { Trouble }
import ./repairs { Copying }
import ./survey { Survey }

// Paths below the working folder are shown from there.
pub data Report { working_folder: Text }

fn Report.place(self, at: Position) -> Text {
  "{folders.below(@working_folder, at.file) else at.file}:{at.line}:{at.column}"
}

fn Report.copying_lines(self, copying: Copying, is_outer: Bool) -> List<Text> {
  start = "  {@place(copying.at)}: {copying.variable} is"
  if is_outer {
    [
      "{start} itself a copy of {copying.original()}",
      "  and, unless {copying.variable} is returned or stored back: {copying.advice()}",
    ]
  } else {
    ["{start} a copy of {copying.original()}", "  repair: {copying.advice()}"]
  }
}

fn Report.finding_lines(self, finding: Finding) -> List<Text> {
  finding.writes.map(write => "{@place(write.at)}: lost write to {write.target}")
    + finding.copyings.flat_map(copying => @copying_lines(copying, false))
    + finding.outer_copyings.flat_map(copying => @copying_lines(copying, true))
}

// The lines quote other people's code and file names, which mustn't control the terminal.
fn printable(lines: [Text]) -> Text {
  lines.map(line => "{printf.replace_control_chars(line)}\n").join("")
}

pub fn Report.findings(self, survey: Survey) -> Text {
  survey.findings.map(finding => printable(@finding_lines(finding))).join("\n")
}

pub fn Report.trouble(self, trouble: Trouble) -> Text {
  printf.replace_control_chars(match trouble {
    :invalid(problem) => "{@place(problem.at)}: not checked: {problem.message}"
    :unreadable(e) => "lostwrite: {e.unquoted()}"
    :nothing_checked(operand) => "lostwrite: {operand}: no Go files for this system were checked"
  })
}

pub fn exit_code(survey: Survey) -> u8 {
  // Code is only called clean if nothing was found, and nothing stood in the way of looking.
  claim (result == 0) == (survey.findings.is_empty() and survey.troubles.is_empty())
  claim (result == 2) == (survey.troubles.size > 0)

  if not survey.troubles.is_empty() { 2 } else if not survey.findings.is_empty() { 1 } else { 0 }
}
