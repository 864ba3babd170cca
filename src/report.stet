// Puts a survey into words. Lines begin with FILE:LINE:COLUMN, which editors can jump to.
import printf
import ./breakage
import ./facts { Position, Reliance }
import ./finder { Finding }
import ./folders
import ./loader { Trouble }
import ./repairs { Copying, NewUses }
import ./survey { Survey }

// Paths below the working folder are shown from there.
pub data Report { working_folder: Text }

fn Report.place(self, at: Position) -> Text {
  "{folders.below(@working_folder, at.file) else at.file}:{at.line}:{at.column}"
}

fn Report.breakage_lines(self, copying: Copying, reliances: [Reliance]) -> List<Text> {
  if copying.repair() is not :pointer_receiver { return [] }
  broken = breakage.broken_by(copying.function, reliances)
  if broken.is_empty() {
    return ["  that breaks no interface assignment in the code that was checked"]
  }

  ["  that would break:"] + broken.map(each => "    {@place(each.at)}: {breakage.describe(each)}")
}

fn Report.finding_lines(self, finding: Finding, reliances: [Reliance]) -> List<Text> {
  var lines = finding.writes.map(write => "{@place(write.at)}: lost write to {write.target}")
  added = NewUses(finding.copyings + finding.outer_copyings)
  for copying in finding.copyings {
    lines.push("  {@place(copying.at)}: {copying.variable} is a copy of {copying.original()}")
    lines.push("  repair: {copying.advice(added)}")
    lines.append(@breakage_lines(copying, reliances))
  }

  for outer in finding.outer_copyings {
    lines.push("  {@place(outer.at)}: {outer.variable} is itself a copy of {outer.original()}")
    lines.push(
      "  so unless {outer.variable} is returned or stored back, also {outer.advice(added)}"
    )
    lines.append(@breakage_lines(outer, reliances))
  }

  lines
}

// The lines quote other people's code and file names, which mustn't control the terminal.
fn printable(lines: [Text]) -> Text {
  lines.map(line => "{printf.replace_control_chars(line)}\n").join("")
}

pub fn Report.findings(self, survey: Survey) -> Text {
  reliances = survey.reliances.keys()
  survey.findings.map(finding => printable(@finding_lines(finding, reliances))).join("\n")
}

pub fn Report.trouble(self, trouble: Trouble) -> Text {
  printf.replace_control_chars(match trouble {
    :invalid(problem) => "{@place(problem.at)}: not checked: {problem.message}"
    :unreadable(e) => "lostwrite: {e.unquoted()}"
    :nothing_checked(operand) => "lostwrite: {operand}: no Go files for this system were checked"
  })
}

pub fn exit_code(survey: Survey) -> u8 {
  // Code is only called clean if nothing was found, and nothing stood in the way of looking.
  claim (result == 0) == (survey.findings.is_empty() and survey.troubles.is_empty())
  claim (result == 2) == (survey.troubles.size > 0)

  if not survey.troubles.is_empty() { 2 } else if not survey.findings.is_empty() { 1 } else { 0 }
}
