// Puts a survey into words. Lines begin with FILE:LINE:COLUMN, which editors can jump to.
import printf
import ./breakage
import ./bystanders { Bystander }
import ./facts { Position, Reliance }
import ./finder { Finding }
import ./folders
import ./loader { Trouble }
import ./losses { LostWrite }
import ./repairs { NewUses, Repair }
import ./survey { Survey }

// Paths below the working folder are shown from there.
pub data Report { working_folder: Text }

fn Report.place(self, at: Position) -> Text {
  "{folders.below(@working_folder, at.file) else at.file}:{at.line}:{at.column}"
}

fn Report.breakage_lines(self, repair: Repair, reliances: [Reliance]) -> List<Text> {
  if not repair.is_pointer_receiver() { return [] }
  broken = breakage.broken_by(repair.copying.function, reliances)
  if broken.is_empty() {
    return ["  that breaks no interface assignment in the code that was checked"]
  }

  ["  that would break:"] + broken.map(each => "    {@place(each.at)}: {breakage.describe(each)}")
}

fn Report.write_line(self, write: LostWrite) -> Text {
  "{@place(write.at)}: lost write to {write.target}"
}

fn Report.bystander_line(self, call: Bystander) -> Text {
  "  {@place(call.at)}: {call.text} is handed the change, but never reads it"
}

// The lines that say where a copy was made, and how to repair it.
fn Report.repair_lines(
  self,
  repair: Repair,
  is_outer: Bool,
  added: NewUses,
  reliances: [Reliance],
) -> List<Text> {
  claim every line in result { line.starts_with("  ") }
  claim result.size >= 2 and result[1].ends_with(repair.advice(added))

  copying = repair.copying
  copied = "{@place(copying.at)}: {copying.variable}"
  lines: List<Text> = if is_outer {
    [
      "  {copied} is itself a copy of {copying.original()}",
      "  so unless {copying.variable} is returned or stored back, also {repair.advice(added)}",
    ]
  } else {
    ["  {copied} is a copy of {copying.original()}", "  repair: {repair.advice(added)}"]
  }

  lines + @breakage_lines(repair, reliances)
}

fn Report.finding_lines(self, finding: Finding, reliances: [Reliance]) -> List<Text> {
  claim every write in finding.writes { result.has(@write_line(write)) }
  claim every call in finding.bystanders { result.has(@bystander_line(call)) }
  claim every line in result {
    line.starts_with("  ") or any write in finding.writes { line == @write_line(write) }
  }

  claim every repair in finding.all_repairs() {
    any line in result {
      line.ends_with(repair.advice(NewUses(finding.all_repairs())))
    }
  }

  report = finding.all_repairs()
  added = NewUses(report)
  var lines = finding.writes.map(write => @write_line(write))
  lines.append(finding.bystanders.map(call => @bystander_line(call)))
  for at, repair in report {
    lines.append(@repair_lines(repair, at >= finding.repairs.size, added, reliances))
  }

  lines
}

pub fn Report.lines(self, survey: Survey) -> List<Text> {
  // Each lost write has its line, and every other line is blank or indented.
  claim every finding in survey.findings {
    every write in finding.writes { result.has(@write_line(write)) }
  }

  claim every line in result {
    line.is_empty() or line.starts_with("  ") or any finding in survey.findings {
      any write in finding.writes { line == @write_line(write) }
    }
  }

  // Each call that's handed a lost change is named.
  claim every finding in survey.findings {
    every call in finding.bystanders { result.has(@bystander_line(call)) }
  }

  // Each copy has its advice.
  claim every finding in survey.findings {
    every repair in finding.all_repairs() {
      any line in result {
        line.ends_with(repair.advice(NewUses(finding.all_repairs())))
      }
    }
  }

  reliances = survey.reliances.keys()
  var lines = List<Text>()
  for at, finding in survey.findings {
    if at > 0 { lines.push("") }
    lines.append(@finding_lines(finding, reliances))
  }

  lines
}

// The lines quote other people's code and file names, which mustn't control the terminal.
pub fn printable(lines: [Text]) -> Text {
  lines.map(line => "{printf.replace_control_chars(line)}\n").join("")
}

pub fn Report.trouble(self, trouble: Trouble) -> Text {
  printf.replace_control_chars(match trouble {
    :invalid(problem) => "{@place(problem.at)}: not checked: {problem.message}"
    :unreadable(e) => "lostwrite: {e.unquoted()}"
    :nothing_checked(operand) => "lostwrite: {operand}: no Go files for this system were checked"
  })
}

pub fn exit_code(survey: Survey) -> u8 {
  // Code is only called clean if nothing was found, and nothing stood in the way of looking.
  claim (result == 0) == (survey.findings.is_empty() and survey.troubles.is_empty())
  claim (result == 2) == (survey.troubles.size > 0)

  if not survey.troubles.is_empty() { 2 } else if not survey.findings.is_empty() { 1 } else { 0 }
}
