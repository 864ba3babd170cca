// Puts together a finding for each variable that loses a write. The claims of `findings_in`, at the
// end, say what it has to find, and those of the modules that it calls lead up to them.
import ./bystanders { Bystander, bystanders_of }
import ./callees { Effects }
import ./copyings { with_outer_copyings }
import ./facts { Function, Position }
import ./finding_rules as rules
import ./history { Flow }
import ./judging
import ./losses { LostWrite, losses_of, reached_by_all }
import ./mutations { Mutations }
import ./repairs { Repair }
import ./search { Search }

// The lost writes to one variable.
pub data Finding {
  writes: List<LostWrite>,
  bystanders: List<Bystander>,
  repairs: List<Repair>,        // for each place where it may have become the copy that lost them
  outer_repairs: List<Repair>,  // the same for its originals, if they're in copies too
}

pub fn Finding.all_repairs(self) -> List<Repair> { @repairs + @outer_repairs }

pub fn Finding.suggests_pointer_receiver(self) -> Bool {
  @all_repairs().any(repair => repair.is_pointer_receiver())
}

fn finding_for(search: Search, mutations: Mutations, number: Size) -> Finding? {
  proved require mutations.function == search.function

  claim (result is not none) == rules.needs_finding(search.function, search.effects, number)
  claim if result is some(finding) {
    rules.is_finding(finding, search.function, search.effects, number)
  }

  variable = search.function.variables[number]
  if not variable.may_be_copy() { return none }

  var losses = losses_of(search, number)
  if losses.writes.is_empty() { return none }

  prove rules.needs_finding(search.function, search.effects, number)
  bystanders = bystanders_of(search, variable, losses.writes)
  reached = reached_by_all(search, losses.copyings, losses.reached)
  prove rules.has_reached_writes(reached, losses.writes, losses.copyings, search.function, number)

  copyings = with_outer_copyings(search, losses.copyings)
  var repairs = judging.repairs_for(copyings, reached, mutations, search.effects)
  outer_repairs = repairs.split_off(losses.copyings.size)
  Finding { writes: take losses.writes, bystanders, repairs, outer_repairs }
}

fn findings_of(function: Function, effects: Effects) -> List<Finding> {
  claim every finding in result {
    any number: Size { rules.is_finding(finding, function, effects, number) }
  }

  claim every number: Size {
    if rules.needs_finding(function, effects, number) {
      any finding in result { rules.is_finding(finding, function, effects, number) }
    }
  }

  flow = Flow(function.next)
  mutations = Mutations(function, flow)
  search = Search(function, flow, effects)
  var findings = List<Finding>()
  for number in 0..function.variables.size {
    if finding_for(search, mutations, number) is some(finding) { findings.push(finding) }
  }

  findings
}

// Calls are followed into all of the functions, but only those in `files` are reported on.
pub fn findings_in(functions: Map<Position, Function>, files: Set<Text>) -> List<Finding> {
  // Every finding is the right one for some variable.
  claim every finding in result {
    any at, function in functions {
      files.has(at.file) and any number: Size {
        rules.is_finding(finding, function, callees.follow(functions, files), number)
      }
    }
  }

  // Every variable that loses a write has its finding.
  claim every at, function in functions {
    every number: Size {
      if files.has(at.file)
          and rules.needs_finding(function, callees.follow(functions, files), number) {
        any finding in result {
          rules.is_finding(finding, function, callees.follow(functions, files), number)
        }
      }
    }
  }

  effects = callees.follow(functions, files)
  var findings = List<Finding>()
  for at, function in functions {
    if files.has(at.file) { findings.append(findings_of(function, effects)) }
  }

  findings
}
