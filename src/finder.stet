// Puts together a finding for each variable that loses a write. The claims of `findings_in`, at the
// end, say what it has to find, and those of the modules that it calls lead up to them.
import ./alias_rules
import ./aliases { Aliases }
import ./bystanders { Bystander, bystanders_of }
import ./callees { Effects }
import ./copyings { with_outer_copyings }
import ./facts { Function, Position }
import ./finding_rules as rules { binding_of }
import ./history { Flow }
import ./losses { LostWrite, Reached, has_site, lists, losses_of, reached_by_all }
import ./repairs { Copying }
import ./search { Search }
import ./store_rules
import ./stores { Judge, Renaming, Write }

// The lost writes to one variable.
pub data Finding {
  writes: List<LostWrite>,
  bystanders: List<Bystander>,
  copyings: List<Copying>,        // each place where it may have become the copy that lost them
  outer_copyings: List<Copying>,  // the same for its originals, if they're in copies too
}

pub fn Finding.all_copyings(self) -> List<Copying> { @copyings + @outer_copyings }

pub fn Finding.suggests_pointer_receiver(self) -> Bool {
  @all_copyings().any(copying => copying.repair() is :pointer_receiver)
}

spec fn is_substitution_right(copying: Copying, function: Function, reached: Reached) -> Bool {
  copying.number < function.variables.size
    and copying.is_substituted == any node in function.variables[copying.number].substitutions {
      every site: Write { not lists(reached, copying.node, site) or site.node != node }
        or any site: Write {
          lists(reached, copying.node, site)
            and store_rules.may_follow(function, copying.node, node, site)
        }
    }
}

// This comes before the other judgments, since it decides which repair a copy gets.
fn judge_substitutions(judge: Judge, edit report: List<Copying>, reached: Reached) {
  claim report.size == (old report).size
  claim every at, copying in report {
    copying == Copying { ..(old report)[at], is_substituted: copying.is_substituted }
  }

  claim every copying in report { is_substitution_right(copying, judge.function, reached) }

  for edit copying in report {
    copying.is_substituted = judge.is_substituted(copying, reached[copying.node])
  }
}

spec fn is_store_right(
  copying: Copying,
  function: Function,
  reached: Reached,
  renaming: Renaming,
) -> Bool {
  copying.repair() is not :store_back
    or copying.is_store_safe
      == (not copying.is_overwritten
        and copying.origin.is_repeatable
        and copying.origin.destination is some(store)
        and every site: Write {
          if lists(reached, copying.node, site) {
            store_rules.is_safe_after(function, store, copying.node, site, renaming)
          }
        })
}

spec fn is_warning_right(copying: Copying, function: Function, reached: Reached) -> Bool {
  copying.repair() is not :store_back | :take_address | :drop_copy
    or copying.is_overwritten == any site: Write {
      lists(reached, copying.node, site)
        and store_rules.may_be_overwritten(
          function,
          copying.origin,
          copying.repair(),
          copying.node,
          site,
        )
    }
}

fn judge_repairs(judge: Judge, edit report: List<Copying>, reached: Reached, renaming: Renaming) {
  claim report.size == (old report).size
  claim every at, copying in report {
    copying == Copying {
      ..(old report)[at],
      is_overwritten: copying.is_overwritten,
      is_store_safe: copying.is_store_safe,
      is_index_safe: copying.is_index_safe,
      is_redeclared: copying.is_redeclared,
      is_displaced: copying.is_displaced,
    }
  }

  claim every copying in report { is_store_right(copying, judge.function, reached, renaming) }
  claim every copying in report { is_warning_right(copying, judge.function, reached) }
  claim every copying in report { rules.has_right_loop(copying, judge.function) }

  for edit copying in report {
    if copying.repair() is not :store_back | :take_address | :drop_copy { continue }
    writes = reached[copying.node]
    copying.is_overwritten = judge.is_overwritten(copying, writes)

    if copying.repair() is :store_back {
      copying.is_store_safe =
        not copying.is_overwritten and judge.is_safe(copying, writes, renaming)
    }

    if copying.repair() is :take_address and copying.origin.range is not none {
      copying.is_index_safe = judge.can_index(copying)
      copying.is_redeclared = judge.is_redeclared(copying, renaming)
    }

    if copying.repair() is :take_address | :drop_copy {
      copying.is_displaced = judge.is_displaced(copying, writes)
    }
  }
}

fn judge_alias(search: Search, judge: Judge, edit copying: Copying, aliases: Aliases) {
  proved require judge.function == search.function, copying.becomes_original()

  claim alias_rules.is_judged_right(copying, search.function, search.effects, aliases)
  claim copying == Copying {
    ..old copying,
    is_used_late: copying.is_used_late,
    shared_variable: copying.shared_variable,
  }

  uses = aliases.uses_of(copying.number, search.function, search.effects)
  copying.is_used_late = judge.is_used_late(copying, uses)
  copying.shared_variable = aliases.shared_variable(copying.origin, uses)
}

fn judge_aliases(search: Search, judge: Judge, edit report: List<Copying>) {
  proved require judge.function == search.function

  claim report.size == (old report).size
  claim every at, copying in report {
    copying == Copying {
      ..(old report)[at],
      is_used_late: copying.is_used_late,
      shared_variable: copying.shared_variable,
    }
  }

  claim alias_rules.has_right_aliases(report, search.function, search.effects)

  aliases = Aliases(report)
  for edit copying in report {
    if copying.becomes_original() { judge_alias(search, judge, edit copying, aliases) }
  }

  prove alias_rules.are_aliases_of(aliases, report)
  prove every copying in report {
    alias_rules.is_judged_right(copying, search.function, search.effects, aliases)
  }
}

// Chooses and judges the repairs of a report's copies.
fn judge_report(search: Search, judge: Judge, edit report: List<Copying>, reached: Reached) {
  proved require judge.function == search.function

  claim report.size == (old report).size
  claim every at, copying in report { is_same_copying(copying, (old report)[at]) }
  claim every copying in report {
    is_substitution_right(copying, search.function, reached)
      and is_warning_right(copying, search.function, reached)
      and rules.has_right_loop(copying, search.function)
  }

  claim alias_rules.has_right_aliases(report, search.function, search.effects)
  claim any renaming: Renaming {
    store_rules.is_renaming_of(renaming, report)
      and every copying in report { is_store_right(copying, search.function, reached, renaming) }
  }

  judge_substitutions(judge, edit report, reached)
  renaming = Renaming(report)
  judge_repairs(judge, edit report, reached, renaming)
  judge_aliases(search, judge, edit report)
}

spec fn is_same_copying(a: Copying, b: Copying) -> Bool {
  binding_of(a) == binding_of(b)
    and a.at == b.at
    and a.function == b.function
    and a.variable == b.variable
}

fn finding_for(search: Search, judge: Judge, number: Size) -> Finding? {
  proved require judge.function == search.function

  claim (result is not none) == rules.needs_finding(search.function, search.effects, number)
  claim if result is some(finding) {
    rules.is_finding(finding, search.function, search.effects, number)
  }

  variable = search.function.variables[number]
  if not variable.may_be_copy() { return none }

  var losses = losses_of(search, number)
  if losses.writes.is_empty() { return none }

  prove rules.needs_finding(search.function, search.effects, number)
  bystanders = bystanders_of(search, variable, losses.writes)
  reached = reached_by_all(search, losses.copyings, losses.reached)
  spec inner = losses.copyings.map(copying => binding_of(copying))
  prove every node: Size, site: Write {
    lists(reached, node, site)
      == (has_site(losses.writes, site)
        and rules.is_reached(search.function, number, inner, node, site))
  }

  var report = with_outer_copyings(search, losses.copyings)
  judge_report(search, judge, edit report, reached)

  // Judging the copies and splitting their list changes nothing that the rules look at.
  spec whole = report
  outer_copyings = report.split_off(losses.copyings.size)
  prove report + outer_copyings == whole
  prove report.map(copying => binding_of(copying)) == inner
  prove rules.has_right_warnings(
    Finding { writes: losses.writes, bystanders, copyings: report, outer_copyings },
    search.function,
    number,
  )
  prove rules.has_right_substitutions(
    Finding { writes: losses.writes, bystanders, copyings: report, outer_copyings },
    search.function,
    number,
  )
  prove any renaming: Renaming {
    store_rules.is_renaming_of(renaming, whole)
      and rules.has_right_stores(
        Finding { writes: losses.writes, bystanders, copyings: report, outer_copyings },
        search.function,
        number,
        renaming,
      )
  }

  Finding { writes: take losses.writes, bystanders, copyings: report, outer_copyings }
}

fn findings_of(function: Function, effects: Effects) -> List<Finding> {
  claim every finding in result {
    any number: Size { rules.is_finding(finding, function, effects, number) }
  }

  claim every number: Size {
    if rules.needs_finding(function, effects, number) {
      any finding in result { rules.is_finding(finding, function, effects, number) }
    }
  }

  flow = Flow(function.next)
  judge = Judge(function, flow)
  search = Search(function, flow, effects)
  var findings = List<Finding>()
  for number in 0..function.variables.size {
    if finding_for(search, judge, number) is some(finding) { findings.push(finding) }
  }

  findings
}

// Calls are followed into all of the functions, but only those in `files` are reported on.
pub fn findings_in(functions: Map<Position, Function>, files: Set<Text>) -> List<Finding> {
  // Every finding is the right one for some variable.
  claim every finding in result {
    any at, function in functions {
      files.has(at.file) and any number: Size {
        rules.is_finding(finding, function, callees.follow(functions, files), number)
      }
    }
  }

  // Every variable that loses a write has its finding.
  claim every at, function in functions {
    every number: Size {
      if files.has(at.file)
          and rules.needs_finding(function, callees.follow(functions, files), number) {
        any finding in result {
          rules.is_finding(finding, function, callees.follow(functions, files), number)
        }
      }
    }
  }

  effects = callees.follow(functions, files)
  var findings = List<Finding>()
  for at, function in functions {
    if files.has(at.file) { findings.append(findings_of(function, effects)) }
  }

  findings
}
