// Which repairs a report has to give. Only claims use this, and judging.stet is proved to agree.
import ./callees { Effects }
import ./copyings { Copying }
import ./facts { Function }
import ./losses { Reached, Write }
import ./pointer_rules
import ./pointers { Aliases }
import ./repairs { Choice, Plan, Remedy, Repair }
import ./store_rules
import ./stores { Renaming }

pub spec fn choice_of(remedy: Remedy) -> Choice {
  match remedy {
    :simple(simple) => :simple(simple)
    :store_back(_) => :store_back
    :take_address(_, _) => :take_address
    :drop_copy(_) => :drop_copy
  }
}

pub spec fn plan_of(repair: Repair) -> Plan {
  Plan { copying: repair.copying, choice: choice_of(repair.remedy) }
}

// In these rules, `writes` are the reported ones that the copy reaches.

pub spec fn is_choice_right(plan: Plan, writes: [Write], function: Function) -> Bool {
  opaque
  is_substituted = pointer_rules.is_substituted(function, plan.copying, writes)
  plan.copying.number < function.variables.size
    and plan.choice == repairs.choose(plan.copying, is_substituted)
}

pub spec fn is_remedy_right(
  remedy: Remedy,
  copying: Copying,
  writes: [Write],
  function: Function,
  effects: Effects,
  renaming: Renaming,
  aliases: Aliases,
) -> Bool {
  opaque
  match remedy {
    :simple(_) => true
    :store_back(verdict) => {
      store_rules.is_verdict_right(verdict, copying, writes, function, renaming)
    }
    :take_address(indexing, risks) => {
      pointer_rules.is_indexing_right(indexing, copying, function)
        and pointer_rules.are_risks_right(risks, copying, writes, function, effects, aliases)
    }
    :drop_copy(risks) => {
      pointer_rules.are_risks_right(risks, copying, writes, function, effects, aliases)
    }
  }
}

// Whether each repair is the one that fits its copy, and is judged with the others made too.
pub spec fn are_repairs_right(
  report: [Repair],
  reached: Reached,
  function: Function,
  effects: Effects,
) -> Bool {
  opaque
  plans = report.map(repair => plan_of(repair))
  any renaming: Renaming, aliases: Aliases {
    store_rules.is_renaming_of(renaming, plans)
      and pointer_rules.are_aliases_of(aliases, plans)
      and every repair in report {
        reached.get(repair.copying.node) is some(writes)
          and is_choice_right(plan_of(repair), writes, function)
          and is_remedy_right(
            repair.remedy, repair.copying, writes, function, effects, renaming, aliases,
          )
      }
  }
}
