// Chooses the repairs of a report's copies, and then judges each one along with the others.
import ./aliases { Aliases }
import ./callees { Effects }
import ./copyings { Copying }
import ./losses { Reached }
import ./repair_rules as rules
import ./repairs { Indexing, Plan, Remedy, Repair, Risks, StoreVerdict }
import ./stores { Judge, Renaming, Write }

// One function, with what a report's repairs would do to its names and its copies.
type Context { judge: read Judge, effects: read Effects, renaming: Renaming, aliases: Aliases }

fn Context.store_verdict(self, copying: Copying, writes: [Write]) -> StoreVerdict {
  if @judge.is_overwritten(copying, :any_part, writes) { return :may_undo_change }
  if @judge.is_safe(copying, writes, @renaming) { :safe } else { :unsafe }
}

fn Context.indexing(self, copying: Copying) -> Indexing? {
  Indexing {
    range: try copying.origin.range,
    can_index: @judge.can_index(copying),
    is_redeclared: @judge.is_redeclared(copying, @renaming),
  }
}

fn Context.risks(self, copying: Copying, indexing: Indexing?, writes: [Write]) -> Risks {
  uses = @aliases.uses_of(copying.number, @judge.function, @effects)
  Risks {
    is_replaced: @judge.is_overwritten(copying, :whole, writes),
    is_used_late: @judge.is_used_late(copying, uses),
    is_displaced: @judge.is_displaced(copying, indexing, writes),
    shared_variable: @aliases.shared_variable(copying.origin, uses),
  }
}

// `writes` are the reported ones that the copy reaches.
fn Context.remedy_for(self, plan: Plan, writes: [Write]) -> Remedy {
  claim rules.choice_of(result) == plan.choice
  claim rules.is_remedy_right(
    result, plan.copying, writes, @judge.function, @effects, @renaming, @aliases,
  )

  match plan.choice {
    :simple(simple) => :simple(simple)
    :store_back => :store_back(@store_verdict(plan.copying, writes))
    :take_address => {
      indexing = @indexing(plan.copying)
      :take_address(indexing, @risks(plan.copying, indexing, writes))
    }
    :drop_copy => :drop_copy(@risks(plan.copying, none, writes))
  }
}

fn plan_for(copying: Copying, writes: [Write], judge: Judge) -> Plan {
  claim result.copying == copying and rules.is_choice_right(result, writes, judge.function)

  Plan { copying, choice: repairs.choose(copying, judge.is_substituted(copying, writes)) }
}

pub fn repairs_for(
  copyings: [Copying],
  reached: Reached,
  judge: Judge,
  effects: Effects,
) -> List<Repair> {
  claim result.map(repair => repair.copying) == copyings
  claim rules.are_repairs_right(result, reached, judge.function, effects)

  plans = copyings.map(copying => plan_for(copying, reached[copying.node], judge))
  context = Context { judge, effects, renaming: Renaming(plans), aliases: Aliases(plans) }
  plans.map(plan => Repair {
    copying: plan.copying,
    remedy: context.remedy_for(plan, reached[plan.copying.node]),
  })
}
