// Chooses the repairs of a report's copies, and then judges each one along with the others.
import ./aliases { Aliases }
import ./callees { Effects }
import ./copyings { Copying }
import ./losses { Reached, Write }
import ./mutations { Mutations }
import ./overwriting
import ./repair_rules as rules
import ./repairs { Indexing, Plan, Remedy, Repair, Risks, StoreVerdict }
import ./stores { Renaming }

// One function, with what a report's repairs would do to its names and its copies.
type Context {
  mutations: read Mutations,
  effects: read Effects,
  renaming: Renaming,
  aliases: Aliases,
}

fn Context.store_verdict(self, copying: Copying, writes: [Write]) -> StoreVerdict {
  if overwriting.is_overwritten(@mutations, copying, :any_part, writes) { return :may_undo_change }
  if stores.is_safe(@mutations, copying, writes, @renaming) { :safe } else { :unsafe }
}

fn Context.indexing(self, copying: Copying) -> Indexing? {
  Indexing {
    range: try copying.origin.range,
    can_index: stores.can_index(@mutations, copying),
    is_redeclared: stores.is_redeclared(@mutations, copying, @renaming),
  }
}

fn Context.risks(self, copying: Copying, indexing: Indexing?, writes: [Write]) -> Risks {
  uses = @aliases.uses_of(copying.number, @mutations.function, @effects)
  Risks {
    is_replaced: overwriting.is_overwritten(@mutations, copying, :whole, writes),
    is_used_late: stores.is_used_late(@mutations, copying, uses),
    is_displaced: stores.is_displaced(@mutations, copying, indexing, writes),
    shared_variable: @aliases.shared_variable(copying.origin, uses),
  }
}

// `writes` are the reported ones that the copy reaches.
fn Context.remedy_for(self, plan: Plan, writes: [Write]) -> Remedy {
  claim rules.choice_of(result) == plan.choice
  claim rules.is_remedy_right(
    result, plan.copying, writes, @mutations.function, @effects, @renaming, @aliases,
  )

  match plan.choice {
    :simple(simple) => :simple(simple)
    :store_back => :store_back(@store_verdict(plan.copying, writes))
    :take_address => {
      indexing = @indexing(plan.copying)
      :take_address(indexing, @risks(plan.copying, indexing, writes))
    }
    :drop_copy => :drop_copy(@risks(plan.copying, none, writes))
  }
}

fn plan_for(copying: Copying, writes: [Write], mutations: Mutations) -> Plan {
  claim result.copying == copying and rules.is_choice_right(result, writes, mutations.function)

  Plan {
    copying,
    choice: repairs.choose(copying, stores.is_substituted(mutations, copying, writes)),
  }
}

pub fn repairs_for(
  copyings: [Copying],
  reached: Reached,
  mutations: Mutations,
  effects: Effects,
) -> List<Repair> {
  claim result.map(repair => repair.copying) == copyings
  claim rules.are_repairs_right(result, reached, mutations.function, effects)

  plans = copyings.map(copying => plan_for(copying, reached[copying.node], mutations))
  context = Context { mutations, effects, renaming: Renaming(plans), aliases: Aliases(plans) }
  plans.map(plan => Repair {
    copying: plan.copying,
    remedy: context.remedy_for(plan, reached[plan.copying.node]),
  })
}
