// Chooses the repairs of a report's copies, and then judges each one along with the others.
import ./callees { Effects }
import ./copyings { Copying }
import ./losses { Reached, Write }
import ./mutations { Mutations }
import ./pointers { Aliases }
import ./repair_rules as rules
import ./repairs { Plan, Remedy, Repair }
import ./stores { Renaming }

// One function, with what a report's repairs would do to its names and its copies.
type Context {
  mutations: read Mutations,
  effects: read Effects,
  renaming: Renaming,
  aliases: Aliases,
}

// `writes` are the reported ones that the copy reaches.
fn Context.remedy_for(self, plan: Plan, writes: [Write]) -> Remedy {
  claim rules.choice_of(result) == plan.choice
  claim rules.is_remedy_right(
    result, plan.copying, writes, @mutations.function, @effects, @renaming, @aliases,
  )

  Plan { copying, choice } = plan
  match choice {
    :simple(simple) => :simple(simple)
    :store_back => :store_back(stores.verdict_on(@mutations, copying, writes, @renaming))
    :take_address => {
      indexing = pointers.indexing_of(@mutations, copying, @renaming)
      risks = pointers.risks_of(@mutations, @effects, copying, indexing, writes, @aliases)
      :take_address(indexing, risks)
    }
    :drop_copy => {
      :drop_copy(pointers.risks_of(@mutations, @effects, copying, none, writes, @aliases))
    }
  }
}

fn plan_for(copying: Copying, writes: [Write], mutations: Mutations) -> Plan {
  claim result.copying == copying and rules.is_choice_right(result, writes, mutations.function)

  is_substituted = pointers.is_substituted(mutations, copying, writes)
  Plan { copying, choice: repairs.choose(copying, is_substituted) }
}

pub fn repairs_for(
  copyings: [Copying],
  reached: Reached,
  mutations: Mutations,
  effects: Effects,
) -> List<Repair> {
  claim result.map(repair => repair.copying) == copyings
  claim rules.are_repairs_right(result, reached, mutations.function, effects)

  plans = copyings.map(copying => plan_for(copying, reached[copying.node], mutations))
  context = Context { mutations, effects, renaming: Renaming(plans), aliases: Aliases(plans) }
  plans.map(plan => Repair {
    copying: plan.copying,
    remedy: context.remedy_for(plan, reached[plan.copying.node]),
  })
}
