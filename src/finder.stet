// Finds the lost writes in a function, and the copies that they landed on. The claims of
// `findings_in`, at the end, say what it has to find, and the others here lead up to those.
import ./alias_rules
import ./aliases { Aliases }
import ./callees { Effects }
import ./closures
import ./facts { Event, Function, Position, Variable }
import ./field_path { is_shared, overlap, spell }
import ./finding_rules as rules { Binding, has_binding, is_true_to, binding_of }
import ./history { Flow, History }
import ./repairs { Copying }
import ./store_rules
import ./stores { Judge, Renaming, Write }
import ./write_rules { Subject, counts_at }

// `target` is what was written to, such as `t.Fuel`.
pub data LostWrite { at: Position, target: Text, site: Write }

// A call that may be handed a lost change by value. `text` is its callee, such as `t.Name`.
pub data Bystander { at: Position, text: Text }

// The lost writes to one variable.
pub data Finding {
  writes: List<LostWrite>,
  bystanders: List<Bystander>,
  copyings: List<Copying>,        // each place where it may have become the copy that lost them
  outer_copyings: List<Copying>,  // the same for its originals, if they're in copies too
}

pub fn Finding.all_copyings(self) -> List<Copying> { @copyings + @outer_copyings }

pub fn Finding.suggests_pointer_receiver(self) -> Bool {
  @all_copyings().any(copying => copying.repair() is :pointer_receiver)
}

// The copies to look for. A marked one isn't reported for the writes that it loses, but it's still
// named if another's original is inside it.
pub type Copies = all | unmarked

fn Copies.has(self, event: Event) -> Bool {
  event.action is :bind(some(_)) and (self is :all or not event.is_marked)
}

// The work on one function.
type Search { function: read Function, flow: read Flow, effects: read Effects }
  claim @flow.next == @function.next

spec fn Search.subject(self, variable: Variable) -> Subject {
  Subject { function: @function, variable, effects: @effects }
}

spec fn Search.is_history_of(self, history: History, variable: Variable) -> Bool {
  history.flow.next == @function.next
    and @effects.are_nodes_of(history.nodes, variable.events)
    and history.nodes.map(node => node.binds) == write_rules.bindings(@function, variable)
}

fn Search.position_of(self, event: Event) -> Position {
  Position { file: @function.at.file, line: event.line, column: event.column }
}

fn Search.history_of(self, variable: Variable) -> History {
  claim @is_history_of(result, variable)

  History(@flow, @effects.nodes_of(@function, variable))
}

// What the event writes to, if that's lost.
fn Search.lost_target(self, variable: Variable, history: History, event: Event) -> Text? {
  proved require @is_history_of(history, variable), variable.events.has(event)

  claim (result is not none)
    == any write in @effects.made_by(event) { @subject(variable).is_lost(event, write) }
  claim if result is some(target) and event.action is :access(_, text) { target == text }

  lost = history.nodes[event.node].accesses.filter(access => history.is_lost(event.node, access))
  if lost.is_empty() { return none }

  match event.action {
    :bind(_) => panic("a binding has no accesses")
    :hand_over(_) => panic("a call can't write to what it's handed by value")
    :access(_, target) => target
    :call(call) => {
      targets = Set.of(lost.map(access => spell(variable.name, access.path))).keys()
      "{targets.join(", ")} in the call to {call.text}"
    }
  }
}

// Says for each node whether a copy that's made there counts at `node`, whose statement ends at
// `last`.
fn Search.bindings_at(
  self,
  variable: Variable,
  history: History,
  copies: Copies,
  node: Size,
  last: Size,
) -> List<Bool> {
  proved require @is_history_of(history, variable)

  claim every event in variable.events {
    if event.action is :bind(_) {
      result[event.node] == counts_at(@function, variable, copies, event.node, node, last)
    }
  }

  in_order = history.bindings(node)
  if variable.events.any(event => in_order[event.node] and copies.has(event)) { return in_order }

  // A closure may make the copy, or the write may be put off until it has been made.
  declared = variable.events[0].node
  closures.out_of_order(@function.closures, @flow, declared, [last], [declared])
}

// Whether the write may land on an unmarked copy that's made at `made`, of this variable.
spec fn Search.is_copy_at(self, number: Size, made: Size, write: Write) -> Bool {
  opaque
  any binding: Binding {
    binding.node == made
      and binding.reaches(@function, number, :unmarked, write.node, write.statement.last_node)
  }
}

// The places where the variable may have become the copy that it is at a node.
fn Search.copyings_before(
  self,
  number: Size,
  history: History,
  copies: Copies,
  node: Size,
  last: Size,
) -> List<Copying> {
  proved require number < @function.variables.size,
    @is_history_of(history, @function.variables[number])

  claim result.is_empty()
    == not write_rules.may_be_copy_at(@function, @function.variables[number], copies, node, last)
  claim every copying in result { is_true_to(copying, @function) }
  claim every binding: Binding {
    has_binding(result, binding) == binding.reaches(@function, number, copies, node, last)
  }

  variable = @function.variables[number]
  bindings = @bindings_at(variable, history, copies, node, last)
  var copyings = List<Copying>()
  for at, event in variable.events {
    invariant every done in variable.events[..at] {
      if bindings[done.node] and copies.has(done) and done.action is :bind(some(made)) {
        has_binding(copyings, Binding { number, node: done.node, origin: made })
      }
    }

    if bindings[event.node] and copies.has(event) and event.action is :bind(some(origin)) {
      copyings.push(Copying {
        at: @position_of(event),
        node: event.node,
        function: @function.at,
        variable: variable.name,
        number,
        type_name: variable.type_name,
        origin,
        is_only_value: variable.events.count(other => other.action is :bind(_)) == 1,
        is_of_whole_copy: origin.taken_from is some(link)
          and link.path.is_empty()
          and @function.variables[link.variable].may_be_copy(),
        is_original_hidden: origin.destination is some(destination)
          and stores.is_original_hidden(@function, destination),
        whole_uses: variable.whole_uses,
      })
    }
  }

  copyings
}

// A repair only gets a write as far as the original, so this follows originals out through any
// copies that they're in, as `t.Tires[i]` is in `t`. The result begins with `inner`.
fn Search.with_outer_copyings(self, inner: [Copying]) -> List<Copying> {
  claim inner.is_prefix_of(result) and rules.has_outer_copyings(result, inner, @function)
  claim every copying in result { inner.has(copying) or is_true_to(copying, @function) }

  var found = copy inner, done = 0
  prove every copying in inner {
    binding_of(copying).is_within(@function, binding_of(copying))
  } by {
    rules.is_within_itself(@function, binding_of(copying))
  }

  while done < found.size {
    invariant every copying in found { inner.has(copying) or is_true_to(copying, @function) }
    invariant every outer in found {
      any copying in inner { binding_of(copying).is_within(@function, binding_of(outer)) }
    }

    // What the finished ones are taken from has been found. At the end, that's true of all.
    invariant every copying in found[..done] {
      every next: Binding {
        if binding_of(copying).is_taken_from(@function, next) { has_binding(found, next) }
      }
    }

    sources = @sources_of(found[done])
    prove every outer in sources {
      any copying in inner { binding_of(copying).is_within(@function, binding_of(outer)) }
    } by {
      prove every copying in inner {
        if binding_of(copying).is_within(@function, binding_of(found[done])) {
          binding_of(copying).is_within(@function, binding_of(outer))
        }
      } by {
        rules.is_within_next(
          @function,
          binding_of(copying),
          binding_of(found[done]),
          binding_of(outer),
        )
      }
    }

    spec before = found
    add_new(edit found, sources)
    prove every next: Binding {
      has_binding(found, next) == (has_binding(before, next) or has_binding(sources, next))
    }

    done += 1
  }

  prove every copying in inner {
    every binding: Binding {
      if binding_of(copying).is_within(@function, binding) { has_binding(found, binding) }
    }
  } by {
    rules.has_all_around(@function, found, binding_of(copying), binding)
  }

  found
}

fn add_new(edit found: List<Copying>, more: [Copying]) {
  claim (old found).is_prefix_of(found)
  claim every copying: Copying {
    found.has(copying) == ((old found).has(copying) or more.has(copying))
  }

  for copying in more { _ = found.push_unique(copying) }
}

// The places where a variable that holds the original may have become a copy.
fn Search.sources_of(self, inner: Copying) -> List<Copying> {
  claim every copying in result { is_true_to(copying, @function) }
  claim every binding: Binding {
    has_binding(result, binding) == binding_of(inner).is_taken_from(@function, binding)
  }

  var sources = List<Copying>()
  if inner.origin.taken_from is some(link) and not is_shared(link.path) {
    sources = @copyings_of(link.variable, link.node)
  }

  for container in inner.origin.containers {
    sources.append(@copyings_of(container.variable, container.node))
  }

  sources
}

fn Search.copyings_of(self, number: Size, node: Size) -> List<Copying> {
  claim every copying in result { is_true_to(copying, @function) }
  claim every binding: Binding {
    has_binding(result, binding) == binding.reaches(@function, number, :all, node, node)
  }

  variable = @function.variables[number]
  if not variable.may_be_copy() { return [] }
  @copyings_before(number, @history_of(variable), :all, node, node)
}

// The reported writes that each copying reaches, by its node.
type Reached = Map<Size, List<Write>>

spec fn lists(reached: Reached, node: Size, write: Write) -> Bool {
  reached.get(node) is some(writes) and writes.has(write)
}

spec fn has_site(writes: [LostWrite], site: Write) -> Bool {
  any write in writes { write.site == site }
}

// The lost writes to one variable, and the copies that they land on.
type Losses { writes: List<LostWrite> = [], copyings: List<Copying> = [], reached: Reached = Map() }

spec fn Losses.has_each_key(self) -> Bool {
  every node: Size {
    @reached.has(node) == any copying in @copyings { copying.node == node }
  }
}

fn Losses.add(edit self, take write: LostWrite, before: [Copying]) {
  proved require @has_each_key()

  claim @writes == old @writes + [old write] and @has_each_key()
  claim (old @copyings).is_prefix_of(@copyings)
  claim every copying in @copyings { (old @copyings).has(copying) or before.has(copying) }
  claim every copying in before { @reached.has(copying.node) }
  claim every node: Size, site: Write {
    lists(@reached, node, site)
      == (lists(old @reached, node, site)
        or site == (old write).site and any copying in before { copying.node == node })
  }

  for copying in before {
    if not @reached.has(copying.node) { @copyings.push(copying) }
    @reached.get_or_insert(copying.node, []).push(write.site)
  }

  @writes.push(write)
}

// Whether each copy is listed with just the writes that it counts at, and each write has a copy.
spec fn Search.lists_counted_writes(self, losses: Losses, number: Size) -> Bool {
  every node: Size, site: Write {
    lists(losses.reached, node, site)
      == (has_site(losses.writes, site) and @is_copy_at(number, node, site))
  }
    and every write in losses.writes {
      any node: Size { @is_copy_at(number, node, write.site) }
    }
}

fn Search.counted_losses(self, number: Size) -> Losses {
  claim rules.are_writes_of(
    result.writes,
    @subject(@function.variables[number]),
    @function.variables[number].events,
  )
  claim rules.are_copyings_for(result.copyings, result.writes, @function, number)
  claim result.has_each_key() and @lists_counted_writes(result, number)

  variable = @function.variables[number]
  history = @history_of(variable)
  var losses = Losses {}
  for at, event in variable.events {
    invariant rules.are_writes_of(losses.writes, @subject(variable), variable.events[..at])
    invariant rules.are_copyings_for(losses.copyings, losses.writes, @function, number)
    invariant losses.has_each_key() and @lists_counted_writes(losses, number)

    target = @lost_target(variable, history, event) else continue
    statement = event.statement else panic("a write is in a statement")
    before = @copyings_before(number, history, :unmarked, event.node, statement.last_node)
    if before.is_empty() { continue }  // No original was meant, if it's a fresh value or marked.
    site = Write { node: event.node, statement }
    prove every copying in before {
      binding_of(copying).reaches(@function, number, :unmarked, event.node, statement.last_node)
    }

    prove every node: Size {
      @is_copy_at(number, node, site) == any copying in before { copying.node == node }
    }

    prove @is_copy_at(number, before[0].node, site)
    losses.add(LostWrite { at: @position_of(event), target, site }, before)
  }

  losses.writes.sort_by(write => write.at)
  losses.copyings.sort_by(copying => copying.at)
  losses
}

// Adds the writes that a copy only reaches because a closure runs out of order.
fn Search.add_overtaken(self, edit reached: Reached, writes: [LostWrite], declared: Size) {
  claim every node: Size { reached.has(node) == (old reached).has(node) }
  claim every node: Size, site: Write {
    lists(reached, node, site)
      == (lists(old reached, node, site)
        or reached.has(node)
          and has_site(writes, site)
          and write_rules.may_overtake(@function, declared, node, site.statement.last_node))
  }

  for write in writes {
    last = write.site.statement.last_node
    overtakes = closures.out_of_order(@function.closures, @flow, declared, [last], [declared])
    add_to_marked(edit reached, overtakes, write.site)
  }
}

fn add_to_marked(edit reached: Reached, marks: [Bool], write: Write) {
  claim every node: Size { reached.has(node) == (old reached).has(node) }
  claim every node, _ in reached { node < marks.size }
  claim every node: Size, site: Write {
    lists(reached, node, site)
      == (lists(old reached, node, site) or site == write and reached.has(node) and marks[node])
  }

  for node, edit found in reached {
    if marks[node] { _ = found.push_unique(write) }
  }
}

// The losses, with each copy reaching all the writes that may land on it.
fn Search.losses_of(self, number: Size) -> Losses {
  claim rules.are_writes_of(
    result.writes,
    @subject(@function.variables[number]),
    @function.variables[number].events,
  )
  claim rules.are_copyings_for(result.copyings, result.writes, @function, number)
  claim every copying in result.copyings {
    every site: Write {
      lists(result.reached, copying.node, site)
        == (has_site(result.writes, site) and rules.lands_on(@function, number, copying.node, site))
    }
  }

  var losses = @counted_losses(number)
  variable = @function.variables[number]

  // So far each copy has all the writes that it reaches in order, and none that it can't reach.
  prove every copying in losses.copyings {
    every site: Write {
      if @is_copy_at(number, copying.node, site) {
        rules.lands_on(@function, number, copying.node, site)
      } else {
        not write_rules.leads(@function, variable, copying.node, site.node)
      }
    }
  }

  // A lone copy reaches all of the writes already.
  if losses.copyings.size > 1 {
    @add_overtaken(edit losses.reached, losses.writes, variable.events[0].node)
  } else {
    prove every write in losses.writes {
      any node: Size { lists(losses.reached, node, write.site) }
    }
  }

  losses
}

// An outer copy reaches the writes that the copies taken from it do. It may have lost writes of its
// own too, if the variable is later given a copy of itself, as by `u := t; t = u`.
fn Search.reached_by_all(self, inner: [Copying], own: Reached) -> Reached {
  claim every node: Size, site: Write {
    lists(result, node, site) == any copying in inner {
      lists(own, copying.node, site) and binding_of(copying).is_within_node(@function, node)
    }
  }

  var reached = Map<Size, List<Write>>()
  for at, copying in inner {
    invariant every node: Size, site: Write {
      lists(reached, node, site) == any done in inner[..at] {
        lists(own, done.node, site) and binding_of(done).is_within_node(@function, node)
      }
    }

    around = @with_outer_copyings([copying])
    add_to_each(edit reached, around, own[copying.node])
  }

  reached
}

fn add_to_each(edit reached: Reached, copyings: [Copying], writes: [Write]) {
  claim every node: Size, site: Write {
    lists(reached, node, site)
      == (lists(old reached, node, site)
        or writes.has(site) and any copying in copyings { copying.node == node })
  }

  for copying in copyings { reached.get_or_insert(copying.node, []).extend(writes) }
}

spec fn is_substitution_right(copying: Copying, function: Function, reached: Reached) -> Bool {
  copying.number < function.variables.size
    and copying.is_substituted == any node in function.variables[copying.number].substitutions {
      every site: Write { not lists(reached, copying.node, site) or site.node != node }
        or any site: Write {
          lists(reached, copying.node, site)
            and store_rules.may_follow(function, copying.node, node, site)
        }
    }
}

// This comes before the other judgments, since it decides which repair a copy gets.
fn judge_substitutions(judge: Judge, edit report: List<Copying>, reached: Reached) {
  claim report.size == (old report).size
  claim every at, copying in report {
    copying == Copying { ..(old report)[at], is_substituted: copying.is_substituted }
  }

  claim every copying in report { is_substitution_right(copying, judge.function, reached) }

  for edit copying in report {
    copying.is_substituted = judge.is_substituted(copying, reached[copying.node])
  }
}

spec fn is_store_right(
  copying: Copying,
  function: Function,
  reached: Reached,
  renaming: Renaming,
) -> Bool {
  copying.repair() is not :store_back
    or copying.is_store_safe
      == (not copying.is_overwritten
        and copying.origin.is_repeatable
        and copying.origin.destination is some(store)
        and every site: Write {
          if lists(reached, copying.node, site) {
            store_rules.is_safe_after(function, store, copying.node, site, renaming)
          }
        })
}

spec fn is_warning_right(copying: Copying, function: Function, reached: Reached) -> Bool {
  copying.repair() is not :store_back | :take_address | :drop_copy
    or copying.is_overwritten == any site: Write {
      lists(reached, copying.node, site)
        and store_rules.may_be_overwritten(
          function,
          copying.origin,
          copying.repair(),
          copying.node,
          site,
        )
    }
}

fn judge_repairs(judge: Judge, edit report: List<Copying>, reached: Reached, renaming: Renaming) {
  claim report.size == (old report).size
  claim every at, copying in report {
    copying == Copying {
      ..(old report)[at],
      is_overwritten: copying.is_overwritten,
      is_store_safe: copying.is_store_safe,
      is_index_safe: copying.is_index_safe,
      is_redeclared: copying.is_redeclared,
      is_displaced: copying.is_displaced,
    }
  }

  claim every copying in report { is_store_right(copying, judge.function, reached, renaming) }
  claim every copying in report { is_warning_right(copying, judge.function, reached) }
  claim every copying in report { rules.has_right_loop(copying, judge.function) }

  for edit copying in report {
    if copying.repair() is not :store_back | :take_address | :drop_copy { continue }
    writes = reached[copying.node]
    copying.is_overwritten = judge.is_overwritten(copying, writes)

    if copying.repair() is :store_back {
      copying.is_store_safe =
        not copying.is_overwritten and judge.is_safe(copying, writes, renaming)
    }

    if copying.repair() is :take_address and copying.origin.range is not none {
      copying.is_index_safe = judge.can_index(copying)
      copying.is_redeclared = judge.is_redeclared(copying, renaming)
    }

    if copying.repair() is :take_address | :drop_copy {
      copying.is_displaced = judge.is_displaced(copying, writes)
    }
  }
}

fn Search.judge_alias(self, judge: Judge, edit copying: Copying, aliases: Aliases) {
  proved require judge.function == @function, copying.becomes_original()

  claim alias_rules.is_judged_right(copying, @function, @effects, aliases)
  claim copying == Copying {
    ..old copying,
    is_used_late: copying.is_used_late,
    shared_variable: copying.shared_variable,
  }

  uses = aliases.uses_of(copying.number, @function, @effects)
  copying.is_used_late = judge.is_used_late(copying, uses)
  copying.shared_variable = aliases.shared_variable(copying.origin, uses)
}

fn Search.judge_aliases(self, judge: Judge, edit report: List<Copying>) {
  proved require judge.function == @function

  claim report.size == (old report).size
  claim every at, copying in report {
    copying == Copying {
      ..(old report)[at],
      is_used_late: copying.is_used_late,
      shared_variable: copying.shared_variable,
    }
  }

  claim alias_rules.has_right_aliases(report, @function, @effects)

  aliases = Aliases(report)
  for edit copying in report {
    if copying.becomes_original() { @judge_alias(judge, edit copying, aliases) }
  }

  prove alias_rules.are_aliases_of(aliases, report)
  prove every copying in report {
    alias_rules.is_judged_right(copying, @function, @effects, aliases)
  }
}

// Chooses and judges the repairs of a report's copies.
fn Search.judge_report(self, judge: Judge, edit report: List<Copying>, reached: Reached) {
  proved require judge.function == @function

  claim report.size == (old report).size
  claim every at, copying in report { is_same_copying(copying, (old report)[at]) }
  claim every copying in report {
    is_substitution_right(copying, @function, reached)
      and is_warning_right(copying, @function, reached)
      and rules.has_right_loop(copying, @function)
  }

  claim alias_rules.has_right_aliases(report, @function, @effects)
  claim any renaming: Renaming {
    store_rules.is_renaming_of(renaming, report)
      and every copying in report { is_store_right(copying, @function, reached, renaming) }
  }

  judge_substitutions(judge, edit report, reached)
  renaming = Renaming(report)
  judge_repairs(judge, edit report, reached, renaming)
  @judge_aliases(judge, edit report)
}

spec fn is_same_copying(a: Copying, b: Copying) -> Bool {
  binding_of(a) == binding_of(b)
    and a.at == b.at
    and a.function == b.function
    and a.variable == b.variable
}

// Says for each event whether it may hand a call something that's lost by the write at node `at`.
fn Search.handovers_after(self, variable: Variable, history: History, at: Size) -> List<Bool> {
  proved require @is_history_of(history, variable)
  proved require any event in variable.events { event.node == at }

  claim result.size == variable.events.size
  claim every index, event in variable.events {
    result[index] == rules.hands_over_loss(@subject(variable), event, at)
  }

  lost = history.nodes[at].accesses.filter(access => history.is_lost(at, access))
  prove every writer in variable.events {
    if writer.node == at {
      every write in @effects.made_by(writer) {
        history.is_lost(at, write) == @subject(variable).is_lost(writer, write)
      }
    }
  }

  followers = history.followers(at)
  prove every writer in variable.events {
    every event in variable.events {
      if writer.node == at {
        followers[event.node] == @subject(variable).timing(event, writer).may_be_after
      }
    }
  }

  variable.events.map(
    event => event.action is :hand_over(given)
      and followers[event.node]
      and lost.any(write => overlap(write.path, given.path))
  )
}

// The calls that the marked events make. One may be handed the variable more than once.
fn Search.marked_calls(self, events: [Event], marks: [Bool]) -> List<Bystander> {
  proved require marks.size == events.size

  claim rules.are_in_order(result)
  claim every call: Bystander {
    result.has(call)
      == any index, event in events { marks[index] and rules.names(call, @function, event) }
  }

  var found = Set<Bystander>()
  for index, event in events {
    invariant every call: Bystander {
      found.has(call)
        == any done in 0..index { marks[done] and rules.names(call, @function, events[done]) }
    }

    if marks[index] and event.action is :hand_over(given) {
      found.add(Bystander { at: @position_of(event), text: given.text })
    }
  }

  found.keys().sorted_by(call => call.at)
}

fn Search.bystanders_of(self, variable: Variable, writes: [LostWrite]) -> List<Bystander> {
  proved require rules.are_writes_of(writes, @subject(variable), variable.events)

  claim rules.are_bystanders_of(result, @subject(variable), writes)

  if not variable.events.any(event => event.action is :hand_over(_)) { return [] }
  history = @history_of(variable)
  var marks = List.filled(variable.events.size, false)
  for at, write in writes {
    invariant every index, event in variable.events {
      marks[index] == any done in writes[..at] {
        rules.hands_over_loss(@subject(variable), event, done.site.node)
      }
    }

    more = @handovers_after(variable, history, write.site.node)
    marks = List.filled_by(marks.size, index => marks[index] or more[index])
  }

  @marked_calls(variable.events, marks)
}

fn Search.finding_for(self, judge: Judge, number: Size) -> Finding? {
  proved require judge.function == @function

  claim (result is not none) == rules.needs_finding(@function, @effects, number)
  claim if result is some(finding) { rules.is_finding(finding, @function, @effects, number) }

  variable = @function.variables[number]
  if not variable.may_be_copy() { return none }

  var losses = @losses_of(number)
  if losses.writes.is_empty() { return none }

  prove rules.needs_finding(@function, @effects, number)
  bystanders = @bystanders_of(variable, losses.writes)
  reached = @reached_by_all(losses.copyings, losses.reached)
  spec inner = losses.copyings.map(copying => binding_of(copying))
  prove every node: Size, site: Write {
    lists(reached, node, site)
      == (has_site(losses.writes, site) and rules.is_reached(@function, number, inner, node, site))
  }

  var report = @with_outer_copyings(losses.copyings)
  @judge_report(judge, edit report, reached)

  // Judging the copies and splitting their list changes nothing that the rules look at.
  spec whole = report
  outer_copyings = report.split_off(losses.copyings.size)
  prove report + outer_copyings == whole
  prove report.map(copying => binding_of(copying)) == inner
  prove rules.has_right_warnings(
    Finding { writes: losses.writes, bystanders, copyings: report, outer_copyings },
    @function,
    number,
  )
  prove rules.has_right_substitutions(
    Finding { writes: losses.writes, bystanders, copyings: report, outer_copyings },
    @function,
    number,
  )
  prove any renaming: Renaming {
    store_rules.is_renaming_of(renaming, whole)
      and rules.has_right_stores(
        Finding { writes: losses.writes, bystanders, copyings: report, outer_copyings },
        @function,
        number,
        renaming,
      )
  }

  Finding { writes: take losses.writes, bystanders, copyings: report, outer_copyings }
}

fn findings_of(function: Function, effects: Effects) -> List<Finding> {
  claim every finding in result {
    any number: Size { rules.is_finding(finding, function, effects, number) }
  }

  claim every number: Size {
    if rules.needs_finding(function, effects, number) {
      any finding in result { rules.is_finding(finding, function, effects, number) }
    }
  }

  flow = Flow(function.next)
  judge = Judge(function, flow)
  search = Search { function, flow, effects }
  var findings = List<Finding>()
  for number in 0..function.variables.size {
    if search.finding_for(judge, number) is some(finding) { findings.push(finding) }
  }

  findings
}

// Calls are followed into all of the functions, but only those in `files` are reported on.
pub fn findings_in(functions: Map<Position, Function>, files: Set<Text>) -> List<Finding> {
  // Every finding is the right one for some variable.
  claim every finding in result {
    any at, function in functions {
      files.has(at.file) and any number: Size {
        rules.is_finding(finding, function, callees.follow(functions, files), number)
      }
    }
  }

  // Every variable that loses a write has its finding.
  claim every at, function in functions {
    every number: Size {
      if files.has(at.file)
          and rules.needs_finding(function, callees.follow(functions, files), number) {
        any finding in result {
          rules.is_finding(finding, function, callees.follow(functions, files), number)
        }
      }
    }
  }

  effects = callees.follow(functions, files)
  var findings = List<Finding>()
  for at, function in functions {
    if files.has(at.file) { findings.append(findings_of(function, effects)) }
  }

  findings
}
