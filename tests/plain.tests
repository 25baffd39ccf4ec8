// A plain version of the package, which gives exactly the same answers.
//
// What fits in a budget, and which of two equal costs wins, depends on the order of every step.
// This is the reference for that order. core/model.tests checks what doesn't depend on it.

import egraph { Costs, Counts, Expr, Stop, Term }
import ../core/model { as_number, operate }

data Key { operator: Int, operands: List<Int> }
type State = current | stale | duplicate
data Node { key: Key, class: Int, state: State = :current }

// Both lists are read from their ends, so the latest arrival comes first.
data Class { parent: Int, members: List<Int> = [], users: List<Int> = [], weight: Int = 0 }

pub data Plain {
  operators: Map<(Text, Int), Int> = Map(),
  nodes: List<Node> = [],
  node_ids: Map<Key, Int> = Map(),
  classes: List<Class> = [],
  stale: List<Int> = [],
  changed: Set<Int> = Set(),
  last_run: Run? = none,
}

// A call carries on from the one before if it has the same rules, and none ran out of nodes.
data Run { rules: List<Rule>, is_carrying_on: Bool = false, numbered: Set<Int> = Set() }

fn Plain.intern(edit self, term: Term) -> Int {
  @operators.get_or_insert((term.operator, term.operands.size), @operators.size)
}

pub fn Plain.find(self, class: Int) -> Int {
  var at = class
  while @classes[at].parent != at { at = @classes[at].parent }
  at
}

fn Plain.lookup(self, key: Key) -> Int? { @nodes[try @node_ids.get(key)].class }

fn Plain.store(edit self, key: Key, into: Int? = none) -> Int {
  (id, class) = (@nodes.size, into else @classes.size)
  if into is none { @classes.push(Class { parent: class }) }
  @nodes.push(Node { key, class })
  @node_ids[key] = id
  @changed.add(id)
  @classes[class].members.push(id)
  @classes[class].weight += 1
  for operand in key.operands {
    @classes[operand].users.push(id)
    @classes[operand].weight += 1
  }

  class
}

pub fn Plain.add(edit self, expr: Expr) -> Int {
  var added = List<Int>()
  for term in expr.terms {
    key = Key { operator: @intern(term), operands: term.operands.map(at => added[at]) }
    added.push(@lookup(key) else @store(key))
  }

  added[added.size - 1]
}

// Returns the nodes of a class's list that aren't duplicates, in the order that they're read.
fn Plain.live(self, ids: [Int]) -> List<Int> {
  ids.reversed().filter(id => @nodes[id].state != :duplicate)
}

pub fn Plain.merge(edit self, a: Int, b: Int) {
  var winner = @find(a), loser = @find(b)
  if winner == loser { return }
  if @classes[winner].weight < @classes[loser].weight { swap(edit winner, edit loser) }
  lost = replace(edit @classes[loser], Class { parent: winner })
  @classes[winner].weight += lost.weight
  for id in @live(lost.members) {
    @classes[winner].members.push(id)
    @nodes[id].class = winner
    @changed.add(id)
  }

  for id in @live(lost.users) {
    @classes[winner].users.push(id)
    if replace(edit @nodes[id].state, :stale) == :current { @stale.push(id) }
  }
}

pub fn Plain.rebuild(edit self) {
  while not @stale.is_empty() {
    for id in @stale.take() {
      before = copy @nodes[id].key
      _ = @node_ids.swap_remove(before)
      key = Key { operator: before.operator, operands: before.operands.map(class => @find(class)) }
      if @lookup(key) is some(twin) {
        @nodes[id].state = :duplicate
        @merge(twin, @nodes[id].class)
      } else {
        @nodes[id] = Node { key, class: @nodes[id].class }
        @node_ids[key] = id
        @changed.add(id)
      }
    }
  }
}

pub fn Plain.counts(edit self) -> Counts {
  @rebuild()
  classes = Set.of(@nodes.map(node => @find(node.class))).size
  Counts { classes, nodes: @node_ids.size, nodes_stored: @nodes.size }
}

// Each distinct subexpression of a rule has a register, and its key's operands are registers too.
data Rule {
  keys: Map<Int, Key> = Map(),
  register_count: Size,
  searches: List<Int> = [],
  builds: List<Int> = [],
  left: Int,
  right: Int,
  reach: Int,
  variables: Map<Text, Int> = Map(),
  conditions: List<Expr>,
  // The formula of each register that's calculated.
  formulas: Map<Int, Expr> = Map(),
  is_out_of_nodes: Bool = false,
}

fn is_variable(term: Term) -> Bool { term.operator.size > 1 and term.operator.starts_with("?") }

fn assign_registers(edit registers: Map<Term, Int>, side: Expr) -> Int {
  var assigned = List<Int>()
  for term in side.terms {
    key = Term { operator: term.operator, operands: term.operands.map(at => assigned[at]) }
    assigned.push(registers.get_or_insert(key, registers.size))
  }

  assigned[assigned.size - 1]
}

fn height(terms: [Term], at: Int) -> Int {
  if is_variable(terms[at]) { return 0 }
  1 + (terms[at].operands.map(operand => height(terms, operand)).max() else 0)
}

pub data Written { left: Expr, right: Expr, conditions: List<Expr> }

fn Plain.compile(edit self, written: Written) -> Rule {
  // Each calculation becomes a leaf.
  var right_terms = copy written.right.terms, formulas = Map<Text, Expr>()
  for at, term in written.right.terms {
    if term.operator != "#calc" { continue }
    formulas["#calc{at}"] = Expr.of(written.right.terms[..term.operands[0] + 1])
    right_terms[at] = Term { operator: "#calc{at}" }
  }

  var registers = Map<Term, Int>()
  left = assign_registers(edit registers, written.left)
  right = assign_registers(edit registers, Expr.of(right_terms))
  (terms, conditions) = (registers.keys(), written.conditions)
  var rule = Rule {
    register_count: terms.size,
    left,
    right,
    reach: height(terms, left) - 1,
    conditions,
  }

  for register, term in terms {
    if is_variable(term) { rule.variables[term.operator] = register }
    if formulas.get(term.operator) is some(formula) { rule.formulas[register] = formula }
  }

  // The left side is searched breadth first, but with constants as early as possible.
  var waiting: List<Int> = [left], seen = Set<Int>()
  while not waiting.is_empty() {
    register = waiting.remove(0)
    if not is_variable(terms[register]) { rule.searches.push(register) }
    for operand in terms[register].operands {
      if seen.has(operand) { continue }
      seen.add(operand)
      waiting.insert(if terms[operand].operands.is_empty() { 0 } else { waiting.size }, operand)
    }
  }

  for register in left + 1..terms.size { rule.builds.push(register) }
  for register in rule.searches + rule.builds {
    term = terms[register]
    rule.keys[register] = Key { operator: @intern(term), operands: term.operands }
  }

  rule
}

fn Rule.all_formulas(self) -> List<Expr> { @conditions + @formulas.values() }

fn Plain.number(self, id: Int) -> Int? {
  key = @nodes[id].key
  if key.operands.is_empty() { as_number(@operators.keys()[key.operator].0) } else { none }
}

fn Plain.numbers_in(self, class: Int) -> List<Int> {
  @classes[class].members.filter_map(id => @number(id)).sorted()
}

fn Plain.contradiction(self) -> Stop? {
  pairs = List.filled_by(@classes.size, class => @numbers_in(class).first_items(2).list())
  lowest = try pairs.filter(pair => pair.size == 2).min()
  :contradiction(lowest[0], lowest[1])
}

// When a class gains a number, its users count as changed, if a rule could read it through them.
fn Plain.notice_numbers(edit self, rules: [Rule], edit numbered: Set<Int>) {
  var readers = Set<Int>()
  for rule in rules {
    terms = rule.all_formulas().flat_map(formula => formula.terms)
    needed = terms.filter_map(term => rule.variables.get(term.operator))
    for search in rule.searches {
      key = rule.keys[search]
      if key.operands.any(operand => needed.has(operand)) { readers.add(key.operator) }
    }
  }

  for id in @changed.keys() {
    class = @nodes[id].class
    if @number(id) is none or numbered.has(class) { continue }
    numbered.add(class)
    @changed.extend(
      @live(@classes[class].users).filter(user => readers.has(@nodes[user].key.operator))
    )
  }
}

// The graph as it was when a round began.
data Round { graph: Plain, fresh: Set<Int>, roots: List<Int> }

fn Plain.begin_round(edit self, rules: [Rule]) -> Round {
  changed = replace(edit @changed, Set()).keys().filter(id => @nodes[id].state != :duplicate)
  inner = Set.of(rules.flat_map(rule => {
    rule.searches.filter_map(at => if at == rule.left { none } else { rule.keys[at].operator })
  }))

  var gathered = Set.of(changed), climbed = Set<Int>()
  for _ in 0..(rules.map(rule => rule.reach).max() else 0) {
    for id in gathered.keys() {
      node = @nodes[id]
      if not inner.has(node.key.operator) or climbed.has(node.class) { continue }
      climbed.add(node.class)
      gathered.extend(@live(@classes[node.class].users))
    }
  }

  roots = gathered.keys().sorted_by(id => @nodes[id].key.operator)
  Round { graph: self, fresh: Set.of(changed), roots }
}

// Visits each way to finish a match that has a fresh node, until `visit` returns false.
fn Round.each_match(self, rule: Rule, visit: fn([Int]) -> Bool) {
  var unfinished: List<(Int, Bool, List<Int>)> = [(0, false, List.filled(rule.register_count, -1))]
  while unfinished.pop() is some((depth, has_fresh, registers)) {
    if depth == max(rule.searches.size, 1) {
      if has_fresh and not visit(registers) { return }
      continue
    }

    register = rule.searches.get(depth) else rule.left
    candidates = if depth == 0 {
      @roots
    } else {
      members = @graph.live(@graph.classes[registers[register]].members)
      members.sorted_by(id => not @fresh.has(id))
    }

    for id in reverse candidates {
      if extended(rule, registers, register, @graph.nodes[id]) is some(longer) {
        unfinished.push((depth + 1, has_fresh or @fresh.has(id), longer))
      }
    }
  }
}

// In a long run or a later call, a rule's matches are sorted if they and the fresh nodes are few.
fn Round.sorted_matches(self, rule: Rule) -> List<List<Int>>? {
  most = 32 + @graph.nodes.size / 64
  if not 1 < rule.searches.size <= 64 or @fresh.size > most { return none }
  var matches = List<List<Int>>()
  @each_match(rule, registers => {
    matches.push(registers.list())
    matches.size <= most
  })

  if matches.size <= most { matches.sorted() } else { none }
}

fn extended(rule: Rule, registers: [Int], register: Int, node: Node) -> List<Int>? {
  if rule.keys.get(register) is some(key) and key.operator != node.key.operator { return none }
  var longer = registers.list()
  longer[register] = node.class
  if rule.keys.get(register) is some(key) {
    for at, operand in key.operands {
      if longer[operand] < 0 { longer[operand] = node.key.operands[at] }
      if longer[operand] != node.key.operands[at] { return none }
    }
  }

  longer
}

fn Round.value(self, rule: Rule, formula: Expr, registers: [Int]) -> Int? {
  var values = List<Int>()
  for term in formula.terms {
    value = if rule.variables.get(term.operator) is some(register) {
      @graph.numbers_in(registers[register]).first()
    } else if term.operands.is_empty() {
      as_number(term.operator)
    } else {
      operate(term.operator, term.operands.map(at => values[at]))
    }

    values.push(try value)
  }

  values.last()
}

fn Round.applies(self, rule: Rule, registers: [Int]) -> Bool {
  rule.all_formulas().all(formula => @value(rule, formula, registers) is not none)
    and rule.conditions.all(condition => @value(rule, condition, registers) != 0)
}

fn Plain.key_for(self, pattern: Key, registers: [Int]) -> Key {
  Key { operator: pattern.operator, operands: pattern.operands.map(at => @find(registers[at])) }
}

// All of a batch's right sides are looked up before any of its matches changes the graph.
// That stops at a calculation. Returns false if a node doesn't fit.
fn Plain.apply(
  edit self,
  round: Round,
  rule: Rule,
  take batch: List<List<Int>>,
  node_budget: Int,
) -> Bool {
  batch.retain(registers => round.applies(rule, registers))
  for edit registers in batch {
    for build in rule.builds {
      if rule.formulas.has(build) { break }
      registers[build] = @lookup(@key_for(rule.keys[build], registers)) else break
    }
  }

  for edit registers in batch {
    for build in rule.builds {
      if registers[build] >= 0 { continue }
      var pattern = copy rule.keys[build]
      if rule.formulas.get(build) is some(formula) {
        number = round.value(rule, formula, registers) else panic("the match applies")
        pattern.operator = @intern(Term { operator: "{number}" })
      }

      is_full = @nodes.size >= node_budget
      if is_full and @lookup(@key_for(pattern, registers)) is none { @rebuild() }
      key = @key_for(pattern, registers)
      if is_full and @lookup(key) is none { return false }
      into = if build == rule.right { some(@find(registers[rule.left])) } else { none }
      registers[build] = @lookup(key) else @store(key, into)
    }

    @merge(registers[rule.left], registers[rule.right])
  }

  true
}

pub fn Plain.saturate(edit self, written: [Written], node_budget: Int, max_rounds: Int?) -> Stop {
  @rebuild()
  var rules = written.map(rule => @compile(rule))
  unnamed = rules.map(rule => Rule { ..rule, variables: Map() })
  var run = Run { rules: unnamed }
  if @last_run.take() is some(last) and last.rules == unnamed {
    run = Run { ..last, is_carrying_on: true }
  } else {
    for id in 0..@nodes.size { @changed.add(id) }
  }

  stop = @run_rounds(edit rules, edit run, node_budget, max_rounds)
  if not rules.any(rule => rule.is_out_of_nodes) { @last_run = run }
  stop
}

fn Plain.run_rounds(
  edit self,
  edit rules: [Rule],
  edit run: Run,
  node_budget: Int,
  max_rounds: Int?,
) -> Stop {
  calculates = rules.any(rule => not rule.all_formulas().is_empty())
  var rounds = 0
  loop {
    if calculates and @contradiction() is some(stop) { return stop }
    if max_rounds == rounds { return :out_of_rounds }
    if calculates { @notice_numbers(rules, edit run.numbered) }
    before = @counts()
    round = @begin_round(rules)
    for edit rule in rules {
      if rule.is_out_of_nodes { continue }
      if (run.is_carrying_on or rounds >= 64) and round.sorted_matches(rule) is some(matches) {
        for batch in matches.chunks(32) {
          rule.is_out_of_nodes = not @apply(round, rule, batch.list(), node_budget)
          if rule.is_out_of_nodes { break }
        }

        continue
      }

      var batch = List<List<Int>>(), fits = true
      round.each_match(rule, registers => {
        batch.push(registers.list())
        if batch.size == 32 { fits = @apply(round, rule, batch.take(), node_budget) }
        fits
      })

      rule.is_out_of_nodes = not (fits and @apply(round, rule, batch, node_budget))
    }

    if @counts() == before {
      return if rules.any(rule => rule.is_out_of_nodes) { :out_of_nodes } else { :saturated }
    }

    rounds += 1
  }
}

// Settles classes in order of cost and then of node. A class keeps the first of its cheapest
// offers.
pub fn Plain.extract(edit self, class: Int, costs: Costs) -> Expr {
  @rebuild()
  names = @operators.keys()
  var offers = Map<Int, (Int, Int)>(), settled = Map<Int, (Int, Int)>(), terms = List<Term>()
  var offering = List.filled_by(@nodes.size, id => id)
  while not settled.has(@find(class)) {
    for id in offering {
      node = @nodes[id]
      if settled.has(@find(node.class)) { continue }
      if not node.key.operands.all(operand => settled.has(operand)) { continue }
      cost = costs.of_operator(names[node.key.operator].0)
        + node.key.operands.sum(operand => settled[operand].0)
      if cost < offers.get_or_insert(node.class, (cost, id)).0 { offers[node.class] = (cost, id) }
    }

    (cost, id) = offers.values().min() else panic("every class holds a finite expression")
    node = @nodes[id]
    _ = offers.swap_remove(node.class)
    settled[node.class] = (cost, terms.size)
    operands = node.key.operands.map(operand => settled[operand].1)
    terms.push(Term { operator: names[node.key.operator].0, operands })

    // A node that uses the class more than once is offered at the last of those uses.
    offering = @live(Set.of(@classes[node.class].users).keys())
  }

  Expr.of(terms) catch _ { panic("operands are settled before their users") }
}
