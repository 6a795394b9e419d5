// Compares the package with a model that keeps a flat log, and works everything out afresh for each
// moment. Moments here are a microsecond apart, so every edge of every span is tried.
import frametree {
  Cycle, Link, LookupError, NoEntry, Span, Tree, Waiting, earliest, latest, never_stale,
}
import ./helpers { Nonsense, Pose }

type Name = a | b | c | d | e
type Time = Int where 0 <= it <= 7
type Age = Int where 0 <= it <= 3
type Small = Int where -3 <= it <= 3
type Turns = Int where 0 <= it <= 3
type Quarters = Int where 0 <= it <= 3

type Motion = smooth | held

// An age of none never goes stale.
type Step =
  | record(Name, Name, (Small, Small, Turns), Time, Age?, Motion)
  | reparent(Name, Name, Time, Age?)
  | detach(Name, Time)
  | withdraw(Name, Time)
  | forget(Time)

// Nothing changes before the first of these times or after the last, so they stand for all the
// rest.
const first_time = -1
const last_time = 11

data Line {
  child: Name,
  parent: Name?,
  offset: Pose,
  at: Int,
  age: Int?,
  motion: Motion = :held,
  is_reparenting: Bool = false,
}

// A line that's withdrawn only counts for its names.
type Model { log: List<Line> = [], withdrawn: List<Line> = [], horizon: Int = first_time }

fn Model.knows(self, name: Name) -> Bool {
  (@log + @withdrawn).any(line => line.child == name or line.parent == name)
}

// Of two lines for the same time, the one that was written later counts.
fn Model.line_at(self, child: Name, at: Int) -> Line? {
  var found: Line? = none
  for line in @log {
    if line.child == child and line.at <= at and line.at >= (found?.at else line.at) {
      found = line
    }
  }

  found
}

// Returns the offset of a line that's in force, blended with its child's next line if they allow
// it. Reparentings don't count as that line, but they do end the stretch.
fn Model.offset(self, line: Line, at: Int) -> Pose {
  later_lines = @log.filter(other => other.child == line.child and other.at > at)
  next_at = later_lines.map(other => other.at).min() else return line.offset
  next = later_lines.last_where(other => other.at == next_at and not other.is_reparenting)
    else return line.offset
  if at == line.at or line.motion is :held or next.motion is :held { return line.offset }
  if next.parent != line.parent or (line.age is some(age) and next.at - line.at > age) {
    return line.offset
  }

  Nonsense.blend(line.offset, next.offset, (at - line.at) * 1us, (next.at - line.at) * 1us)
}

// Returns the lines from a node up to its root, or too many of them if there's a cycle.
fn Model.lines_above(self, name: Name, at: Int) -> List<Line> {
  var lines = List<Line>(), current = name
  for _ in Name.all {
    line = @line_at(current, at) else break
    current = line.parent else break
    lines.push(line)
  }

  lines
}

fn Model.root(self, name: Name, at: Int) -> Name { @lines_above(name, at).last()?.parent else name }

// This goes all the way to the root, where the package stops at the common ancestor.
fn Model.pose_in_root(self, name: Name, at: Int) -> Pose {
  var pose = Pose {}
  for line in reverse @lines_above(name, at) { pose = pose.compose(@offset(line, at)) }
  pose
}

// The path has the links that are above one of the nodes, but not above both.
fn Model.path(self, from: Name, to: Name, at: Int) -> List<Line>? {
  if at < @horizon or @root(from, at) != @root(to, at) { return none }
  up = @lines_above(from, at)
  down = @lines_above(to, at)
  up.filter(line => not down.has(line)) + down.filter(line => not up.has(line))
}

fn is_stale(line: Line, at: Int) -> Bool { line.age is some(age) and at - line.at > age }

fn Model.fresh_links(self, from: Name, to: Name, at: Int) -> List<(Name, Name?)>? {
  path = try @path(from, to, at)
  if path.any(line => is_stale(line, at)) { return none }
  path.map(line => (line.child, line.parent))
}

fn Model.span(self, from: Name, to: Name, at: Int) -> Span {
  links = @fresh_links(from, to, at)
  var first = at, last = at
  while first > first_time and @fresh_links(from, to, first - 1) == links { first -= 1 }
  while last < last_time and @fresh_links(from, to, last + 1) == links { last += 1 }
  Span { first: moment(first), last: moment(last) }
}

fn Model.newest_time(self, child: Name) -> Int? {
  @log.filter(line => line.child == child).map(line => line.at).max()
}

// Of the lines on a path, returns the first of the oldest that are waiting.
fn Model.waiting(self, path: [Line], at: Int) -> Waiting? {
  lines = path.filter(line => {
    line.motion is :smooth and line.at < at and @newest_time(line.child) == line.at
  })

  oldest = try lines.sorted_by(line => line.at).first()
  Waiting { link: link_of(oldest), newest: microsecond(oldest.at) }
}

// Adds a line, unless that makes a cycle. Then it returns the first time at which it would.
fn Model.add(edit self, line: Line) -> Int? {
  if line.parent == line.child { return line.at }
  @log.push(line)
  first = try @first_cycle(line.child)
  _ = @log.pop()
  first
}

fn Model.first_cycle(self, name: Name) -> Int? {
  for at in @horizon..=last_time {
    if @lines_above(name, at).size == Name.all.size { return at }
  }

  none
}

// Returns the model without a node's lines for one time, including any that were replaced.
fn Model.without(self, child: Name, at: Int) -> Model {
  gone = @log.filter(line => line.child == child and line.at == at)
  Model { ..self, log: @log.filter(line => not gone.has(line)), withdrawn: @withdrawn + gone }
}

// Returns the model as it would be if each node's first line had been in force since before `at`.
fn Model.backdated(self, at: Int) -> Model {
  var early = copy self
  for name in Name.all {
    start = @log.filter(line => line.child == name).map(line => line.at).min() else continue
    if start > at and @line_at(name, start) is some(line) { early.log.push(Line { ..line, at }) }
  }

  early
}

fn Model.ancestors(self, name: Name, at: Int) -> List<Name> {
  [name].list() + @lines_above(name, at).filter_map(line => line.parent)
}

// Returns the first line of the link that's missing between two nodes in separate trees.
fn Model.missing_line(self, from: Name, to: Name, at: Int) -> Line? {
  early = @backdated(at)
  up = early.ancestors(from, at)
  down = early.ancestors(to, at)
  (from_root, to_root) = (@root(from, at), @root(to, at))
  if up.has(to_root) and down.has(from_root) {
    return [from_root, to_root].filter_map(root => @first_line(root)).min_by(line => line.at)
  }

  meeting = try up.first_where(name => down.has(name))
  below = up[..try up.find(meeting)].list() + down[..try down.find(meeting)].list()
  @first_line(try below.first_where(name => @line_at(name, at) is none))
}

fn Model.first_line(self, child: Name) -> Line? {
  @line_at(child, try @log.filter(line => line.child == child).map(line => line.at).min())
}

// The first and last times stand for the ends of time.
fn moment(at: Int) -> Moment {
  if at == first_time { earliest } else if at == last_time { latest } else { microsecond(at) }
}

fn microsecond(at: Int) -> Moment { Moment.epoch() + at * 1us }

fn max_age(age: Int?) -> Duration {
  if age is some(micros) { micros * 1us } else { never_stale }
}

fn link_of(line: Line) -> Link {
  Link { child: line.child.name, parent: line.parent?.name else panic("a link has a parent") }
}

fn take_step(edit tree: Tree<Pose>, edit model: Model, step: Step) {
  match step {
    :record(child, parent, (x, y, turns), at, age, motion) => {
      line = Line { child, parent, offset: Pose { x, y, turns }, at, age, motion }
      if model.add(line) is some(first) {
        expect record(edit tree, line) fails Cycle { link: link_of(line), at: microsecond(first) }
      } else {
        record(edit tree, line)
      }
    }
    :reparent(child, parent, at, age) => reparent(edit tree, edit model, child, parent, at, age)
    :detach(child, at) => if model.knows(child) {
      tree.detach(child.name, microsecond(at))
      model.log.push(Line { child, parent: none, offset: Pose {}, at, age: none })
    } else {
      expect tree.detach(child.name, microsecond(at)) fails :unknown(child.name)
    }
    :withdraw(child, at) => withdraw(edit tree, edit model, child, at)
    :forget(at) => {
      tree.forget_before(microsecond(at))
      model.horizon = max(model.horizon, at)
    }
  }
}

fn record(edit tree: Tree<Pose>, line: Line) {
  (link, is_smooth) = (link_of(line), line.motion is :smooth)
  tree.record(
    link.child,
    link.parent,
    line.offset,
    microsecond(line.at),
    max_age(line.age),
    is_smooth,
  )
}

fn reparent(
  edit tree: Tree<Pose>,
  edit model: Model,
  child: Name,
  parent: Name,
  at: Int,
  age: Int?,
) {
  if not model.knows(child)
      or not model.knows(parent)
      or model.fresh_links(child, parent, at) is none {
    error = expected_failure(model, child, parent, at) else panic("the path has no fresh data")
    expect tree.reparent(child.name, parent.name, microsecond(at), max_age(age)) fails LookupError(
      error
    )
    return
  }

  offset = model.pose_in_root(parent, at).inverse().compose(model.pose_in_root(child, at))
  path = model.path(child, parent, at) else panic("the two nodes are connected")
  others_waiting = model.waiting(path.filter(line => line.child != child), at)
  before = copy tree
  if model.add(Line { child, parent, offset, at, age, is_reparenting: true }) is some(first) {
    expect tree.reparent(child.name, parent.name, microsecond(at), max_age(age)) fails Cycle {
      link: Link { child: child.name, parent: parent.name },
      at: microsecond(first),
    }

    return
  }

  if others_waiting is some(waiting) {
    _ = model.log.pop()
    expect tree.reparent(child.name, parent.name, microsecond(at), max_age(age)) fails Waiting(
      waiting
    )
    return
  }

  tree.reparent(child.name, parent.name, microsecond(at), max_age(age))

  // No sample that's still to come can make the child jump from where it was under its old parent.
  was_under = before.parent(child.name, microsecond(at)) else panic("a root can't be reparented")
  expect tree.lookup(child.name, was_under, microsecond(at)).waiting is none

  // Every node that could be placed relative to its root is still in the same place.
  for name in Name.all {
    root = model.root(name, at).name
    was = before.lookup(name.name, root, microsecond(at)) catch _ { continue }
    expect tree.lookup(name.name, root, microsecond(at)).transform == was.transform
  }
}

fn withdraw(edit tree: Tree<Pose>, edit model: Model, child: Name, at: Int) {
  rest = model.without(child, at)
  if at <= model.horizon {
    expect tree.withdraw(child.name, microsecond(at)) fails :forgotten(microsecond(model.horizon))
  } else if not model.knows(child) {
    expect tree.withdraw(child.name, microsecond(at)) fails :unknown(child.name)
  } else if rest.log == model.log {
    expect tree.withdraw(child.name, microsecond(at)) fails NoEntry {
      node: child.name,
      at: microsecond(at),
    }
  } else if rest.first_cycle(child) is some(first) {
    link = link_of(rest.line_at(child, first) else panic("a node in a cycle has a line"))
    expect tree.withdraw(child.name, microsecond(at)) fails Cycle { link, at: microsecond(first) }
  } else {
    tree.withdraw(child.name, microsecond(at))
    model = rest
  }
}

fn failure(tree: Tree<Pose>, from: Name, to: Name, at: Moment) -> LookupError? {
  _ = tree.lookup(from.name, to.name, at) catch error { return error }
  none
}

fn expected_failure(model: Model, from: Name, to: Name, at: Int) -> LookupError? {
  if at < model.horizon {
    :forgotten(microsecond(model.horizon))
  } else if [from, to].first_where(name => not model.knows(name)) is some(stranger) {
    :unknown(stranger.name)
  } else if model.path(from, to, at) is some(path) {
    line = try path.first_where(line => is_stale(line, at))
    :stale(link_of(line), microsecond(line.at) + max_age(line.age))
  } else if model.missing_line(from, to, at) is some(line) {
    :missing(link_of(line), microsecond(line.at))
  } else {
    :disconnected(model.root(from, at).name, model.root(to, at).name)
  }
}

fn check_lookup(tree: Tree<Pose>, model: Model, from: Name, to: Name, at: Int) {
  when = moment(at)
  if expected_failure(model, from, to, at) is some(error) {
    expect failure(tree, from, to, when) == error
    return
  }

  there = tree.lookup(from.name, to.name, when)
  expect model.pose_in_root(to, at).compose(there.transform) == model.pose_in_root(from, at)
  expect there.span == model.span(from, to, at)
  path = model.path(from, to, at) else panic("a lookup that succeeds has a path")
  expect there.waiting == model.waiting(path, at)
  expect tree.lookup(to.name, from.name, when).transform.compose(there.transform) == Pose {}
}

fn check_steps(steps: [Step]) {
  var tree = Tree<Pose>.new(), model = Model {}
  for step in steps { take_step(edit tree, edit model, step) }
  check_answers(tree, model)
}

fn check_answers(tree: Tree<Pose>, model: Model) {
  for at in first_time..=last_time {
    for from in Name.all {
      parent = if at < model.horizon { none } else { model.line_at(from, at)?.parent }
      expect tree.parent(from.name, moment(at)) == parent?.name
      for to in Name.all { check_lookup(tree, model, from, to, at) }
    }
  }
}

test "a tree agrees with the model after any steps" (steps: List<Step>) { check_steps(steps) }

// Generated steps seldom build a deep tree with fresh links, so this test starts from one.
test "a connected tree agrees with the model after any steps" (steps: List<Step>) {
  start: List<Step> = [
    :record(:b, :a, (1, 2, 1), 0, none, :held),
    :record(:c, :b, (-3, 1, 2), 0, none, :held),
    :record(:d, :c, (2, 0, 3), 0, none, :held),
    :record(:e, :b, (0, -1, 1), 0, none, :held),
  ]

  check_steps(start + steps)
}

test "a tree that has only held samples agrees with the model too" (steps: List<Step>) {
  check_steps(steps.map(step => match step {
    :record(child, parent, offset, at, age, _) => :record(child, parent, offset, at, age, :held)
    else => step
  }))
}

// Generated steps seldom give a link two smooth samples, so these are added to each link of that
// tree.
fn smooth_tree(samples: [(Time, Age?)]) -> List<Step> {
  links: List<(Name, Name)> = [(:b, :a), (:c, :b), (:d, :c), (:e, :b)]
  var steps =
    links.map(((child, parent)) => Step.record(child, parent, (1, 2, 1), 0, none, :smooth))
  for index, (at, age) in samples {
    (child, parent) = links[index % links.size]
    steps.push(:record(child, parent, (index % 7 - 3, 1, index % 4), at, age, :smooth))
  }

  steps
}

test "a smooth tree agrees with the model after any steps" (
  samples: List<(Time, Age?)>,
  steps: List<Step>,
) {
  check_steps(smooth_tree(samples) + steps)
}

// Generated steps seldom leave a node with few entries or none. So this moves nodes about, and then
// tries to withdraw all but some quarters of their entries.
test "a tree agrees with the model as its entries are withdrawn" (
  moves: List<(Name, Name?, Time, Age?, Motion)>,
  kept: Quarters,
) {
  var tree = Tree<Pose>.new(), model = Model {}
  for index, (child, parent, at, age, motion) in moves {
    offset = (index % 7 - 3, 1, index % 4)
    step: Step = if parent is some(name) {
      :record(child, name, offset, at, age, motion)
    } else {
      :detach(child, at)
    }

    take_step(edit tree, edit model, step)
  }

  for index, line in copy model.log {
    if index % 4 >= kept { withdraw(edit tree, edit model, line.child, line.at) }
  }

  check_answers(tree, model)
}

// Returns the first moment whose answers a step may change, if they weren't waiting.
fn first_unsettled(model: Model, step: Step) -> Int {
  (child, at) = match step {
    :record(child, _, _, at, _, _) | :reparent(child, _, at, _) | :detach(child, at) => (child, at)
    :withdraw(_, _) => return first_time
    :forget(_) => return last_time
  }

  if model.newest_time(child) is some(newest) and at <= newest { first_time } else { at }
}

test "an answer that isn't waiting outlasts forgetting and later entries" (
  samples: List<(Time, Age?)>,
  steps: List<Step>,
) {
  var tree = Tree<Pose>.new(), model = Model {}
  for step in smooth_tree(samples) { take_step(edit tree, edit model, step) }
  for step in steps {
    before = copy tree
    until = first_unsettled(model, step)
    take_step(edit tree, edit model, step)
    for at in model.horizon..until {
      for from in Name.all {
        for to in Name.all {
          was = before.lookup(from.name, to.name, microsecond(at)) catch _ { continue }
          if was.waiting is not none { continue }
          now = tree.lookup(from.name, to.name, microsecond(at))
          expect now.transform == was.transform and now.waiting is none
        }
      }
    }
  }
}

// Generated steps seldom reparent a node at the moment of one of its entries, so each move here
// picks a line of the log, and a new parent.
test "reparenting at the moment of an entry changes no earlier answer" (
  samples: List<(Time, Age?)>,
  moves: List<(u8, Name)>,
  steps: List<Step>,
) {
  var tree = Tree<Pose>.new(), model = Model {}
  for step in smooth_tree(samples) { take_step(edit tree, edit model, step) }
  for (pick, parent) in moves {
    line = model.log[Int(pick) % model.log.size]
    before = copy tree
    reparent(edit tree, edit model, line.child, parent, line.at, none)
    for at in 0..line.at {
      for name in Name.all {
        was = before.lookup(name.name, "a", microsecond(at)) catch _ { continue }
        now = tree.lookup(name.name, "a", microsecond(at))
        expect now.transform == was.transform and now.waiting == was.waiting
      }
    }
  }

  for step in steps { take_step(edit tree, edit model, step) }
  check_answers(tree, model)
}
