// Runs the package at sizes that the generated tests never reach.
import frametree { Span, Tree, latest, never_stale }
import random
import ./checks { Deadline, WrongAnswer, check }
import /tests/shift { Shift }

const one_meter = Shift { meters: 1 }

fn long_history(size: Int) {
  var tree = Tree<Shift>.new()
  for ms in reverse 0..size {
    tree.record("arm", "base", Shift { meters: ms }, Moment.from_ms(ms), 1ms)
  }

  whole = Span { first: Moment.epoch(), last: Moment.from_ms(size) }
  for ms in 0..size {
    found = tree.lookup("base", "arm", Moment.from_ms(ms))
    check("a long history", found.transform.meters == -ms and found.span == whole)
  }
}

// The arm moves by a meter each microsecond, and is sampled each millisecond.
fn smooth_arm(size: Int) -> Tree<Shift> {
  var tree = Tree<Shift>.new()
  for ms in 0..size {
    offset = Shift { meters: ms * 1000 }
    tree.record("arm", "base", offset, Moment.from_ms(ms), 1ms, is_smooth: true)
  }

  tree
}

fn long_smooth_history(size: Int) {
  deadline = Deadline.new("a long smooth history", 30s)
  tree = smooth_arm(size)
  for ms in 0..size {
    found = tree.lookup("arm", "base", Moment.from_ms(ms) + 250us)
    is_last = ms == size - 1
    check("a long blend", found.transform.meters == ms * 1000 + if is_last { 0 } else { 250 })
    check("a long wait", (found.waiting is not none) == is_last)
    deadline.check()
  }
}

// A few samples go from the middle, which is slowest, and then the rest from each end in turn.
fn long_history_withdrawn(size: Int) {
  deadline = Deadline.new("a long history withdrawn", 30s)
  var tree = smooth_arm(size)
  middle = Moment.from_ms(size / 2)
  for us in 1..100 {
    tree.fix("arm", "bench", Shift { meters: 0 }, middle + us * 1us)
  }

  for us in 1..100 { tree.withdraw("arm", middle + us * 1us) }
  found = tree.lookup("arm", "base", middle + 250us)
  check("a mended blend", found.transform.meters == size / 2 * 1000 + 250)
  check("a mended span", found.span == Span { first: Moment.epoch(), last: Moment.from_ms(size) })

  for step in 0..size {
    tree.withdraw("arm", Moment.from_ms(if step % 2 == 0 { step / 2 } else { size - 1 - step / 2 }))
    deadline.check()
  }

  check("a long history withdrawn", tree.parent("arm", latest) is none)
}

// Each change of parent is checked for a cycle at every later moment.
fn many_moves_under_gaps(size: Int) {
  var tree = Tree<Shift>.new()
  for ms in 0..size {
    tree.record("arm", "base", one_meter, Moment.from_ms(ms), 0ms)
  }

  for ms in 0..size {
    tree.fix("cup", if ms % 2 == 0 { "arm" } else { "base" }, one_meter, Moment.from_ms(ms))
  }

  check("many moves", tree.lookup("cup", "base", Moment.epoch()).transform.meters == 2)
}

// Whether a link is refused for a cycle at a moment.
fn is_cycle(edit tree: Tree<Shift>, child: Str, parent: Str, since: Moment, at: Moment) -> Bool {
  tree.fix(child, parent, one_meter, since) catch cycle { return cycle.at == at }
  false
}

// A tray goes on a robot at each even millisecond, and a cup goes on the tray. Both are on the
// table in between. Each log is a child, and its parent at the even times.
const tray_and_cup_logs: List<(Text, Text)> = [("tray", "robot"), ("cup", "tray")]

fn move(edit tree: Tree<Shift>, child: Str, even: Str, ms: Int) {
  tree.fix(child, if ms % 2 == 0 { even } else { "table" }, one_meter, Moment.from_ms(ms))
}

// Each of the cup's links lasts for good until its next one comes, so it spans the tray's moves.
fn record_tray_then_cup(edit tree: Tree<Shift>, size: Int, deadline: Deadline) {
  for (child, even) in tray_and_cup_logs {
    for ms in 0..size {
      move(edit tree, child, even, ms)
      deadline.check()
    }
  }
}

// This goes newest first, so each withdrawal makes the link before it last for good again.
fn withdraw_cup(edit tree: Tree<Shift>, first_ms: Int, size: Int, deadline: Deadline) {
  for ms in reverse first_ms..size {
    tree.withdraw("cup", Moment.from_ms(ms))
    deadline.check()
  }
}

fn cup_on_table(tree: Tree<Shift>, ms: Int) -> Int {
  tree.lookup("cup", "table", Moment.from_ms(ms)).transform.meters
}

fn robot_on_table() -> Tree<Shift> {
  var tree = Tree<Shift>.new()
  tree.fix("robot", "table", one_meter)
  tree
}

// The tray is put on the cup by mistake, and that's withdrawn at once.
fn after_a_wrong_link() -> Tree<Shift> {
  var tree = robot_on_table()
  tree.fix("tray", "cup", one_meter, Moment.from_ms(-5))
  tree.withdraw("tray", Moment.from_ms(-5))
  tree
}

fn one_log_after_another(size: Int) {
  deadline = Deadline.new("one log after another", 30s)
  var tree = robot_on_table()
  record_tray_then_cup(edit tree, size, deadline)
  check("one log after another", cup_on_table(tree, 0) == 3)
  withdraw_cup(edit tree, 1, size, deadline)
  check("a log of moves withdrawn", tree.parent("cup", latest) == "tray")
}

fn logs_after_a_wrong_link(size: Int) {
  deadline = Deadline.new("logs after a wrong link", 2s)
  var tree = after_a_wrong_link()
  record_tray_then_cup(edit tree, size, deadline)
  check("the cup on the tray", cup_on_table(tree, 2) == 3)
  check("the cup on the table", cup_on_table(tree, 3) == 1)
  is_refused = is_cycle(edit tree, "robot", "cup", Moment.from_ms(1), Moment.from_ms(2))
  check("the robot on the cup", is_refused)
}

fn withdrawals_after_a_wrong_link(size: Int) {
  deadline = Deadline.new("withdrawals after a wrong link", 2s)
  var tree = after_a_wrong_link()
  for ms in 0..size {
    for (child, even) in tray_and_cup_logs { move(edit tree, child, even, ms) }
  }

  withdraw_cup(edit tree, 0, size, deadline)
  _ = cup_on_table(tree, 2) catch :disconnected(_, _) { return }
  fail WrongAnswer { check: "the cup with no entries" }
}

// What a log says at each millisecond. A parent of none is a detach.
type Mover = robot | tray | cup | parcels

fn link_at(mover: Mover, ms: Int) -> (Text, Str?) {
  match mover {
    :robot => ("robot", if ms % 5 == 4 { none } else { "room" })
    :tray => ("tray", if ms % 2 == 0 { "robot" } else { "table" })
    :cup => ("cup", if ms % 3 == 0 { "tray" } else if ms % 3 == 1 { "robot" } else { "table" })
    :parcels => ("parcel {ms / 2}", if ms % 2 == 0 { "table" } else { "tray" })
  }
}

fn replay(edit tree: Tree<Shift>, mover: Mover, ms: Int) {
  (child, parent) = link_at(mover, ms)
  if parent is some(name) {
    tree.fix(child, name, Shift { meters: ms }, Moment.from_ms(ms))
  } else {
    tree.detach(child, Moment.from_ms(ms))
  }
}

fn furnished_room() -> Tree<Shift> {
  var tree = Tree<Shift>.new()
  for (child, parent) in [("room", "0"), ("table", "room"), ("robot", "room"), ("spoon", "cup")] {
    tree.fix(child, parent, one_meter)
  }

  for level in 0..10 { tree.fix("{level}", "{level + 1}", one_meter) }
  tree
}

fn spoon_in_room(tree: Tree<Shift>, ms: Int) -> Int? {
  tree.lookup("spoon", "room", Moment.from_ms(ms)).transform.meters catch _ { none }
}

// Sorted logs load quickly and give the same answers, whichever comes first and from either end.
fn logs_in_any_order(size: Int) {
  var in_time_order = furnished_room()
  for ms in 0..size {
    for mover in Mover.all { replay(edit in_time_order, mover, ms) }
  }

  for first in 0..Mover.all.size {
    turns = Mover.all[first..] + Mover.all[..first]
    for movers in [turns, turns.reversed()] {
      for is_newest_first in [false, true] {
        order = "{movers}, newest first: {is_newest_first}"
        deadline = Deadline.new(order, 10s)
        var tree = furnished_room()
        for mover in movers {
          for step in 0..size {
            replay(edit tree, mover, if is_newest_first { size - 1 - step } else { step })
            deadline.check()
          }
        }

        for ms in 0..size {
          check(order, spoon_in_room(tree, ms) == spoon_in_room(in_time_order, ms))
        }
      }
    }
  }
}

fn deep_chain(depth: Int) {
  var tree = Tree<Shift>.new()
  for level in 1..=depth { tree.fix("{level}", "{level - 1}", one_meter) }
  check("a deep chain", tree.lookup("{depth}", "0", latest).transform.meters == depth)
  tree.reparent("{depth}", "1", Moment.epoch())
  check("a long move", tree.lookup("{depth}", "1", latest).transform.meters == depth - 1)
  tree.withdraw("{depth}", Moment.epoch())
  check("a long move withdrawn", tree.parent("{depth}", latest) == "{depth - 1}")
}

// Each keyframe has a child by the time that it gets its parent.
fn deep_chain_with_tips(depth: Int) {
  deadline = Deadline.new("a deep chain with tips", 2s)
  var tree = Tree<Shift>.new()
  for level in 1..=depth {
    tree.fix("tip {level}", "{level}", one_meter, Moment.from_ms(level))
    tree.fix("{level}", "{level - 1}", one_meter, Moment.from_ms(level))
    deadline.check()
  }

  (tip, end) = ("tip {depth}", Moment.from_ms(depth))
  check("the last tip", tree.lookup(tip, "0", end).transform.meters == depth + 1)
  check("the root on the last tip", is_cycle(edit tree, "0", tip, end + 10s, end + 10s))
}

// Draws a tree in which each node's parent is one of the `reach` nodes before it, and records its
// links from the top down, but shuffled in batches. Then a loaded cart visits its deep nodes.
fn deep_tree_in_any_order(size: Int, reach: Int, batch: Int) {
  order = "a deep tree with a reach of {reach}, in batches of {batch}"
  deadline = Deadline.new(order, 10s)
  var tree = Tree<Shift>.new(), rng = random.new(1), now = Moment.epoch()
  for first in 1..=size by batch {
    var nodes = List.filled_by(batch, index => first + index)
    rng.shuffle(edit nodes)
    for node in nodes {
      parent = max(node - 1 - rng.below(reach), 0)
      now += 1ms
      tree.fix("{node}", "{parent}", Shift { meters: node - parent }, now)
      deadline.check()
    }
  }

  for load in 0..20 { tree.fix("load {load}", "cart", one_meter) }
  for node in 1..=size {
    tree.fix("cart", "{node}", one_meter, now + node * 1ms)
    deadline.check()
  }

  check(order, tree.lookup("load 0", "0", latest).transform.meters == size + 2)
  for node in reverse 1..=size {
    tree.withdraw("cart", now + node * 1ms)
    deadline.check()
  }
}

// Each link has waited longer than the one below it.
fn deep_waiting_chain(depth: Int) {
  var tree = Tree<Shift>.new()
  for level in 1..=depth {
    at = Moment.epoch() + level * 1us
    tree.record("{level}", "{level - 1}", one_meter, at, never_stale, is_smooth: true)
  }

  found = tree.lookup("{depth}", "0", latest)
  check("a deep wait", found.transform.meters == depth and found.waiting?.link.child == "1")
  tree.reparent("{depth}", "0", latest) catch frametree.Waiting(waiting) {
    check("a long move that has to wait", waiting == found.waiting)
    return
  }

  fail WrongAnswer { check: "a long move that has to wait" }
}

fn main() {
  long_history(1_000_000)
  long_smooth_history(1_000_000)
  long_history_withdrawn(1_000_000)
  many_moves_under_gaps(100_000)
  logs_in_any_order(30_000)
  one_log_after_another(100_000)
  logs_after_a_wrong_link(50_000)
  withdrawals_after_a_wrong_link(50_000)
  deep_chain(200_000)
  deep_chain_with_tips(50_000)
  deep_waiting_chain(200_000)
  for reach in [1, 4] {
    for batch in [2, 100, 100_000] { deep_tree_in_any_order(100_000, reach, batch) }
  }
}
