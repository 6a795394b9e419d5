import frametree { Span }
import ./helpers { Pose, during, harbor, meters, time, workshop }
import ./shift { Shift }

test "forgetting changes no later answer, and cuts the span short" {
  var tree = workshop()
  tree.forget_before(time(25))
  relation = tree.lookup("hand", "cup", time(25))
  expect relation.transform == Pose { x: -1 }
  expect relation.span == Span { first: time(25), last: time(30) }
}

test "a forgotten moment can't be looked up or brought back" {
  var tree = workshop()
  tree.forget_before(time(25))
  tree.forget_before(time(0))
  expect tree.lookup("cup", "room", time(25) - 1us) fails :forgotten(time(25))
  expect tree.parent("cup", time(24)) is none
}

test "a link from a forgotten moment can still be recorded, and counts from the horizon on" {
  var tree = workshop()
  tree.forget_before(time(25))
  tree.fix("lamp", "table", Pose { y: 1 })
  expect tree.lookup("lamp", "room", time(25)).transform == Pose { x: 10, y: 6 }
}

test "a sample from a forgotten moment can be replaced, but not withdrawn" {
  var tree = harbor()
  tree.forget_before(time(5))
  tree.record("crate", "track", Shift { meters: 7 }, time(3), 10s)
  found = tree.lookup("crate", "track", time(9))
  expect found.transform.meters == 7 and found.span == during(5, 13)
  expect tree.withdraw("crate", time(3)) fails :forgotten(time(5))
  tree.record("crate", "track", Shift { meters: 50 }, time(3), 10s)
  expect meters(tree, "crate", "track", time(9)) == 50
}
