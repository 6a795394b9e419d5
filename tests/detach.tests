import frametree { Tree }
import ./helpers { Pose, time, workshop }

test "a detached node is the root of its own tree until its next sample" {
  var tree = workshop()
  tree.detach("base", time(15))
  expect tree.lookup("hand", "room", time(14)).span.last == time(15) - 1us
  expect tree.lookup("hand", "room", time(15)) fails :disconnected("base", "room")
  expect tree.lookup("hand", "base", time(15)).transform == Pose { x: 3 }
  expect tree.lookup("hand", "room", time(20)).span.first == time(20)
}

test "a link can be turned around once it's detached" {
  var tree = workshop()
  tree.detach("cup", time(15))
  tree.fix("table", "cup", Pose { x: -1 }, time(15))
  expect tree.lookup("cup", "table", each(time(14), time(15))).transform == Pose { x: 1 }
}

test "an unknown node can't be detached" {
  var tree = workshop()
  expect tree.detach("saucer", time(15)) fails :unknown("saucer")
}

test "a detach that changes nothing yet still ends a link that's recorded later" {
  var tree = Tree<Pose>.new()
  tree.fix("hand", "cup", Pose {}, time(30))
  tree.detach("cup", time(20))
  tree.fix("cup", "table", Pose {}, time(10))
  expect tree.parent("cup", time(19)) == "table" and tree.parent("cup", time(20)) is none
}
