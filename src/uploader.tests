import ./rigs { Rig }
import ./samples { change, create, delete, path, point, sent }

test "a path that's over the limit follows its points, by their real ids" {
  var rig = Rig.new(bundle_size: 2)
  rig.send("amina", [
    create(-1, point()),
    create(-2, point()),
    create(-3, point()),
    create(-4, path([-3, -2, -1])),
  ])
  rig.finish()
  expect rig.map.applied_sizes == [2, 2]
  expect rig.map.feature(rig.real_id("amina", -4))
    == path([-3, -2, -1].map(number => rig.real_id("amina", number)))
}

test "no more bundles run at once than there are jobs" {
  var rig = Rig.new(jobs: 2)
  rig.send("amina", [create(-1, point()), create(-2, point()), create(-3, point())])
  expect rig.calls.size == 2
  rig.finish()
  expect rig.map.stored.size == 3
}

test "a change that lands between the lookup and the upload is merged, or conflicts" {
  var rig = Rig.new()
  rig.map.put(7, point())
  rig.send("amina", [change(7, point(), point("a=1")), change(7, point("a=1"), point("a=1 b=1"))])
  rig.step()
  rig.map.put(7, point("b=2"))
  rig.finish()
  expect rig.statuses() == [:merged, :set_aside]
  expect rig.map.feature(7) == point("a=1 b=2")
}

test "when the server refuses a bundle, only the edit at fault is set aside" {
  var rig = Rig.new()
  rig.send("amina", [
    create(-1, point()),
    create(-2, point()),
    create(-3, path([-1, -2])),
    delete(-1, point()),
    change(-3, path([-1, -2]), path([-1, -2], "a=1")),
  ])
  rig.finish()
  expect rig.statuses() == [:uploaded, :uploaded, :uploaded, :set_aside, :uploaded]
  expect rig.map.feature(503) == path([501, 502], "a=1")
}

test "an upload whose reply was lost in a crash isn't made twice" {
  var rig = Rig.new()
  rig.send("amina", [create(-1, point())])
  rig.step()
  rig.serve()
  rig.restart()
  rig.send("amina", [create(-1, point()), change(-1, point(), point("a=1"))])
  rig.finish()
  expect rig.statuses() == [:queued, :uploaded, :uploaded]
  expect rig.map.stored.size == 1 and rig.map.feature(501) == point("a=1")
}

test "only an edit that's still missing an earlier one is told to wait" {
  var rig = Rig.new()
  rig.receive([2, 1, 4].map(seq => sent("amina", seq, create(-seq, point()))))
  expect rig.receipts.map(receipt => (Int(receipt.seq), receipt.status)) == [(4, :waiting)]
}

test "an edit that comes after a receipt doesn't overtake one that came before it" {
  var rig = Rig.new(bundle_size: 1)
  rig.send("amina", [create(-1, point()), change(-1, point(), point("a=1"))])
  for _ in 0..2 { rig.step() }
  number = each(-1, rig.real_id("amina", -1))
  rig.receive([sent("amina", 3, change(number, point("a=1"), point("a=2")))])
  expect rig.calls.size == 1
  rig.finish()
  expect rig.statuses() == [:uploaded, :uploaded, :uploaded]
  expect rig.map.feature(501) == point("a=2")
}

test "an edit that needs no operation isn't blamed for a refusal" {
  var rig = Rig.new()
  rig.map.put(7, point("a=1"))
  rig.send("amina", [
    change(7, point(), point("a=1")),
    change(7, point("a=1"), point("a=1 banned=yes")),
    change(7, point(), point("a=2")),
  ])
  rig.finish()
  expect rig.statuses() == [:unchanged, :set_aside, :set_aside]
  expect rig.receipts.sorted_by(receipt => receipt.seq).map(receipt => receipt.reason)
    == [none, :refused, :conflict]
}

test "the rest of a halved bundle waits for another that found its new feature on the map" {
  var rig = Rig.new()
  rig.send("amina", [
    create(-1, point()),
    change(-1, point(), point("a=1")),
    change(-1, point("a=1"), point("a=1 banned=yes")),
  ])
  for _ in 0..3 { rig.step() }

  // The first part creates the point, and Brian changes it before the reply to that arrives.
  rig.serve()
  rig.send("brian", [change(501, point(), point("b=1"))])
  rig.step()
  rig.deliver()
  expect rig.calls.size == 1
  rig.finish()
  expect rig.map.feature(501) == point("a=1 b=1")
}

test "nobody else is blamed when an edit builds on the mapper's own, which was set aside" {
  var rig = Rig.new()
  rig.map.put(7, point("name=A"))
  rig.send("amina", [
    change(7, point("name=A"), point("name=B banned=yes")),
    change(7, point("name=B banned=yes"), point("name=C banned=yes")),
  ])
  rig.finish()
  expect rig.receipts.map(receipt => receipt.detail)
    == ["banned tag", `the map differs from what the mapper saw in the tag "name"`]
}
