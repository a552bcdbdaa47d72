import ./drafts { Creation, Removal }
import ./outcomes { Effect, Reason }
import ./samples { change, create, delete, path, point, sent }

fn stored(id: Int, feature: Feature) -> Stored { Stored { id, version: 3, feature } }
fn done(effect: Effect, id: Int) -> Outcome { :done(Done { effect, id }) }

fn aside(reason: Reason, detail: Str, on_map: Feature? = none) -> Outcome {
  :set_aside(SetAside { reason, detail, on_map })
}

// Plans one phone's actions as a bundle.
fn plan_for(actions: [Action], on_map: [Stored] = []) -> Plan {
  var known = Ledger.new()
  for at, action in actions { _ = known.receive(sent("amina", at + 1, action)) }
  plan(known, known.released, on_map)
}

fn Plan.outcomes(self, new_ids: [Int] = []) -> List<Outcome> {
  @final_verdicts(new_ids).map(verdict => verdict.outcome)
}

test "two phones' numbers get different placeholders in one bundle" {
  var known = Ledger.new()
  for phone in ["amina", "brian"] {
    _ = known.receive(sent(phone, 1, create(-5, point())))
    _ = known.receive(sent(phone, 2, create(-6, path([7, -5]))))
  }

  expect ids_to_look_up(known, known.released) == [7]
  expect plan(known, known.released, [stored(7, point())]).operations == [
    :create(Creation { id: -1, feature: point() }),
    :create(Creation { id: -2, feature: path([7, -1]) }),
    :create(Creation { id: -3, feature: point() }),
    :create(Creation { id: -4, feature: path([7, -3]) }),
  ]
}

test "a point from an earlier bundle is looked up and used by its real id" {
  var known = Ledger.new()
  _ = known.receive(sent("amina", 1, create(-1, point())))
  _ = known.receive(sent("amina", 2, create(-2, path([7, -1]))))
  known.settle(known.released[0], done(:uploaded, 501))
  bundle = known.released[1..]
  expect ids_to_look_up(known, bundle) == [7, 501]
  expect plan(known, bundle, [stored(7, point()), stored(501, point())]).operations
    == [:create(Creation { id: -1, feature: path([7, 501]) })]
}

test "a conflict sets aside one edit, and not the next one to that feature" {
  planned = plan_for(
    [
      change(7, point("name=A"), point("name=B")),
      change(7, point("name=B"), point("name=B fee=no")),
      change(7, point("name=B fee=no"), point("name=C fee=no")),
    ],
    [stored(7, point("name=C"))],
  )
  expect planned.operations == [:update(stored(7, point("name=C fee=no")))]
  expect planned.outcomes() == [
    aside(:conflict, `the map differs from what the mapper saw in the tag "name"`, point("name=C")),
    done(:merged, 7),
    done(:unchanged, 7),
  ]
}

test "a path through a deleted point is set aside with its later edits, but not its new points" {
  planned = plan_for([
    create(-1, point()),
    create(-2, path([-1, 7])),
    change(-2, path([-1, 7]), path([-1, 7], "a=1")),
  ])
  expect planned.outcomes([501]) == [
    done(:uploaded, 501),
    aside(:conflict, "7 isn't a point on the map"),
    aside(:depends, "edit 2, which creates -2, was set aside"),
  ]
}

test "deleting agrees with a deletion, and conflicts with a change" {
  planned = plan_for(
    [delete(1, point()), delete(2, point()), delete(3, point()), change(2, point(), point("a=1"))],
    [stored(1, point()), stored(3, point("a=1"))],
  )
  expect planned.operations == [:delete(Removal { id: 1, version: 3 })]
  expect planned.outcomes() == [
    done(:uploaded, 1),
    done(:unchanged, 2),
    aside(:conflict, `the map differs from what the mapper saw in the tag "a"`, point("a=1")),
    aside(:conflict, "2 is no longer on the map"),
  ]
}

test "the other side of a conflict is reported with real ids" {
  planned = plan_for(
    [
      create(-8, point()),
      change(9, path([1, 2]), path([1, -8])),
      change(9, path([1, 2]), path([2, 1])),
    ],
    [stored(9, path([1, 2]))],
  )
  expect planned.outcomes([501])[2]
    == aside(:conflict, "the map differs from what the mapper saw in the shape", path([1, 501]))
}

test "a reused number, or a path through itself, creates nothing" {
  planned = plan_for([create(-1, point()), create(-2, path([-1, -2])), create(-1, point())])
  expect planned.outcomes([501])[1..] == [
    aside(:bad_reference, "a path can't run through itself"),
    aside(:bad_reference, "edits 1 and 3 both create -1"),
  ]
}

test "a path isn't sent through a point that the bundle deletes, even one that the phone never saw in it" {
  planned = plan_for(
    [delete(3, point()), change(9, path([1, 2]), path([1, 2], "a=1"))],
    [stored(3, point()), stored(9, path([1, 2, 3]))],
  )
  expect planned.outcomes()[1] == aside(:conflict, "3 isn't a point on the map")
}
