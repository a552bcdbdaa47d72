fn Schedule.add_numbered(edit self, seq: Int, features: [Int]) {
  @add(EditId { phone: "amina", seq }, features.map(id => Identity.real(id)))
}

fn Schedule.expect_next(edit self, seqs: [Int]) -> BundleId {
  bundle = @start_next() else panic("no bundle is ready")
  expect bundle.edits.map(id => Int(id.seq)) == seqs
  bundle.id
}

test "connected edits go together, and independent ones at the same time" {
  var schedule = Schedule.new(10)
  schedule.add_numbered(1, [1])
  schedule.add_numbered(2, [9])
  schedule.add_numbered(3, [2])
  schedule.add_numbered(4, [3, 1, 2])
  _ = schedule.expect_next([1, 3, 4])
  _ = schedule.expect_next([2])
  expect schedule.start_next() is none
}

test "a group that's over the limit goes a bundle at a time" {
  var schedule = Schedule.new(2)
  for seq in 1..=3 { schedule.add_numbered(seq, [7]) }
  first = schedule.expect_next([1, 2])
  expect schedule.start_next() is none
  schedule.finish(first)
  _ = schedule.expect_next([3])
}

test "an edit that connects two running bundles waits for both" {
  var schedule = Schedule.new(10)
  first = schedule.resume([:real(1)])
  schedule.add_numbered(1, [2])
  second = schedule.expect_next([1])
  schedule.add_numbered(2, [1, 2])
  schedule.finish(first)
  expect schedule.start_next() is none
  schedule.finish(second)
  _ = schedule.expect_next([2])
}

test "an edit that uses a real id doesn't overtake one that used the temporary number" {
  var schedule = Schedule.new(1)
  creator = EditId { phone: "amina", seq: 1 }
  for seq in 1..=2 {
    schedule.add(EditId { phone: "amina", seq }, [:to_be_created_by(creator)])
  }

  first = schedule.expect_next([1])
  schedule.link(:to_be_created_by(creator), :real(501))
  schedule.finish(first)
  schedule.add_numbered(3, [501])
  _ = schedule.expect_next([2])
  expect schedule.start_next() is none
}

test "what's left of a bundle goes first, once the rest of its group has finished" {
  var schedule = Schedule.new(3)
  for seq in 1..=4 { schedule.add_numbered(seq, [1]) }
  schedule.add_numbered(5, [2])
  first = schedule.expect_next([1, 2, 3])
  second = schedule.expect_next([5])
  expect schedule.is_alone(first)
  schedule.link(:real(1), :real(2))
  expect not schedule.is_alone(first)
  schedule.finish(first, [2, 3].map(seq => EditId { phone: "amina", seq }))
  expect schedule.start_next() is none
  schedule.finish(second)
  _ = schedule.expect_next([2, 3, 4])
}

type Few = Int where 1 <= it <= 6
type Step = add(Few, Few) | add_one(Few) | start | finish(Few)

// Follows a schedule from outside. Edit n has the features at n - 1.
type Watcher {
  schedule: Schedule,
  features: List<List<Int>> = [],
  running: List<Bundle> = [],
  finished: List<Int> = [],
}

fn Watcher.add(edit self, features: [Int]) {
  @features.push(copy features)
  @schedule.add_numbered(@features.size, features)
}

fn Watcher.start(edit self) -> Bool {
  bundle = @schedule.start_next() else return false
  for at, id in bundle.edits {
    for earlier in 1..id.seq {
      if @features[earlier - 1].any(feature => @features[id.seq - 1].has(feature)) {
        expect @finished.has(earlier) or bundle.edits[..at].any(other => other.seq == earlier)
      }
    }
  }

  @running.push(bundle)
  true
}

fn Watcher.finish(edit self, at: Size) {
  bundle = @running.remove(at)
  @schedule.finish(bundle.id)
  for id in bundle.edits { @finished.push(id.seq) }
}

test "each edit goes once, and only after or with those that it shares a feature with" (
  steps: List<Step>,
  size: Few,
) {
  var watcher = Watcher { schedule: Schedule.new(size) }
  for step in steps {
    match step {
      :add(a, b) => watcher.add([a, b])
      :add_one(a) => watcher.add([a])
      :start => _ = watcher.start()
      :finish(n) => if not watcher.running.is_empty() { watcher.finish(n % watcher.running.size) }
    }
  }

  while watcher.start() or not watcher.running.is_empty() { watcher.finish(0) }
  expect watcher.finished.sorted() == List.filled_by(watcher.features.size, i => i + 1)
  expect watcher.schedule.groups.is_empty() and watcher.schedule.group_of_feature.is_empty()
}
