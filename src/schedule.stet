// Cuts the stream of edits into bundles.
//
// Edits that share a feature, directly or through other edits, form a group. A group keeps its
// edits in order, and gives out a bundle from the front only when it has none under way. So an
// edit never overtakes one that it shares a feature with, and different groups can go at once.
import ./edits { EditId }
import ./ledger { Identity }

pub type BundleSize = Int where it >= 1
pub type BundleId = distinct Int
pub data Bundle { id: BundleId, edits: List<EditId> }

type GroupId = distinct Int

type Group {
  waiting: Deque<EditId> = Deque(),
  features: List<Identity> = [],
  running: List<BundleId> = [],  // more than one if busy groups were joined
  has_turn: Bool = false,        // whether it's in `turns`
}

fn Group.weight(self) -> Int { @waiting.size + @features.size }

pub type Schedule {
  pub readonly max_bundle_size: BundleSize,
  groups: Map<GroupId, Group> = Map(),
  group_of_feature: Map<Identity, GroupId> = Map(),
  group_of_bundle: Map<BundleId, GroupId> = Map(),
  turns: Deque<GroupId> = Deque(),  // may name groups that have since been joined to others
  last_id: Int = 0,
}

pub fn Schedule.new(max_bundle_size: BundleSize) -> Schedule { Schedule { max_bundle_size } }

// Queues an edit behind all those that it shares a feature with.
pub fn Schedule.add(edit self, id: EditId, features: [Identity]) {
  group = @group_for(features)
  @groups[group].waiting.push_back(id)
  @give_turn(group)
}

// Returns the next bundle that can start now, if there is one.
pub fn Schedule.start_next(edit self) -> Bundle? {
  claim if result is some(bundle) { 1 <= bundle.edits.size <= old @max_bundle_size }

  while @turns.pop_front() is some(group_id) {
    edit group = @groups.get(group_id) else continue
    group.has_turn = false
    if group.waiting.is_empty() or not group.running.is_empty() { continue }

    var taken = List<EditId>()
    while taken.size < @max_bundle_size and group.waiting.pop_front() is some(id) { taken.push(id) }
    return Bundle { id: @start_in(group_id), edits: taken }
  }

  none
}

// Notes a bundle that an earlier run left under way. Call this before adding any edit.
pub fn Schedule.resume(edit self, features: [Identity]) -> BundleId {
  @start_in(@group_for(features))
}

// Notes that a new feature has its real id, by which later edits will know it.
pub fn Schedule.link(edit self, temporary: Identity, real: Identity) {
  require @group_of_feature.has(temporary)

  _ = @group_for([temporary, real])
}

// Says whether no other bundle of this one's group is under way.
pub fn Schedule.is_alone(self, bundle: BundleId) -> Bool {
  @groups[@group_of_bundle[bundle]].running.size == 1
}

// Ends a bundle. Those of its edits that are `left_over` go back to the front of its group.
pub fn Schedule.finish(edit self, bundle: BundleId, left_over: [EditId] = []) {
  group_id = @group_of_bundle.swap_remove(bundle) else panic("a bundle finishes once")
  edit group = @groups[group_id]
  for id in reverse left_over { group.waiting.push_front(id) }
  group.running.retain(other => other != bundle)
  if not group.running.is_empty() { return }
  if not group.waiting.is_empty() { return @give_turn(group_id) }

  for feature in group.features { _ = @group_of_feature.swap_remove(feature) }
  _ = @groups.swap_remove(group_id)
}

fn Schedule.new_id(edit self) -> Int {
  @last_id += 1
  @last_id
}

fn Schedule.start_in(edit self, group: GroupId) -> BundleId {
  bundle = BundleId(@new_id())
  @groups[group].running.push(bundle)
  @group_of_bundle[bundle] = group
  bundle
}

fn Schedule.give_turn(edit self, group_id: GroupId) {
  edit group = @groups[group_id]
  if not group.has_turn { @turns.push_back(group_id) }
  group.has_turn = true
}

// Returns the one group that has all these features, joining groups or making one as needed.
fn Schedule.group_for(edit self, features: [Identity]) -> GroupId {
  var group = GroupId(@new_id())
  @groups[group] = Group {}
  for feature in features {
    if @group_of_feature.get(feature) is some(other) {
      group = @join(group, other)
    } else {
      @group_of_feature[feature] = group
      @groups[group].features.push(feature)
    }
  }

  group
}

// The two groups share nothing, so either one's edits can go first. Moving the lighter one means
// that no edit is moved more than a logarithmic number of times.
fn Schedule.join(edit self, a: GroupId, b: GroupId) -> GroupId {
  if a == b { return a }
  (kept_id, moved_id) = if @groups[a].weight() < @groups[b].weight() { (b, a) } else { (a, b) }
  moved = @groups.swap_remove(moved_id) else panic("both groups exist")
  for feature in moved.features { @group_of_feature[feature] = kept_id }
  for bundle in moved.running { @group_of_bundle[bundle] = kept_id }

  edit kept = @groups[kept_id]
  for id in moved.waiting { kept.waiting.push_back(id) }
  kept.features.extend(moved.features)
  kept.running.extend(moved.running)
  kept_id
}
