// Works out what to upload for a bundle of edits, given what the map has now.
import json { Json }
import ./drafts { Draft, MissingPoint, Operation, Stored }
import ./edits { Action, Change, Create, Delete, EditId }
import ./features { Feature }
import ./ledger { Identity, Ledger }
import ./merging { Conflict }
import ./outcomes { Done, Outcome, SetAside }
import ./plan_rules { Scene }

pub data Verdict { id: EditId, outcome: Outcome }

pub fn Verdict.has_operation(self) -> Bool {
  @outcome is :done(done) and done.effect is not :unchanged
}

// The verdicts hold only if the server accepts the operations. Until then they have placeholders
// for the ids of new features.
pub data Plan { operations: List<Operation>, verdicts: List<Verdict> }
pub Plan is Json

pub spec fn touches(known: Ledger, id: EditId, feature: Identity) -> Bool {
  known.edits.get(id)?.content is some(content) and any number: Int {
    content.names(number) and known.meaning(id, number) == feature
  }
}

// Returns the features that an edit touches. An id that stands for nothing is left out, and the
// edit is set aside for it when its bundle is planned.
pub fn features_of(known: Ledger, id: EditId) -> List<Identity> {
  claim every feature: Identity { result.has(feature) == touches(known, id, feature) }

  numbers = known.edits[id].content.ids()
  numbers.filter_map(number => known.identify(id, number) catch SetAside(_) { none })
}

// Returns the real ids that have to be looked up before these edits can be planned.
pub fn ids_to_look_up(known: Ledger, bundle: [EditId]) -> List<Int> {
  // A feature that was left out would be taken for a deleted one.
  claim every real_id: Int {
    result.has(real_id) == any id in bundle { touches(known, id, :real(real_id)) }
  }

  var ids = Set<Int>()
  for at, id in bundle {
    invariant every real_id: Int {
      ids.has(real_id) == any earlier in bundle[..at] { touches(known, earlier, :real(real_id)) }
    }

    spec found = ids
    features = features_of(known, id)
    for done, feature in features {
      invariant every real_id: Int {
        ids.has(real_id) == (found.has(real_id) or features[..done].has(:real(real_id)))
      }

      if feature is :real(real_id) { ids.add(real_id) }
    }
  }

  ids.keys()
}

pub spec fn is_plan_for(plan: Plan, known: Ledger, bundle: [EditId], looked_up: [Stored]) -> Bool {
  plan.verdicts.map(verdict => verdict.id) == bundle
    and drafts.can_apply(looked_up, plan.operations)
    and Scene {
      known,
      looked_up,
      verdicts: plan.verdicts,
      operations: plan.operations,
    }.follows_rules()
}

pub fn plan(known: Ledger, bundle: [EditId], looked_up: [Stored]) -> Plan {
  claim is_plan_for(result, known, bundle, looked_up)
  claim result.operations.size == result.verdicts.count(verdict => verdict.has_operation())

  var planner = Planner { known, draft: Draft.new(looked_up) }
  for id in bundle {
    invariant planner.scene().follows_rules()

    outcome = planner.decide(id)
    planner.record(Verdict { id, outcome })
  }

  Plan { operations: planner.draft.operations, verdicts: planner.verdicts }
}

pub fn Plan.created_count(self) -> Int { @operations.count(operation => operation is :create(_)) }

pub spec fn is_final_form(final: Verdict, planned: Verdict, new_ids: [Int]) -> Bool {
  final.id == planned.id and match planned.outcome {
    :done(done) => final.outcome is :done(now)
      and now.effect == done.effect
      and now.id == if done.id < 0 { new_ids.get(-done.id - 1) } else { some(done.id) }
    :set_aside(why) => final.outcome is :set_aside(now) and now.reason == why.reason
  }
}

// Returns the verdicts with the real ids that the server gave to the placeholders -1, -2 and so on.
pub fn Plan.final_verdicts(self, new_ids: [Int]) -> List<Verdict> {
  require new_ids.size == @created_count()
  claim result.size == @verdicts.size
    and every at, verdict in @verdicts { is_final_form(result[at], verdict, new_ids) }

  @verdicts.map(verdict => Verdict {
    id: verdict.id,
    outcome: match verdict.outcome {
      :done(done) => :done(Done { ..done, id: real_id(done.id, new_ids) })
      :set_aside(why) => :set_aside(SetAside {
        ..why,
        on_map: why.on_map.map(feature => feature.renumbered(id => real_id(id, new_ids))),
      })
    },
  })
}

fn real_id(id: Int, new_ids: [Int]) -> Int {
  if id < 0 { new_ids[-id - 1] } else { id }
}

type Planner {
  known: read Ledger,
  draft: Draft,
  verdicts: List<Verdict> = [],
  ids_given: Map<EditId, Int> = Map(),
}
  claim every id: EditId { @ids_given.get(id) == plan_rules.id_given(@verdicts, id) }

spec fn Planner.scene(self) -> Scene {
  Scene {
    known: @known,
    looked_up: @draft.looked_up,
    verdicts: @verdicts,
    operations: @draft.operations,
  }
}

// Returns the operation that has been added since `was`, if any.
spec fn Planner.added_since(self, was: Planner) -> Operation? {
  @draft.operations.get(was.draft.operations.size)
}

// Nothing has changed since `was`, except that the draft has one more operation if one is needed.
spec fn Planner.has_added(self, was: Planner, is_needed: Bool) -> Bool {
  size = was.draft.operations.size
  @draft.operations.size == size + (if is_needed { 1 } else { 0 })
    and identical(was.scene(), Scene { ..@scene(), operations: @draft.operations[..size] })
}

fn Planner.record(edit self, verdict: Verdict) {
  if verdict.outcome is :done(done) { @ids_given[verdict.id] = done.id }
  @verdicts.push(verdict)
}

fn Planner.decide(edit self, id: EditId) -> Outcome {
  claim @has_added(old self, result is :done(done) and done.effect is not :unchanged)
  claim (old self).scene().is_right(id, result, @added_since(old self))

  match @known.edits[id].content {
    :unreadable(unreadable) =>
      :set_aside(SetAside { reason: :unreadable, detail: unreadable.problem })
    :readable(action) => :done(@add(id, action) catch SetAside(why) { return :set_aside(why) })
  }
}

// Adds the action's operation to the draft, if it needs one. A failure leaves the draft as it was.
fn Planner.add(edit self, id: EditId, action: Action) -> Done {
  claim fails == (old self).scene().is_caught_up(id, action)
  claim @has_added(old self, succeeds and result.effect is not :unchanged)
  claim if succeeds {
    (old self).scene().carries_out(id, action, result, @added_since(old self))
  }

  match action {
    :create(create) => @create(id, create)
    :change(change) => @change(id, change)
    :delete(delete) => @delete(id, delete)
  } catch MissingPoint(missing) {
    // The phone has no number for a point that someone else added to the path.
    number = action.ids()
        .first_where(number => (@draft_id(id, number) catch SetAside(_) { none }) == missing.id)
      else missing.id
    fail SetAside { reason: :conflict, detail: "{number} isn't a point on the map" }
  }
}

fn Planner.create(edit self, id: EditId, create: Create) -> Done {
  claim fails == (old self).scene().blocks_creation(id, create)
  claim @has_added(old self, succeeds and result.effect is not :unchanged)
  claim if succeeds {
    (old self).scene().creates(id, create, result, @added_since(old self))
  }

  _ = @known.identify(id, create.id)  // This fails if the number has been used before.
  placeholder = @draft.create(@in_draft_ids(id, create.after))
  Done { effect: :uploaded, id: placeholder }
}

fn Planner.change(edit self, id: EditId, change: Change) -> Done {
  claim fails == (old self).scene().blocks_change(id, change)
  claim @has_added(old self, succeeds and result.effect is not :unchanged)
  claim if succeeds {
    (old self).scene().changes(id, change, result, @added_since(old self))
  }

  target = @draft_id(id, change.id)
  before = @in_draft_ids(id, change.before)
  after = @in_draft_ids(id, change.after)
  current = @draft.get(target)
    else fail SetAside { reason: :conflict, detail: "{change.id} is no longer on the map" }
  merged = merging.merge(before, after, current) catch conflict { fail describe(conflict, current) }

  if merged == current { return Done { effect: :unchanged, id: target } }

  @draft.update(target, merged)
  Done { effect: if merged == after { :uploaded } else { :merged }, id: target }
}

fn Planner.delete(edit self, id: EditId, delete: Delete) -> Done {
  claim fails == (old self).scene().blocks_deletion(id, delete)
  claim @has_added(old self, succeeds and result.effect is not :unchanged)
  claim if succeeds {
    (old self).scene().deletes(id, delete, result, @added_since(old self))
  }

  target = @draft_id(id, delete.id)
  current = @draft.get(target) else return Done { effect: :unchanged, id: target }
  merging.check_deletion(@in_draft_ids(id, delete.before), current) catch Conflict(conflict) {
    fail describe(conflict, current)
  }

  @draft.delete(target)
  Done { effect: :uploaded, id: target }
}

// Rewrites one of a phone's ids as a real id, or as a placeholder in this bundle.
fn Planner.draft_id(self, user: EditId, number: Int) -> Int {
  claim @scene().id_for(user, number) == if succeeds { some(result) } else { none }

  match @known.identify(user, number) {
    :real(id) => id
    :to_be_created_by(creator) if creator == user => fail SetAside {
      reason: :bad_reference,
      detail: "a path can't run through itself",
    }

    // The schedule put the creator in this bundle, so without a placeholder it was set aside.
    :to_be_created_by(creator) =>
      @ids_given.get(creator) else fail ledger.creator_set_aside(creator, number)
  }
}

fn Planner.in_draft_ids(self, user: EditId, feature: Feature) -> Feature {
  claim if succeeds {
    identical(@scene().rewritten(user, feature), result)
  } else {
    @scene().rewritten(user, feature) is none
  }

  feature.renumbered(number => @draft_id(user, number))
}

// This doesn't say who made the difference, since it may be the mapper's own edit that's missing.
fn describe(conflict: Conflict, on_map: Feature) -> SetAside {
  var values = conflict.in_tags.map(key => "the tag {json.quote(key)}")
  if conflict.in_shape { values.insert(0, "the shape") }
  SetAside {
    reason: :conflict,
    detail: "the map differs from what the mapper saw in {values.join(", ")}",
    on_map,
  }
}
