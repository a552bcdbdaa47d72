// What a plan has to be, however it's worked out. Only claims use this module.
import ./drafts { Operation, Stored }
import ./edits { Action, Change, Create, Delete, EditId }
import ./features { Feature }
import ./ledger { Ledger }
import ./merging
import ./outcomes { Done, Outcome }
import ./plans { Verdict }

// What an edit is judged by: the lookup, and what has been planned for the bundle's earlier edits.
pub spec data Scene {
  known: Ledger,
  looked_up: [Stored],
  verdicts: [Verdict],
  operations: [Operation],
}

// Each verdict is right in its turn, and the operations are just those that the verdicts call for.
pub spec fn Scene.follows_rules(self) -> Bool {
  decreases @verdicts.size

  last = @verdicts.last() else return @operations.is_empty()
  earlier = Scene { ..self, verdicts: @verdicts[..@verdicts.size - 1] }
  if not last.has_operation() {
    return earlier.follows_rules() and earlier.is_right(last.id, last.outcome, none)
  }

  operation = @operations.last() else return false
  before = Scene { ..earlier, operations: @operations[..@operations.size - 1] }
  before.follows_rules() and before.is_right(last.id, last.outcome, operation)
}

pub spec fn Scene.is_right(self, user: EditId, outcome: Outcome, operation: Operation?) -> Bool {
  found = @known.edits.get(user) else return false
  :readable(action) = found.content else return outcome is :set_aside(_)
  match outcome {
    :set_aside(_) => @is_caught_up(user, action)
    :done(done) => not @is_caught_up(user, action) and @carries_out(user, action, done, operation)
  }
}

// ## Rule 2: the ids that are written

// Returns the id that a verdict gave to an edit's feature.
pub spec fn id_given(verdicts: [Verdict], id: EditId) -> Int? {
  last = try verdicts.last()
  if last.id == id and last.outcome is :done(done) { return done.id }
  id_given(verdicts[..verdicts.size - 1], id)
}

// Returns the real id or the placeholder of the feature that `user` means by a number.
pub spec fn Scene.id_for(self, user: EditId, number: Int) -> Int? {
  match try @known.meaning(user, number) {
    :real(id) => id
    :to_be_created_by(creator) => if creator == user { none } else { id_given(@verdicts, creator) }
  }
}

pub spec fn Scene.rewritten(self, user: EditId, feature: Feature) -> Feature? {
  :path(numbers) = feature.shape else return feature
  if any number in numbers { @id_for(user, number) is none } { return none }
  Feature { shape: :path(numbers.map(number => @id_for(user, number) else 0)), tags: feature.tags }
}

// ## Rule 5: the edits that are set aside

spec fn Scene.current(self, id: Int) -> Feature? {
  drafts.feature_after(@looked_up, @operations, id)
}

// The edit uses a number that has no feature, clashes with the map, or needs a point that's gone.
pub spec fn Scene.is_caught_up(self, user: EditId, action: Action) -> Bool {
  match action {
    :create(create) => @blocks_creation(user, create)
    :change(change) => @blocks_change(user, change)
    :delete(delete) => @blocks_deletion(user, delete)
  }
}

pub spec fn Scene.blocks_creation(self, user: EditId, create: Create) -> Bool {
  after = @rewritten(user, create.after) else return true
  @known.meaning(user, create.id) is none
    or drafts.lacks_point(@looked_up, @operations, after.shape)
}

pub spec fn Scene.blocks_change(self, user: EditId, change: Change) -> Bool {
  target = @id_for(user, change.id) else return true
  before = @rewritten(user, change.before) else return true
  after = @rewritten(user, change.after) else return true
  current = @current(target) else return true
  merging.clashes(before, after, current)
    or (not merging.is_merge(before, after, current, current)
      and drafts.lacks_point(@looked_up, @operations, merging.merged_shape(before, after, current)))
}

pub spec fn Scene.blocks_deletion(self, user: EditId, delete: Delete) -> Bool {
  target = @id_for(user, delete.id) else return true
  current = @current(target) else return false
  before = @rewritten(user, delete.before) else return true
  before != current
}

// ## Rule 4: what's uploaded for the others

pub spec fn Scene.carries_out(
  self,
  user: EditId,
  action: Action,
  done: Done,
  operation: Operation?,
) -> Bool {
  match action {
    :create(create) => @creates(user, create, done, operation)
    :change(change) => @changes(user, change, done, operation)
    :delete(delete) => @deletes(user, delete, done, operation)
  }
}

pub spec fn Scene.creates(
  self,
  user: EditId,
  create: Create,
  done: Done,
  operation: Operation?,
) -> Bool {
  operation is some(:create(creation))
    and creation.id == done.id
    and identical(@rewritten(user, create.after), creation.feature)
    and done.effect is :uploaded
}

pub spec fn Scene.changes(
  self,
  user: EditId,
  change: Change,
  done: Done,
  operation: Operation?,
) -> Bool {
  before = @rewritten(user, change.before) else return false
  after = @rewritten(user, change.after) else return false
  current = @current(done.id) else return false
  @id_for(user, change.id) == done.id and match operation {
    none => merging.is_merge(before, after, current, current) and done.effect is :unchanged
    some(:update(update)) => update.id == done.id
      and merging.is_merge(before, after, current, update.feature)
      and update.feature != current
      and done.effect == if update.feature == after { :uploaded } else { :merged }
    some(_) => false
  }
}

pub spec fn Scene.deletes(
  self,
  user: EditId,
  delete: Delete,
  done: Done,
  operation: Operation?,
) -> Bool {
  @id_for(user, delete.id) == done.id and match operation {
    none => @current(done.id) is none and done.effect is :unchanged
    some(:delete(removal)) => removal.id == done.id
      and @rewritten(user, delete.before) is some(before)
      and @current(done.id) == before
      and done.effect is :uploaded
    some(_) => false
  }
}
