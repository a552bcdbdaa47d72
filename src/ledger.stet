// Every edit that has arrived, how it ended, and what each phone's temporary numbers stand for.
import ./edits { Edit, EditId, Phone, Seq }
import ./outcomes { Outcome, SetAside }

// A temporary number is only ever stored together with its phone.
data TemporaryId { phone: Phone, number: Int }

// The edit that first gave a new feature this number, and the next that did, if any.
data Creators { first: Seq, second: Seq? = none }

// An edit is *released* once all of its phone's earlier edits have arrived.
pub type Ledger {
  pub readonly edits: Map<EditId, Edit> = Map(),
  pub readonly outcomes: Map<EditId, Outcome> = Map(),
  pub readonly released: List<EditId> = [],
  last_released: Map<Phone, Seq> = Map(),
  creators: Map<TemporaryId, Creators> = Map(),
}
  claim every id: EditId {
    if is_released(@last_released, id) { @edits.has(id) }
  }

  // `creators` has the first two released edits that create each number, and no others.
  claim every id, found in @creators {
    is_released_creator(@edits, @last_released, id, found.first)
      and if found.second is some(second) {
        found.first < second and is_released_creator(@edits, @last_released, id, second)
      }
  }

  claim every id, known in @edits {
    if is_released(@last_released, id) and known.content.new_number() is some(number) {
      @creators.get(TemporaryId { phone: id.phone, number }) is some(found)
        and (found.first == id.seq or (found.second is some(second) and second <= id.seq))
    }
  }

  claim every method {
    every id: EditId {
      if (old self).has_released(id) { @has_released(id) }
    }
  }

  // No edit is lost or replaced, and an outcome is final.
  claim every method {
    (every id, known in old @edits { @edits.has(id) and identical(@edits[id], known) })
      and every id, outcome in old @outcomes {
        @outcomes.has(id) and identical(@outcomes[id], outcome)
      }
  }

spec fn creates(known: Map<EditId, Edit>, id: EditId, number: Int) -> Bool {
  known.get(id) is some(found) and match found.content {
    :readable(action) => action is :create(create) and create.id == number
    :unreadable(unreadable) => unreadable.new_number == number
  }
}

spec fn is_released(last_released: Map<Phone, Seq>, id: EditId) -> Bool {
  last_released.get(id.phone) is some(last) and id.seq <= last
}

spec fn is_released_creator(
  known: Map<EditId, Edit>,
  last_released: Map<Phone, Seq>,
  temporary: TemporaryId,
  seq: Seq,
) -> Bool {
  id = EditId { phone: temporary.phone, seq }
  is_released(last_released, id) and creates(known, id, temporary.number)
}

pub spec fn Ledger.has_released(self, id: EditId) -> Bool { is_released(@last_released, id) }

pub fn Ledger.new() -> Ledger { Ledger {} }

pub type Arrival =
  | accepted(released: List<EditId>)
  | resent
  | mismatched  // a different edit already has this phone and number

// Returns the lowest number that hasn't arrived from this phone.
pub fn Ledger.first_missing(self, phone: Phone) -> Seq {
  claim every id: EditId {
    if id.phone == phone { @has_released(id) == (id.seq < result) }
  }

  if @last_released.get(phone) is some(last) { last + 1 } else { 1 }
}

pub fn Ledger.receive(edit self, arrived: Edit) -> Arrival {
  // An edit is accepted just once, and sending it again changes nothing.
  claim (result is :accepted(_)) == not (old @edits).has(arrived.id)
  claim if result is :accepted(_) { @edits.has(arrived.id) } else { identical(self, old self) }

  // A resend is never taken for a different edit, nor a different edit for a resend.
  claim if (old @edits).get(arrived.id) is some(known) {
    (result is :resent) == known.content.is_same_as(arrived.content)
  }

  // It's kept as it was sent, and none of its phone's edits is held back without a gap before it.
  claim if result is :accepted(_) {
    identical(@edits[arrived.id], arrived)
      and not @edits.has(EditId { phone: arrived.id.phone, seq: @first_missing(arrived.id.phone) })
  }

  if @edits.get(arrived.id) is some(known) {
    return if known.content.is_same_as(arrived.content) { :resent } else { :mismatched }
  }

  @edits[arrived.id] = arrived
  var newly_released = List<EditId>()
  while @release_next(arrived.id.phone) is some(id) { newly_released.push(id) }
  :accepted(newly_released)
}

fn Ledger.release_next(edit self, phone: Phone) -> EditId? {
  claim identical(@edits, old @edits), identical(@outcomes, old @outcomes)
  claim if result is none { not @edits.has(EditId { phone, seq: @first_missing(phone) }) }

  id = EditId { phone, seq: @first_missing(phone) }
  next = try @edits.get(id)
  if next.content.new_number() is some(number) {
    temporary = TemporaryId { phone, number }
    if edit @creators.get(temporary) is some(found) {
      found.second = found.second else id.seq
    } else {
      @creators[temporary] = Creators { first: id.seq }
    }
  }

  @last_released[phone] = id.seq
  @released.push(id)
  id
}

pub fn Ledger.settle(edit self, id: EditId, outcome: Outcome) {
  require @edits.has(id), not @outcomes.has(id)

  @outcomes[id] = outcome
}

// Names a feature in the same way for every phone.
pub type Identity = real(Int) | to_be_created_by(EditId)

spec fn Ledger.could_mean(self, user: EditId, number: Int, creator: EditId) -> Bool {
  creator.phone == user.phone
    and creator.seq <= user.seq
    and @has_released(creator)
    and creates(@edits, creator, number)
}

// Of the phone's edits up to `user`, this is the one that creates `number`, if just one does.
pub spec fn Ledger.sole_creator(self, user: EditId, number: Int) -> EditId? {
  @edits.keys().first_where(
    creator => @could_mean(user, number, creator) and every other, _ in @edits {
      if @could_mean(user, number, other) { other == creator }
    }
  )
}

// What the edit `user` means by a number. It means nothing if its creator was set aside.
pub spec fn Ledger.meaning(self, user: EditId, number: Int) -> Identity? {
  if number > 0 { return :real(number) }
  creator = try @sole_creator(user, number)
  match @outcomes.get(creator) {
    none => :to_be_created_by(creator)
    some(:done(done)) => :real(done.id)
    some(:set_aside(_)) => none
  }
}

fn Ledger.creator(self, user: EditId, number: Int) -> EditId {
  claim if succeeds {
    @sole_creator(user, number) == result
  } else {
    @sole_creator(user, number) is none
  }

  claim if succeeds {
    result.phone == user.phone and result.seq <= user.seq and creates(@edits, result, number)
  }

  found = @creators.get(TemporaryId { phone: user.phone, number })
  if found is not some(creators) or creators.first > user.seq {
    fail SetAside { reason: :bad_reference, detail: "no earlier edit creates {number}" }
  }

  // Once a number is reused, nobody can tell which of the two features a later edit means.
  if creators.second is some(second) and second <= user.seq {
    fail SetAside {
      reason: :bad_reference,
      detail: "edits {creators.first} and {second} both create {number}",
    }
  }

  EditId { phone: user.phone, seq: creators.first }
}

// Returns the feature that the edit `user` means by `number`, or fails if there can't be one.
pub fn Ledger.identify(self, user: EditId, number: Int) -> Identity {
  claim if number > 0 { succeeds and result == :real(number) }

  // It fails only if the number stands for nothing.
  claim if succeeds { @meaning(user, number) == result } else { @meaning(user, number) is none }

  // A temporary number only stands for what the same phone created under that number.
  claim if number < 0 and succeeds {
    any creator, _ in @edits {
      creator.phone == user.phone and creates(@edits, creator, number) and match result {
        :real(id) => @outcomes.get(creator) is some(:done(done)) and done.id == id
        :to_be_created_by(pending) => pending == creator and not @outcomes.has(creator)
      }
    }
  }

  if number > 0 { return :real(number) }
  creator = @creator(user, number)
  match @outcomes.get(creator) {
    none => :to_be_created_by(creator)
    some(:done(done)) => :real(done.id)
    some(:set_aside(_)) => fail creator_set_aside(creator, number)
  }
}

pub fn creator_set_aside(creator: EditId, number: Int) -> SetAside {
  SetAside { reason: :depends, detail: "edit {creator.seq}, which creates {number}, was set aside" }
}
