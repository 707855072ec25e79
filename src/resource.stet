// The life of one resource, as its host records it. These rules hold for calls in any order.
import ./plan { Limit, Places, ResourceId }

pub type Stage =
  | planned  // not created yet
  | open     // exists, and accepts users
  | closing  // exists, but only until its users have left
  | removed
  | skipped  // undone before it was created, so it never will be

// `kept_for` has the steps that name a limited resource and are yet to borrow it. It's boxed
// because a search may read thousands of these records.
pub type Resource {
  pub readonly stage: Stage = :planned,
  pub readonly users: Set<ResourceId> = Set(),
  pub readonly places: Places? = none,  // This is none if it has no limit.
  pub readonly kept_for: Box<Set<ResourceId>> = Box.of(Set()),
}
  // It never has more users than places, and there's always room for those that it keeps one for.
  claim if @places is some(places) { @users.size + @kept_for.size <= places }
  claim every method {
    @places == old @places and (old @kept_for).has_all(@kept_for)
  }

  // Whatever has a user exists.
  claim @users.is_empty() or @stage is :open | :closing

  // No stage comes twice, so nothing is created or removed twice.
  claim every method { @stage == old @stage or is_next(old @stage, @stage) }

  // Only an open resource accepts new users.
  claim every method { old @stage == :open or (old @users).has_all(@users) }

spec fn is_next(before: Stage, after: Stage) -> Bool {
  (before, after) is (:planned, :open | :skipped) | (:open, :closing) | (:closing, :removed)
}

pub fn Resource.planned(limit: Box<Limit>?) -> Resource {
  given = limit else return Resource {}
  Resource { places: given.places, kept_for: Box.of(given.kept_for) }
}

pub fn Resource.existing(limit: Box<Limit>?) -> Resource {
  Resource { ..Resource.planned(limit), stage: :open }
}

pub fn Resource.exists(self) -> Bool { @stage is :open | :closing }

// Whether every place is taken or kept.
pub fn Resource.is_full(self) -> Bool {
  claim result == (@places is some(places) and places - @users.size == @kept_for.size)

  @places is some(places) and @users.size + @kept_for.size >= places
}

// Whether a step that names the resource may still borrow it.
pub fn Resource.awaits(self, user: ResourceId) -> Bool {
  claim result or (@places is not none and not @kept_for.has(user))

  @places is none or @kept_for.has(user)
}

// Returns false if it's too late, since the undo came first.
pub fn Resource.create(edit self) -> Bool {
  claim result == (old @stage == :planned)
  claim @stage == if result { :open } else { old @stage }
  claim identical(self, Resource { ..old self, stage: @stage })

  if @stage != :planned { return false }
  @stage = :open
  true
}

// Returns whether the user was accepted.
pub fn Resource.lend(edit self, user: ResourceId) -> Bool {
  claim result == (old @stage == :open and ((old @kept_for).has(user) or not (old self).is_full()))
  claim @stage == old @stage
  claim @users.has_all(old @users) and (not result or @users.has(user))
  claim every other: ResourceId {
    @kept_for.has(other) == ((old @kept_for).has(other) and not (result and other == user))
  }

  if @stage != :open { return false }
  if not @kept_for.swap_remove(user) and @is_full() { return false }
  @users.add(user)
  true
}

pub fn Resource.release(edit self, user: ResourceId) {
  claim identical(self, Resource { ..old self, users: @users })
  claim every other: ResourceId {
    @users.has(other) == (other != user and (old @users).has(other))
  }

  @users.swap_remove(user)
}

// Returns whether a place was still kept for the user.
pub fn Resource.free_place(edit self, user: ResourceId) -> Bool { @kept_for.swap_remove(user) }

// Begins the undo. Returns false if it had begun already.
pub fn Resource.withdraw(edit self) -> Bool {
  claim result == (old @stage is :planned | :open)
  claim @stage is :closing | :removed | :skipped
  claim identical(self, Resource { ..old self, stage: @stage })

  match @stage {
    :planned => @stage = :skipped
    :open => @stage = :closing
    :closing | :removed | :skipped => return false
  }

  true
}

// Returns true if this call removed it.
pub fn Resource.remove_if_unused(edit self) -> Bool {
  claim result == (old @stage == :closing and (old @users).is_empty())
  claim @stage == if result { :removed } else { old @stage }
  claim identical(self, Resource { ..old self, stage: @stage })

  if @stage != :closing or not @users.is_empty() { return false }
  @stage = :removed
  true
}
