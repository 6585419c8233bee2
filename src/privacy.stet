// Proves that a story makes no difference to anyone but its writer. Nothing calls this code. It
// calls the exports themselves, so it covers the lines that pass their caller on to access.stet.
import calls { Edit, Seen }
import error
import server/backend { Tx, User }
import server/private_rows { Private }
import ../share/correction { Details }
import ../share/pitch { Day, Ending, LateYes }
import ../share/story { Idea, OpenedRung, OwnStory, Position }
import ./ladders { LimitSetting }
import ./state { State, Story }
import ./stories

// A story that's added, rewritten or deleted.
pub data Secret { id: Text, row: Private<Story>? }

type Reply<T> = sent(T) | refused(calls.CallError) | failed(error.Error)

fn reply_to<T>(
  edit db: State,
  call: fn(edit State) -> T fails calls.CallError | error.Error,
) -> Reply<T> {
  :sent(call(edit db) catch failure {
    match failure {
      calls.CallError(reason) => return :refused(reason)
      error.Error(reason) => return :failed(reason)
    }
  })
}

// Whether a call gets the same reply or refusal with and without someone else's secret, and saves
// the same everywhere else, so that it can't have made a copy.
// allow(lost-edit): both runs are dry runs.
fn is_kept<T>(
  secret: Secret,
  from: User,
  db: State,
  call: fn(edit State) -> T fails calls.CallError | error.Error,
) -> ProofOnly<Bool> fails nothing {
  is_theirs = db.stories.get(secret.id)?.owner == from.id or secret.row?.owner == from.id
  if is_theirs { return proof_only(true) }

  var without_it = copy db, with_it = copy db
  match secret.row {
    some(row) => with_it.stories.put(secret.id, row)
    none => with_it.stories.remove(secret.id)
  }

  (one, other) = (reply_to(edit without_it, call), reply_to(edit with_it, call))
  proof_only(
    identical(one, other)
      and with_it.stories.differs_only_at(without_it.stories, secret.id)
      and identical(with_it.editors, without_it.editors)
      and identical(with_it.names, without_it.names)
      and identical(with_it.inviters, without_it.inviters)
  )
}

// ## Each export that's given a story's id. Add a proof for each new one.

pub fn one(secret: Secret, user: User, db: State, id: Text) -> ProofOnly<Bool> {
  claim result

  is_kept(secret, user, db, world => stories.one(user, world, id))
}

pub fn update(
  secret: Secret,
  user: User,
  db: State,
  id: Text,
  change: Edit<Idea>,
) -> ProofOnly<Bool> {
  claim result

  is_kept(secret, user, db, world => stories.update(user, edit world, id, change))
}

pub fn delete(secret: Secret, user: User, db: State, seen: Seen<OwnStory>) -> ProofOnly<Bool> {
  claim result

  is_kept(secret, user, db, world => stories.delete(user, edit world, seen))
}

pub fn add_editor(
  secret: Secret,
  user: User,
  db: State,
  id: Text,
  editor_id: Text,
) -> ProofOnly<Bool> {
  claim result

  is_kept(secret, user, db, world => ladders.add(user, edit world, id, editor_id))
}

pub fn remove_editor(
  secret: Secret,
  user: User,
  db: State,
  id: Text,
  editor_id: Text,
) -> ProofOnly<Bool> {
  claim result

  is_kept(secret, user, db, world => ladders.remove(user, edit world, id, editor_id))
}

pub fn move_editor(
  secret: Secret,
  user: User,
  db: State,
  id: Text,
  editor_id: Text,
  above: Text?,
) -> ProofOnly<Bool> {
  claim result

  is_kept(secret, user, db, world => ladders.move(user, edit world, id, editor_id, above))
}

pub fn set_story_limit(
  secret: Secret,
  user: User,
  db: State,
  id: Text,
  change: Edit<LimitSetting>,
) -> ProofOnly<Bool> {
  claim result

  is_kept(secret, user, db, world => ladders.set_story_limit(user, edit world, id, change))
}

pub fn set_own_limit(
  secret: Secret,
  user: User,
  db: State,
  id: Text,
  editor_id: Text,
  change: Edit<LimitSetting>,
) -> ProofOnly<Bool> {
  claim result

  is_kept(secret, user, db, world => ladders.set_own_limit(user, edit world, id, editor_id, change))
}

pub fn log_pitch(
  secret: Secret,
  user: User,
  db: State,
  edit tx: Tx,
  seen: Seen<Position>,
  editor_id: Text,
  day: Day,
  deadline: Day?,
) -> ProofOnly<Bool> {
  claim result

  is_kept(
    secret,
    user,
    db,
    world => ladders.log_pitch(user, edit world, edit tx, seen, editor_id, day, deadline),
  )
}

pub fn log_deadline(
  secret: Secret,
  user: User,
  db: State,
  seen: Seen<Position>,
  deadline: Day,
) -> ProofOnly<Bool> {
  claim result

  is_kept(secret, user, db, world => ladders.log_deadline(user, edit world, seen, deadline))
}

pub fn log_ending(
  secret: Secret,
  user: User,
  db: State,
  edit tx: Tx,
  seen: Seen<Position>,
  ending: Ending,
) -> ProofOnly<Bool> {
  claim result

  is_kept(secret, user, db, world => ladders.log_ending(user, edit world, edit tx, seen, ending))
}

pub fn log_late_yes(
  secret: Secret,
  user: User,
  db: State,
  edit tx: Tx,
  seen: Seen<Position>,
  sale: LateYes,
) -> ProofOnly<Bool> {
  claim result

  is_kept(secret, user, db, world => ladders.log_late_yes(user, edit world, edit tx, seen, sale))
}

pub fn undo(secret: Secret, user: User, db: State, seen: Seen<Position>) -> ProofOnly<Bool> {
  claim result

  is_kept(secret, user, db, world => ladders.undo(user, edit world, seen))
}

pub fn correct(
  secret: Secret,
  user: User,
  db: State,
  edit tx: Tx,
  seen: Seen<OpenedRung>,
  details: Details,
) -> ProofOnly<Bool> {
  claim result

  is_kept(secret, user, db, world => ladders.correct(user, edit world, edit tx, seen, details))
}
