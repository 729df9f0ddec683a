// Proves that what a member is sent doesn't depend on anyone else's secrets, apart from the counts
// of their own queries. `with_secrets` lists those. Each proof is named after an export, which it
// calls in two forums that differ only in them. Nothing calls this code.
import calls { Edit, Seen }
import server/backend { Staff, Tx, User }
import ../share/line { Line }
import ../share/pair { Pair }
import ../share/post { Body, Question }
import ./access { OwnLine }
import ./account { UserName }
import ./browse { Scope, SearchText }
import ./bulk_removal { Plan, Post }
import ./counting
import ./cousins
import ./dismissals { Progress }
import ./duplicates
import ./front_page { Shelf }
import ./replies { SeenReply }
import ./research
import ./sightings
import ./spellings
import ./state { Frequency, State }
import ./threads { SeenThread }

// Any user in any forum, and any other secrets that the rest of its members might have had. Only
// the private tables of `secrets` are used.
pub type Trial { user: User, db: State, secrets: State, tx: Tx }
  claim agree_on_own_rows(@db, @secrets, @user)

fn Trial.other(self) -> State { with_secrets(@db, @secrets) }

fn with_secrets(db: State, secrets: State) -> State {
  var other = copy db
  other.lines = copy secrets.lines
  other.dismissals = copy secrets.dismissals
  other.sightings = copy secrets.sightings
  other.told = copy secrets.told
  other.match_mail_choices = copy secrets.match_mail_choices
  other
}

spec fn agree_on_own_rows(one: State, other: State, user: User) -> Bool {
  identical(one.match_mail_choices.row(user.id), other.match_mail_choices.row(user.id))
    and every number: Int {
      key = (user.id, number)
      identical(one.lines.row(key), other.lines.row(key))
        and identical(one.dismissals.row(key), other.dismissals.row(key))
        and identical(one.sightings.row(key), other.sightings.row(key))
        and identical(one.told.row(key), other.told.row(key))
    }
}

// This is all that the brief lets an asker learn: how many match, and not who, or by which lines.
spec fn agree_on_own_counts(one: State, other: State, user: User) -> Bool {
  every number: Int {
    if one.threads.row(number) is some(thread) and thread.asker_id == user.id {
      cousins.cousins_of(one, thread).size == cousins.cousins_of(other, thread).size
    }
  }
}

// A refusal is compared too, since it could name a secret.
type Outcome<T, E> = replied(T) | refused(E)

fn outcome<T, E>(call: fn() -> T fails E) -> Outcome<T, E> {
  :replied(call() catch refusal { return :refused(refusal) })
}

fn Trial.same_reply<T, E>(self, query: fn(State) -> T fails E) -> ProofOnly<Bool> {
  other = @other()
  (first, second) = (outcome(() => query(@db)), outcome(() => query(other)))
  proof_only(identical(first, second))
}

// The forums also have to end up differing only in those secrets, or else the mutation could copy
// one to where a query would find it.
fn Trial.same_effect<T, E>(
  self,
  mutation: fn(edit State, edit Tx) -> T fails E,
) -> ProofOnly<Bool> {
  var db = copy @db, tx = copy @tx, other = @other(), other_tx = copy @tx

  // allow(lost-edit): a proof saves nothing
  (first, second) =
    (outcome(() => mutation(edit db, edit tx)), outcome(() => mutation(edit other, edit other_tx)))
  expected = with_secrets(db, other)
  proof_only(
    identical(first, second) and identical(other, expected) and agree_on_own_rows(db, other, @user)
  )
}

// A step for the proofs of the exports that read the user's own list.
fn compare_own_lists(one: State, other: State, user: User) {
  proved require agree_on_own_rows(one, other, user)
  claim identical(access.own_lines(one, user), access.own_lines(other, user))

  (first, second) = (access.own_lines(one, user), access.own_lines(other, user))
  prove every own in first {
    access.line_at(other, user, own.number) == own.line and second.has(own)
  }

  prove every own in second {
    access.line_at(one, user, own.number) == own.line and first.has(own)
  }

  proof same_members_sorted(first, second, (a, b) => a.number < b.number)
}

// ## Queries

pub fn account_me(trial: Trial) -> ProofOnly<Bool> fails nothing {
  claim result

  trial.same_reply(db => account.me(trial.user, db))
}

pub fn browse_search(
  trial: Trial,
  scope: Scope,
  surname: SearchText,
  words: SearchText,
  page: Int,
) -> ProofOnly<Bool> fails nothing {
  claim result

  other = trial.other()
  is_same = trial.same_reply(db => browse.search(trial.user, db, scope, surname, words, page))
  proof_only(is_same or not agree_on_own_counts(trial.db, other, trial.user))
}

pub fn bulk_removal_plan(trial: Trial, staff: Staff, post: Post) -> ProofOnly<Bool> fails nothing {
  claim result

  trial.same_reply(db => bulk_removal.plan(staff, db, post))
}

pub fn duplicates_plan(trial: Trial, staff: Staff, duplicate: Int, kept: Int) -> ProofOnly<Bool>
    fails nothing {
  claim result

  trial.same_reply(db => duplicates.plan(staff, db, duplicate, kept))
}

pub fn front_page_get(trial: Trial, shelf: Shelf, line: Int?, page: Int) -> ProofOnly<Bool>
    fails nothing {
  claim result

  (other, id) = (trial.other(), trial.user.id)
  compare_own_lists(trial.db, other, trial.user)
  prove every thread: Int {
    dismissals.standing_of(trial.db, id, thread) == dismissals.standing_of(other, id, thread)
  }

  trial.same_reply(db => front_page.get(trial.user, db, shelf, line, page))
}

pub fn replies_list(trial: Trial, thread: Int, page: Int) -> ProofOnly<Bool> fails nothing {
  claim result

  trial.same_reply(db => replies.list(trial.user, db, thread, page))
}

pub fn research_list(trial: Trial) -> ProofOnly<Bool> fails nothing {
  claim result

  compare_own_lists(trial.db, trial.other(), trial.user)
  trial.same_reply(db => research.list(trial.user, db))
}

pub fn spellings_links(trial: Trial) -> ProofOnly<Bool> fails nothing {
  claim result

  trial.same_reply(db => spellings.links(trial.user, db))
}

pub fn spellings_suggestions(trial: Trial) -> ProofOnly<Bool> fails nothing {
  claim result

  trial.same_reply(db => spellings.suggestions(trial.user, db))
}

pub fn threads_one(trial: Trial, number: Int) -> ProofOnly<Bool> fails nothing {
  claim result

  other = trial.other()
  compare_own_lists(trial.db, other, trial.user)
  is_same = trial.same_reply(db => threads.one(trial.user, db, number))
  proof_only(is_same or not agree_on_own_counts(trial.db, other, trial.user))
}

pub fn threads_to_change(trial: Trial, number: Int) -> ProofOnly<Bool> fails nothing {
  claim result

  trial.same_reply(db => threads.to_change(trial.user, db, number))
}

// ## Mutations of what's private
// Each of these also claims, where it's written, that it changes no other table.

pub fn account_set_match_mail(trial: Trial, frequency: Frequency) -> ProofOnly<Bool> fails nothing {
  claim result

  trial.same_effect((db, _) => account.set_match_mail(trial.user, edit db, frequency))
}

pub fn dismissals_dismiss(trial: Trial, seen: Seen<Progress>) -> ProofOnly<Bool> fails nothing {
  claim result

  trial.same_effect((db, _) => dismissals.dismiss(trial.user, edit db, seen))
}

pub fn research_add(trial: Trial, line: Line) -> ProofOnly<Bool> fails nothing {
  claim result

  other = trial.other()
  compare_own_lists(trial.db, other, trial.user)

  // The limit on a list counts only the user's own lines.
  id = trial.user.id
  (keys, other_keys) = (trial.db.lines.keys_in(:under(id)), other.lines.keys_in(:under(id)))
  prove every key in keys {
    other.lines.row((id, key.1)) is not none and other_keys.has(key)
  }

  prove every key in other_keys {
    trial.db.lines.row((id, key.1)) is not none and keys.has(key)
  }

  proof counting.same_members_same_size(keys, other_keys)

  trial.same_effect((db, _) => research.add(trial.user, edit db, line))
}

pub fn research_change(trial: Trial, number: Int, change: Edit<Line>) -> ProofOnly<Bool>
    fails nothing {
  claim result

  compare_own_lists(trial.db, trial.other(), trial.user)
  trial.same_effect((db, _) => research.change(trial.user, edit db, number, change))
}

pub fn research_remove(trial: Trial, seen: Seen<OwnLine>) -> ProofOnly<Bool> fails nothing {
  claim result

  trial.same_effect((db, _) => research.remove(trial.user, edit db, seen))
}

pub fn sightings_mark(trial: Trial, threads: List<Int>) -> ProofOnly<Bool> fails nothing {
  claim result

  trial.same_effect((db, tx) => sightings.mark(trial.user, edit db, edit tx, threads))
}

// ## Other mutations
// The caller may be anyone, so these don't even publish the caller's own secrets.

pub fn account_rename(trial: Trial, caller: User, change: Edit<UserName>) -> ProofOnly<Bool>
    fails nothing {
  claim result

  trial.same_effect((db, _) => account.rename(caller, edit db, change))
}

pub fn account_set_wants_mail(trial: Trial, caller: User, wants_mail: Bool) -> ProofOnly<Bool>
    fails nothing {
  claim result

  trial.same_effect((db, tx) => account.set_wants_mail(caller, edit db, edit tx, wants_mail))
}

pub fn bulk_removal_remove(trial: Trial, staff: Staff, seen: Seen<Plan>) -> ProofOnly<Bool>
    fails nothing {
  claim result

  trial.same_effect((db, _) => bulk_removal.remove(staff, edit db, seen))
}

pub fn duplicates_remove(
  trial: Trial,
  staff: Staff,
  seen: Seen<SeenThread>,
  kept: Int,
) -> ProofOnly<Bool> fails nothing {
  claim result

  trial.same_effect((db, _) => duplicates.remove(staff, edit db, seen, kept))
}

pub fn replies_add(trial: Trial, caller: User, thread: Int, body: Body) -> ProofOnly<Bool>
    fails nothing {
  claim result

  trial.same_effect((db, tx) => replies.add(caller, edit db, edit tx, thread, body))
}

pub fn replies_change(
  trial: Trial,
  caller: User,
  thread: Int,
  number: Int,
  change: Edit<Body>,
) -> ProofOnly<Bool> fails nothing {
  claim result

  trial.same_effect((db, _) => replies.change(caller, edit db, thread, number, change))
}

pub fn replies_remove(trial: Trial, caller: User, seen: Seen<SeenReply>) -> ProofOnly<Bool>
    fails nothing {
  claim result

  trial.same_effect((db, _) => replies.remove(caller, edit db, seen))
}

pub fn spellings_decline(trial: Trial, staff: Staff, pair: Pair) -> ProofOnly<Bool> fails nothing {
  claim result

  trial.same_effect((db, _) => spellings.decline(staff, edit db, pair))
}

pub fn spellings_link(trial: Trial, staff: Staff, pair: Pair) -> ProofOnly<Bool> fails nothing {
  claim result

  trial.same_effect((db, tx) => spellings.link(staff, edit db, edit tx, pair))
}

pub fn spellings_suggest(trial: Trial, caller: User, pair: Pair) -> ProofOnly<Bool> fails nothing {
  claim result

  trial.same_effect((db, _) => spellings.suggest(caller, edit db, pair))
}

pub fn spellings_unlink(trial: Trial, staff: Staff, pair: Pair) -> ProofOnly<Bool> fails nothing {
  claim result

  trial.same_effect((db, _) => spellings.unlink(staff, edit db, pair))
}

pub fn threads_ask(trial: Trial, caller: User, question: Question) -> ProofOnly<Bool>
    fails nothing {
  claim result

  trial.same_effect((db, tx) => threads.ask(caller, edit db, edit tx, question))
}

pub fn threads_change(
  trial: Trial,
  caller: User,
  number: Int,
  change: Edit<Question>,
) -> ProofOnly<Bool> fails nothing {
  claim result

  trial.same_effect((db, _) => threads.change(caller, edit db, number, change))
}

pub fn threads_remove(trial: Trial, caller: User, seen: Seen<SeenThread>) -> ProofOnly<Bool>
    fails nothing {
  claim result

  trial.same_effect((db, _) => threads.remove(caller, edit db, seen))
}

pub fn threads_set_solved(
  trial: Trial,
  caller: User,
  number: Int,
  is_solved: Bool,
) -> ProofOnly<Bool> fails nothing {
  claim result

  trial.same_effect((db, _) => threads.set_solved(caller, edit db, number, is_solved))
}
