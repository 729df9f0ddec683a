// Proves that what a member is sent doesn't depend on anyone else's research list or dismissals,
// apart from the counts of their own queries. Each proof calls an export in two forums that differ
// only in those secrets, and compares the replies. Nothing calls this code.
import server/backend { User }
import ./access
import ./account
import ./browse { Scope, SearchText }
import ./cousins
import ./front_page { Shelf }
import ./replies
import ./research
import ./spellings
import ./state { State }
import ./threads

// Returns the forum as it would be if its lines and dismissals were those of `secrets`.
fn with_secrets(db: State, secrets: State) -> State {
  var other = copy db
  other.lines = copy secrets.lines
  other.dismissals = copy secrets.dismissals
  other
}

// The user's own lines and dismissals are the same in both. Everyone else's may differ in any way.
spec fn agree_on_own_rows(one: State, other: State, user: User) -> Bool {
  every number: Int {
    key = (user.id, number)
    identical(one.lines.row(key), other.lines.row(key))
      and identical(one.dismissals.row(key), other.dismissals.row(key))
  }
}

// This is all that the brief lets an asker learn: how many match, and not who, or by which lines.
spec fn agree_on_own_counts(one: State, other: State, user: User) -> Bool {
  every number: Int {
    if one.threads.row(number) is some(thread) and thread.asker_id == user.id {
      cousins.cousins_of(one, thread).size == cousins.cousins_of(other, thread).size
    }
  }
}

// A refusal is compared too, since it could name a secret.
type Outcome<T, E> = replied(T) | refused(E)

fn outcome<T, E>(call: fn() -> T fails E) -> Outcome<T, E> {
  :replied(call() catch refusal { return :refused(refusal) })
}

fn same_reply<T, E>(one: State, other: State, call: fn(State) -> T fails E) -> ProofOnly<Bool> {
  (first, second) = (outcome(() => call(one)), outcome(() => call(other)))
  proof_only(identical(first, second))
}

// ## Queries

// These don't give away even a count.
pub type Query =
  | account_me
  | front_page_get(shelf: Shelf, line: Int?, page: Int)
  | replies_list(thread: Int)
  | research_list
  | spellings_links
  | spellings_suggestions
  | threads_to_change(number: Int)

pub fn query_tells_nothing(db: State, secrets: State, user: User, query: Query) -> ProofOnly<Bool>
    fails nothing {
  proved require agree_on_own_rows(db, secrets, user)
  claim result

  other = with_secrets(db, secrets)
  (lines, other_lines) = (access.own_lines(db, user), access.own_lines(other, user))
  prove identical(lines, other_lines)
  match query {
    :account_me => same_reply(db, other, it => account.me(user, it))
    :front_page_get(shelf, line, page) =>
      same_reply(db, other, it => front_page.get(user, it, shelf, line, page))
    :replies_list(thread) => same_reply(db, other, it => replies.list(user, it, thread))
    :research_list => same_reply(db, other, it => research.list(user, it))
    :spellings_links => same_reply(db, other, it => spellings.links(user, it))
    :spellings_suggestions => same_reply(db, other, it => spellings.suggestions(user, it))
    :threads_to_change(number) => same_reply(db, other, it => threads.to_change(user, it, number))
  }
}

pub type CountingQuery =
  | browse_search(scope: Scope, surname: SearchText, words: SearchText, page: Int)
  | threads_one(number: Int)

pub fn query_tells_only_own_counts(
  db: State,
  secrets: State,
  user: User,
  query: CountingQuery,
) -> ProofOnly<Bool> fails nothing {
  proved require agree_on_own_rows(db, secrets, user)
  claim result

  other = with_secrets(db, secrets)
  (lines, other_lines) = (access.own_lines(db, user), access.own_lines(other, user))
  prove identical(lines, other_lines)
  is_same = match query {
    :browse_search(scope, surname, words, page) =>
      same_reply(db, other, it => browse.search(user, it, scope, surname, words, page))
    :threads_one(number) => same_reply(db, other, it => threads.one(user, it, number))
  }

  proof_only(not agree_on_own_counts(db, other, user) or is_same)
}
