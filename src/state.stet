// What the server saves, and the rules that it follows. Rows are held in memory, and each change is
// synced to a log on disk before the reply is sent.
import system
import server/members
import server/private_rows { Private }
import server/saved_state
import server/store
import ../share/counties
import ../share/line { Line }
import ../share/pair { Pair, PairKey }
import ../share/post { Body, Question }
import ../share/soundex
import ./roles { Role }
import ./rules

// A form shows the message that follows each `where`.
pub type UserName = Text
  where not it.is_blank() and it.char_count() <= 100, "Enter a name of up to 100 characters."

// Lines are filed by their county and their Soundex code.
pub type Bucket = (Text, Text)

pub fn bucket_of(line: Line) -> Bucket { (counties.key(line.county), soundex.code(line.surname)) }

// A front page is worked out from every line on the list, so this keeps it quick.
pub const max_lines = 200

// One entry on a research list.
pub data Interest { line: Line }

pub data InterestIndexes { bucket: store.Index<Bucket> }

pub InterestIndexes is store.Indexes<(Text, Int), Private<Interest>> {
  fn add_keys(edit self, _key: (Text, Int), stored: Private<Interest>) {
    bucket = bucket_of(stored.read_for_index(@bucket).line)
    @bucket.add(bucket)
  }
}

// `last_reply` is what the thread's was when the member dismissed it.
pub data Dismissal { last_reply: Int }

// Sets of threads, by member id and thread. The key says it all, so a `Private` would hide nothing,
// and it's privacy.stet that shows that nobody else learns of one.
pub type Marks = store.Table<(Text, Int), Mark>

pub data Mark {}

// How often a member is mailed about new matches.
pub type Frequency = daily | weekly | off

pub const first_frequency = Frequency.daily

pub data MailChoice { frequency: Frequency }

pub data Thread {
  asker_id: Text,
  question: Question,
  asked_at: Moment,
  active_at: Moment,    // when its latest reply was sent, or when it was asked if that's later
  last_reply: Int = 0,  // A reply's number is never used again, even if it's removed.
  is_edited: Bool = false,
  is_solved: Bool = false,
}

pub data ThreadIndexes { bucket: store.Index<Bucket>, active_at: store.Index<Moment> }

pub ThreadIndexes is store.Indexes<Int, Thread> {
  fn add_keys(edit self, _number: Int, thread: Thread) {
    @bucket.add(bucket_of(thread.question.line))
    @active_at.add(thread.active_at)
  }
}

pub type Threads = store.Table<Int, Thread, store.InMemory, ThreadIndexes>

// One member's replies in a row, of which only the first is mailed. `first` is the key that it was
// given, and the run outlasts its being removed.
pub data Run { first: (Int, Int), began_at: Moment }

pub data Reply {
  author_id: Text,
  body: Body,
  sent_at: Moment,
  is_edited: Bool = false,
  first_thread: Int? = none,  // the one that it was sent to, if it has been moved since
  run: Run? = none,           // old_data.stet deals with one that has none.
}

pub fn Reply.is_moved(self) -> Bool { @first_thread is not none }

// A thread's replies are shown in this order, and by their numbers in a tie.
pub data ReplyIndexes { sent: store.Index<(Int, Moment)> }

pub ReplyIndexes is store.Indexes<(Int, Int), Reply> {
  fn add_keys(edit self, key: (Int, Int), reply: Reply) { @sent.add((key.0, reply.sent_at)) }
}

pub type Replies = store.Table<(Int, Int), Reply, store.InMemory, ReplyIndexes>

// Where a duplicate's replies went. Its reply n became the kept thread's reply `offset + n`.
// Only an earlier release's moves take the default, and old_data.stet says why it's true.
pub data Move { kept: Int, offset: Int, had_replies: Bool = true }

pub data MoveIndexes { replies_to: store.Index<Int> }

pub MoveIndexes is store.Indexes<Int, Move> {
  fn add_keys(edit self, _duplicate: Int, move: Move) {
    if move.had_replies { @replies_to.add(move.kept) }
  }
}

pub type Moves = store.Table<Int, Move, store.InMemory, MoveIndexes>

// By member id, when they made their latest posts of one kind, oldest first. Only as many are kept
// as their allowance, and removing a post leaves its time here.
pub type PostTimes = store.Table<Text, List<Moment>>

pub data Link { pair: Pair, moderator_id: Text, linked_at: Moment }

pub data LinkIndexes { spelling: store.Index<Text> }

pub LinkIndexes is store.Indexes<PairKey, Link> {
  fn add_keys(edit self, key: PairKey, _link: Link) {
    @spelling.add(key.0)
    @spelling.add(key.1)
  }
}

pub data Suggestion { pair: Pair }

pub type State {
  // By member id. Show these to others, and not email addresses.
  pub names: store.Table<Text, UserName> = store.Table(),

  // When each of those who can't sign in left or was disabled. A query can't see accounts, so this
  // is kept beside them, and `rules.follows_accounts` ties the two together. A disabled member is
  // still counted for queries, so no count may read this.
  pub left_or_disabled: store.Table<Text, Moment> = store.Table(),

  // When each member who wants no mail about replies said so.
  pub reply_mail_opt_outs: store.Table<Text, Moment> = store.Table(),

  // By member id. Someone who has no row here has `first_frequency`.
  pub match_mail_choices: store.Table<Text, Private<MailChoice>> = store.Table(),

  // By member id and a number. Each member's lines are numbered apart from everyone else's, so
  // that a gap can't tell anyone about another list.
  pub lines: store.Table<(Text, Int), Private<Interest>, store.InMemory, InterestIndexes> =
    store.Table(),

  // By member id and thread.
  pub dismissals: store.Table<(Text, Int), Private<Dismissal>> = store.Table(),

  // The threads that each member has opened, written in or marked as seen.
  pub sightings: Marks = store.Table(),

  // The threads that each member has been told of, in a mail about new matches.
  pub told: Marks = store.Table(),

  // By number.
  pub threads: Threads = store.Table(),
  pub last_thread: Int = 0,  // A number is never used again, even if its thread is removed.
  pub replies: Replies = store.Table(),  // by thread and number
  pub moves: Moves = store.Table(),  // by the duplicate's number
  pub query_times: PostTimes = store.Table(),
  pub reply_times: PostTimes = store.Table(),

  pub links: store.Table<PairKey, Link, store.InMemory, LinkIndexes> = store.Table(),

  // The links that members have asked for, by member id and then the pair's key.
  pub suggestions: store.Table<(Text, Text, Text), Suggestion> = store.Table(),

  // When mail about new matches was last queued, or else when the forum first had that mail.
  pub last_round: Moment = Moment.epoch(),

  // Whether old_data.stet has filled in the sightings and choices that such mail needs.
  pub has_match_mail: Bool = false,
}

// These keep the names that they were first saved under, which is also what `stored_rows` takes.
pub State is store.Tables {
  left_or_disabled as "former_members"
  reply_mail_opt_outs as "mail_refusals"
  has_match_mail as "is_upgraded"
}

pub fn latest_reply(replies: Replies, thread: Int) -> Reply? {
  replies.all_by(it => it.sent).under(thread).reversed().limit(1).values().first()
}

pub const database = saved_state.Database<State>.new()

// Users sign in with an email address that they've shown is theirs. Their session is in a cookie.
pub const store_options: saved_state.Options = saved_state.Options {
  members: members.Options {
    token_transport: :cookie,
    names: :confirmed_emails,
    // So that an admin who leaves can be removed by another. Any admin can then demote or disable
    // the rest.
    top_role: Role.admin.rank(),
  },
  // Removing all of an author's posts saves each thread that they replied to, however many.
  max_change_bytes: system.no_limit,
}

pub State is saved_state.Stored {
  keeps_members = true
  keeps_jobs = true
  staff_role = Role.moderator.rank()  // The lowest rank for an export that takes `Staff`.

  // This runs after every change, whichever mutation, job or sign-up made it. If a rule is broken,
  // nothing is saved. rules.stet spells each one out, and `proved require` has `stet prove` show
  // that no mutation can break it.
  fn rules(before: State, after: State, edit tx: saved_state.Tx) {
    // A new table won't compile until it's listed here, which is a reminder to give it a rule.
    State {
      names: _,
      left_or_disabled: _,
      reply_mail_opt_outs: _,
      match_mail_choices: _,
      lines: _,
      dismissals: _,
      sightings: _,
      told: _,
      threads: _,
      last_thread: _,
      replies: _,
      moves: _,
      query_times: _,
      reply_times: _,
      links: _,
      suggestions: _,
      last_round: _,
      has_match_mail: _,
    } = after

    actor = rules.Actor { id: tx.user_id, is_moderator: tx.role >= Role.moderator.rank() }

    kept_names = tx.keeps_rule(
      "nobody else sets a member's name, though a moderator names someone who is still invited",
      rules.sets_own_name(before, after, actor, tx.members),
    )
    proved require kept_names

    kept_memberships = tx.keeps_rule(
      "only a moderator ends someone else's membership, or restores one",
      rules.moderates_membership(before, after, actor),
    )
    proved require kept_memberships

    kept_accounts = tx.keeps_rule(
      "the record of who has left or is disabled only changes along with their account",
      rules.follows_accounts(before, after, tx.members),
    )
    proved require kept_accounts

    kept_erasure = tx.keeps_rule(
      "nothing that was private to someone who has left is kept",
      rules.leavers_keep_nothing(before, after, tx.members),
    )
    proved require kept_erasure

    kept_mail_choices = tx.keeps_rule(
      "only a member chooses whether they're mailed",
      rules.chooses_own_mail(before, after, actor),
    )
    proved require kept_mail_choices

    kept_lists = tx.keeps_rule(
      "only its owner changes a research list",
      rules.changes_own_lines(before, after, actor),
    )
    proved require kept_lists

    kept_list_limit =
      tx.keeps_rule("a research list stays within its limit", rules.lists_fit(before, after))
    proved require kept_list_limit

    kept_dismissals = tx.keeps_rule(
      "a member dismisses a thread only for themselves, as it stands, and can't undo that",
      rules.dismisses_for_self(before, after, actor, tx.members),
    )
    proved require kept_dismissals

    kept_sightings = tx.keeps_rule(
      "a member sees a thread only for themselves, and can't undo that",
      rules.sees_for_self(before, after, actor, tx.members),
    )
    proved require kept_sightings

    kept_authors_sightings = tx.keeps_rule(
      "whoever writes in a thread has seen it",
      rules.authors_have_seen(before, after, tx.members),
    )
    proved require kept_authors_sightings

    kept_tellings = tx.keeps_rule(
      "only the server records that a member has been told of a thread, and that stays",
      rules.stays_told(before, after, actor, tx.members),
    )
    proved require kept_tellings

    kept_filling_in = tx.keeps_rule(
      "only a start fills in what members have seen and chosen, and only once",
      rules.fills_in_once(before, after, actor),
    )
    proved require kept_filling_in

    kept_queries = tx.keeps_rule(
      "only its asker writes or edits a query",
      rules.asks_as_self(before, after, actor),
    )
    proved require kept_queries

    kept_removals = tx.keeps_rule(
      "only a moderator removes a query that's someone else's, or has replies",
      rules.removes_own_query(before, after, actor),
    )
    proved require kept_removals

    kept_replies = tx.keeps_rule(
      "only its author writes or edits a reply, and only they or a moderator remove it",
      rules.replies_as_self(before, after, actor),
    )
    proved require kept_replies

    kept_moves = tx.keeps_rule(
      "only a moderator moves replies, and a duplicate's all move, once each and as they were",
      rules.moves_all_replies(before, after, actor) and rules.moves_no_others(before, after),
    )
    proved require kept_moves

    kept_query_allowance = tx.keeps_rule(
      "every query is counted, and a member posts no more than 20 in 24 hours",
      rules.asks_within_allowance(before, after, actor, tx.now),
    )
    proved require kept_query_allowance

    kept_reply_allowance = tx.keeps_rule(
      "every reply is counted, and a member posts no more than 100 in 24 hours",
      rules.replies_within_allowance(before, after, actor, tx.now),
    )
    proved require kept_reply_allowance

    kept_thread_numbers = tx.keeps_rule(
      "each new thread has a higher number than any before it",
      rules.thread_numbers_rise(before, after),
    )
    proved require kept_thread_numbers

    kept_reply_numbers = tx.keeps_rule(
      "each new reply has a higher number than any before it",
      rules.reply_numbers_rise(before, after),
    )
    proved require kept_reply_numbers

    kept_links = tx.keeps_rule(
      "only a moderator links or unlinks spellings",
      rules.links_as_moderator(before, after, actor),
    )
    proved require kept_links

    kept_suggestions = tx.keeps_rule(
      "a member suggests only for themselves, and only a moderator settles another's suggestion",
      rules.suggests_as_self(before, after, actor),
    )
    proved require kept_suggestions

    // These never run. They say what the rules above are for, in case those allow too much.
    if not tx.skips_proof {
      proved require if rules.is_valid(before) { rules.is_valid(after) }
      proved require if rules.is_valid(before) { rules.new_threads_are_unknown(before, after) }
      proved require rules.nothing_is_forgotten(before, after, tx.members)
      proved require if rules.is_valid(before) {
        rules.only_replies_bring_back(before, after, tx.members)
      }
    }
  }

  // These are also tested on the rows that a new release starts with.
  fn invariants(before: State, after: State, edit checks: saved_state.Checks) {
    kept =
      checks.keeps_rule("every reply's thread exists", rules.replies_have_threads(before, after))
    proved require kept

    // A start begins from an empty `before`. A change needn't walk the tables, since each is proved
    // to leave the numbers valid.
    numbers_fit = before.last_thread != 0 or rules.numbers_were_given_out(after)
    checks.guard_rule("no number is higher than its counter", numbers_fit)
  }
}
