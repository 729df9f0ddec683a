// Replying to a query.
import calls { Edit, Seen }
import server/backend { Tx, User }
import ../share/post { Body }
import ./access
import ./account
import ./allowance
import ./listing { Paging }
import ./moves { Found }
import ./reply_mail
import ./rules
import ./runs
import ./sightings
import ./state { Replies, Reply, State, Threads }

// A reply as someone saw it when they chose to remove it.
pub data SeenReply { thread: Int, number: Int, body: Body }

pub data ShownReply {
  key number: Int,
  body: Body,
  author: Text,
  is_by_asker: Bool,
  sent_at: Moment,
  is_edited: Bool,
  may_edit: Bool,
  may_remove: Bool,
  may_remove_all: Bool,  // of the author's posts
}

pub data ReplyPage { replies: List<ShownReply>, paging: Paging }

// A page of a thread's replies, oldest first.
export query list(user: User, db: State, thread: Int, page: Int) -> ReplyPage {
  // However many replies there are, a thread's page stays small enough to send.
  claim if succeeds { result.replies.size <= listing.page_size }
  claim if succeeds {
    result.paging.is_for(db.replies.count_in(:under(thread)), page)
  }

  asker_id = access.thread(db, user, thread, :read).asker_id
  paging = listing.paging_for(db.replies.count_under(thread), page)
  end = paging.page * listing.page_size
  keys = db.replies.all_by(it => it.sent).under(thread).limit(end).keys()
  ReplyPage {
    replies: keys[end - listing.page_size..].map(key => shown(db, user, key, asker_id)),
    paging,
  }
}

fn shown(db: State, user: User, key: (Int, Int), asker_id: Str) -> ShownReply {
  reply = db.replies.get(key) else panic("only replies that exist are listed")
  ShownReply {
    number: key.1,
    body: reply.body,
    author: account.name_of(db, reply.author_id),
    is_by_asker: reply.author_id == asker_id,
    sent_at: reply.sent_at,
    is_edited: reply.is_edited,
    may_edit: access.reply_refusal(user, reply, :change) is none,
    may_remove: access.reply_refusal(user, reply, :remove) is none,
    may_remove_all: access.may_remove_all(db, user, reply.author_id),
  }
}

export mutation add(user: User, edit db: State, edit tx: Tx, thread: Int, body: Body) {
  spec has_room = rules.has_room((old db).reply_times.row(user.id) else [], 100, (old tx).now)
  claim succeeds
    == ((old db).threads.row(thread) is not none and (has_room or access.is_moderator(user)))
  claim if succeeds {
    db.threads.row(thread) is some(current)
      and db.replies.row((thread, current.last_reply))?.body == body
  }

  var saved = access.thread(db, user, thread, :reply)
  allowance.spend(edit db.reply_times, :replies, user, tx.now)
  saved.last_reply += 1
  saved.active_at = tx.now
  key = (thread, saved.last_reply)
  run = runs.run_for(db.replies, db.moves, key, user.id, tx.now)
  reply = Reply { author_id: user.id, body, sent_at: tx.now, run }
  reply_mail.queue(db, edit tx, key, reply)
  db.replies.insert(key, reply)
  db.threads.put(thread, saved)
  sightings.record(edit db, tx.members, user.id, thread)
}

export mutation change(
  user: User,
  edit db: State,
  thread: Int,
  number: Int,
  change: Edit<Body>,
) -> Body {
  Found { key, reply } = access.reply(db, user, thread, number, :change)
  body = change.over(reply.body)
  if body != reply.body {
    db.replies.put(key, Reply { ..reply, body, is_edited: true })
  }

  body
}

export mutation remove(user: User, edit db: State, seen: Seen<SeenReply>) {
  SeenReply { thread, number, .. } = seen.value
  Found { key, reply } = access.reply(db, user, thread, number, :remove)
  seen.check_unchanged(SeenReply { thread, number, body: reply.body })
  db.replies.remove(key)
  reset_activity(edit db.threads, db.replies, key.0)
}

// A reply that has gone shouldn't hold its thread at the top of the lists.
pub fn reset_activity(edit threads: Threads, replies: Replies, thread: Int) {
  latest = state.latest_reply(replies, thread)?.sent_at
  _ = threads.update(thread, saved => {
    saved.active_at = max(latest else saved.asked_at, saved.asked_at)
  })
}
