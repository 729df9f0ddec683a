// Removing all the posts of someone who is disabled or has left, as after a flood.
import calls { Seen }
import server/backend { Staff, User }
import ./access
import ./account
import ./moves
import ./replies as replying
import ./state { Replies, State, Thread, Threads }

// A thread's query, or one of its replies. It stands for its author, since names can be shared and
// members' ids aren't sent with posts.
pub data Post { thread: Int, reply: Int? = none }

// What a moderator is told before they confirm.
pub data Plan {
  post: Post,
  author: Text,
  queries_to_go: Size,
  replies_to_go: Size,
  queries_to_stay: Size,
  removes_thread: Bool,  // the one that `post` is in
}

export query plan(moderator: Staff, db: State, post: Post) -> Plan {
  plan_for(db, post, posts_of_author(db, moderator, post))
}

export mutation remove(moderator: Staff, edit db: State, seen: Seen<Plan>) {
  spec author = author_of(old db, seen.value.post)
  claim if succeeds {
    author is some(id) and (old db).left_or_disabled.row(id) is not none
  }

  claim if succeeds and author is some(id) { spares_others(old db, db, id) }
  claim if succeeds and author is some(id) { is_cleared(db, id) }
  claim identical(db, State { ..old db, threads: db.threads, replies: db.replies })

  post = seen.value.post
  posts = posts_of_author(db, moderator, post)
  seen.check_unchanged(
    plan_for(db, post, posts),
    message: "Those posts have just changed, so none were removed. Please try again.",
  )

  erase(edit db.threads, edit db.replies, posts)
}

fn erase(edit threads: Threads, edit replies: Replies, posts: Posts) {
  claim every key: (Int, Int) {
    identical(replies.row(key), if posts.replies.has(key) { none } else { (old replies).row(key) })
  }

  claim every number: Int {
    is_alike(
      threads.row(number),
      if posts.queries_to_go.has(number) { none } else { (old threads).row(number) },
    )
  }

  for done, key in posts.replies {
    invariant every it: (Int, Int) {
      identical(
        replies.row(it),
        if posts.replies[..done].has(it) { none } else { (old replies).row(it) },
      )
    }

    replies.remove(key)
  }

  for done, number in posts.queries_to_go {
    invariant every it: Int {
      identical(
        threads.row(it),
        if posts.queries_to_go[..done].has(it) { none } else { (old threads).row(it) },
      )
    }

    threads.remove(number)
  }

  spec left = threads
  for number in Set.of(posts.replies.map(key => key.0)).keys() {
    invariant every it: Int { is_alike(threads.row(it), left.row(it)) }

    replying.reset_activity(edit threads, replies, number)
  }
}

// The two are the same, apart from their time of activity.
spec fn is_alike(one: Thread?, other: Thread?) -> Bool {
  match one {
    some(thread) =>
      other is some(it) and identical(thread, Thread { ..it, active_at: thread.active_at })
    none => other is none
  }
}

spec fn author_of(db: State, post: Post) -> Text? {
  match post.reply {
    some(number) => moves.find_reply(db.moves, db.replies, (post.thread, number))?.reply.author_id
    none => db.threads.row(post.thread)?.asker_id
  }
}

// Everyone else's words are as they were, and so is each query that they replied to.
spec fn spares_others(before: State, after: State, author_id: Text) -> Bool {
  (every key: (Int, Int) {
    if before.replies.row(key) is some(reply) and reply.author_id != author_id {
      identical(after.replies.row(key), some(reply))
        and after.threads.row(key.0)?.question == before.threads.row(key.0)?.question
    }
  })
    and every number: Int {
      if before.threads.row(number) is some(thread) and thread.asker_id != author_id {
        after.threads.row(number)?.question == thread.question
      }
    }
}

// The author has no replies left, and no query unless someone else has replied to it.
spec fn is_cleared(after: State, author_id: Text) -> Bool {
  (every key: (Int, Int) { after.replies.row(key)?.author_id != author_id }) and every number: Int {
    if after.threads.row(number)?.asker_id == author_id {
      any key: (Int, Int) { key.0 == number and after.replies.row(key) is not none }
    }
  }
}

data Posts {
  author_id: Text,
  replies: List<(Int, Int)>,
  queries: List<Int>,
  queries_to_go: List<Int>,  // those that hold nobody else's reply
}

fn posts_of_author(db: State, moderator: Staff, post: Post) -> Posts {
  posts_by(db, access.author_to_clear(db, User.of_staff(moderator), post.thread, post.reply))
}

fn posts_by(db: State, author_id: Text) -> Posts {
  claim result.author_id == author_id
  claim every key: (Int, Int) {
    result.replies.has(key) == (db.replies.row(key)?.author_id == author_id)
  }

  claim every number: Int {
    result.queries_to_go.has(number)
      == (db.threads.row(number)?.asker_id == author_id and holds_only(db, number, author_id))
  }

  queries = db.threads.all().keys().filter(number => is_query_by(db, number, author_id))
  Posts {
    author_id,
    replies: db.replies.all().keys().filter(key => is_reply_by(db, key, author_id)),
    queries,
    queries_to_go: queries.filter(number => has_only_replies_by(db, number, author_id)),
  }
}

spec fn holds_only(db: State, number: Int, author_id: Text) -> Bool {
  every key: (Int, Int) {
    if key.0 == number and db.replies.row(key) is some(reply) { reply.author_id == author_id }
  }
}

fn has_only_replies_by(db: State, number: Int, author_id: Text) -> Bool {
  claim result == holds_only(db, number, author_id)

  db.replies.keys_in(:under(number)).all(key => is_reply_by(db, key, author_id))
}

fn is_query_by(db: State, number: Int, author_id: Str) -> Bool {
  db.threads.read(number, thread => thread.asker_id == author_id) else false
}

fn is_reply_by(db: State, key: (Int, Int), author_id: Str) -> Bool {
  db.replies.read(key, reply => reply.author_id == author_id) else false
}

fn plan_for(db: State, post: Post, posts: Posts) -> Plan {
  Plan {
    post,
    author: account.name_of(db, posts.author_id),
    queries_to_go: posts.queries_to_go.size,
    replies_to_go: posts.replies.size,
    queries_to_stay: posts.queries.size - posts.queries_to_go.size,
    removes_thread: posts.queries_to_go.has(post.thread),
  }
}
