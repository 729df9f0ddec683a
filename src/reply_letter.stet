// The words of a mail about a reply.
import ./account
import ./mailing { Letter }
import ./state { Reply, State }

// Returns none if the thread has gone.
pub fn about(db: State, site_url: Href, number: Int, reply: Reply) -> Letter? {
  thread = try db.threads.get(number)
  thread_link: Href = "{site_url}/queries/{number}"
  account_link: Href = "{site_url}/account"
  Letter {
    subject: "A reply about {thread.question.line.summary()}",
    text: """
      {account.name_of(db, reply.author_id)} has replied to "{thread.question.title}":

      {reply.body}

      To read the thread or to answer, open {thread_link}
      To stop these emails, open {account_link}
      """,
  }
}
