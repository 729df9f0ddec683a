// What scenes use to read the mail that the server sends.
import server/scenarios { Checkpoint, last_as_reply, write_bytes }

// The threads that each mail about new matches to this member has listed.
pub fn mailed_matches(since: Checkpoint, name: Str) -> List<List<Int>> {
  since.outgoing_calls("MAIL {name}@example.com")
    .map(call => last_as_reply([call]))
    .filter(it => it.header("subject").ends_with("your research"))
    .map(
      it => it.body.lines()
        .filter_map(line => line.strip_prefix("https://app.example/queries/")?.to_int())
    )
}

// The words of each reply that this member has been mailed, or just of those by one author.
pub fn mailed_replies(since: Checkpoint, name: Str, author: Str = "") -> List<Text> {
  since.outgoing_calls("MAIL {name}@example.com")
    .map(call => last_as_reply([call]))
    .filter(it => it.body.starts_with(author))
    .map(it => Text(it.body.lines()[2]))
}

// Plays a relay for one connection, and returns the mail if the server completes it.
pub fn receive_mail(connection: Str) -> Text? {
  var heard = ""
  for answer in ["220 Ready", "250 Hello", "250 OK", "250 OK", "354 Go on"] {
    heard = write_bytes(connection, "{answer}\r\n", 1s).body
  }

  if not heard.ends_with("\r\n.\r\n") { return none }
  _ = write_bytes(connection, "250 Taken\r\n", 1s)
  heard
}
