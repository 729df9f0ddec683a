// The links that are waiting for a moderator. A member is shown only their own.
import ../../share/pair { Pair }
import ../../src/spellings

pub view Suggestions(pairs: List<Pair>, is_moderator: Bool) {
  <section>
    <h2>
      if is_moderator { "Suggested by members" } else { "Your suggestions" }
    </h2>
    <ul class="list suggestions">
      // Two members' suggestions may be alike, so only the position can tell those apart.
      for i, pair in pairs key "{pair.names()} {i}" {
        <li tabindex="-1">
          <div><strong>{pair.names()}</strong> <small>{pair.note}</small></div>
          if is_moderator {
            <button aria-label="Link {pair.names()}" on.click={await Server.spellings.link(pair)}>
              "Link"
            </button>
            <button
              class="ghost"
              aria-label="Decline {pair.names()}"
              on.click={await Server.spellings.decline(pair)}
            >
              "Decline"
            </button>
          } else {
            <span class="muted">"Waiting for a moderator"</span>
          }
        </li>
      }
    </ul>
  </section>
}
