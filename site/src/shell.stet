// The frame around every screen that needs an account.
import avatar { Avatar }
import drafts
import icons { Icon }
import router
import ../../src/account
import ./layout { Layout }

pub view Shell(children: view()) in Layout {
  live me = await Server.account.me()

  // Other people's queries, replies and links appear without a reload.
  task live { await Server.follow_changes() }

  <div class="shell">
    <header>
      <a class="brand" href="/"><Icon name={icons.tree_deciduous}/>"Cousins"</a>
      <nav>
        <NavLink href="/" section=""><Icon name={icons.mailbox}/>"For you"</NavLink>
        <NavLink href="/queries" section="queries">
          <Icon name={icons.scroll_text}/>"Queries"
        </NavLink>
        <NavLink href="/research" section="research">
          <Icon name={icons.notebook_pen}/>"My research"
        </NavLink>
        <NavLink href="/spellings" section="spellings">
          <Icon name={icons.link}/>"Spellings"
          if @me.suggestions_to_settle > 0 {
            <span class="badge warning">"{@me.suggestions_to_settle}"</span>
          }
        </NavLink>
        if @me.is_moderator {
          <NavLink href="/people" section="people"><Icon name={icons.users}/>"People"</NavLink>
        }
      </nav>
      <div class="row">
        <a class="me" href="/account" aria-label="Your account">
          <Avatar name={@me.name}/>
          <span class="wide-only">{@me.name}</span>
        </a>
        // This waits for unfinished saves itself, and holds even if the tab is closed meanwhile.
        <button class="ghost small" on.click={Server.sign_out("/")}>"Sign out"</button>
      </div>
    </header>
    <main class="flow">children() <drafts.UnsavedDrafts/></main>
  </div>
}

// `section` is the first segment of the addresses at which this link is the current one.
view NavLink(section: Str, children: view(), ...a) {
  <a aria-current={if (router.segments().first() else "") == section { "page" }} ...>
    children()
  </a>
}
