// A member's own research list.
import editing { Draft }
import icons { Icon }
import ../../share/line { Line }
import ../../src/front_page
import ../../src/research
import ./line_fields { LineFields }
import ./line_table { LineTable }
import ./shell { Shell }

view ResearchScreen() at "/research" in Shell {
  live front = await Server.front_page.get(:waiting, none, 1)

  <title>"My research"</title>
  <header>
    <hgroup>
      <h1>"My research"</h1>
      <p>
        <Icon name={icons.lock}/>
        " Only you can see this list. Askers are told how many members match their query, and not who, though a count can give a line away."
      </p>
    </hgroup>
  </header>
  <NewLineForm/>
  <LineTable lines={@front.lines}/>
}

pub view NewLineForm() {
  var draft = Draft<Line>.blank()

  <form
    class="card new-line"
    edits={edit @draft}
    key={1}
    on.submit={
      await Server.research.add(form)
      form.reset()
    }
  >
    <LineFields line={edit @draft}/>
    <button class="primary">"Add line"</button>
  </form>
}
