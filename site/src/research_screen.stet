// A member's own research list.
import editing { Draft }
import ../../share/line { Line }
import ../../src/research
import ./line_fields { LineFields }
import ./shell { Shell }

view ResearchScreen() at "/" in Shell {
  live lines = await Server.research.list()

  <h1>"My research"</h1>
  <NewLineForm/>
  <ul class="list">
    for own in @lines { <li>{own.line.summary()}</li> }
  </ul>
}

pub view NewLineForm() {
  var draft = Draft<Line>.blank()

  <form
    class="card"
    edits={edit @draft}
    key={1}
    on.submit={
      await Server.research.add(form)
      form.reset()
    }
  >
    <LineFields line={edit @draft}/>
    <footer><button class="primary">"Add line"</button></footer>
  </form>
}
