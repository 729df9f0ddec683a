// Writing a query, and editing it.
import drafts
import editing { Draft }
import router
import ../../share/post { Question }
import ../../src/research
import ../../src/threads
import ./layout { Field }
import ./line_fields { LineFields }
import ./refusals { in_local_time }
import ./shell { Shell }

// `line` is the number of one of the member's lines, to start the label from.
view AskScreen(line: Int? = none) at "/ask" in Shell {
  live lines = await Server.research.list()
  var draft = Draft<Question>.blank().preset((edit new) => {
    if @lines.first_where(it => line == it.number) is some(own) { new.line.set(own.line) }
  })

  <title>"Ask a query"</title>
  <header>
    <hgroup>
      <h1>"Ask a query"</h1>
      <p>
        "It will be on the front page of everyone whose research matches it, now or in years to come."
      </p>
    </hgroup>
  </header>
  <div class="with-aside">
    <form
      class="card"
      edits={edit @draft}
      key={1}
      on.submit={
        number = await Server.threads.ask(form) catch refusal { fail in_local_time(refusal) }
        form.reset()
        router.push("/queries/{number}")
      }
    >
      <QuestionFields question={edit @draft}/>
      <drafts.Autosave name="query"/>
      <footer><button class="primary">"Post query"</button></footer>
    </form>
    <Advice/>
  </div>
}

view EditScreen(number: Int) at "/queries/{number}/edit" in Shell {
  live question = await Server.threads.to_change(number)
  var draft = Draft.of(@question)

  <title>"Edit your query"</title>
  <h1>"Edit your query"</h1>
  <div class="with-aside">
    <form
      class="card"
      edits={edit @draft}
      key={number}
      on.submit={
        await Server.threads.change(number, form)
        router.push("/queries/{number}")
      }
    >
      <QuestionFields question={edit @draft}/>
      <footer>
        <button class="primary">"Save"</button>
        <button type="button" on.click={router.push("/queries/{number}")}>"Cancel"</button>
      </footer>
    </form>
    <Advice/>
  </div>
}

view QuestionFields(edit question: Draft<Question>) {
  <LineFields line={edit @question.line}/>
  <Field
    label="Title"
    value={edit @question.title}
    placeholder="Who were the parents of Hannah Smith, baptized at Wye in 1812?"
    required
  />
  <div>
    <label>
      "What you know, and what you're looking for"
      <textarea class="long" value={edit @question.body} required></textarea>
    </label>
  </div>
}

view Advice() {
  <aside class="stack aside">
    <h2>"A query that gets answered"</h2>
    <p>
      <strong>"Label it generously."</strong>
      " Only the surname, county and years decide whom it reaches, so cover the family's whole time there."
    </p>
    <p><strong>"Give names, dates and parishes,"</strong>" and say which records you've tried."</p>
    <p><strong>"Leave out living people."</strong>" Every member can read what you post."</p>
  </aside>
}
