// Where an instructor pastes many questions at once, and sees how they'll be read.
import calls
import router
import widgets/toasts
import ../../src/importing { Preview }
import ./layout { BackLink, Shell }

const example = """
  T8B - Satellite operation

  T8B01 (C)
  What is a LEO satellite?
  A. One that stays above one spot
  B. One in a long elliptical orbit
  C. One in low Earth orbit
  D. One that reflects light
  Why: An explanation is optional.
  """

view ImportScreen() at "/pool/import" in Shell {
  live sample = await Server.importing.sample()
  var text = ""
  live preview = Server.importing.preview(@text)
  live planned = calls.keep_previous(@preview)

  fn import_all() {
    count = await Server.importing.add(@text)
    @text = ""
    toasts.show("Added {count.with_noun("question", "questions")}.", kind: :success)
    router.push("/pool")
  }

  <title>"Import questions"</title>
  <BackLink to="/pool" label="Question pool"/>
  <header>
    <hgroup>
      <h1>"Import questions"</h1>
      <p>
        "Paste them as the US license pools are published, with the right answer after each label."
      </p>
    </hgroup>
    if @text.is_blank() {
      <button on.click={@text = @sample}>"Use the satellite sample"</button>
    }
  </header>
  <form class="import" on.submit={await import_all()}>
    <textarea
      aria-label="Questions to import"
      placeholder={example}
      spellcheck="false"
      value={edit @text}
    ></textarea>
    <div class="card stack">
      <h2>"What will be added"</h2>
      if @preview.failure is some(failure) {
        <p class="alert danger">{failure.message}</p>
      } else {
        <Plan preview={@planned.value} is_stale={@planned.is_stale}/>
      }
    </div>
  </form>
}

// A stale preview is of an earlier text, so it doesn't say what the button would add.
view Plan(preview: Preview?, is_stale: Bool) {
  live planned = preview?.groups else []
  live skipped = preview?.skipped else []
  live new_count = @planned.sum(group => group.added.size)

  if @planned.is_empty() { <p class="muted">"No questions found yet."</p> }
  <ul class="list">
    for group in @planned {
      <li>
        <span class="code">{group.code}</span>
        <div>
          {group.title}
          <small>
            "{group.added.size} new"
            if group.skipped_count > 0 { ", {group.skipped_count} skipped as already in the pool" }
          </small>
          if not group.is_new and not group.added.is_empty() {
            <p class="added">"Adds {group.added.join(", ")}"</p>
          }
        </div>
        if group.is_new { <span class="badge warning">"New group"</span> }
      </li>
    }
  </ul>
  if preview is some(it) and it.exam_size_after > it.exam_size_before {
    size = it.exam_size_before.with_noun("question", "questions")
    <p class="alert warning">"The exam will grow from {size} to {it.exam_size_after}."</p>
  }
  if not @skipped.is_empty() {
    <p class="alert warning">
      "{@skipped.size.with_noun("line", "lines")} will be left out. Check that none belongs to a question."
    </p>
    <ul class="skipped" tabindex="0" aria-label="Lines that will be left out">
      for line in @skipped { <li>"Line {line.line_number}: {line.text}"</li> }
    </ul>
  }
  <button class="primary" disabled={is_stale or @new_count == 0}>
    "Add {@new_count.with_noun("question", "questions")}"
  </button>
}
