// The instructors' view of the question pool.
import calls
import icons { Icon }
import widgets/dialog
import ../../src/groups { ListedGroup }
import ./group_forms { NewGroupDialog, RenameGroupDialog }
import ./layout { Empty, Shell }

view PoolScreen() at "/pool" in Shell {
  live listed_groups = await Server.groups.list()
  var is_adding = false

  <title>"Question pool"</title>
  <header>
    <hgroup>
      <h1>"Question pool"</h1>
      <p>"An exam takes one question from each group."</p>
    </hgroup>
    <a class="button" href="/pool/import"><Icon name={icons.clipboard_paste}/>"Import"</a>
    <button class="primary" on.click={@is_adding = true}>
      <Icon name={icons.plus}/>
      "Add a group"
    </button>
  </header>
  if @listed_groups.is_empty() {
    <Empty icon={icons.library_big} title="The pool is empty">
      <p>"Add a group for each topic on the exam, and then its questions."</p>
      <a href="/pool/import">"Or paste a whole pool, or start from the satellite sample"</a>
    </Empty>
  } else {
    <ul class="list">
      for listed in @listed_groups { <GroupRow listed={listed}/> }
    </ul>
  }
  if @is_adding { <NewGroupDialog on.close={@is_adding = false}/> }
}

view GroupRow(listed: ListedGroup) {
  live heading = listed.heading
  live decision = calls.deciding_on(listed)
  var is_renaming = false

  fn delete() {
    seen = copy @decision.seen  // The group may change while the dialog is open.
    count = listed.question_ids.size.with_noun("question", "questions")
    detail = "Its {count} will be deleted too, along with everyone's mastery of them."
    title = "Delete {@heading.code}?"
    if await dialog.confirm(title, detail: detail, accept: "Delete", is_destructive: true) {
      await Server.groups.delete(seen)
    }
  }

  <li>
    <span class="code">{@heading.code}</span>
    <div>
      <a class="group-title" href="/pool/{listed.id}">{@heading.title}</a>
      if listed.question_ids.size == 0 {
        <small class="warning">"No questions yet, so it isn't on the exam"</small>
      } else {
        <small>{listed.question_ids.size.with_noun("question", "questions")}</small>
      }
    </div>
    <a
      class="button small wide-only"
      href="/pool/{listed.id}"
      aria-label="Questions in {@heading.code}"
    >
      "Questions"
    </a>
    <button class="ghost icon" aria-label="Rename {@heading.code}" on.click={@is_renaming = true}>
      <Icon name={icons.pencil}/>
    </button>
    <button class="ghost icon" aria-label="Delete {@heading.code}" on.click={await delete()}>
      <Icon name={icons.trash_2}/>
    </button>
    if @is_renaming {
      <RenameGroupDialog listed={listed} on.close={@is_renaming = false}/>
    }
  </li>
}
