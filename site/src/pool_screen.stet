// The instructors' view of the question pool.
import icons { Icon }
import widgets/dialog
import ../../src/groups { ListedGroup }
import ./layout { Empty, Field, Shell }

view PoolScreen() at "/pool" in Shell {
  live listed_groups = await Server.groups.list()
  var is_adding = false

  <title>"Question pool"</title>
  <header>
    <hgroup>
      <h1>"Question pool"</h1>
      <p>"An exam takes one question from each group."</p>
    </hgroup>
    <button class="primary" on.click={@is_adding = true}>
      <Icon name={icons.plus}/>
      "Add a group"
    </button>
  </header>
  if @listed_groups.is_empty() {
    <Empty icon={icons.library_big} title="The pool is empty">
      <p>"Add a group for each topic on the exam, and then its questions."</p>
    </Empty>
  } else {
    <ul class="list">
      for listed in @listed_groups { <GroupRow listed={listed}/> }
    </ul>
  }
  if @is_adding { <NewGroupDialog on.close={@is_adding = false}/> }
}

view GroupRow(listed: ListedGroup) {
  <li>
    <span class="code">{listed.heading.code}</span>
    <div class="group-title">{listed.heading.title}</div>
  </li>
}

view NewGroupDialog(on.close) {
  <dialog.Dialog aria-label="New group" on.close={on.close()}>
    <form
      on.submit={
        _ = await Server.groups.add(form)
        await on.close()
      }
    >
      <h2>"New group"</h2>
      <Field label="Code" name="code" placeholder="T8B" required autocomplete="off"/>
      <Field label="Topic" name="title" placeholder="Satellite operation" required/>
      <footer>
        <button type="button" on.click={on.close()}>"Cancel"</button>
        <button class="primary">"Add the group"</button>
      </footer>
    </form>
  </dialog.Dialog>
}
