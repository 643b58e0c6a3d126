// The dialogs in which an instructor adds a group, or renames one.
import editing { Draft }
import router
import widgets/dialog
import ../../src/groups { Heading, ListedGroup }
import ./layout { Field }

pub view NewGroupDialog(on.close) {
  var draft = Draft<Heading>.blank()

  <dialog.Dialog aria-label="New group" on.close={on.close()}>
    <form
      edits={edit @draft}
      key={1}
      on.submit={
        id = await Server.groups.add(form)
        router.push("/pool/{id}")
      }
    >
      <h2>"New group"</h2>
      <HeadingFields heading={edit @draft}/>
      <footer>
        <button type="button" on.click={on.close()}>"Cancel"</button>
        <button class="primary">"Add the group"</button>
      </footer>
    </form>
  </dialog.Dialog>
}

pub view RenameGroupDialog(listed: ListedGroup, on.close) {
  var draft = Draft.of(listed.heading)

  <dialog.Dialog aria-label="Rename the group" on.close={on.close()}>
    <form
      edits={edit @draft}
      key={listed.id}
      on.submit={
        await Server.groups.rename(listed.id, form)
        await on.close()
      }
    >
      <h2>"Rename the group"</h2>
      <HeadingFields heading={edit @draft}/>
      <footer>
        <button type="button" on.click={on.close()}>"Cancel"</button>
        <button class="primary">"Save"</button>
      </footer>
    </form>
  </dialog.Dialog>
}

view HeadingFields(edit heading: Draft<Heading>) {
  <Field label="Code" value={edit @heading.code} placeholder="T8B" required autocomplete="off"/>
  <Field label="Topic" value={edit @heading.title} placeholder="Satellite operation" required/>
}
