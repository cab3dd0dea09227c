// A visitor's saved lists, and the dialog that adds one.
import web
import widgets/dialog { Dialog }
import widgets/toasts
import ../../share/entries { Marks, TakenIds }
import ../../src/saved_lists { SavedList }
import ./address
import ./layout { Field, FormButtons, Shell }
import ./sign_in { SignInForm }
import ./words

view SavedScreen() at "/saved" in Shell {
  live lists = await Server.saved_lists.mine()

  <title>"Your saved lists"</title>
  <hgroup>
    <h1>"Your saved lists"</h1>
    <p>"Only you can see these. Each shows what it would earn by today's rulings."</p>
  </hgroup>
  if @lists.is_empty() {
    <div class="empty">"You haven't saved a list yet." <a href="/">"Tick your courses"</a></div>
  }
  <div class="saved-lists">
    for list in @lists { <ListCard list={list}/> }
  </div>
}

view ListCard(list: SavedList) {
  action delete() {
    skip if running

    if await dialog.confirm("Delete “{list.name}”?", accept: "Delete it", is_destructive: true) {
      await Server.saved_lists.delete(list.id)
    }
  }

  <article class="card stack">
    <h2>{list.name}</h2>
    <p>
      "{words.credits(list.credits)} from {list.taken_ids.size.with_noun("ticked course", "ticked courses")}"
    </p>
    <div class="row">
      for course in list.received { <span class="badge primary">{course.details.code}</span> }
    </div>
    <footer class="row">
      <a class="button" href={result_link(list)} aria-label="Open {list.name}">"Open"</a>
      <button class="ghost" aria-label="Delete {list.name}" on.click={delete()}>"Delete"</button>
    </footer>
  </article>
}

fn result_link(list: SavedList) -> Href {
  var link: Href = "/"
  for id in list.taken_ids { link = web.add_query_param(link, "taken", "{id}") }
  for entry in address.grade_entries(list.marks) {
    link = web.add_query_param(link, "grade", entry)
  }

  for entry in address.year_entries(list.marks) { link = web.add_query_param(link, "year", entry) }
  link
}

// Signing in reloads the page at the same address, so her ticks are still there afterward.
pub view SaveDialog(taken_ids: TakenIds, marks: Marks, is_signed_in: Bool, on.close) {
  <Dialog aria-label="Save this list" on.close={on.close()}>
    if is_signed_in {
      <form
        on.submit={
          await Server.saved_lists.save(taken_ids, form, marks: marks)
          toasts.show("It's now among your saved lists.", kind: :success)
          on.close()
        }
      >
        <h2>"Save this list"</h2>
        <Field
          label="Name of the list"
          name="name"
          placeholder="Taken so far"
          required
          autocomplete="off"
        />
        <FormButtons accept="Save it" on.cancel={on.close()}/>
      </form>
    } else {
      <SignInForm/>
    }
  </Dialog>
}
