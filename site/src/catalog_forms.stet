// The dialogs that change the catalog.
import editing { Draft }
import widgets/dialog { Dialog }
import widgets/toasts
import ../../share/entries { CourseDetails }
import ../../src/courses { Course }
import ../../src/providers { Provider }
import ./layout { Field, FormButtons }

pub view NewCourseDialog(provider: Provider, on.close) {
  var draft = Draft<CourseDetails>.blank()

  <Dialog aria-label="New course" on.close={on.close()}>
    <form
      edits={edit @draft}
      key={provider.id}
      on.submit={
        _ = await Server.courses.add(provider.id, form)
        toasts.show("The course has been added.", kind: :success)
        on.close()
      }
    >
      <h2>"Add a course to {provider.name}"</h2>
      <CourseFields draft={edit @draft}/>
      <FormButtons accept="Add" on.cancel={on.close()}/>
    </form>
  </Dialog>
}

pub view PasteDialog(provider: Provider, on.close) {
  <Dialog aria-label="Paste courses" on.close={on.close()}>
    <form
      on.submit={
        count = await Server.courses.add_pasted(provider.id, form)
        toasts.show("Added {count.with_noun("course", "courses")}.", kind: :success)
        on.close()
      }
    >
      <h2>"Add courses to {provider.name}"</h2>
      <p class="muted">
        "Copy three columns from a spreadsheet, without their headings: code, title and credits."
      </p>
      <div>
        <textarea
          name="pasted"
          aria-label="Rows to add"
          placeholder="MAT 140, Calculus I, 4"
          rows="8"
          required
        ></textarea>
      </div>
      <FormButtons accept="Add them" on.cancel={on.close()}/>
    </form>
  </Dialog>
}

pub view CorrectCourseDialog(course: Course, on.close) {
  var draft = Draft.of(course.details)

  <Dialog aria-label="Correct {course.details.code}" on.close={on.close()}>
    <form
      edits={edit @draft}
      key={course.id}
      on.submit={
        await Server.courses.correct(course.id, form)
        on.close()
      }
    >
      <h2>"Correct {course.details.code}"</h2>
      <p class="muted">
        "The correction will show in every ruling that names this course, and in its history."
      </p>
      <CourseFields draft={edit @draft}/>
      <FormButtons accept="Save" on.cancel={on.close()}/>
    </form>
  </Dialog>
}

view CourseFields(edit draft: Draft<CourseDetails>) {
  <Field
    label="Course code"
    value={edit @draft.code}
    placeholder="MATH 101"
    required
    autocomplete="off"
  />
  <Field label="Course title" value={edit @draft.title} required autocomplete="off"/>
  <Field label="Number of credits" value={edit @draft.credits} inputmode="numeric" required/>
}

pub view RenameDialog(provider: Provider, on.close) {
  var draft = Draft.of(provider.name)

  <Dialog aria-label="Rename {provider.name}" on.close={on.close()}>
    <form
      edits={edit @draft}
      key={provider.id}
      on.submit={
        await Server.providers.rename(provider.id, form)
        on.close()
      }
    >
      <h2>"Rename {provider.name}"</h2>
      <Field label="Name" value={edit @draft} required autocomplete="off"/>
      <FormButtons accept="Save" on.cancel={on.close()}/>
    </form>
  </Dialog>
}
