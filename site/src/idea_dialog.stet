// The forms for listing a story idea, and for changing one.
import editing { Draft }
import router
import ../../share/story { Idea, OwnStory }
import ../../src/stories
import ./form_dialog { FormDialog }
import ./layout { Field, FormButtons }

pub view NewIdeaDialog(on.close) {
  var draft = Draft<Idea>.blank()

  <FormDialog label="List a story idea" form_id="idea-form" on.close={on.close()}>
    <form
      id="idea-form"
      edits={edit @draft}
      key={1}
      on.submit={
        id = await Server.stories.add(form)
        router.push("/stories/{id}")
      }
    >
      <h2>"List a story idea"</h2>
      <IdeaFields idea={edit @draft}/>
      <FormButtons accept="Start its ladder" on.cancel={on.close()}/>
    </form>
  </FormDialog>
}

pub view EditIdeaDialog(own: OwnStory, on.close) {
  var draft = Draft.of(own.idea)

  <FormDialog label="Edit this story" form_id="idea-form" on.close={on.close()}>
    <form
      id="idea-form"
      edits={edit @draft}
      key={own.id}
      on.submit={
        await Server.stories.update(own.id, form)
        on.close()
      }
    >
      <h2>"Edit this story"</h2>
      <IdeaFields idea={edit @draft}/>
      <FormButtons accept="Save" on.cancel={on.close()}/>
    </form>
  </FormDialog>
}

view IdeaFields(edit idea: Draft<Idea>) {
  <Field
    label="Subject"
    hint="Only you can see this. Not even the coordinator can."
    value={edit @idea.subject}
    required
    autocomplete="off"
  />
  <Field
    label="Last useful date"
    hint="The last day on which it's still worth pitching."
    type="date"
    value={edit @idea.last_useful}
    required
  />
  <div>
    <label>
      "Notes"
      <textarea
        value={edit @idea.notes}
        placeholder="The angle, the news peg, your sources…"
      ></textarea>
    </label>
  </div>
}
