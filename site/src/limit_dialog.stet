// The form for a story's limit, or for a waiting editor's own.
import calls { Edit }
import editing { Draft }
import ../../share/outlook { Rung }
import ../../share/story { OwnStory }
import ../../src/ladders { LimitSetting }
import ./days
import ./form_dialog { FormDialog }
import ./layout { Field, FormButtons }

pub type Limited = story | editor(Rung)

pub view LimitDialog(own: OwnStory, limited: Limited, on.close) {
  live saved = match limited {
    :story => LimitSetting { days: own.ladder.story_limit }
    :editor(rung) => LimitSetting { days: own.ladder.own_limits.get(rung.editor_id) }
  }

  live words = wording(limited)
  var draft = Draft.of(@saved)

  fn save(change: Edit<LimitSetting>) {
    match limited {
      :story => _ = await Server.ladders.set_story_limit(own.id, change)
      :editor(rung) => _ = await Server.ladders.set_own_limit(own.id, rung.editor_id, change)
    }
  }

  <FormDialog label={@words.title} form_id="limit-form" on.close={on.close()}>
    <form
      id="limit-form"
      edits={edit @draft}
      key={own.id}
      on.submit={
        await save(form)
        on.close()
      }
    >
      <hgroup><h2>{@words.title}</h2><p>{@words.meaning}</p></hgroup>
      // The number isn't kept, or an old one could come back in another editor's form.
      <Field
        label="Limit in days"
        hint="Leave it blank for none."
        type="number"
        inputmode="numeric"
        value={edit @draft.days}
        data-never-store=""
      />
      <FormButtons accept="Save" on.cancel={on.close()}/>
    </form>
  </FormDialog>
}

data Wording { title: Text, meaning: Text }

fn wording(limited: Limited) -> Wording {
  match limited {
    :story => Wording {
      title: "The story's limit",
      meaning: "It applies to each waiting editor who usually takes longer, unless they have their own.",
    }
    :editor(rung) => Wording {
      title: "A limit for {rung.editor.name}",
      meaning: "It takes the place of the story's limit, and of their usual {days.count(rung.editor.wait_days)}.",
    }
  }
}
