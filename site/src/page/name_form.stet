// The field in which a goat is renamed.
import browser
import ../life/naming { Refusal, most_characters }
import ./game

// What has been typed for a goat, and why it was last refused.
pub data Draft { text: Text, refusal: Refusal? = none }

fn explain(refusal: Refusal) -> Text {
  match refusal {
    :empty => "She needs a name."
    :too_long => "A name can have at most {most_characters} characters."
    :another_goats => "Another goat has that name."
    :retired_mothers => "A retired mother in this book has that name."
  }
}

// The form is taller than the row that it opens in, and a refusal makes it taller still.
pub fn show() {
  Window.focus("new-name")
  Window.scroll_into_view("name-form")
}

pub view NameForm(id: Size, name: Str, edit draft: Draft, on.end) {
  fn save() {
    @draft.refusal = game.rename(id, @draft.text)
    if @draft.refusal is none { on.end() } else { show() }
  }

  <form id="name-form" on.submit={save()}>
    // The name is selected, so that typing replaces it.
    <input
      id="new-name"
      aria-label="New name for {name}"
      aria-describedby="name-refusal"
      aria-invalid={@draft.refusal is not none}
      autocomplete="off"
      spellcheck="false"
      value={edit @draft.text}
      on.mount={element.select()}
    />
    <p id="name-refusal" role="alert">
      if @draft.refusal is some(refusal) { {explain(refusal)} }
    </p>
    <button class="primary small">"Save"</button>
    <button type="button" class="small" on.click={on.end()}>"Cancel"</button>
  </form>
}
