// The form in which the player makes a pair.
import icons { Icon }
import ../draft
import ../game

// `children` is whatever offers words to choose from.
pub view Composer(submit_label: Str, children: view()) {
  <form on.submit={game.submit()}>
    children()
    <div class="pair">
      <WordField
        id="first"
        label="First word"
        text={draft.first}
        on.edit={game.type_word(:first, value)}
      />
      <button
        type="button"
        class="ghost icon"
        aria-label="Switch the words"
        title="Switch the words"
        disabled={game.is_listening}
        on.click={game.fill_draft(draft.second, draft.first)}
      >
        <Icon name={icons.arrow_right_left}/>
      </button>
      <WordField
        id="second"
        label="Second word"
        text={draft.second}
        on.edit={game.type_word(:second, value)}
      />
    </div>
    <button id="play" class="primary" aria-busy={if game.is_listening { true } else { none }}>
      <Icon name={icons.music}/>{submit_label}
    </button>
    <div role="status">
      if game.remark is some(remark) {
        <div id="remark" on.mount={show_remark()}>
          <p class="remark">{remark.text}</p>
          if remark.for_big_band is not none {
            <button type="button" on.click={call_in_big_band()}>
              <Icon name={icons.megaphone}/>"Call in the big band"
            </button>
          }
        </div>
      }
    </div>
  </form>
}

// A button that's disabled while the band plays gives up the focus, which falls to the body. It
// then goes to the button beside the remark, since a field would open a phone's keyboard.
fn show_remark() {
  if Window.find("body", "id").any(((_, has_focus)) => has_focus) { Window.focus("play") }
  Window.scroll_into_view("remark")
}

// This button goes with its remark, so it hands the focus to the one that plays the pair.
fn call_in_big_band() {
  Window.focus("play")
  game.call_in_big_band()
}

view WordField(id: HtmlName, label: Str, text: Str, on.edit: Text) {
  <label>
    {label}
    <input
      id={id}
      autocomplete="off"
      autocapitalize="characters"
      spellcheck="false"
      readonly={game.is_listening}
      value={text}
      on.input={on.edit(value)}
    />
  </label>
}
