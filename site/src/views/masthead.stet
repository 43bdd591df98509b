// The page's title, and the controls for the whole family.
import icons { Icon }
import ../rules/family { max_people }
import ../state/forms
import ../state/library
import ./family_menu { FamilyMenu }

pub view Masthead() {
  live is_full = library.family.people.size >= max_people
  live add_label = if @is_full { "{max_people} people is the most" } else { "Add a relative" }

  <header class="masthead">
    <hgroup>
      <h1>"Who Could Have Met"</h1>
      <p>{tagline()}</p>
    </hgroup>
    <div class="segmented" role="group" aria-label="Family">
      <button aria-pressed={not library.is_own_open} on.click={library.open_own(false)}>
        "Invented family"
      </button>
      <button aria-pressed={library.is_own_open} on.click={open_own()}>"My family"</button>
    </div>
    <button
      class="primary"
      aria-label={@add_label}
      disabled={@is_full}
      on.click={forms.open(:person(none))}
    >
      <Icon name={icons.user_plus}/>
      <span class="words">{@add_label}</span>
    </button>
    <button
      class="icon"
      aria-label="How it works"
      data-tip="How it works"
      on.click={forms.open(:help)}
    >
      <Icon name={icons.circle_question_mark}/>
    </button>
    <FamilyMenu/>
  </header>
}

fn tagline() -> Text {
  if library.is_own_open { return "How could a story have come down to you?" }
  "Pretend you’re {library.album.relatives.first()?.short_name else "someone else"}. How could a story have come down to you?"
}

fn open_own() {
  if library.has_own { library.open_own(true) } else { forms.open(:first_person) }
}
