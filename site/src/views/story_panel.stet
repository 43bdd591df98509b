// Choosing an event, and reading how its story could have been passed down.
import icons { Icon }
import ../rules/chain { Chain }
import ../rules/calendar { year_of }
import ../rules/family { Event, max_get_togethers }
import ../rules/wording
import ../state/forms
import ../state/library
import ../state/telling
import ../state/viewing
import ./spellings_note { SpellingsNote }
import ./tellers { Tellers }

pub view StoryPanel() {
  <div class="events" role="group" aria-label="Events">
    for event in telling.events {
      <button
        class="chip-button"
        aria-label={event.title}
        aria-pressed={event.id == telling.event?.id}
        on.click={telling.choose(event.id)}
      >
        <b>"{year_of(event.when.span().middle())}"</b>
        {event.title}
      </button>
    }
    <button class="chip-button add" on.click={forms.open(:event(none))}>
      <Icon name={icons.plus}/>"Add an event"
    </button>
  </div>
  if telling.event is some(event) {
    <article class="story">
      <header>
        <hgroup>
          <h2>{event.title}</h2>
          <p>{wording.event_text(event)}</p>
        </hgroup>
        <button
          class="small ghost icon"
          aria-label="Change this event"
          data-tip="Change this event"
          on.click={forms.open(:event(event.id))}
        >
          <Icon name={icons.pencil}/>
        </button>
        if telling.chain is not none { <PlayButton/> }
      </header>
      <Outcome event={event}/>
      <SpellingsNote/>
    </article>
    <Settings/>
  } else {
    <p class="empty">
      "Add something that happened long ago, and see who could have told you about it."
    </p>
  }
  <GetTogethers/>
}

view GetTogethers() {
  live get_togethers = library.family.get_togethers.sorted_by(it => it.when.span().middle())
  live is_full = @get_togethers.size >= max_get_togethers

  <div class="get-togethers" role="group" aria-label="Get-togethers">
    for get_together in @get_togethers {
      <button
        class="chip-button"
        data-tip="Change this get-together"
        on.click={forms.open(:get_together(get_together.id))}
      >
        <b>{wording.held_text(get_together)}</b>
        " {get_together.name}"
      </button>
    }
    <button class="chip-button add" disabled={@is_full} on.click={forms.open(:get_together(none))}>
      <Icon name={icons.plus}/>
      if @is_full { "{max_get_togethers} get-togethers is the most" } else { "Add a get-together" }
    </button>
  </div>
}

view PlayButton() {
  <button class="small" on.click={telling.play_or_stop()}>
    if viewing.is_playing {
      <Icon name={icons.square}/> "Stop"
    } else {
      <Icon name={icons.play}/> "Play"
    }
  </button>
}

view Outcome(event: Event) {
  if telling.chain is some(chain) {
    <p class="headline" role="status">
      {wording.headline(chain, event.days(library.today), library.today)}
    </p>
    <Tellers chain={chain} event={event}/>
    if chain.guess_count() > 0 and telling.story is some(:told(_, without_guesses)) {
      <p class="aside">{guessless_text(without_guesses)}</p>
    }
  } else if telling.story is some(:untold(dead_end)) {
    <p class="headline is-lost" role="status">"Nobody here could have carried it to you"</p>
    <p class="aside">{wording.dead_end_text(library.album, dead_end, event, telling.memory_age)}</p>
  } else if telling.story is none {
    <NoStoryYet/>
  } else {
    <p class="headline is-lost" role="status">"No chain is sure"</p>
    <p class="aside">
      "This story can only reach you by a guess. More exact dates might settle it."
    </p>
  }
}

view NoStoryYet() {
  match telling.delay {
    :brief => {}
    :long => {
      <p class="headline is-waiting" role="status">"Still looking…"</p>
      <p class="aside">
        "This could take a long time. You can use the rest of the page meanwhile."
      </p>
    }
    :cannot_search => {
      <p class="headline is-waiting" role="status">"The search couldn’t be run"</p>
      <p class="aside">"So we don’t know who could have told you. Reload the page to try again."</p>
    }
  }
}

fn guessless_text(without_guesses: Chain?) -> Text {
  chain = without_guesses
    else return "Every chain for this story relies on a guess. More exact dates might settle it."
  "With no guesses, it takes {chain.links.size.with_noun("teller", "tellers")}."
}

view Settings() {
  <div class="settings">
    <label>
      <input
        type="checkbox"
        role="switch"
        checked={telling.leaves_out_guesses}
        on.change={telling.leave_out_guesses(checked)}
      />
      "Leave out guesses"
    </label>
    <label>
      "Remembers from age"
      <select value={telling.memory_age} on.change={telling.set_memory_age(value)}>
        for age in 2..=12 { <option value="{age}">"{age}"</option> }
      </select>
    </label>
  </div>
}
