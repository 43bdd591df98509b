// A chain as a list: each person, and between them the handover.
import icons { Icon }
import ../rules/chain { Chain }
import ../rules/doubts { Doubt }
import ../rules/family { Event }
import ../rules/links { Link }
import ../rules/wording
import ../state/library
import ../state/telling
import ../state/viewing

pub view Tellers(chain: Chain, event: Event) {
  <ol class="tellers">
    <Teller person={chain.witness}>
      <p class="witness">{wording.witness_text(chain, event)}</p>
      if not chain.witness_doubts.is_empty() { <Guess doubts={chain.witness_doubts}/> }
    </Teller>
    for at, link in chain.links key at {
      <Handover at={at} link={link}/>
      <Teller person={link.listener}/>
    }
  </ol>
}

view Teller(person: Size, children: view()) {
  relative = library.album.relatives.get(person) else return

  <li class="teller">
    <strong>{relative.name}</strong>
    " "
    <small>{relative.relation}</small>
    children()
  </li>
}

view Handover(at: Size, link: Link) {
  day = telling.days.get(at + 1) else return

  <li class="handover" class.is-guess={link.is_guess()}>
    <button
      class="handover-card plain"
      aria-current={link.years().has(viewing.cursor)}
      on.click={telling.zoom_to_link(at)}
    >
      <span class="step-number">"{at + 1}"</span>
      <span class="shared-years">{wording.shared_years_text(library.album, link)}</span>
      <Icon name={icons.zoom_in}/>
      <span class="ages">{wording.handover_text(library.album, link, day)}</span>
      if link.is_guess() { <Guess doubts={link.doubts}/> }
    </button>
  </li>
}

view Guess(doubts: [Doubt]) {
  <span class="guess"><b>"Guess"</b> " {wording.doubts_text(library.album, doubts)}"</span>
}
