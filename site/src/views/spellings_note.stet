// Owns up to the guesses that were made about towns that share a name.
import ../rules/namesakes { namesakes_in }
import ../rules/wording
import ../state/library

pub view SpellingsNote() {
  live towns = namesakes_in(library.family, library.album.lives.places)

  if @towns.is_empty() { return }

  <div class="spellings" role="note">
    for namesakes in @towns {
      <div class="namesakes">
        <p>{wording.namesakes_text(namesakes)}</p>
        <ul>
          for at, spellings in namesakes.places key at {
            <li>{wording.spellings_text(spellings)}</li>
          }
        </ul>
      </div>
    }
    <p>
      "If two spellings are really one town, type them just the same way. "
      "If they’re really two towns, give each its county and its country. "
      "You can change them in a person’s details, an event or a get-together."
    </p>
  </div>
}
