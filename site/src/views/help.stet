// How to work the page, and the rules that it goes by.
import widgets/dialog
import ../rules/dates { about_years }
import ../rules/lives { guessed_lifetime }
import ../state/forms
import ../state/telling

pub view Help() {
  <dialog.Dialog class="entry help" aria-label="How it works" on.close={forms.close()}>
    <div class="stack">
      <h2 tabindex="-1" autofocus>"How it works"</h2>
      <p>
        "Each bar is one life, colored by where it was lived. The red thread is a story being passed down by as few people as possible."
      </p>
      <h3>"A story can be handed over when"</h3>
      <ul>
        <li>"both people are alive,"</li>
        <li>"they live in the same place, or are guests at the same get-together,"</li>
        <li>"both are at least {telling.memory_age}, so they can remember it,"</li>
        <li>"and the teller has already seen it or heard it."</li>
      </ul>
      <p>
        "That shows that they " <em>"could"</em> " have passed it on. To find out if they did, ask!"
      </p>
      <h3>"How places match"</h3>
      <p>
        "Type the town first. You can add its county, its country or both, each after a comma, so “Leeds” and “Leeds, England” are one place. It’s shown by the shortest name that you typed. "
        "Capitals don’t matter, but spelling and accents do, and “Headingley, Leeds” isn’t Leeds."
      </p>
      <p>
        "“Perth, Scotland” and “Perth, Australia” are two places. If your family has both, say which one each time, since a plain “Perth” won’t match either. "
        "We don’t know every county, so if a town is typed with two different endings, a note under the story says how we took them."
      </p>
      <h3>"Get-togethers"</h3>
      <p>
        "Add a wedding, a visit or every Christmas under the story. "
        "Every guest was at a one-off, which is a diamond on their bars. "
        "Guests came to a yearly one whenever they were alive, and it’s a line with a dot for each year."
      </p>
      <h3>"When we aren’t sure"</h3>
      <p>
        "“1931” could be any day of that year, and “about 1931” could be {about_years} years either way. "
        "If nobody knows when someone died, they may have lived to {guessed_lifetime}. "
        "Those parts of a bar are striped, and ages become ranges, such as 7–8. An age with a ? means that they may not have been alive."
      </p>
      <p class="guess">
        <b>"Guess"</b> " marks a link that only works if those dates fall the right way."
      </p>
      <h3>"Getting around"</h3>
      <p>
        "Drag across the bars to move through time, and then nudge the cursor with the ← and → keys. Pinch or press + and − to zoom, and drag the box at the bottom to slide along. "
        "Pick a name to see more about that person, or to change them."
      </p>
      <p class="hint">"Your family is kept in this browser, and isn’t sent anywhere."</p>
      <div class="row"><button class="primary end" on.click={forms.close()}>"Got it"</button></div>
    </div>
  </dialog.Dialog>
}
