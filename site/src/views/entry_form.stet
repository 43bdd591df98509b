// What the forms for a person, an event and a get-together have in common: the dialog, its buttons,
// and what happens when they're pressed.
import widgets/dialog
import ../rules/family { Clash }
import ../rules/problem { Problem }
import ../state/forms
import ./form_parts { id_of }

pub helper form_status() {
  // Why the last press was refused, until something more is typed.
  pub var problem: Problem? = none

  pub fn clear() { @problem = none }

  // Makes the change and closes the form, or else says why not.
  pub fn submit(change: fn() fails Problem | Clash) {
    change() catch refusal {
      @problem = match refusal {
        Problem(found) => found
        Clash(clash) => Problem { message: clash.message }
      }

      if @problem?.field is some(field) { Window.focus(id_of(field)) }
      return
    }

    forms.close()
  }
}

// There's a Remove button if something is `removable`.
pub view EntryForm<T: Copy + Owned>(
  title: Str,
  status: form_status,
  removable: T?,
  children: view(),
  on.save,
  on.remove: T,
) {
  <dialog.AlertDialog class="entry" role="dialog" aria-label={title} on.close={forms.close()}>
    <form on.submit={on.save()} on.input={status.clear()}>
      <h2>{title}</h2>
      children()
      if status.problem is some(found) { <p class="alert danger" role="alert">{found.message}</p> }
      <footer>
        if removable is some(saved) {
          <button type="button" class="ghost danger" on.click={on.remove(saved)}>"Remove"</button>
        }
        <button type="button" on.click={forms.close()}>"Cancel"</button>
        <button class="primary">"Save"</button>
      </footer>
    </form>
  </dialog.AlertDialog>
}
