// Printing a family, moving it to another computer, and starting again.
import browser
import icons { Icon }
import uploads
import widgets/dialog
import widgets/menus { Menu, MenuItem }
import ../rules/family { Family }
import ../rules/family_file { file_text, max_file_size, read_file }
import ../state/forms
import ../state/library
import ../state/printing

pub view FamilyMenu() {
  <Menu class="icon" aria-label="More">
    view label() { <Icon name={icons.ellipsis}/> }
    <MenuItem on.click={printing.start()}><Icon name={icons.printer}/>"Print"</MenuItem>
    <MenuItem on.click={Files.download(File([file_text(library.family)], "family.json"))}>
      <Icon name={icons.download}/>"Save to a file"
    </MenuItem>
    <MenuItem on.click={forms.open(:open_file)}>
      <Icon name={icons.folder_open}/>"Open a file"
    </MenuItem>
    <MenuItem on.click={start_again()}>
      <Icon name={icons.rotate_ccw}/>
      if library.is_own_open { "Clear my family" } else { "Put the invented family back" }
    </MenuItem>
  </Menu>
}

action start_again() {
  skip if running

  if not library.is_own_open { return library.restore_invented() }
  detail = "Everyone that you’ve typed in will be removed from this browser."
  if await dialog.confirm(
    "Clear your family?",
    detail: detail,
    accept: "Clear",
    is_destructive: true,
  ) {
    library.replace_own(Family {}, "Cleared your family.")
  }
}

pub view OpenFileForm() {
  var problem: Text? = none

  action open(files: List<File>) {
    skip if running

    file = files.first() else return
    text = if Files.size(file) > max_file_size { none } else { await Files.read_text(file) }
    opened = read_file(text else "", library.today) catch bad {
      @problem = bad.reason
      return
    }

    library.replace_own(opened, "Opened {opened.people[0].name}’s family.")
    forms.close()
  }

  <dialog.Dialog class="entry" aria-label="Open a file" on.close={forms.close()}>
    <div class="stack">
      <h2>"Open a file"</h2>
      if library.has_own {
        <p>"It will take the place of the family that you’ve typed in here."</p>
      }
      <uploads.DropZone class="empty" on.files={open(value)}>
        <p>"Drop a saved family here, or"</p>
        <uploads.FileButton accept=".json,application/json" multiple={false} on.files={open(value)}>
          "Choose a file"
        </uploads.FileButton>
      </uploads.DropZone>
      if @problem is some(message) { <p class="alert danger" role="alert">{message}</p> }
      <div class="row"><button class="end" on.click={forms.close()}>"Cancel"</button></div>
    </div>
  </dialog.Dialog>
}
