// Who Could Have Met: a family's lifetimes, and the shortest way for a story to come down them.
import widgets/dialog
import widgets/toasts
import widgets/tooltips
import ./rules/family { Family }
import ./state/forms
import ./state/library
import ./views/event_form { EventForm }
import ./views/family_menu { OpenFileForm }
import ./views/get_together_form { GetTogetherForm }
import ./views/help { Help }
import ./views/masthead { Masthead }
import ./views/person_form { PersonForm }
import ./views/side_panel { SidePanel }
import ./views/timeline { Timeline }

view Page() {
  <div class="page">
    <Masthead/>
    <main>
      <Timeline/>
      <SidePanel/>
    </main>
    match forms.current {
      some(:first_person) => <PersonForm family={Family {}} id={none}/>
      some(:person(id)) => <PersonForm family={library.family} id={id}/>
      some(:event(id)) => <EventForm id={id}/>
      some(:get_together(id)) => <GetTogetherForm id={id}/>
      some(:open_file) => <OpenFileForm/>
      some(:help) => <Help/>
      none => {}
    }
    <dialog.ConfirmDialog/>
    <toasts.ToastList/>
    <tooltips.Tooltips/>
  </div>
}
