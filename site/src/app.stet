// Who Could Have Met: a family's lifetimes, and the shortest way for a story to come down them.
import widgets/tooltips
import ./views/side_panel { SidePanel }
import ./views/timeline { Timeline }

view Page() {
  <div class="page">
    <header class="masthead">
      <hgroup>
        <h1>"Who Could Have Met"</h1>
        <p>"How few people does it take to carry a story down to you?"</p>
      </hgroup>
    </header>
    <main>
      <Timeline/>
      <SidePanel/>
    </main>
    <tooltips.Tooltips/>
  </div>
}
