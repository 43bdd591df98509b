@import "stet/look";
@import "./styles/page.css";
@import "./styles/timeline.css";
@import "./styles/cursor.css";
@import "./styles/story.css";
@import "./styles/thread.css";
@import "./styles/people.css";
@import "./styles/forms.css";
@import "./styles/small_and_print.css";

@palette { color: #b5371f; gray: warm }
