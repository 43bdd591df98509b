# Who Could Have Met

A family's lifetimes on a timeline, for family tree homework. Pick something that happened long ago,
and the page finds the fewest people who could have passed the story down to you.

It's a web page with no server, written in Stet. Stet's pages are experimental, and this one has
been tried only in Chromium.

    stet run --watch    # serves it at http://127.0.0.1:8080
    stet test           # needs Node 22.15 or later, and Chromium
    stet prove
    stet release        # writes the site to site/dist

## Using it

- It opens on Maya's invented family. **My family** starts your own, which stays in the browser.
- **Drag across the bars,** or type a date, to see who was alive, their ages and how they're related
  to you. Zoom with the buttons, the wheel or a pinch, and slide along with the box at the bottom.
- **Choose an event,** or add one. A red thread shows the chain, and each numbered handover zooms to
  the years that the two people shared. **Play** follows the story down to today.
- **Pick a name** to see everyone that person could have met, or to change their details.
- The **⋯** menu prints the page, and saves or opens a family as a file.

## The rules

1. A handover needs both people alive, in the same place and old enough to remember, on a day when
   the teller could already have heard.
2. The chain has the fewest people possible, and nobody is in it twice.
3. An age from a vague date is a range.
4. A link that relies on a guess is marked, and says what it relies on. It's sure if, however the
   vague dates fall, there's some day on which the handover works. That needn't be the same day each
   time, so a visit can be sure. Each person's own dates keep their order, and different people's
   dates fall independently. **Who met whom** marks its meetings in the same way.

A link is judged for one stay of each person. So if Gran visited twice, and either visit might have
missed you, the link is marked even if they can't both have. It's also judged supposing that the
links before it worked, which settles only when its teller had the story: the two still have to be
sure to meet. The first link has to work whichever day the event was, even if its witness is marked.

The brief left these open, so they were decided here.

- A date is a day, a month, a year, or "about" a year, which is three years either way. An unknown
  death comes after the person's last move, no more than a year before their last child's birth, and
  by the age of 100, unless they moved later than that.
- "Old enough" is 5, and can be set from 2 to 12. It applies to the witness and to you as well.
- The first teller has to be in the event's place when it happens, unless it was known everywhere.
- Someone lives in one place until their next move. Places match by name, ignoring case, and a place
  that's left blank matches nothing.
- "Fewest" counts the chains that need a guess. One with no guesses is shown if it's as short, and
  **Leave out guesses** asks for the shortest such chain, however long.
- A sure link's years are those that hold however the dates fall, with a paler fringe for the rest.
  If no single day is certain, it shows all the years in which it could have happened. When the same
  two people also have a stay with certain days, that one is preferred.
- On 31 December a year of birth gives a single age, since that year's birthday has surely come.
- Brothers and sisters are taken to have the same parents, so nobody is called a half-sister.
- A family has up to 150 people, with 12 moves each. At both limits a search takes a second or two.

## What's proved

These hold for any lives, once each date has been turned into the span of days that it could mean.
The claims are in site/src/rules.

- **Every chain that's found keeps rule 1,** starts with a witness, ends with the listener, and has
  nobody in it twice (`find_chain`). The rule itself is written out in handover.stet, and that it
  says what the brief means is tested.
- **No chain that keeps those rules is shorter,** and if there's any such chain, one is found.
- **Every day of a link's shared years is a fair day for that handover,** and leaves time for the
  next (`links_of`).
- **An unmarked link works whatever the real dates are,** if the links before it did. There's a day,
  once the teller has the story, when both are alive, there and old enough (`links_of`). So a chain
  with no marks works from end to end (`sure_links_make_a_sure_chain`).
- **On each of a link's certain days both people were alive, there and old enough.** Those days
  start no earlier than the link before it, or for the first link, the event's last possible day
  (`links_of`, `readings_surround_the_truth`).
- **Two stays count as sure to meet just when** no real dates could keep the two people apart
  (`sure_meetings_always_happen`). That takes each life's spans to be in order, which is tested.
- **A witness is marked just when** some way that the dates could fall would make them too young,
  dead, or away from the home that they're shown in (`witness_doubts`).
- **An age range has the real age in it, and is no wider than it has to be** (`Life.ages`). Ages go
  up on birthdays. Someone counts as alive just when they must have been, and as maybe alive just
  when they otherwise could have been (`Life.presence`).

A proof is about a call that returns. That the search always ends, and doesn't panic, is only tested.

## What's only tested

- Reading dates, matching places, and turning what was typed into those spans of days.
- That a link isn't marked needlessly, the reasons that a mark gives, and preferring a chain with no
  guesses.
- That **Leave out guesses** leaves no marks, and misses no shorter chain that always works.
- The names of relations, the "Who met whom" list, and why a story couldn't arrive.
- The forms, saving, files, zooming, and all that's drawn. Page tests read back the ages, lists and
  the positions of the bars and the thread.

The search, with guesses and without, and the marks on links and meetings are also compared with a
slow model, which tries every real life that the people in thousands of small families could have
had. The printout and the dark colors have only been looked at.

## The code

site/src/rules has no vars or views. site/src/state has what the page remembers, and site/src/views
draws it.

It uses Stet's look, dialogs, tabs, menus, toasts, tooltips, combobox, icons, uploads, data table,
gestures and zoom buttons. It leaves out `Zoomable`, which scales a picture both ways where the
timeline stretches only time, and the range slider, whose two thumbs can't be dragged along together
as the overview's box is. It leaves out extra/undo, since only removing or replacing has an Undo, on a toast.
Nor does it use panes or shortcuts, since the panel has one width and the few keys are the timeline's.
