# Who Could Have Met

This page is for family tree homework. It draws a family's lifetimes on a timeline, and tells how old
everyone was on any day. Pick something that happened long ago, and it finds the fewest people who
could have passed the story down to you.

It's a web page with no server, written in Stet, and your family stays in your browser. Stet's pages
are experimental, and this one has been tried only in Chromium.

## Starting it

You need Stet, and Node 22.15 or later. Run this in the project's folder, and then open
http://127.0.0.1:8080.

    stet run --watch

The page opens on Maya's invented family, with a story already chosen.

## Finding a chain

1. Press **My family**. Type the name Ivy, the birth 2 May 2017 and the birthplace Reading, and press
   **Save**.
2. Press **Add a relative** for each of these people, from the top. **Add a move** gives you the fields
   for a move.

   | Name  | Is the | Of   | Born | Birthplace | Moved to | When | Today       | Died |
   |-------|--------|------|------|------------|----------|------|-------------|------|
   | Mum   | mother | Ivy  | 1985 | Leeds      | Reading  | 2014 | Still alive |      |
   | Nana  | mother | Mum  | 1955 | Hull       | Leeds    | 1976 | Still alive |      |
   | Elsie | mother | Nana | 1931 | Hull       |          |      | Has died    | 2010 |

3. Press **Add an event**. Type "The Hull Blitz" for what happened, May 1941 for when and Hull for
   where, and press **Save**.

A red thread now joins the four lives, and the panel shows this chain.

    3 tellers could have carried it to you, across 85 years

    Elsie, great-grandmother    Could have seen it, aged 9–10
      1  Hull, 1960–1976        In 1968, Elsie was 36–37 and Nana was 12–13.
    Nana, grandmother
      2  Leeds, 1990–2014       In 2002, Nana was 46–47 and Mum was 16–17.
    Mum, mother
      3  Reading, 2022–2027     In 2024, Mum was 38–39 and you were 7.
    Ivy, that’s you

That's how it reads from January to April 2027, since three things depend on today's date. The 85 years
are counted up to today, and the years in Reading end with this year. The last handover's year and ages
are for a day in the middle of those years, so they move on too.

Now press **Add a get-together**, under the story. Call it Picnic, pick Ivy and Nana as its guests, and
save it as held in York in June 2024. Nana can then tell Ivy herself, so the chain needs only 2 tellers.

### What else you can do

- **Drag across the bars,** or type a date, to see who was alive, their ages and how they're related
  to you. Zoom with the buttons, the wheel or a pinch, and slide along with the box at the bottom.
- **Press a numbered handover** to zoom to the years that the two people shared. **Play** follows the
  story down to today.
- **Pick a name** to see everyone that person could have met, or to change their details.
- **Pick a get-together,** under the story, to change it. It can be a wedding, a visit or every Christmas.
- **Open the ⋯ menu** to print the page, or to save or open a family as a file.

## The rules

1. A handover needs both people alive, in the same place and old enough to remember, on a day when
   the teller could already have heard. They either live there, or are guests at a get-together, on
   a day when it could have been held.
2. The chain has the fewest people possible, and nobody is in it twice. So adding a get-together
   never lengthens it.
3. An age from a vague date is a range.
4. A link that relies on a guess is marked, and says what it relies on. A link is one handover of the
   chain, as the page shows it.

The rest of this section gives the details, by subject.

### Dates and ages

- A date is a day, a month, a year, or "about" a year, which is three years either way.
- An unknown death comes after the person's last move, no more than a year before their last child's
  birth, and by the age of 100, unless a move or a child came later than that. Only children who are
  tied straight to them count, since a brother may be a half-brother. So an uncle who is typed as Mum's
  brother doesn't show that Gran was alive.
- On today's date, nobody who has died is counted, listed or given an age at the cursor, however
  late their death could have been. Other days, chains and meetings go by the dates alone.
- Ages in a handover and at the cursor go by the birth alone. On 31 December a year of birth gives a
  single age, since that year's birthday has surely come.
- A birthday or a yearly get-together on 29 February is on 1 March in other years. A bound on an
  unknown death that would fall on a missing 29 February is the 28th.
- A day that's picked for a witness, a handover or a meeting is a real one, on which it could have been.

### Homes and moves

- Someone lives in one place until their next move, and a place that's left blank matches nothing.
- Moves keep the order that they were typed in, but one goes before any that were plainly later.
- A stay is someone's unbroken time in one town. A move to the place where they already live carries on
  the same stay, for witnesses, links and **Who met whom**. That move is kept as it was typed, is drawn
  on their bar, and shows that they were alive.

### Places

A town is one place whether or not its county, its country or both are typed after it, each after a
comma. So "Leeds", "Leeds, Yorkshire", "leeds ,England" and "Leeds, Yorkshire, England" are all one,
for birthplaces, moves, events and get-togethers.

- The town's name comes first, and has to match in full. "Headingley, Leeds" isn't Leeds, and
  "England" isn't "Leeds, England". A place that starts with a comma names no town, and matches only
  itself.
- Case and spaces round a comma don't matter, but spelling and accents do, so "Leeds, Yorks" isn't
  "Leeds, Yorkshire". A run of spaces of any kind counts as one space, and a curly apostrophe as a
  straight one.
- Two towns can share a name, and rule 1 keeps them apart. They're two if their counties differ, or if
  they're in different countries that the page knows, whatever is typed in between.
- If a family has both "Perth, Scotland" and "Perth, Australia", a plain "Perth" could be either, so
  it's a place of its own until more is typed. Only homes and events make a home's name unclear in this
  way. A get-together doesn't, so that rule 2 holds.
- The last name that the page knows gives the country, and earlier ones can only narrow it. So
  "Annville, Lebanon, Pennsylvania" is in the USA. "Georgia" can be the country or the state.
- Northern Ireland is never the Republic of Ireland, though a plain "Ireland" can mean either. "Éire"
  and the Republic's counties are in the Republic, and "UK" isn't "Ireland".
- **The page can't know every county, so it guesses.** It has a list of countries, and of the counties or
  states of the UK, Ireland, the USA, Canada and Australia (site/src/rules/regions.stet). So "London,
  Ontario" isn't "London, England". Any other name is taken for a county that could be in any country.
  So "Lyon, Rhône" is "Lyon, France", but "Valencia, Carabobo" is also taken for "Valencia, Spain" until
  "Venezuela" is added.
- If a town's name has two different endings anywhere in the family, a note under every story gives its
  spellings, which were taken as one place and which as different places, and how to put that right. The
  note changes no chain or mark.
- Endings differ by their words, so "Leeds, UK" and "Leeds, United Kingdom" get a note. A bare name isn't
  an ending, but is listed with the rest. Spellings that differ only in case, spaces, commas or
  apostrophes are listed once, as the first was typed.
- A town has one color and one name, which is the shortest that was typed for it anywhere in the family.
  Of two that are as short, the first is shown, taking people before events and get-togethers. A form
  suggests each town once, by that name.
- Forms, files and the line under an event's title keep each place as it was typed.

### Get-togethers

Each get-together has a name, a place, a date that has come, and two or more guests. It changes nobody's
home, makes nobody a witness, and doesn't bring in people who only live in its place.

- **A one-off** was held on a single day within its date, and every guest was there. That narrows its
  date and their births and deaths, and bounds an unknown death as a move does.
- A one-off is refused if no day suits all the guests, or, as with a move, if a guest would have been
  over 120. So is a change to a person, or a file, that would cause that.
- **A yearly one** starts on a day, a month or a year, and was held once a year within that date, up
  to its last year, which can't be one that hasn't come. After the first, each time counts only once its
  whole date has come. Guests came whenever they were alive, so it narrows nothing.
- Removing a person takes them off every guest list. A get-together that's left with fewer than two
  guests stays, but needs two again before a change to it can be saved.
- **Who met whom** has a row for each other guest at each get-together.

### Witnesses and chains

- "Old enough" is 5, and can be set from 2 to 12. It applies to the witness and to you as well.
- The witness, who is the first teller, has to be in the event's place when it happens, unless it was
  known everywhere.
- A witness's ages are those at which they could have been its witness: alive, old enough and,
  unless it was known everywhere, in the home that they're shown in.
- "Fewest" counts the chains that need a guess. One with no guesses is shown if it's as short, and
  **Leave out guesses** asks for the shortest such chain, however long.
- A chain can't need the same year's get-together to have been on two different days.
- If two people could have told it at home or at a get-together, and neither is surer, home is shown.
- A sure link's years are those that hold however the dates fall, with a paler fringe for the rest.
  If no single day is certain, it shows all the years in which it could have happened. When the same
  two people also have a stay with certain days, that one is preferred.
- At a get-together, the years of a link or a meeting run from the first time that serves to the last,
  counting only the sure times if there are any.
- A lost story names the last person who could have known it. Someone living who could know it today
  comes before anyone who has died.

### Guesses

- A link is sure if, however the vague dates fall, there's some day on which the handover works. That
  needn't be the same day each time, so a visit can be sure. **Who met whom** marks its meetings in the
  same way.
- Each person's own dates keep their order, a one-off's guests were all alive at it, and otherwise dates
  fall independently.
- A link at a get-together is marked just when the dates could fall so that it fails, which for a yearly
  one means in every year. Being alive at a one-off is never a guess.
- A link is judged for one get-together, or for one stay of each person. So if Gran visited twice, and
  either visit might have missed you, the link is marked even if they can't both have. So is a meeting
  that had to happen in one town or the other. That never leaves a real guess unmarked, but **Leave out
  guesses** can miss a chain because of it.
- The first link has to work whichever day the event was, even if its witness is marked.
- A later link is judged supposing that the links before it worked. That settles only when its teller had
  the story, and the two still have to be sure to meet.
- The earlier links don't show that a teller was alive at a yearly get-together, even if they heard the
  story on that same date. Nor do they show that a listener outlived a one-off where someone else heard
  it, so **Leave out guesses** can miss a chain that's only sure for that reason.

### Forms and files

- A family has up to 150 people, with 12 moves each, and up to 30 get-togethers.
- Nobody can be typed in as over 120, but a saved file doesn't stop opening as its people grow older.
- A form or a file is refused if, however the dates fall, a parent would have been under 10 at their
  child's birth.
- The form also refuses a person, naming both, if however the dates fall a parent would have been over 100
  at their child's birth, or had died more than a year before it. That holds whichever of the two is
  typed or changed last, and only for those who are tied straight to each other. A family that's
  already saved with such dates still opens, in the browser or from a file, so that it can be put right.
- If an Undo or another tab changes someone while their form is open, that form can't be saved. The
  same goes for an event, and for a get-together or one of its guests.
- A file's unknown fields are ignored. So someone who is given a `"died"` by hand, in place of a
  `"death"`, is taken to be living.

### The timeline and the printout

- In naming relations, brothers and sisters are taken to have the same parents, so nobody is called
  a half-sister.
- On a guest's bar, a one-off is a diamond and a yearly get-together is a line of dots.
- A place's name moves aside for an age tag, and isn't shown if that leaves it no room. Events' stars
  that would overlap are moved apart, but the chosen one stays on its day.
- A handover's number hangs from its teller's bar, and is never on the bar of someone who isn't in it.
  It's smaller where the rows are close, and on paper.
- On paper, as on the screen, each name is level with its own bar and age, and the thread meets its
  tellers' bars. No row is split between sheets. The years are only on the first sheet.

### How long a search takes

A search never gives up, and the rest of the page works while it runs.

- An ordinary family's story is worked out as the page is drawn. That's any with up to 400 stays in all,
  whose story spreads in 16 rounds or fewer with no retries. Its get-togethers may add as much work again.
- Any other is searched in a worker, with no chain or thread until its answer comes. After half a
  second the story says "Still looking…". When the answer comes, the cursor goes to the witness's day,
  unless it has been moved.
- If the family, the event or the age for remembering changes, that search stops. Only the latest
  answer from a worker is kept, and only until the page is reloaded.
- If the worker can't be loaded, or breaks, the story says "The search couldn't be run". Reloading or
  coming back to the event tries again.

Ordinary families took under a fifth of a second when they were measured, and random ones at the limits
under a second. A search retries when the story seems to use one person twice, or one get-together on two
days. Retries can multiply if many people make several moves in one year, and can then take minutes or
more. So can a chain of over a hundred tellers with many vague moves. **Who met whom** isn't a search,
and can hold the page for several seconds if 150 people all make 12 moves in one year.

## Known limits

The first four come from guessing at counties, and can lose a chain or join two towns. The note on
spellings shows whenever a name has two endings.

- One county can be taken for two, which parts "Cork, Co. Cork" from "Cork, County Cork", "Liverpool,
  Lancashire" from "Liverpool, Merseyside", and "Leeds, Yorkshire" from "Leeds, England." with its full
  stop.
- A story can pass with no mark from "Bangor, County Down" to "Bangor, Wales", or from "Boston, Mass." to
  "Boston, England", since the first of each pair has an ending that isn't listed.
- A listed name is always taken for the listed region, so "Montego Bay, Cornwall" isn't "Montego Bay,
  Jamaica". "Georgia" also counts as the state, so "Batumi, Adjara" isn't "Batumi, Georgia".
- One more spelling can break a chain that worked. Adding an event in "Leeds, Alabama" parts "Leeds" from
  "Leeds, England".
- A meeting that had to happen in one town or the other is still called a guess. That's so if Ivy moved
  from Leeds to York in 2024, and Gran moved from York to Leeds in the same year.
- A family that was saved with a parent who can't have been gets no warning until one of the two is
  changed, and that parent can still tell a story. A file with `"died"` for `"death"` gets none either.
- If two generations in a row were both saved a century out, the form refuses either correction alone.
  Say that Nana's mother Elsie was saved as born in 1831, and Elsie's mother Ada in 1805. Elsie can't be
  given 1931, since Ada would have been over 100, and Ada can't be given 1905, since she'd be too young.
  To get round it, save Ada as Elsie's friend, born in 1905. Then give Elsie 1931, and make Ada her
  mother again.
- A tab that's left open stays on the day when it was loaded, and refuses later dates until it's reloaded.
- A handover shortens most names to their first word, so "Nana's mum" becomes "Nana's". It can't tell
  apart two people who have the same whole name.
- **Put the invented family back** removes any relatives who were added there without asking, and
  offers Undo for only ten seconds.
- **Remembers from age** goes back to 5 on a reload, and a printout doesn't say which age it used.
- With many moves, a form's reason for refusing can be scrolled out of sight.
- A pinch doesn't zoom if one finger lands on a handover's number. It moves the cursor instead.

## What's proved

A claim is a statement in the code that `stet prove` shows to be true for every input. The claims are
in site/src/rules, and the names in brackets below say where. They hold for any family and any
event, starting from the dates and names as they're saved, and ending with the values that the views
are given. "Real dates" are any days that fit what was typed, with each person's in order.

Three limits apply to everything below.

- **"The same place" means that the page took two spellings for one town.** Telling towns apart by
  their counties is only tested.
- **Which days a yearly get-together falls on is only tested.** The proofs take those days as given.
- **A link is judged for one get-together, or one stay of each person,** as "Guesses" says. Two
  people who had to meet in one town or the other still get a mark, and theirs isn't a chain that
  "always works".

**From what was typed to lives**

- **A date's span has just the days that it could mean** (`spans_are_what_dates_mean`), and an
  event's stops at today (`Event.days`).
- **A life never rules out real dates, and allows no others** (`Lives.of`). That includes being
  alive on some day of each one-off, and the rule for an unknown death, though finding a person's
  children for that is only tested. If no real dates fit what was typed, it says nothing.
- **A one-off has just the days of its date that suit every guest** (`one_off_days`), and **a
  get-together has just the guests who were listed** (`Gathering.of`). A yearly one has at most one
  time in each year from its first to its last, and none after today.
- **Every life's dates are in order, and its homes fill it** (the type `Life`).
- **Each home, get-together and event is in the place that was typed for it,** and a blank one is
  nowhere (`Lives.of`, `puzzle_for`).
- **Towns with different names are never one place.** With no commas, two places are one just when
  their names match (`Places.of`). Ignoring case, and the kind of space or apostrophe, is only
  tested (`key_of`).
- **Towns that end in two different countries are never one place,** whatever is typed in between
  (`countries_keep_towns_apart`, `Places.of`). Finding a place's last part, and the list of the
  countries that each name could mean, are only tested.
- **"Leeds" is the same place as "Leeds" with any county or country,** unless the page takes another
  spelling in the family for a second Leeds. A get-together's spelling never parts two homes or events
  (`Places.of`, `Address.of`, `fits`).
- **A town's name is the shortest that was typed for it** (`Places.of`).
- **A stay ends just at a move to somewhere else, or at death** (`stays_of`). Leaving out the moves
  within a town neither loses nor adds any real dates (`without_local_moves`, proofs/local_moves.stet).

**The chain** (`Story.of`)

- **Every chain that's found keeps rule 1,** starts with a witness, ends with you, and has nobody in
  it twice. At a get-together it passes only between two guests, on a day when it could have been
  held, and never needs one time of it to have been on two days.
- **The page allows a chain just when it could really have happened,** with one real life for each
  person, and one real day for each time of a get-together (proofs/possible_chains.stet).
- **No such chain is shorter,** counting get-togethers, and if there's any, one is found.
- **A handover could have happened on any day of the stretch that's drawn for it,** or at a
  get-together, on any of those when it could have been held. The stretch leaves time for the next
  link. That it isn't too short is only tested.
- **The days that are picked for the thread and the ages are such days,** in order, and on the real
  calendar. The thread starts on a day when the witness could have seen the event (`likely_days`).
- **On each of a link's certain days both people were alive, there and old enough,** and so they were
  at each sure time of a get-together, whichever day it was (`readings_surround_the_truth`). Those days
  start no earlier than the link before it, or for the first link, the event's last possible day.
- **Whoever is named as the last to know a lost story could really have known it,** and has only died
  if no living relative could know it. That they could have known it latest is only tested.
- **The search always ends,** though not always soon.
- **An answer gives its story only for the family, event and age that it was found for,** however
  late it comes (`Answer`).

**The guesses** (`Story.of`)

- **An unmarked link works whatever the real dates are,** if the links before it did. So a link that
  relies on a guess is always marked, at home or at a get-together.
- **A witness is marked just when** some way that the dates could fall would make them too young,
  dead, or away from the home that they're shown in.
- **A chain with no marks works from end to end,** whatever the real dates are, and **Leave out
  guesses leaves no marks.**

The next two are proved only for a family that has no get-togethers. With get-togethers they're
tested, and have the two exceptions at the end of "Guesses", where the page is too cautious.

- **A link is marked only when there are real dates on which it fails:** the two never overlap, or
  for the first link, they part before the event. A chain that always works has no marks.
- **Leave out guesses misses no shorter chain that always works.** If such a chain is as short as
  any, one with no marks is shown in the first place.

**Meetings and ages**

- **Who met whom lists two people's stays just when they could have met,** earliest first, and marks
  them just when they might not have. It gives the days that are certain, or if there are none, all
  that are possible (`meetings_of`).
- **Two guests have a meeting just when some day of the get-together could serve,** and it's marked
  just when no time is sure (`meeting_at`). Its day is one that serves. Going through all the guests,
  and the years that are given, are only tested.
- **An age range has the real age in it, and is no wider than it has to be,** going by the birth
  alone (`Life.ages`). Ages go up on birthdays.
- **If a witness did see it from that home, their real age is in the range shown,** and there are
  real dates on which they saw it at each end of the range (`Story.of`, `witness_ages`).
- **At the cursor, someone counts as alive just when they must have been,** and as maybe alive just
  when they otherwise could have been (`Life.presence`). The one exception is that **nobody who has
  died counts as either today** (`Lives.of`).

**Saving a form**

- **Saving a person stores them, and keeps every other person.** It's refused if the one that the form
  showed has changed or gone. The same goes for an event and a get-together. Saving never takes a family
  past 150 people or 30 get-togethers (`PersonEntry.save`, `Family.put_person` and their like).
- **The form never takes a person whose dates rule out a parent or a child,** by an age over 100 or a
  death over a year before (`PersonEntry.read`). Finding who is whose parent is only tested, and so is
  allowing for moves and one-offs. Without those, this rule refuses nobody else
  (`check_not_too_old_or_dead`).
- **Someone who is removed comes off every guest list, and the other guests stay**
  (`Family.remove_person`).

It's only tested that the old entry goes, and that saving or removing changes nothing else.

A proof is about a call that returns, and that none of this panics is only tested. Indexes and sums
that aren't proved safe are checked as the page runs. So is the search's rule that a trail never
comes back to the same stay.

## What's only tested

Tests cover each of these, and no proof does.

- Reading a date from its text, putting moves in order, and what else the forms and files refuse.
- Reading the county and country after a town, and that places are saved as they were typed. Matching
  is also compared with a model that lists the real towns that each spelling could mean. The list of
  regions has only been spot-checked, and test/many_towns.mjs tries 1,950 homes on the built site.
- The note on spellings, which is read back from the page for drawn families.
- The reasons that a mark gives. They include each date that could spoil a link all alone, but may
  leave out two that could only do so together.
- Which homes or get-together are shown when the same people had several.
- That the picked days never put one time of a get-together on two days, and that adding a
  get-together to a typed family never lengthens its chain.
- That the page draws and works with 150 people at 30 get-togethers (test/crowded_get_togethers.mjs).
- That a meeting isn't listed twice and has a real day for the cursor, the names of relations, and
  why a story couldn't arrive.
- That the families in tangles.tests, which are built to need retries, are searched in good time.
- That a search which is called quick needs no retries, that the page works during any other, and
  that an old one stops. test/long_search.mjs tries those last two on the built site, in Chromium.
- That the views pass the right values to the rules and show their answers, including which chain
  the **Leave out guesses** switch picks. Page tests read back the ages, lists and the positions of
  the bars, the thread and its numbers.
- The printout. test/printout.mjs prints 17 to 150 people to PDF, on Letter and A4 both ways up, and
  reads back each name, bar and age, and the thread. No real printer has been tried.
- The forms, removing, Undo, the browser's storage, files, zooming and the example above.

The search, with guesses and without, the marks and their reasons, and where a lost story stopped are
also compared with a slow model, which tries every real life that the people in thousands of small
families could have had. A second one has get-togethers, and tries every way that all of a family's
dates could fall together, to check the search, the marks and the years. The dark colors have only been
looked at.

## The code

    stet test --scripts # runs the tests, and needs Chromium too
    stet prove          # proves the claims
    stet release        # writes the site to site/dist

| Folder | What it has |
|-|-|
| site/src/rules | The rules and their claims, with no vars or views. A `spec fn` there only words a claim. |
| site/src/rules/proofs | Every lemma, and what the claims mean by real dates. Nothing here runs. |
| site/src/state | What the page remembers. library.stet saves every change, and offers the Undo. |
| site/src/views | What the page draws. |
| test | Scripts that drive the built site in Chromium. |

The .tests files lie beside the code, and each is named for a module or a subject. They share
site/src/helpers.tests. The slow models are rules/model.tests and rules/party_model.tests.

### Its words

| Word | What it means |
|-|-|
| entry | What a form holds, before it's checked and saved (entries.stet). |
| get-together | A `GetTogether` is one as it was typed and saved (family.stet). The slow model calls its own a `Party`. |
| gathering | What's worked out from a get-together: its guests, and the days of each time that it was held (get_togethers.stet). |
| occasion | One of those times, such as Christmas 2020 (handover.stet). |
| home | Where someone lived from their birth or a move, until the next move or their death (life.stet). |
| stay | Their unbroken time in one town, which may take in several homes (stays.stet). A stay's `home` field counts stays. |
| reading | A way to take vague dates. The hopeful one allows whatever could have been, and the certain one only what must have been (stays.stet). |
| step | One person coming to know the story, by witnessing it or by a handover (handover.stet). |
| trail | A witness's step, followed by fair handovers. It may end with anyone, and have someone in it twice. |
| chain | A trail that ends with you, has nobody in it twice, and puts no occasion on two days. A `Chain` adds what the page shows (chain.stet). |
| link | One handover of a chain as it's shown, with its years and any mark (links.stet). |
| spelling | A place as it was typed. |
| address | A spelling, read into its town, counties and countries (address.stet). |
| town | All the addresses that are taken for one place, with the name that's shown (places.stet). |

### Stet's parts

The page uses Stet's look, dialogs, tabs, menus, toasts, tooltips, combobox, MultiSelect, icons, uploads,
data table, gestures and zoom buttons. It leaves out `Zoomable`, which scales a picture both ways
where the timeline stretches only time, and the range slider, whose two thumbs can't be dragged along
together as the overview's box is. It leaves out extra/undo, since only removing or replacing has an
Undo, on a toast. Nor does it use panes or shortcuts, since the panel has one width and the few keys
are the timeline's.
