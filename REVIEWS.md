# Reviews

These are as they were written. "Known limits" in README.md has the findings that remain.

## 9 January 2027, of commit 2829017

**Tried,** on the built site in Chromium:

- 45 pairs of spellings of a place, and families with a third spelling.
- 800 random families with get-togethers, half with vague dates, against a separate model. No chain
  was too long or missed, and no unmarked one failed. At five window sizes, no handover's number was
  on a bystander's bar.
- Files that were cut short, empty or in the wrong encoding, a file saved and opened again, full and
  damaged storage, Undo, and two tabs changing one person. No family was lost without a warning.
- 150 people with 12 moves each, 29 February, and a yearly get-together since the year 1000.

### Bugs

In 1 and 2 there are two people: Ivy, the child, born on 2 May 2017, and Nana, born in 1955. Neither
has moved. The event was in Nana's birthplace in May 1970.

**1. A story passes, unmarked, between two countries that were both typed.**

- Input: Nana was born in "Albany, WA, Australia", and Ivy in "Albany, USA".
- Right: nobody could have carried it. SPEC.md needs both in the same place, and README.md says that
  towns are two "if their countries differ".
- Seen: "1 teller could have carried it to you", by "Albany, USA, 2022–2027", with no mark. **Who was
  alive** puts Nana in "Albany, USA". With "Albany, Western Australia, Australia" the answer is right.
- These pairs are joined too:
  - "Bellevue, WA, Australia" and "Bellevue, WA, USA"
  - "Newcastle, Northern Ireland, UK" and "Newcastle, Republic of Ireland"
  - "Newcastle, Down, UK" and "Newcastle, Republic of Ireland"
  - "Newcastle, Northern Ireland" and "Newcastle, Wicklow, Ireland"

**2. A town in the country of Georgia is two places, with its county and with its country.**

- Input: Nana was born in "Batumi, Adjara", and Ivy in "Batumi, Georgia".
- Right: Nana could have told her. The ticket makes a town one place whether its county or its country
  is typed, and README.md says that an unlisted county "could be in any country", as with "Lyon, Rhône"
  and "Lyon, France".
- Seen: "Nobody here could have carried it to you", with no hint why.

**3. Someone who has died is named as the last to know a story that a living person could know.**

- Input: Ivy was born on 2 May 2017 in Reading. Nana was born in 1955 in Hull, and still lives there.
  Elsie was born in 1931 in York, moved to Hull in 1935, and "has died, but I don't know when". The
  event was in Hull in May 1941.
- Right: the last who could have known it is Nana. She could know it today, when the page itself counts
  Elsie as gone, and she's the one whom Ivy could still ask.
- Seen: "The last person who could have known it is Elsie in Hull." If Elsie died in 2026, it names
  Nana. It also names Elsie if she always lived in Hull, died "about 2024", and was typed before Nana.

### For the owner to decide

README.md allows each of these, and each was seen.

- **One more spelling can break a chain that worked.** In the ticket's case 1, add an event in "Leeds,
  Alabama", and the Hull story is lost, since "Leeds" no longer matches "Leeds, England". Likewise
  "Leeds" stops matching "Leeds, Yorkshire" once any relative has "Leeds, Yorks". The page only asks
  whether a relative, a move or a get-together is missing. That's the ticket's own complaint: no hint why.
- **Records often give one town's county in two ways, and that makes two towns,** again with no hint:
  "Cork, County Cork" and "Cork, Co. Cork"; "Liverpool, Lancashire" and "Liverpool, Merseyside";
  "Chicago, Cook County" and "Chicago, Illinois"; "Leeds, Yorkshire" and "Leeds, England." with its
  full stop.
- **A listed name is always taken for the listed region.** "Montego Bay, Cornwall" isn't "Montego Bay,
  Jamaica", "Boston, Suffolk" isn't "Boston, USA", and "Amsterdam, NL" isn't "Amsterdam, Netherlands".
- **An unlisted name fits any country, and the link isn't marked.** A story passes from "Cambridge,
  Mass." to "Cambridge, England", from "Bangor, County Down" to "Bangor, Wales", from "Douglas, Isle of
  Man" to "Douglas, Scotland", and from "San Juan, Puerto Rico" to "San Juan, Argentina".
- **A file with `"died": "1990"` in place of `"death"` opens with no warning,** and that person tells Ivy
  the story in 2022–2027, unmarked. It takes a file that was edited by hand.
- **A sure meeting can be called a guess.** If Ivy moved from Leeds to York in 2024, and Gran from York
  to Leeds, they overlapped in one or the other. The page says "Every chain for this story relies on a
  guess".

## 9 January 2027, a second review, of commit d0059fd

The program hasn't changed since the review above, so its bugs are still open.

**Tried,** on the built site in Chromium:

- Printing to PDF, on Letter and A4, with 17 to 150 people, and from dark mode. **Who was alive**
  prints in full.
- Dragging, pinching and tapping on an emulated phone, and a tab that's left open for two days.
- The forms by keyboard and mouse: suggested places, guests, reordered moves and a double click on Save.
- 40,000 random clicks and entries, with no panic. The 78 changed families that they left all opened
  from a file just as they were.
- 2,400 stories in 600 random family trees, and 160 in trees of 150 people. Every mark gave a reason,
  no unmarked handover showed an age under 5, and none of those searches took half a second.

### Bugs

**1. On a printout, names slip away from their bars after the first page, and end up beside someone
else's life.**

- Input: Ivy, born on 2 May 2017 in "Town 1", and "Cousin 1" to "Cousin 59". Cousin N was born in
  1950 + N in "Town N", and is alive. The event is the Moon landing. Put the cursor on 2020, and print
  on Letter paper with the default margins.
- Right: each name is level with its own bar and age, as it is on the screen. The printout is what a
  child hands in.
- Seen: on page 3 every name is a whole row out. Cousin 56 has the bar for Town 57, Cousin 59 has Ivy's
  bar and is aged 3, and Ivy's name isn't printed on the timeline at all.
- With 40 people, page 2 has each name about half a row below its bar, on Letter and on A4, and Ivy's
  is cut off. The first page holds only 25 people on Letter, 27 on A4 and 17 on A4 sideways.

**2. A parent can be typed in as over 120, and then passes a story on with no mark.**

- Input: everyone was born in Hull and never moved. Ivy was born on 2 May 2017, Mum in 1990, Mum's
  mother Nana in 1965, and Mum's father Grandad in 1955. Add Elsie as Nana's mother, born in 1835 (a slip
  for 1935), who "has died, but I don't know when". Choose Halley's Comet.
- Right: the form refuses Elsie. README.md says "Nobody can be typed in as over 120", and these dates
  keep her alive until at least 128. With a death in 1964, it does say "That would make Elsie over 120."
- Seen: she's saved with no warning. The story has "2 tellers" and no marks, and says "In 1962, Elsie was
  126–127 and Grandad was 6–7." **Who was alive** has her surely alive in 1963, aged 127–128.

**3. A tab that's left open stays on the day when it was loaded.**

- Input: open the page on 9 January 2027, with Ivy born on 10 January 2017. Leave it until 11 January,
  which was done by running on Chromium's clock. Type "10 January 2027" for the cursor, or for an event.
- Right: yesterday is accepted, and Ivy is 10.
- Seen: the cursor says "That hasn’t happened yet.", and the form "That date hasn’t come yet." The
  cursor stays on 9 January, with Ivy aged 9.

**4. A relative with a name such as "Nana's mum" is called "Nana's" in a handover.**

- Input: the ticket's family, with Elsie named "Nana's mum", as a child would who doesn't know her name.
- Right: "In 1968, Nana's mum was 36–37 and Nana was 12–13."
- Seen: "In 1968, Nana's was 36–37 and Nana was 12–13."

### For the owner to decide

Each of these was seen.

- **A difference that can't be seen makes two towns.** "New York" doesn't match itself with two spaces,
  or with a no-break space pasted from a web page. The story is lost "in New York", where Ivy lives too.
  It's the same for "St John's" and "St John’s", which a tablet's keyboard types.
- **A mother can have died long before her child was born.** In the ticket's family, Elsie's death can be
  changed to 1935 with no warning, though Nana was born in 1955.
- **Two people with one name can't be told apart in a handover:** "Mary Smith was 36–37 and Mary Smith
  was 12–13", and then "Only if Mary Smith was still alive."
- **Put the invented family back doesn't ask first,** as **Clear my family** does. It removes any
  relatives that a child added there. An Undo is offered for only ten seconds.
- **Remembers from age goes back to 5 on a reload,** and a printed story doesn't say which age it used.
- **With many moves, a form's reason for refusing is out of sight.** With 11 moves in a window 768 high,
  a birth of "3/4/1955" just turns its field red.
- **A pinch doesn't zoom if one finger lands on a handover's number.** It moves the cursor.
