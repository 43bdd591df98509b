# Reviews

## 9 January 2027, of commit 2829017

**Tried,** on the built site in Chromium:

- 45 pairs of spellings of a place, and families with a third spelling.
- 800 random families with get-togethers, half with vague dates, against a separate model. No chain
  was too long or missed, and no unmarked one failed. At five window sizes, no handover's number was
  on a bystander's bar.
- Files that were cut short, empty or in the wrong encoding, a file saved and opened again, full and
  damaged storage, Undo, and two tabs changing one person. No family was lost without a warning.
- 150 people with 12 moves each, 29 February, and a yearly get-together since the year 1000.

### Bugs

In 1 and 2 there are two people: Ivy, the child, born on 2 May 2017, and Nana, born in 1955. Neither
has moved. The event was in Nana's birthplace in May 1970.

**1. A story passes, unmarked, between two countries that were both typed.**

- Input: Nana was born in "Albany, WA, Australia", and Ivy in "Albany, USA".
- Right: nobody could have carried it. SPEC.md needs both in the same place, and README.md says that
  towns are two "if their countries differ".
- Seen: "1 teller could have carried it to you", by "Albany, USA, 2022–2027", with no mark. **Who was
  alive** puts Nana in "Albany, USA". With "Albany, Western Australia, Australia" the answer is right.
- These pairs are joined too:
  - "Bellevue, WA, Australia" and "Bellevue, WA, USA"
  - "Newcastle, Northern Ireland, UK" and "Newcastle, Republic of Ireland"
  - "Newcastle, Down, UK" and "Newcastle, Republic of Ireland"
  - "Newcastle, Northern Ireland" and "Newcastle, Wicklow, Ireland"

**2. A town in the country of Georgia is two places, with its county and with its country.**

- Input: Nana was born in "Batumi, Adjara", and Ivy in "Batumi, Georgia".
- Right: Nana could have told her. The ticket makes a town one place whether its county or its country
  is typed, and README.md says that an unlisted county "could be in any country", as with "Lyon, Rhône"
  and "Lyon, France".
- Seen: "Nobody here could have carried it to you", with no hint why.

**3. Someone who has died is named as the last to know a story that a living person could know.**

- Input: Ivy was born on 2 May 2017 in Reading. Nana was born in 1955 in Hull, and still lives there.
  Elsie was born in 1931 in York, moved to Hull in 1935, and "has died, but I don't know when". The
  event was in Hull in May 1941.
- Right: the last who could have known it is Nana. She could know it today, when the page itself counts
  Elsie as gone, and she's the one whom Ivy could still ask.
- Seen: "The last person who could have known it is Elsie in Hull." If Elsie died in 2026, it names
  Nana. It also names Elsie if she always lived in Hull, died "about 2024", and was typed before Nana.

### For the owner to decide

README.md allows each of these, and each was seen.

- **One more spelling can break a chain that worked.** In the ticket's case 1, add an event in "Leeds,
  Alabama", and the Hull story is lost, since "Leeds" no longer matches "Leeds, England". Likewise
  "Leeds" stops matching "Leeds, Yorkshire" once any relative has "Leeds, Yorks". The page only asks
  whether a relative, a move or a get-together is missing. That's the ticket's own complaint: no hint why.
- **Records often give one town's county in two ways, and that makes two towns,** again with no hint:
  "Cork, County Cork" and "Cork, Co. Cork"; "Liverpool, Lancashire" and "Liverpool, Merseyside";
  "Chicago, Cook County" and "Chicago, Illinois"; "Leeds, Yorkshire" and "Leeds, England." with its
  full stop.
- **A listed name is always taken for the listed region.** "Montego Bay, Cornwall" isn't "Montego Bay,
  Jamaica", "Boston, Suffolk" isn't "Boston, USA", and "Amsterdam, NL" isn't "Amsterdam, Netherlands".
- **An unlisted name fits any country, and the link isn't marked.** A story passes from "Cambridge,
  Mass." to "Cambridge, England", from "Bangor, County Down" to "Bangor, Wales", from "Douglas, Isle of
  Man" to "Douglas, Scotland", and from "San Juan, Puerto Rico" to "San Juan, Argentina".
- **A file with `"died": "1990"` in place of `"death"` opens with no warning,** and that person tells Ivy
  the story in 2022–2027, unmarked. It takes a file that was edited by hand.
- **A sure meeting can be called a guess.** If Ivy moved from Leeds to York in 2024, and Gran from York
  to Leeds, they overlapped in one or the other. The page says "Every chain for this story relies on a
  guess".
