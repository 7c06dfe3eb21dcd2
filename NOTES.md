# Notes

## Open questions
None.

## Who may do what
| Person | May |
|-|-|
| A visitor | Sign in, or create an account, which starts as an owner with no ranch |
| An owner | Read the wells of their own ranches, with every note, correction and flag |
| A repairer | Read every well. Add and edit ranches and wells. Enter, correct, strike out and move notes, explain flags, and take explanations back. Invite owners |
| A manager | All of that. Say who owns a ranch, move a well to another ranch, give out roles, disable an account or let it back in, and withdraw an invitation |

## Rules that must always hold
1. Notes apply in order of the work date, whatever order they were entered in.
2. A note dated before the latest pull or full count may change ages, but never today's pipe or
   depth.
3. A count that disagrees with the earlier history is flagged, and the count is believed.
4. Owners see only their own wells, and can't tell that any other exists.
5. Nothing that was written in a note is ever changed or lost. A correction is a new version, and
   the original stays readable.
6. Only the crew changes the records, and nobody writes in someone else's name.
7. Only a manager lets anyone see a well, or stops them.
8. No note is dated in the future.
9. A depth is given as exact only when a full count stands behind it.
10. A flag counts as explained only while an explanation of it hasn't been taken back, and nothing
    that was written about it is lost.
11. Pipe is never shown as newer than the notes make it. A joint's date lacks "or earlier" only if a
    standing note of that date put it in.
12. Every joint that came out in a pull is either put back or left out, and what went in is exactly
    those put back and the new ones.
13. A note's move happens on both wells or on neither, and a moved note never counts on both.
14. A note arrives saying just what it said when it was moved.
15. A ranch goes only to an account that the manager picked, or whose whole address they typed.
16. Nobody's save replaces or explains something that changed under their open form, until they've
    been told that it changed.
17. The list never says "In order" of a well whose pump is below its drilled depth.

## Other rules that a user would notice
- The pump's depth is the length of all the pipe, from the wellhead to the top of the pump.
- Until a full count applies, the notes' sum is only the least that the depth can be. It's given as
  "at least 42 ft", or if it's 0 as "not known", with no pump drawn. The drawing doesn't say where
  each run ends, and both it and the well's screen show that there may be more pipe. A count that's
  struck out settles nothing. The list sorts by the sum either way.
- A first count is flagged if there are earlier changes and they don't add up to it, and isn't if
  nothing about pipe comes before it.
- The repairer says whether a full count is of what came out or of what went back in. On one date, a
  count of what came out applies first, then the changes and pulls, and then a count of what went
  back in. Notes that still tie apply in the order that they were first entered.
- A pull, "Pulled the whole string", has at least one line. They go from the top down, and each is
  put back, left out or new. What came out is the put-back and left-out lines, and what went in is
  the put-back and new ones.
- A pull is a full count. What came out is flagged as a count of it would be, and the flag gives
  that total. What went in becomes the string. The note and its preview give the joints and feet
  that came out and went in, and how many joints were put back, left out and new.
- A joint that a change adds, or that's new in a pull, has been in the well "since" that note's
  date, and its date stays with it. README.md says what a count or a pull does to the others' dates.
- "Pipe by age" lists the string that's drawn, from the top, with neighbors of one kind and one
  wording of date on one row. It's there for an earlier note and in a form's preview too.
- A well's "Oldest pipe" is the earliest date of any joint, with "or earlier" if any joint has that
  or no full count applies. With no pipe it's blank. The list sorts it by the date alone.
- For a pull or a count, "Start from the record" replaces the form's lines with the string as it
  stood just before that note would apply: a line for each row of its age table, all put back in a
  pull. It's offered only when the date is filled in, that string is exact and has pipe, and its
  rows fit a note's limits. The lines then change only when they're edited or it's pressed again.
- Joints are of one kind if their length, size and material all match. Pipe is added at the top or
  the bottom, and a removal takes the matching joints nearest the end that it names.
- A note that removes pipe that the history doesn't have is accepted, since the note that added the
  pipe may not have been entered yet. It takes out what matches, and is flagged.
- A count is compared with the history by how many joints of each kind it has, and not their order.
- A repairer may explain a flag. It stays on the note but no longer needs checking, unless a later
  entry changes what's amiss. The explanation stays readable either way.
- Anyone on the crew may take back the explanation that covers a flag, with a reason of up to 300
  characters, and that's signed as a note is. The flag then needs checking, and can be explained
  anew. The old words stay, marked with who took them back, when and why, and never cover a flag
  again. Taking one back twice is refused, even if there's a newer one.
- An explanation can't be taken back while it covers no flag. If its flag comes back, it covers that
  again, and can be taken back then.
- The form for a note or a correction says how many other notes' explained flags it would reopen. A
  flag that it clears, or changes to one that's also explained, isn't counted.
- Any repairer may correct a note, and not just its author.
- A note that's struck out stays readable and doesn't count. Correcting it puts it back, unless it
  was moved.
- Anyone on the crew may move a note to any other well, with a reason. It's struck out for that
  reason, and what it now says becomes the other well's next note, entered then by whoever moved it.
  Its earlier versions and its explanations stay with the old note.
- The choice of a well lists all the others by ranch and then by name. A search keeps those that have
  each of its words in either name.
- The old note says "Moved to Barn, Bar K, as note 3", and the new one "Moved from House, Bar K,
  note 2". Each links to the other note, and gives the well's and the ranch's present names.
- A reader gets such a line only while they may see both wells. Any other owner gets no line at all,
  by rule 4. To them the old note is just struck out, with its reason, and the new one just entered.
- The old note can't be put back or moved again. The new one is like any other, and keeps its line
  whatever is done to it. It can be moved back, but then takes its place in the day as a new note
  does, so the well may not be as it was before the move.
- A move is refused if the note is struck out, if the well is its own, or if the note has been
  corrected, struck out or put back since "Move" was pressed. The repairer then has to begin again.
- The pump and the water level that are shown are those of the latest work that noted them. A well's
  screen warns if the pump is below the drilled depth, or if an exact depth isn't under that water.
- A pump is below the drilled depth if the notes' sum is more than that, even when it's only "at
  least". The list then says "Needs checking". The form for a note or a correction gives the same
  warning above its button if that would be so today with the note, which can still be saved. This
  isn't a flag: there's nothing to explain, and the totals above the list take no account of it.
- The page refuses a date after the device's today. The server refuses one that hasn't begun in any
  time zone.
- A note has up to 20 lines, of up to 200 joints each. Lengths are in feet, to two decimals. A
  well's pipe has no limit.
- Ranches have different names, and so do the wells on one ranch. Case, extra spaces, hidden
  characters and the style of an apostrophe or a dash don't make a name different. If two are alike
  already, one has to be renamed before either can be edited. Neither can be deleted.
- Whoever owns a ranch now sees its wells' whole history, remarks included.
- Anyone may create an account. They see nothing, but they're listed under People, and the crew
  can't take a name that they have.
- Inviting someone again ends the link that they have, and mails a new one. A repairer may do that
  until they're named as a ranch's owner, and then only a manager may.
- Anyone can change their own name. A note keeps the name that it was signed with, and doesn't show
  its writer's address.
- "Someone else's name" is one that another account has now, or has ever signed with, going by its
  letters and digits without case or accents. Names that only look alike count as two.
- Nobody on the crew can take someone else's name, or be invited or promoted to the crew with one.
  Nor can their name have hidden characters, or mix Latin, Cyrillic and Greek letters. An owner may
  have any name, since they sign nothing.
- Whoever has a name that another account has signed with has to change it before they can sign. If
  two accounts signed with one name before that was refused, both have to.
- The crew is shown each account by its address and then its name, with a warning if the address has
  letters other than a to z. A search for an owner that has an @ looks only at addresses.
- A ranch's card shows the crew its owners in that way, one to a line. An owner is shown just their
  fellow owners' names, and is sent nobody else's address.
- Under "Choose owners", Enter on typed text picks only the account whose whole address that is,
  ignoring case and spaces around it, and that account is listed first. If there's none, or it's
  chosen already, Enter picks nobody and saves nothing. Any account that's offered can be clicked,
  or reached by the arrow keys and then picked with Enter.
- While that field has text other than spaces, Save saves nothing, keeps the dialog open, and says
  to pick someone or clear the field.
- If a correction's or a strike-out's note, an explanation's flag or the ranch of a well that's
  being moved has changed under the form, the next press is refused, even after signing in again.
  What was typed stays, and the press after that saves unless there's been another change.
- A note or a correction that hasn't been saved stays on the device until it's saved or canceled. If
  someone else has amended that note since, a kept correction is only shown to copy from.
