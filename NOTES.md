# Notes

## Open questions
None.

## Rules that must always hold
1. Notes apply in order of the work date, whatever order they were entered in.
2. A note dated before the latest pull or full count may change ages, but never today's pipe or
   depth.
3. A count that disagrees with the earlier history is flagged, and the count is believed.
4. Owners see only their own wells, and can't tell that any other exists.
5. Nothing that was written in a note is ever changed or lost. A correction is a new version, and
   the original stays readable.
6. Only the crew changes the records, and nobody writes in someone else's name.
7. Only a manager lets anyone see a well, or stops them.
8. No note is dated in the future.
9. A depth is given as exact only when a full count stands behind it.
10. A flag counts as explained only while an explanation of it hasn't been taken back, and nothing
    that was written about it is lost.
11. Pipe is never shown as newer than the notes make it. A joint's date lacks "or earlier" only if a
    standing note of that date put it in.
12. Every joint that came out in a pull is either put back or left out, and what went in is exactly
    those put back and the new ones.
13. A note's move happens on both wells or on neither, and a moved note never counts on both.
14. A note arrives saying just what it said when it was moved.
15. A ranch goes only to an account that the manager picked, or whose whole address they typed.
16. Nobody's save replaces or explains something that changed under their open form, until they've
    been told that it changed.
17. The list never says "In order" of a well whose pump is below its drilled depth.

## Other rules that a user would notice

### Who may do what
| Person | May |
|-|-|
| A visitor | Sign in, or create an account, which starts as an owner with no ranch |
| An owner | Read the wells of their own ranches, with every note, correction and flag |
| A repairer | Read every well. Add and edit ranches and wells. Enter notes, and correct, strike out or move anyone's. Explain flags, and take back anyone's explanation. Invite owners |
| A manager | All of that. Say who owns a ranch, move a well to another ranch, give out roles, disable an account or let it back in, and withdraw an invitation |

- Someone who creates an account is listed under People, though they see nothing yet.
- Whoever owns a ranch now sees its wells' whole history, remarks included.
- Inviting someone again ends the link that they have, and mails a new one. A repairer may do that
  until they're named as a ranch's owner, and then only a manager may.

### What a note says
- A note has up to 20 lines, of up to 200 joints each. Lengths are in feet, to two decimals. The
  page refuses a date after the device's today, and the server one that hasn't begun in any time
  zone.
- Joints are of one kind if their length, size and material all match. Pipe is added at the top or
  the bottom, and a removal takes the matching joints nearest the end that it names.
- A pull, "Pulled the whole string", is a full count, and what went in becomes the string. It has at
  least one line, from the top down, and each is put back, left out or new. The note and its preview
  give the joints and feet that came out and went in, and how many were put back, left out and new.
- Any other full count says whether it's of what came out or of what went back in. On one date, a
  count of what came out applies first, then the changes and pulls, and then a count of what went
  back in. Notes that still tie apply in the order that they were first entered.
- A note that's struck out doesn't count. Correcting it puts it back, unless it was moved.

### Depth
- The pump's depth is the length of all the pipe, from the wellhead to the top of the pump. Until a
  full count applies, the notes' sum is only the least that it can be. It's then given as "at least
  42 ft", or if it's 0 as "not known", with no pump drawn. The drawing doesn't say where each run
  ends, and both it and the well's screen show that there may be more pipe. The list sorts by the
  sum either way.
- The pump and the water level that are shown are those of the latest work that noted them. A well's
  screen warns if an exact depth isn't under that water.
- A pump is below the drilled depth if the notes' sum is more than that, even when it's only "at
  least". The well's screen then warns, and the list says "Needs checking". A note's form warns
  above its button if that would be so today with the note, which can still be saved. This isn't a
  flag: there's nothing to explain, and the totals above the list don't count it.

### Ages
- A joint that a change adds, or that's new in a pull, has been in the well "since" that note's
  date. Notes can't tell two joints of one kind apart. So where a count, or what came out in a pull,
  has just as many joints of a kind as the history, they're taken to be the same joints, and keep
  their dates in order from the top. A swap or a reordering that nobody noted goes unseen. Where the
  numbers differ, even by one, all the joints of that kind are since that note's date "or earlier".
  Their older dates come back if the notes are mended to add up, but not if the flag is only
  explained.
- "Pipe by age" lists the string that's drawn, from the top, with neighbors of one kind and one
  wording of date on one row. It's there for an earlier note and in a form's preview too.
- A well's "Oldest pipe" is the earliest date of any joint, with "or earlier" if any joint has that
  or no full count applies. With no pipe it's blank. The list sorts it by the date alone.

### Flags and explanations
- A count, or what came out in a pull, is compared with the history by how many joints of each kind
  it has, and not their order. Its flag gives both totals. Even a first count is flagged if earlier
  changes don't add up to it, but not if nothing about pipe comes before it.
- A note that removes pipe that the history doesn't have is accepted, since the note that added the
  pipe may not have been entered yet. It takes out what matches, and is flagged.
- An explanation covers just the flag that it was written for, which stays on its note but no longer
  needs checking. If a later entry changes what's amiss, the flag needs checking again, and if the
  old flag comes back, the explanation covers it again.
- An explanation can be taken back once, and only while it covers a flag. That takes a reason of up
  to 300 characters, and is signed as a note is. The flag can then be explained anew, and the old
  words are marked with who took them back, when and why.

### Moving a note
- A standing note can be moved to any other well, with a reason. It's struck out for that reason,
  and can't be put back or moved again. What it says becomes the other well's next note, entered
  then by whoever moved it, without its earlier versions or its explanations. The new note is like
  any other. So it can be moved back, but then takes its place in the day as a new note does, and
  the well may not be as it was before the move.
- The choice of a well lists all the others by ranch and then by name. A search keeps those that
  have each of its words in either name.
- The old note says "Moved to Barn, Bar K, as note 3", and the new one "Moved from House, Bar K,
  note 2", whatever is done to it later. Each line links to the other note, and gives the well's and
  the ranch's present names. A reader gets it only while they may see both wells. To any other
  owner, by rule 4, the old note is just struck out, with its reason, and the new one just entered.

### Forms
- For a pull or a count, "Start from the record" replaces the form's lines with the string as it
  stood just before that note would apply: a line for each row of its age table, all put back in a
  pull. It's offered only when the date is filled in, that string is exact and has pipe, and its
  rows fit a note's limits. The lines then change only when they're edited or it's pressed again.
- A note's form says how many other notes' explained flags it would reopen. A flag that it clears,
  or changes to one that's also explained, isn't counted.
- If a correction's or a strike-out's note, an explanation's flag or the ranch of a well that's
  being moved has changed under the form, the next press is refused, even after signing in again.
  What was typed stays, and the press after that saves unless there's been another change. Moving a
  note is stricter: if it has been corrected, struck out or put back since "Move" was pressed, the
  repairer has to begin again.
- A note or a correction that hasn't been saved stays on the device until it's saved or canceled. If
  someone else has amended that note since, a kept correction is only shown to copy from.

### Ranches and their owners
- Ranches have different names, and so do the wells on one ranch. Case, extra spaces and hidden
  characters don't make a name different, and nor does ‘ or ’ for ', or a printer's hyphen or dash,
  such as – or —, for -. If two are alike already, one has to be renamed before either can be
  edited. Neither a ranch nor a well can be deleted.
- The crew is shown each account by its address and then its name, with a warning if the address has
  letters other than a to z. A ranch's card gives them its owners in that way, one to a line. An
  owner is shown just their fellow owners' names, and is sent nobody else's address.
- Under "Choose owners", a search that has an @ looks only at addresses. Any account that's offered
  can be clicked, or reached by the arrow keys and then picked with Enter. Otherwise Enter on typed
  text picks only the account whose whole address that is, ignoring case and spaces around it, and
  that account is listed first. If there's none, or it's chosen already, Enter picks nobody and
  saves nothing. While the field has text other than spaces, Save saves nothing, keeps the dialog
  open, and says to pick someone or clear the field.

### People's names
- Anyone can change their own name. A note keeps the name that it was signed with, and doesn't show
  its writer's address.
- Nobody on the crew can take someone else's name, or be invited or promoted to the crew with one.
  That's a name that any other account has now, even a stranger's, or has ever signed with. Only its
  letters and digits count, without case, accents or any other mark that's added to a letter. Nor
  can a name on the crew have hidden characters, or mix Latin, Cyrillic and Greek letters. An owner
  may have any name, since they sign nothing.
- Whoever has a name that another account has signed with has to change it before they can sign. If
  two accounts signed with one name before that was refused, both have to.
