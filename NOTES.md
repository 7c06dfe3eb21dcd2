# Notes

## Open questions
The brief is silent on these, so each has an answer for now.

- **Can an explanation be taken back while it covers no flag?** No, since it isn't hiding anything.
  If its flag comes back, it covers that again, and can be taken back then.
- **May a repairer invite someone again?** That ends the link that they have, and mails a new one.
  So by rule 7, once they're named as a ranch's owner only a manager may. Until then a repairer may.

## Who may do what
| Person | May |
|-|-|
| A visitor | Sign in, or create an account, which starts as an owner with no ranch |
| An owner | Read the wells of their own ranches, with every note, correction and flag |
| A repairer | Read every well. Add and edit ranches and wells. Enter, correct and strike out notes, explain flags, and take explanations back. Invite owners |
| A manager | All of that. Say who owns a ranch, move a well to another ranch, give out roles, disable an account or let it back in, and withdraw an invitation |

## Rules that must always hold
1. Notes apply in order of the work date, whatever order they were entered in.
2. A note dated before the latest full count never changes today's depth.
3. A count that disagrees with the earlier history is flagged, and the count is believed.
4. Owners see only their own wells, and can't tell that any other exists.
5. Nothing that was written in a note is ever changed or lost. A correction is a new version, and
   the original stays readable.
6. Only the crew changes the records, and nobody writes in someone else's name.
7. Only a manager lets anyone see a well, or stops them.
8. No note is dated in the future.
9. A depth is given as exact only when a full count stands behind it.
10. A flag counts as explained only while an explanation of it hasn't been taken back, and nothing
    that was written about it is lost.

## Other rules that a user would notice
- The pump's depth is the length of all the pipe, from the wellhead to the top of the pump.
- Until a full count applies, the notes' sum is only the least that the depth can be. It's given as
  "at least 42 ft", or if it's 0 as "not known", with no pump drawn. The drawing doesn't say where
  each run ends, and the well's screen says that there may be more pipe. A count that's struck out
  settles nothing. The list sorts by the sum either way.
- A first count is flagged if there are earlier changes and they don't add up to it, and isn't if
  nothing about pipe comes before it.
- The repairer says whether a full count is of what came out or of what went back in. On one date, a
  count of what came out applies first, then the changes, and then a count of what went back in.
  Notes that still tie apply in the order that they were first entered.
- Joints are of one kind if their length, size and material all match. Pipe is added at the top or
  the bottom, and a removal takes the matching joints nearest the end that it names.
- A note that removes pipe that the history doesn't have is accepted, since the note that added the
  pipe may not have been entered yet. It takes out what matches, and is flagged.
- A count is compared with the history by how many joints of each kind it has, and not their order.
- A repairer may explain a flag. It stays on the note but no longer needs checking, unless a later
  entry changes what's amiss. The explanation stays readable either way.
- Anyone on the crew may take back the explanation that covers a flag, with a reason of up to 300
  characters, and that's signed as a note is. The flag then needs checking, and can be explained
  anew. The old words stay, marked with who took them back, when and why, and never cover a flag
  again. Taking one back twice is refused, even if there's a newer one.
- The form for a note or a correction says how many other notes' explained flags it would reopen. A
  flag that it clears, or changes to one that's also explained, isn't counted.
- Any repairer may correct a note, and not just its author.
- A note that's struck out stays readable and doesn't count. Correcting it puts it back.
- The pump and the water level that are shown are those of the latest work that noted them. A well's
  screen warns if the pump is below the drilled depth, or if an exact depth isn't under that water.
- The page refuses a date after the device's today. The server refuses one that hasn't begun in any
  time zone.
- A note has up to 20 lines, of up to 200 joints each. Lengths are in feet, to two decimals. A
  well's pipe has no limit.
- Ranches have different names, and so do the wells on one ranch. Case, extra spaces, hidden
  characters and the style of an apostrophe or a dash don't make a name different. If two are alike
  already, one has to be renamed before either can be edited. Neither can be deleted.
- Whoever owns a ranch now sees its wells' whole history, remarks included.
- Anyone may create an account. They see nothing, but they're listed under People, and the crew
  can't take a name that they have.
- Anyone can change their own name. A note keeps the name that it was signed with, and doesn't show
  its writer's address.
- "Someone else's name" is one that another account has now, or has ever signed with, going by its
  letters and digits without case or accents. Names that only look alike count as two.
- Nobody on the crew can take someone else's name, or be invited or promoted to the crew with one.
  Nor can their name have hidden characters, or mix Latin, Cyrillic and Greek letters. An owner may
  have any name, since they sign nothing.
- Whoever has a name that another account has signed with has to change it before they can sign. If
  two accounts signed with one name before that was refused, both have to.
- The crew is shown each account by its address and then its name, with a warning if the address has
  letters other than a to z. A search for an owner that has an @ looks only at addresses.
- A note or a correction that hasn't been saved stays on the device until it's saved or canceled. If
  someone else has amended that note since, a kept correction is only shown to copy from.
