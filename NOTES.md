# Notes

## Open questions
The brief is silent on these, so each has an answer for now.

- **Is a full count of what came out, or of what went back in?** The repairer says which. On one
  date, a count of what came out applies first, then the changes, and then a count of what went
  back in. Notes that still tie apply in the order that they were first entered.
- **What if a note removes pipe that the history doesn't have?** It's accepted, since the note that
  added the pipe may not have been entered yet. It takes out what matches, and is flagged.
- **Is a well empty before its first note?** Yes. So a first count is flagged if there are earlier
  changes and they don't add up to it, and isn't if nothing about pipe comes before it.
- **Who may correct a note?** Any repairer, and not just its author.

## Who may do what
| Person | May |
|-|-|
| A visitor | Sign in, or create an account, which starts as an owner with no ranch |
| An owner | Read the wells of their own ranches, with every note, correction and flag |
| A repairer | Read every well. Add and edit ranches and wells. Enter, correct and strike out notes, and explain flags. Invite and disable owners |
| A manager | All of that. Say who owns a ranch, move a well to another ranch, and give out roles |

## Rules that must always hold
1. Notes apply in order of the work date, whatever order they were entered in.
2. A note dated before the latest full count never changes today's depth.
3. A count that disagrees with the earlier history is flagged, and the count is believed.
4. Owners see only their own wells, and can't tell that any other exists.
5. Nothing that was written in a note is ever changed or lost. A correction is a new version, and
   the original stays readable.
6. Only the crew writes, and nobody writes in someone else's name.
7. Only a manager decides who sees a well.
8. No note is dated in the future.
