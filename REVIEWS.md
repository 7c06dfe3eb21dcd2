# Reviews

## 2027-01-09, of f258958

### What I tried
- **The built server:** about 1,900 random notes, corrections, strike-outs and moves on 12 wells, from 8 callers at once, with four kills. Each well's depth, flags and oldest pipe matched a model that I wrote apart, every move had both ends, and an owner was sent nothing of a neighbor's. A visitor, a stranger's ids, extreme numbers and the largest notes did no harm. With its data file cut in half, it started with the earlier half, and warned in its log.
- **The page, in scenes:** lost replies, dead spots, reloads, Back, two tabs, yesterday's draft, a session that ends, and a colleague's change under an open form. Also odd numbers, dates and names, three other language settings, another time zone, and pictures of a deep well on a desk and a phone.

### Bugs, worst first
Joints are 21 ft of 1¼ in galvanized, and a year alone means January 1. House has note 1, a pull of 2010 with 15 new, and note 2, of 2020, which adds 2 at the top. It's 357 ft.

**1. After signing in again, a repairer undoes a colleague's correction without being stopped.**
- Input: Ray opens "Correct note 2", and changes only the remarks. His session ends with the form open, as every session does 30 days after its sign-in. Changing his password on another device does it too. Tom then corrects note 2 to add 5, so House is 420 ft. Ray signs in, in the dialog over his form, and presses "Save correction" once.
- Right answer: that press is refused with "this has changed since you opened it", and House stays 420 ft. That's what happens if his session doesn't end, or if Tom corrects the note before it does. NOTES.md says that once someone else has amended a note, a kept correction "is only shown to copy from".
- What it did: it saved Ray's old "add 2" as version 3, with no warning, and House went back to 357 ft, shown as exact. Tom's version can still be read, and the form had begun to show it, with "Today's depth goes from 420 ft to 357 ft".
- With the same steps, these also went through at the first press:
  - If Tom struck note 2 out, Ray's correction put it back, from 315 ft to 357 ft.
  - An open "Strike out" dialog struck out Tom's new version.
  - House also has a count of 16 in 2022, with 1 missing. Ray is typing "One joint was scrapped" under "Explain", and Tom corrects note 2 to add 9. Ray's words were saved as explaining 8 missing joints, and the well had no flag left to check.

**2. Some styles of apostrophe and dash still make a second ranch of one name.**
- Input: add the ranch `O'Brien`, and then `OʼBrien` (U+02BC), `O´Brien` (U+00B4, a key on Spanish keyboards) or ``O`Brien``. Or add `1-2`, and then `1−2` (U+2212).
- Right answer: the second is refused. NOTES.md says that "the style of an apostrophe or a dash" doesn't make a name different.
- What it did: it added each. It also added a ranch whose whole name is the hidden character U+200E.

**3. The Ranches screen shows who owns a ranch only by a name that the owner chose.**
- Input: Ann, who owns Bar K, changes her name to Bo Smith. A manager opens Ranches.
- Right answer: her address comes first. NOTES.md says that "the crew is shown each account by its address and then its name".
- What it did: it said "Owned by Bo Smith", with no address.

### For the owner to decide
Each of these follows the written rules, and could still hurt someone. I saw each one.
- **Moving a note back doesn't always undo its move.** It returns with a new number, so it applies after that day's other pulls and changes. A pull of 15 new and then "add 2", both on one day, make 357 ft. Move the pull away and back, and the well is 315 ft, with a flag. With "remove 2" and then "add 2" at the bottom on one day, moving the first away and back turns the two new joints into ones of 2010, with no flag. Should a note that comes back keep its place in the day, or the crew be able to order a day's notes?
- **Miscounting by one joint hides how old the pipe is.** A well has 10 joints since 2010, and then a count of 11 in 2022. Its oldest pipe becomes "2022 or earlier", and the list sorts by that date. Should the oldest date on record still be given?
- **One repairer can sign almost as another.** "Ray 0rtiz" signed a note beside Ray Ortiz's, and an owner sees only those names. Should a manager have to approve a change of name on the crew?
- **A stranger can hold a name that the crew needs.** Someone joined and took the name Sue Diaz, and inviting the real Sue Diaz as a repairer was then refused. Should only the crew's names be held?
- **A move's reason can name a neighbor's well.** Bar K's owner read "Belongs on Tank, Lazy J", which is a natural thing to type. Should owners see that reason?

## 2027-01-09, a second review, of 5ce7fdc

The code hasn't changed since the review above, so its bugs and questions are still open. I found no wrong depth, flag or age, and no lost note.

### What I tried
- **Upgrades:** data saved by each of four earlier builds, back to ef45074, with about 240 notes, corrections, strike-outs and an explained flag. It read the same in this build. Sessions and invitations still worked, and so did moving an old note and taking back an old explanation.
- **Size, on the built server in Chromium:** 1,000 ranches, 3,000 wells and 45,000 notes, with 315 on one well. The list, Ranches, that well and the choice of a well each opened in under a second.
- **Accounts:** choosing owners, inviting again, joining when invited, odd addresses and names, two managers who demote or disable each other at once, and restarts with ADMIN_EMAIL demoted, disabled or changed.
- **The page, in scenes:** the list's search and ranch filter, two people editing one well, and changing the pick in the Move dialog. Drafts on a shared device, with its storage full, and with reordered lines. A correction that went stale in a hidden tab, a dead spot or a restart was stopped each time. Also 300 random steps, and pictures in dark mode, in print and on a phone.
- **Not tried:** the Dockerfile and out/backup. `stet release` passes, but the tools for `--verify` and `stet deploy` weren't installed.

### Bugs, worst first

**1. Typing an owner's exact address and pressing Enter can give the ranch to someone else.**
- Input: joann@example.com creates an account, and later ann@example.com does. A manager opens "Choose owners" for Bar K, types all of `ann@example.com`, presses Enter, and presses Save.
- Right answer: Ann owns Bar K, and Joann sees nothing. The dialog says "Go by the email address", and the manager gave it exactly. Rule 4 says that owners see only their own wells.
- What it did: it picked Joann, who could then list Bar K's wells, and Ann couldn't. The dialog did show Joann's address before Save, but a second Enter saves at once. Anyone may join, so a stranger can set this up. jimbo@example.com, named Bo Smith, got Lazy J in place of bo@example.com, and Ranches then said "Owned by Bo Smith" (bug 3 above).

**2. "Choose owners" drops an address that was typed but not picked, and closes as if it had saved it.**
- Input: a manager opens "Choose owners" for Lazy J, types all of `bo@example.com`, which is Bo's address, and clicks Save.
- Right answer: Bo is added, or the dialog stays open and says to pick him. The Move dialog takes a well's whole name, and otherwise says "Choose one of the options."
- What it did: it closed with no message, and Bo got no wells. The only sign is that the ranch's card hasn't changed.

**3. The list's search finds nothing for words that a row shows.**
- Input: House's row shows "at least 1,260 ft" and "Jan 1, 2010 or earlier", and Tank's shows "Not known". Search for `1,260 ft`, `at least`, `or earlier` or `not known`. Or search for `357 ft`, with a well that shows just that.
- Right answer: those rows. The search does go by those columns, since `1,260` and `357` find them.
- What it did: it listed no wells.

**4. Two different names in Devanagari count as one.**
- Input: a manager invites कमल (Kamal) as a repairer, and then कोमल (Komal).
- Right answer: both are invited. NOTES.md goes by "letters and digits without case or accents", and these differ by a vowel.
- What it did: it refused the second, with "Someone else goes by that name".

### For the owner to decide
Each of these follows the written rules, and I saw each one. House is as in the review above.
- **One job that's entered twice counts twice, with no warning.** Tom had entered "add 2" for 2020. Ray entered it too, with the same date, line, water level and remarks. House went from 357 ft to 399 ft, exact and "In order". Should the form say that such a note is there already?
- **The list says "In order" of a well whose pump is below its bottom.** House is drilled to 400 ft, and Ray typed 20 joints for 2. The form gave the new depth and no warning, and the list said "777 ft" and "In order". Only the well's own screen warns. Should the form and the list warn too?
- **One tap makes anyone a manager.** Every row under People has "Make manager", even a stranger's, and nothing asks first. The stranger whom I promoted then disabled the first manager. Should that button ask?
- **A note on the wrong ranch stays readable there for good.** One with the remark "Lazy J gate code 4471" was entered on Bar K's House, and moved to Lazy J. Bar K's owner still reads it. Should a manager be able to hide a moved note's words from the old well's owners?
- **A count that finds the string in another order isn't flagged.** The notes had 10 galvanized above 5 PVC, and a count found the PVC on top. The drawing follows the count, and nothing says that they differ. Should that be pointed out?
