# Reviews

## 2027-01-09, of f258958

### What I tried
- **The built server:** about 1,900 random notes, corrections, strike-outs and moves on 12 wells, from 8 callers at once, with four kills. Each well's depth, flags and oldest pipe matched a model that I wrote apart, every move had both ends, and an owner was sent nothing of a neighbor's. A visitor, a stranger's ids, extreme numbers and the largest notes did no harm. With its data file cut in half, it started with the earlier half, and warned in its log.
- **The page, in scenes:** lost replies, dead spots, reloads, Back, two tabs, yesterday's draft, a session that ends, and a colleague's change under an open form. Also odd numbers, dates and names, three other language settings, another time zone, and pictures of a deep well on a desk and a phone.

### Bugs, worst first
Joints are 21 ft of 1¼ in galvanized, and a year alone means January 1. House has note 1, a pull of 2010 with 15 new, and note 2, of 2020, which adds 2 at the top. It's 357 ft.

**1. After signing in again, a repairer undoes a colleague's correction without being stopped.**
- Input: Ray opens "Correct note 2", and changes only the remarks. His session ends with the form open, as every session does 30 days after its sign-in. Changing his password on another device does it too. Tom then corrects note 2 to add 5, so House is 420 ft. Ray signs in, in the dialog over his form, and presses "Save correction" once.
- Right answer: that press is refused with "this has changed since you opened it", and House stays 420 ft. That's what happens if his session doesn't end, or if Tom corrects the note before it does. NOTES.md says that once someone else has amended a note, a kept correction "is only shown to copy from".
- What it did: it saved Ray's old "add 2" as version 3, with no warning, and House went back to 357 ft, shown as exact. Tom's version can still be read, and the form had begun to show it, with "Today's depth goes from 420 ft to 357 ft".
- With the same steps, these also went through at the first press:
  - If Tom struck note 2 out, Ray's correction put it back, from 315 ft to 357 ft.
  - An open "Strike out" dialog struck out Tom's new version.
  - House also has a count of 16 in 2022, with 1 missing. Ray is typing "One joint was scrapped" under "Explain", and Tom corrects note 2 to add 9. Ray's words were saved as explaining 8 missing joints, and the well had no flag left to check.

**2. Some styles of apostrophe and dash still make a second ranch of one name.**
- Input: add the ranch `O'Brien`, and then `OʼBrien` (U+02BC), `O´Brien` (U+00B4, a key on Spanish keyboards) or ``O`Brien``. Or add `1-2`, and then `1−2` (U+2212).
- Right answer: the second is refused. NOTES.md says that "the style of an apostrophe or a dash" doesn't make a name different.
- What it did: it added each. It also added a ranch whose whole name is the hidden character U+200E.

**3. The Ranches screen shows who owns a ranch only by a name that the owner chose.**
- Input: Ann, who owns Bar K, changes her name to Bo Smith. A manager opens Ranches.
- Right answer: her address comes first. NOTES.md says that "the crew is shown each account by its address and then its name".
- What it did: it said "Owned by Bo Smith", with no address.

### For the owner to decide
Each of these follows the written rules, and could still hurt someone. I saw each one.
- **Moving a note back doesn't always undo its move.** It returns with a new number, so it applies after that day's other pulls and changes. A pull of 15 new and then "add 2", both on one day, make 357 ft. Move the pull away and back, and the well is 315 ft, with a flag. With "remove 2" and then "add 2" at the bottom on one day, moving the first away and back turns the two new joints into ones of 2010, with no flag. Should a note that comes back keep its place in the day, or the crew be able to order a day's notes?
- **Miscounting by one joint hides how old the pipe is.** A well has 10 joints since 2010, and then a count of 11 in 2022. Its oldest pipe becomes "2022 or earlier", and the list sorts by that date. Should the oldest date on record still be given?
- **One repairer can sign almost as another.** "Ray 0rtiz" signed a note beside Ray Ortiz's, and an owner sees only those names. Should a manager have to approve a change of name on the crew?
- **A stranger can hold a name that the crew needs.** Someone joined and took the name Sue Diaz, and inviting the real Sue Diaz as a repairer was then refused. Should only the crew's names be held?
- **A move's reason can name a neighbor's well.** Bar K's owner read "Belongs on Tank, Lazy J", which is a natural thing to type. Should owners see that reason?
