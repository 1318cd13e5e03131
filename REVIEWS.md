# Reviews

## 2027-01-08, at 6443566

I found two small bugs. I found no lost data, no leak to a student, and no wrong suspect.

### What I tried
- **Answers.** I sent 1,500 random loops and courses to the built server, with 3 to 60 legs and mostly one reversed bearing. Every verdict, suspect, match and off leg agreed with a separate model of NOTES.md that uses plain trigonometry.
- **The server.** A visitor and a student on the instructors' queries, a repeated hand-in, 30 races of two instructors and a student, a kill and restart, and a saved log that was cut short.
- **Forms.** Sixteen random runs of typing, adding, moving and removing legs, with reloads and restarts between. A return or an acceptance during typing, a new version behind "Accept anyway", double clicks, Back, a demotion with the review open, and a student on an instructor's browser.
- **Text and size.** Decimal commas in four languages, due times at a clock change and in 9999, and names with formulas, quotes, line breaks or NUL. In Chromium, results for 149 students with 60 legs each opened in 0.3 s.

There was no spreadsheet program to open the files in.

### Bugs
1. **With six versions, a phone doesn't say which one is on show.**
   - Input: a student hands in six versions, and the instructor opens the review on a screen 390 px wide.
   - Right answer: the tab "Version 6" is in view and marked. It's the only thing beside the figures that says which version is being judged or downloaded.
   - What it did: it showed version 6's figures under the tabs "Version 1" to "Version 4" and part of a fifth, with none marked. The marked tab was off the screen, at 408 to 466 px. With 20 versions at 1280 px, the tabs end at "Version 14", with no sign that there are more.
2. **"Download" saves nothing if the file's name is too long for the disk.**
   - Input: an exercise whose title is 測 80 times, which the form allows, and a student called "S 20". Press "Download" on the review, in Chromium on Linux.
   - Right answer: the version is saved, as NOTES.md says, under a shorter name if need be.
   - What it did: Chromium canceled the download, whose name has 263 bytes, and the page said nothing. The same exercise's results, whose name has 244, were saved. No title and name in plain ASCII can be that long.

### For the owner to decide
README.md or NOTES.md already names the first six, and I saw each happen.
1. **One reversed bearing on a rectangle can mark the wrong leg off.** The course is 000/80, 090/40, 180/80, 270/40. With a stride of 1.00 m, a student goes backward and reverses leg 2, handing in 090/40, 180/80, 270/40, 180/80. The review says "Leg 4 is off the course", and "Tick the off legs" ticks leg 4. It names both legs as suspects, but doesn't say that two routes tied. Of the 1,500 random loops, 11 were matched to the wrong route, all on thin triangles or near-parallelograms. Should the review say when another route fits about as well?
2. **A faultless sheet can have every leg off.** The course is 000/80, 000/40, 180/70, 180/50. Walked backward, it's 000/50, 000/70, 180/40, 180/80, and the review says "Legs 1 to 4 are off the course". This follows the rule for ties, which the last ticket kept. Should distances break a tie?
3. **A position in a file can be a centimeter out.** With a stride of 0.75 m, a first leg of 004/41 ends 2.14501 m east. The ticket's rounding gives 2.15, and the file has 2.14. By calculation, that's about one in 400 ordinary legs.
4. **A placeholder avoids "Late".** 000/1, 000/1, 000/1 before the due time, and the real loop two hours after it, counts as on time.
5. **A student who is made an instructor can make their own loop close.** Ann set her exercise's tolerance to 99.9%, and the other instructor's review then found that her 60 m gap closes. No screen says who changed it.
6. **The instructor's file has the same name as the student's,** and names the suspects. Handing it on gives them away.
7. **The results' spreadsheet follows the table's search.** After a search for "ann", "Meadow loop.csv" leaves out the rest of the class, and nothing in the file or its name says so.
8. **A sheet can be late in the minute that it's due.** One that's due at 9:00 and comes a few seconds after shows "Due 9:00 AM", a hand-in at "9:00 AM", and "Late". So a due time of 11:59 PM doesn't include that minute.
