# Reviews

## 2027-01-08, at 6443566

I found two small bugs. I found no lost data, no leak to a student, and no wrong suspect.

### What I tried
- **Answers.** I sent 1,500 random loops and courses to the built server, with 3 to 60 legs and mostly one reversed bearing. Every verdict, suspect, match and off leg agreed with a separate model of NOTES.md that uses plain trigonometry.
- **The server.** A visitor and a student on the instructors' queries, a repeated hand-in, 30 races of two instructors and a student, a kill and restart, and a saved log that was cut short.
- **Forms.** Sixteen random runs of typing, adding, moving and removing legs, with reloads and restarts between. A return or an acceptance during typing, a new version behind "Accept anyway", double clicks, Back, a demotion with the review open, and a student on an instructor's browser.
- **Text and size.** Decimal commas in four languages, due times at a clock change and in 9999, and names with formulas, quotes, line breaks or NUL. In Chromium, results for 149 students with 60 legs each opened in 0.3 s.

There was no spreadsheet program to open the files in.

### Bugs
1. **With six versions, a phone doesn't say which one is on show.**
   - Input: a student hands in six versions, and the instructor opens the review on a screen 390 px wide.
   - Right answer: the tab "Version 6" is in view and marked. It's the only thing beside the figures that says which version is being judged or downloaded.
   - What it did: it showed version 6's figures under the tabs "Version 1" to "Version 4" and part of a fifth, with none marked. The marked tab was off the screen, at 408 to 466 px. With 20 versions at 1280 px, the tabs end at "Version 14", with no sign that there are more.
2. **"Download" saves nothing if the file's name is too long for the disk.**
   - Input: an exercise whose title is 測 80 times, which the form allows, and a student called "S 20". Press "Download" on the review, in Chromium on Linux.
   - Right answer: the version is saved, as NOTES.md says, under a shorter name if need be.
   - What it did: Chromium canceled the download, whose name has 263 bytes, and the page said nothing. The same exercise's results, whose name has 244, were saved. No title and name in plain ASCII can be that long.

### For the owner to decide
README.md or NOTES.md already names the first six, and I saw each happen.
1. **One reversed bearing on a rectangle can mark the wrong leg off.** The course is 000/80, 090/40, 180/80, 270/40. With a stride of 1.00 m, a student goes backward and reverses leg 2, handing in 090/40, 180/80, 270/40, 180/80. The review says "Leg 4 is off the course", and "Tick the off legs" ticks leg 4. It names both legs as suspects, but doesn't say that two routes tied. Of the 1,500 random loops, 11 were matched to the wrong route, all on thin triangles or near-parallelograms. Should the review say when another route fits about as well?
2. **A faultless sheet can have every leg off.** The course is 000/80, 000/40, 180/70, 180/50. Walked backward, it's 000/50, 000/70, 180/40, 180/80, and the review says "Legs 1 to 4 are off the course". This follows the rule for ties, which the last ticket kept. Should distances break a tie?
3. **A position in a file can be a centimeter out.** With a stride of 0.75 m, a first leg of 004/41 ends 2.14501 m east. The ticket's rounding gives 2.15, and the file has 2.14. By calculation, that's about one in 400 ordinary legs.
4. **A placeholder avoids "Late".** 000/1, 000/1, 000/1 before the due time, and the real loop two hours after it, counts as on time.
5. **A student who is made an instructor can make their own loop close.** Ann set her exercise's tolerance to 99.9%, and the other instructor's review then found that her 60 m gap closes. No screen says who changed it.
6. **The instructor's file has the same name as the student's,** and names the suspects. Handing it on gives them away.
7. **The results' spreadsheet follows the table's search.** After a search for "ann", "Meadow loop.csv" leaves out the rest of the class, and nothing in the file or its name says so.
8. **A sheet can be late in the minute that it's due.** One that's due at 9:00 and comes a few seconds after shows "Due 9:00 AM", a hand-in at "9:00 AM", and "Late". So a due time of 11:59 PM doesn't include that minute.

## 2027-01-08, at bb3bd8f

This second review of the same code looked where the first didn't. I found three small bugs, all on the screen. I found no lost data and no leak to a student. I didn't try the first review's two bugs again, or its checks of the suspects and the matching.

### What I tried
- **Drafts.** A return that comes after a student has changed, added, removed or moved legs and left the form. A changed return, a second tab, a deleted exercise, a disabled account, a session that runs out, and a reload with a course of 60 legs. Every typed figure came back or was listed to copy.
- **Typing, in Chromium.** 36 odd bearings, paces and strides, half-typed and two-digit due dates, 60 legs by keyboard on a slowed processor, dragging legs with the mouse, and a course saved in five more languages. None was saved as a wrong figure.
- **A bad connection.** A lost reply to "Hand in" and then up to two minutes offline, which saved one version. Lost replies to a return and to a new exercise, and a first load at 15 KB/s.
- **Accounts and mail.** 40 races of two admins demoting each other, inviting a member or someone of a higher rank, an expired code, and ADMIN_EMAIL set to a student's. A mail relay that was down through a restart, and then refused one address of three.
- **Leaks.** The HTML that the server draws for each kind of person, a student replaying an instructor's request or attaching its queries to their own, and a request from another site.
- **Upgrading.** Data from the build before courses, at 2974b8d, with its pages still open. Going back to that build was refused, and lost nothing.
- **Size and screens.** 80 students handing in at once, 164 exercises, the results' search, and screens from 320 to 1280 px.

`stet deploy` doesn't run here, so I didn't try the Dockerfile or backups. There was no spreadsheet program, and no browser but headless Chromium.

### Bugs
1. **On a small phone, the form hides a bearing's E or W.**
   - Input: hand in N53.5E/140, S36.5E/130, S53.5W/140, N36.5W/130, and press "Correct it" on a screen 360 px wide.
   - Right answer: each bearing can be read whole. This is where a student checks their figures against their notebook, and east for west is a common slip.
   - What it did: the fields read "N53.…", "S36.…", "S53.…" and "N36.…". A first entry of N53.5W is cut in the same way. At 375 px the two westward bearings are cut, and at 390 px none is. At 320 px, the course's form shows 143.1° as "14…" and 80.00 as "80…". The saved figures are right. The widths may differ with a phone's own font.
2. **Searching the results for "Late" finds no late sheet.**
   - Input: one student hands in before the due time, and three after it. Type "Late" in the results' search.
   - Right answer: the three rows whose Status shows "Late". The search finds "Awaiting", which is in the same cell, and the Status filter has no choice for late sheets.
   - What it did: it said "No results", as if nobody were late.
3. **A long name makes someone else's review wider than a phone.**
   - Input: "María Fernanda Rodríguez de la Cruz Hernández" has the sheet that has waited longest. Open another student's review on a screen 390 px wide.
   - Right answer: the page fits the screen, as the results do with the same name.
   - What it did: the "Next" button ran past the edge, and made the page 437 px wide.

### For the owner to decide
I saw each of these happen. README.md names the fourth.
1. **"Next" can't get past two sheets that are left waiting.** With four waiting, pressing it without deciding went zed, Bo, zed, Bo, and never reached the other two. Should it go on through the pile?
2. **Two students with the same name can't be told apart on the review.** It shows no address, and both of their files are called "Meadow loop - Ann Lee - version 1.csv". Anyone who joins chooses their own name, and nobody can change it afterward.
3. **An untouched form makes a new version if the last one had a note.** "Correct it" starts with a blank note, so "Hand in" then keeps the same figures again, and the review has the note only under History. Without a note, that's refused as the same version. In a scene where every reply to "Hand in" was lost for two minutes while queries worked, pressing it once more did this too. Should a correction start with the last note?
4. **An unsaved course can be read by the next person at that browser.** An instructor typed a leg and signed out, and a student signed in. No screen showed it, but the distance was in the browser's local storage, in plain text. Should signing out erase it?
5. **On a slow first load, a press of "Sign in" is dropped with no message.** At 15 KB/s the form showed after 4 s, before its script had come. Pressing it then did nothing, and a second press later worked. Stet's guide says that it may drop such a press.
