# Closing the Traverse

This is a web app for a geology field camp. Students walk a loop, called a traverse, and note a compass bearing and a number of paces for each leg. As they enter those, the app draws their path and the gap where it should have closed. Instructors see which leg, if any, is a *suspect*, because it would explain the gap if its bearing was written backward. They then accept the sheet, or return particular legs to be walked again.

## Try it
Start the server from this folder. It saves its data in data/, and Ctrl-C stops it.

    ADMIN_EMAIL=ida@example.com ADMIN_PASSWORD=meadow-compass stet run

Once it says that it's listening, open http://127.0.0.1:8080. You'll take turns as Ida, an instructor, and Ann, a student.

1. **Ida sets an exercise.** Sign in as `ida@example.com`, with the password `meadow-compass`. Press "Set an exercise", and enter the title `Meadow loop` and a tolerance of `2`, which allows a gap of 2% of the loop's length. Press "Set exercise", and then "Sign out".
2. **Ann joins.** Press "Create an account", enter `ann@example.com`, the name `Ann` and the password `creek-notebook`, and press "Join". There are no mail settings, so the server prints her code in its terminal, on the line after "Your code to join". Enter it, and press "Join" again.
3. **Ann hands in her loop.** Open "Meadow loop", press "Enter your loop", and enter a stride of `1.00` and these legs.

   | Leg | Bearing | Paces |
   |-|-|-|
   | 1 | 090 | 40 |
   | 2 | 180 | 30 |
   | 3 | 233.1 | 50 |

   She's shown a gap of 60.02 m in a loop of 120.00 m, and nothing about its cause. Press "Hand in", and then "Sign out".
4. **Ida sees the suspect.** Sign in as Ida, open "Meadow loop", and press Ann's name. The review says:

   > Leg 2 is a suspect. If leg 2 was 000° and not 180°, the gap is 0.03 m.

5. **Ida returns that leg.** Tick leg 2, and press "Return leg 2". Ann's sheet now asks her to walk leg 2 again, and her form lets her change only that leg.

## What else it does
An instructor can enter an exercise's course as they measured it, with "Add a course", and change or remove it at any time. The review then shows which of a student's legs are off the course, and whether to check the declination or the stride.

"Download", on a sheet or a review, saves the version on show as a spreadsheet of its legs and where each one ends. On an exercise's results, it saves a row for each student.

Whoever creates an account is a student. Under People, instructors invite and disable students. An admin, such as Ida, is an instructor who also gives out roles, and admins can demote or disable each other.

NOTES.md has the rest of the rules.

## Caveats and limits
**Where a student started, and which way they went, is a guess** from their bearings. Several slips can mislead it, and so can one reversed bearing on a rectangle or a thin triangle, or a course that goes out and back. The wrong legs may then be marked off, even on a faultless sheet, so look at the plot before you return any.

**An instructor's file of a version names the suspects and the off legs,** and has the same name as the student's, which doesn't. So have students download their own.

**Signing out erases whatever was typed in that browser and not saved,** and so does someone else's signing in there, once their page has loaded. Until then, typing lasts through a reload or a lost connection. It may also go once a session has run out, when the site is next opened or reloaded, so sign in again on the screen that's still open to keep it. Closing the browser erases nothing, so sign out before you lend the device.

"Sign out" asks first, and can be canceled, exactly when the browser holds an unsaved loop or course, from any screen or tab. That includes one that's only listed to copy, or whose save was never confirmed. "Sign in with it", after setting a password, signs out too and asks in the same way.

A student has their own figures, so nothing stops them from trying a reversal themselves. The app never tells them which to try, or whether it would pass.

There are some smaller limits too:
- "Next", on a review, goes back and forth between the two sheets that have waited longest, until one is decided.
- The results' spreadsheet has only the rows that the search leaves.
- A correction starts with a blank note, so an untouched form makes a new version if the last had a note.
- Students with the same name look the same on the review, and so do their files' names.
- "Download" may save nothing if the file's name is over about 255 bytes.
- A long name on "Next" can make a review wider than a phone.
- On a slow first load, "Sign in" may need a second press.

## What's proved
`stet prove` checks the proofs, each of which holds for every input. They cover what the server does with each call that doesn't crash, and the two parts of the page that are named below. They trust Stet's store and sign-in, and don't cover the network or the disk. That a form sends what was typed, and that a screen shows the answer, is only tested.

**The saved data keeps its rules.** These hold for every change that the server can make, and each change is checked against them too:
- No version or decision is ever changed or removed.
- Only its student adds a version to a sheet, and never while it's accepted. After a return, only the returned legs can change, unless every leg was returned.
- Only an instructor decides, in their own name, on the newest version of someone else's sheet. A return names at least one leg, and only legs that exist.
- Only instructors change exercises, tolerances and courses.
- A sheet belongs to its student, and its exercise is never deleted. Every exercise has one tolerance. Tolerances and courses belong to the instructors, and are deleted with their exercise.

On data that another build saved, only the last of those is checked. The server won't start if it's broken.

**Secrets stay hidden from students.**
- A student can open their own sheet, and only an instructor can open someone else's, a tolerance or a course.
- When a student lists the exercises, opens their sheet, hands in a version or asks for their name, the answer doesn't depend on any tolerance, on anyone else's sheet, or on a course or whether there is one.
- Setting, changing or deleting an exercise or a course, or deciding on a sheet, never copies one of those secrets to where a student could read it. An instructor can still type it there.
- Only the review and the class results try a bearing reversed, and both refuse a student. On the page, only the review does. This covers the app's one function for reversing a bearing, and wouldn't notice code that did the sum itself.

The second and third cover just the actions that they name, and not those for accounts. They don't cover how long an answer takes, or an open page noticing that something was saved.

**Suspects follow their rule.**
- A leg is named as a suspect exactly when the gap is over the tolerance, and turning that bearing alone by 180° brings it within. The one that leaves the smallest gap comes first.
- The allowed gap is the largest that would pass, and each "gap if reversed" is the gap with just that leg turned. Neither of those, nor the rounded closure error, contradicts whether the loop is said to close.
- A review judges each version, and the class results each student's newest, by that exercise's tolerance as it is now.
- The results list every student who isn't disabled, and everyone who has a sheet, apart from the instructor who is asking. Fetching the accounts for that list, and putting the right name on a row, is only tested.

Measuring a loop's gap and length, on which these rest, is only tested, against plain trigonometry and worked examples.

**Versions are compared with the course by its rules.**
- A version is compared exactly when it has as many legs as the course.
- It's matched to the start and direction that score best, and ties go to forward and then to the lowest station. Going backward reverses the legs' order and turns each bearing. The score, which adds up the bearing differences without the largest, is only tested. The match may not be the way that the student really went.
- A leg is marked off exactly when its bearing or distance differs from its matched course leg by more than the limit. The differences have the right sign and rounding, and never contradict the marks.
- A leg that has the same figures as its matched course leg is never off. Loosening the limits puts no more legs off, and doesn't change the match.
- The review says to check the declination exactly when every bearing is over its limit the same way, and the stride exactly when every distance is. The stride that it suggests is the course's length divided by the paces, to the nearest centimeter, halves up.
- A review compares each version, and the class results each student's newest, with that exercise's course as it is now. The suspects and the versions don't depend on the course.
- An instructor can set or remove a course exactly when the saved one is still the one that they saw. It's saved just as it was sent, and changes no sheet, decision, tolerance or other course.

**Sheets are saved and sent as they are.**
- The first screen is sent every exercise, each with how the person's own sheet for it stands.
- A version or a decision is saved just as it was sent, and on no other sheet.
- A student and their instructors are sent every version as it was kept, in order, each with all of its own decisions and no others.
- A sheet is accepted exactly when its newest decision accepted it, and that's always of its newest version. It's returned until the return is answered, and any other sheet that's been handed in is waiting.
- A sheet is late exactly when its first version came in a later minute than the one that it's due in. That's what the first screen, the sheet, the review and the results are sent.
- A version or a decision is refused if the sheet has changed since it was seen. So is a decision if the course or its limits have.
- From an up-to-date screen, a student can always hand in a first version, or an answer to a return that changes only the returned legs. An instructor can always open someone else's sheet, and accept it or return any of its legs.

**A version's file has its figures.**
- It has a row for each leg, in order, with the version's own bearing and paces, and the paces times the stride.
- East and North add up the legs so far, and only the total is rounded, to the nearest centimeter, halves away from zero. The last row has the totals that the gap is measured from.
- Making and saving the file never calls the server.

How far each leg goes east and north is only tested. It uses sines to six decimals, so now and then a position is a centimeter from what a calculator gives, or more on a loop of over 20 km.

## What's only tested
`stet test --scripts` runs the tests, which need Node 22.15 or later, and Chromium. They try each of these on some inputs, and nothing proves them.
- The whole server, on every route, tells a student nothing about suspects, the tolerance, the course or another's sheet. The tests change each secret, and compare all that a student is sent. They use waiting, returned and accepted sheets, tolerances in both units, and two courses and none.
- A student who asks for a course is refused in the same words whether or not there is one.
- A course is saved whole through crashes and disk faults, and one with a bad figure is refused.
- A visitor sees nothing of the camp.
- Signing out, or the next person's signing in, leaves nothing of a course or of anyone's typing in the site's storage, and "Sign out" warns when it should. test/shared_browser.mjs reads all that the site has stored in Chromium. It doesn't look at the browser's own files on the disk.
- A loop or a course that was typed before an upgrade, and not saved, comes back in its form.
- A version or a decision is saved unchanged, and just once, through lost replies, crashes, disk faults and power cuts.
- The exercises are listed newest first, the first screen's counts are right, and the results list nobody extra.
- Bearings are read as they were meant, and a gap's azimuth and a course's own gap are right.
- A decision is refused once the tolerance has changed, and of several people who change the same sheet or course at once, just one succeeds.
- People can join, sign in, be invited and reset their passwords.
- A version's file is of the version on show, has the right name, headings and remarks, and reads back as CSV. Its positions are close to plain trigonometry's, its last row is as far from the start as the gap says, and pressing "Download" leaves the sheet as it was.
- From 320 px up, a leg's figures are whole in a form, and the version on show is named in view. That's measured in Chromium, with a touch screen and without, and a phone's own font may be a little wider.

Everything else on the page is only tested too, including the plots, and the results' search and spreadsheet.

That only instructors set someone else's name isn't proved either, but is checked on every change.

## Where things are
- share/ has the bearings, the geometry and a course's type, which the page and the server both use.
- src/ is the server. Start with suspects.stet and sheet.stet. matching.stet and comparison.stet check a version against a course. state.stet has the saved data and its rules, access.stet says who may see what, and privacy.stet proves that students learn no secret.
- site/src/ is the page, which starts in app.stet. Each file whose name ends in _screen or _screens has screens, and the rest have their parts. A student's form of legs is in entry.stet, and leg_form.stet has what it shares with a course's.
- Tests are in the .tests files. Those that open the page against the server are in src/, and their helpers are in src/helpers/. test/ has scripts that run the built server.

The page uses Stet's look, data_table, sortable, zoomable, tabs, dialog, toasts and icons. It leaves out these parts, which might seem to fit:
- Legs are entered in a form, and not in data_table's grid. A form keeps an unfinished loop through a reload, and explains each mistake beside its field.
- Versions aren't compared in diff_view, which compares text. A changed figure is struck through in the table of legs instead.
- A plot and its figures aren't in panes, which fill a fixed space. These screens have to stack and scroll on a phone.

## Putting it online
Stet's pages are experimental. A build from before courses may refuse data that this one has saved, so back it up before you upgrade.

For a hosting service, run `stet release --verify --target x86_64-linux-gnu` and then `stet deploy docker`, which adds a Dockerfile and out/backup. Ship everything in out/, and give it these settings. `stet doc DEPLOY BACKUPS` has the rest.
- HOST=0.0.0.0 serves other machines, and PORT is 8080 by default. HOSTS lists the names that people call it by, separated by commas, such as notes.example.com or a router's nas.lan or nas.fritz.box. The server refuses any other, apart from an address or a local name such as localhost.
- STET_BEHIND_PROXY=https says that a proxy in front of it handles TLS. With no proxy, as on a local network, set it to `none`. Passwords and cookies then travel unencrypted.
- DATA is the folder that it saves in, which has to be on a disk that lasts. After the first start, set DATA_THERE=1, so that it won't start empty if that disk is missing. Back it up with `out/backup --from FOLDER --to NEW_FOLDER`, and never with cp.
- ADMIN_EMAIL and ADMIN_PASSWORD add an admin. Use an address that's yours, since its mail can reset the password. If no admin can sign in, a new address adds another.
- SMTP is the mail relay's HOST:PORT, and SMTP_LOGIN is user:password@HOST if it needs a login. MAIL_FROM is the sender's address, and SITE_URL is where a mail's links lead.
