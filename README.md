# Closing the Traverse

A web app for a geology field camp. Students enter the bearings and paces of a loop that they've walked, and see its path and the gap where it should have closed. Instructors see which leg, if any, explains the gap by having been written backward. They then accept the sheet, or return particular legs to be walked again.

    ADMIN_EMAIL=you@example.com ADMIN_PASSWORD=… stet run --watch

Open http://127.0.0.1:8081, sign in with those, and set an exercise. Students create their own accounts, with a code that's mailed to them, or printed if there are no mail settings. Under People, instructors invite and disable students, and admins make instructors. Admins can also demote or disable each other.

NOTES.md has the rules and the open questions. `stet prove` and `stet test` check them, and the tests need Node 22.15 or later, and Chromium.

## What's proved
For every change that the server can make:
- No version or decision is ever changed or removed, and nor is an exercise deleted while it has a sheet.
- Only its student adds a version to a sheet. After some of its legs are returned only those can change, and while it's accepted nothing can.
- Only an instructor decides, in their own name, on the newest version of someone else's sheet. A return names at least one leg, and only legs that exist.
- Only instructors change exercises and tolerances.

For the functions that judge a sheet, whenever they return:
- A leg is named as a suspect exactly when the gap is over the tolerance, and turning that bearing alone by 180° brings it within. Measuring a gap and a loop's length is only tested, against plain trigonometry and worked examples.
- A closure error, as it's rounded for the screen, is within a percentage tolerance exactly when the loop passes.
- A sheet always takes a first version, and an answer to a return that changes only the returned legs.
- Apart from the rules, only three functions can open a saved sheet or tolerance. One opens the caller's own sheet, and the other two refuse anyone but an instructor.

## What's only tested
- That no reply tells a student anything about suspects, the tolerance or another's sheet. The tests change each secret, and compare all that a student is sent.
- That a version is saved as it was typed, and just once, through lost replies, crashes and restarts.
- Reading bearings, the order of suspects, lateness, out-of-date screens, people acting at once, and accounts.
- Everything on the page, including the plots and the spreadsheet.

A student has their own figures, so nothing stops them from trying a reversal themselves. The app never tells them which to try, or whether it would pass.

## Where things are
- share/ has the bearings and the geometry, which the page and the server both use.
- src/ is the server. Start with suspects.stet and sheet.stet. state.stet has the saved data and its rules, and access.stet says who may see what.
- site/src/ is the page, which starts in app.stet.

The page uses Stet's look, data_table, sortable, zoomable, tabs, dialog, toasts and icons. It leaves out these parts, which might seem to fit:
- data_table's grid, for entering legs. A form keeps an unfinished loop through a reload, and explains each mistake beside its field.
- diff_view, for comparing versions. It compares text, so a changed figure is struck through in the table of legs instead.
- panes, for a plot beside its figures. They fill a fixed space, and these screens have to stack and scroll on a phone.

## Putting it online
Stet's pages are experimental.

For a hosting service, run `stet release --verify --target x86_64-linux-gnu` and then `stet deploy docker`, which adds a Dockerfile and out/backup. Ship everything in out/, and give it these settings. `stet doc DEPLOY BACKUPS` has the rest.
- HOST=0.0.0.0 serves other machines, and PORT is 8080 by default. HOSTS lists the names that people call it by, separated by commas, such as notes.example.com or a router's nas.lan or nas.fritz.box. The server refuses any other, apart from an address or a local name such as localhost.
- STET_BEHIND_PROXY=https says that a proxy in front of it handles TLS. With no proxy, as on a local network, set it to `none`. Passwords and cookies then travel unencrypted.
- DATA is the folder that it saves in, which has to be on a disk that lasts. After the first start, set DATA_THERE=1, so that it won't start empty if that disk is missing. Back it up with `out/backup --from FOLDER --to NEW_FOLDER`, and never with cp.
- ADMIN_EMAIL and ADMIN_PASSWORD add an admin. Use an address that's yours, since its mail can reset the password. If no admin can sign in, a new address adds another.
- SMTP is the mail relay's HOST:PORT, and SMTP_LOGIN is user:password@HOST if it needs a login. MAIL_FROM is the sender's address, and SITE_URL is where a mail's links lead.
