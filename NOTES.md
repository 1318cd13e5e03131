# Notes

## Rules that always hold
Who may see and do what:
1. A visitor sees nothing of the camp until they sign in.
2. A student sees the exercises and their own sheets, and nobody else's.
3. Only instructors see suspects, tolerances and courses. Nothing that a student is sent or downloads depends on any of those, or on whether there is a course.
4. Only instructors set, change or delete an exercise, its tolerance or its course.
5. Only its student hands in a version of a sheet.
6. Only instructors accept a sheet or return its legs, in their own name, and never on a sheet of their own.

Findings:

7. A leg is a suspect exactly when the gap is over the tolerance, and reversing that leg's bearing alone brings it within.
8. A leg is marked off exactly when its bearing or distance differs from its matched course leg by more than the limit.
9. Gaps, suspects and kept versions are the same whatever the course is.
10. A sheet is late exactly when its first version came in a later minute than the one that it's due in.

Sheets:

11. Every version that's handed in is kept unchanged, and so is every decision. An exercise that has a sheet is never deleted.
12. A decision is about the newest version. A return names at least one leg, and only legs that the version has.
13. After some legs are returned, the student can change those legs and no other figure, until the next decision. If every leg is returned, as for a missing leg or a wrong stride, they can change the whole sheet.
14. A sheet takes no more versions while it's accepted.

Downloads:

15. A version's file has every leg of the version on show, with the bearing and paces that were handed in. Its last row is as far from the start as the gap says, apart from rounding.
16. Downloading changes nothing.

Devices:

17. Once someone has signed out, or someone else has signed in at that browser, nothing of a course or of what they typed is left in its storage.
18. From 320 px up, with a touch screen or without, each leg's figures can be read whole in a form, and a sheet and a review name and mark the version on show above its figures. Neither needs sideways scrolling.

## Other rules
People:
- One server is one camp, and its instructors share all of its exercises and sheets.
- Anyone who can reach the server may join, with any email address. They then read every exercise's instructions and due time, appear in the results, and can hand in sheets.
- A student who is made an instructor keeps their sheets, which only other instructors can review, and hands in no more. They may read and change those exercises' tolerances and courses, and no record of a change is shown.

Figures:
- A bearing is an azimuth, such as 047.5, or a quadrant bearing, such as N47.5E, to a tenth of a degree. It's shown in the notation that it was written in, and 360 is 000. Declination turns the whole loop and leaves its gap the same size, so the app doesn't ask for it.
- A pace is one step or two, whichever the student counted. Their stride is the distance, in meters, that one such pace covers. Their form's columns are headed "Bearing" and "Paces".
- A loop or a course has 3 to 60 legs. A loop's leg has 1 to 9,999 whole paces, and its stride is 0.30 to 3.00 m. A course's leg is 1.00 to 9,999.99 m long.
- A tolerance is 0.1 to 99.9, in meters or in percent of the loop's length, as the instructor chooses for each exercise.
- A gap that equals the tolerance is within it, and so is a difference that equals its limit.
- A gap is measured to the nearest centimeter, and as a percentage it's rounded up. Beside a plot, it has the azimuth from the loop's end back to its start, to the nearest degree, unless it's 0.00 m.

Sheets:
- A student may correct a sheet that's waiting, by handing in another version. Once it has 20 versions, they can only answer a return.
- A leg that's walked again may come back with the same figures.
- An instructor may accept a sheet or return its legs whatever was found, and may change a decision.
- A late sheet is still taken. A placeholder that came on time counts as on time, however late it's replaced, and the history shows both times.
- Every version has a tab, and the tabs wrap onto more rows. With over six on a phone, all but the one on show have just their numbers.
- The results' search finds any word that a row shows under Student, Status, Finding or Course, including "Late", in capitals or not.

When something changes:
- Suspects, off legs and lateness follow the tolerance, the course and the due time as they are now, on old versions and in their files too. Changing any of those changes no decision.
- Someone whose version or decision is refused as out of date is shown what has changed.
- If a newer version comes while a student is typing, or someone else changes a course's legs while an instructor is, the form starts over. What they had typed is listed for them to copy.
- A newer version clears the legs that an instructor has ticked, but not their comment.

Courses:
- An exercise begins with no course. A course's leg 1 leaves station 1, and so on, but students start at any station and go either way round. Its form draws it and shows its gap, but it needn't close.
- Its bearing limit is 0.1° to 45.0°, at first 5.0°. Its distance limit is 0.1% to 99.9%, at first 10.0%.
- A bearing difference is the student's minus the course's, from −179.9° to +180.0°. A distance difference is the student's minus the course's, as a percentage of the course's, shown rounded away from zero to a tenth.
- For each version, the review says where the loop started and which way it went, shows each leg's course figures and differences, marks the off legs differently from suspects, and draws the course faintly from the same start. For a version with a different number of legs, it only gives both counts.
- The review gives the stride that it suggests even if no student could enter it.
- On the newest version, one button ticks the off legs and unticks the rest.
- The results have a Course column for the newest version: "Matches", "Leg 2 off", "Legs 1 and 3 off", "Legs 1 to 4 off" or "3 legs, not 4". It's blank without a course or a sheet. It's always the spreadsheet's last, but the screen leaves it out without a course.

A version's file:
- Its name is like "Meadow loop - ann - version 1.csv". A sheet with no version has no "Download".
- Like the results' spreadsheet, it's CSV with a byte-order mark and CR LF. Its headings are Leg, Bearing, Paces, Distance (m), East (m), North (m) and Remarks.
- Bearing is the azimuth with one decimal, however it was written. Meters have two decimals, and zero is 0.00. No figure has a unit, a thousands separator or quotes.
- East and North are measured from the loop's start, and west and south are negative.
- Remarks has whichever of "Suspect", "Off course" and "Returned" apply, in that order, joined by "; ". "Returned" goes by the last decision about that version.
- The file is made from what the screen shows, so a screen that has lost its connection saves the remarks that it last heard of.
