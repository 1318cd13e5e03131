# Notes

## Open questions
There are none.

## Rules that always hold
Who may see and do what:
1. A visitor sees nothing of the camp until they sign in.
2. A student sees the exercises and their own sheets, and nobody else's.
3. Only instructors see suspects and tolerances. Nothing that a student is sent depends on either.
4. Only instructors set, change or delete an exercise or its tolerance.
5. Only its student hands in a version of a sheet.
6. Only instructors accept a sheet or return its legs, in their own name, and never on a sheet of their own.

Suspects:

7. A leg is a suspect exactly when the gap is over the tolerance, and reversing that leg's bearing alone brings it within.

Sheets:

8. Every version that's handed in is kept unchanged, and so is every decision.
9. An exercise that has a sheet is never deleted.
10. A decision is about the newest version. A return names at least one leg, and only legs that the version has.
11. After some legs are returned, the student can change those legs and no other figure.
12. A sheet takes no more versions while it's accepted.

Courses:

13. Only instructors see or change a course. Nothing that a student is sent depends on it, or on whether there is one.
14. A leg is marked off exactly when its bearing or distance differs from its matched course leg by more than the limit.
15. Gaps, suspects and kept versions are the same whatever the course is.

Downloads:

16. A version's file has every leg of the version on show, with the bearing and paces that were handed in.
17. Its last row is as far from the start as the gap says, apart from rounding.
18. Downloading changes nothing.

Lateness:

19. A sheet is late exactly when its first version came in a later minute than the one that it's due in.

A shared browser:

20. Once someone has signed out, or someone else has signed in at that browser, nothing of a course or of what they typed is left in its storage.

Narrow screens:

21. From 320 px up, with a touch screen or without, each leg's figures can be read whole in a form, with no sideways scrolling.
22. From 320 px up, a sheet and a review name and mark the version on show above its figures, with no sideways scrolling.

## Other rules
People:
- One server is one camp, and its instructors share all of its exercises and sheets.
- Anyone who can reach the server may join, with any email address. They then read every exercise's instructions and due time, appear in the results, and can hand in sheets.
- Whoever creates an account is a student. An admin is an instructor who also gives out roles.
- A student who is made an instructor keeps their sheets, which only other instructors can review. They hand in no more. They may read and change those exercises' tolerances and courses, and no record of a change is shown.
- "Sign out" asks first, and can be canceled, exactly when that browser holds an unsaved loop or course, from any screen or tab. That includes one that's only listed to copy, or whose save was never confirmed. "Sign in with it", after setting a password, signs out too and asks in the same way. Other unsaved typing is erased with no question.

Figures:
- A bearing is an azimuth, such as 047.5, or a quadrant bearing, such as N47.5E, to a tenth of a degree. It's shown in the notation that it was written in, and 360 is 000. Declination turns the whole loop and leaves its gap the same size, so the app doesn't ask for it.
- A pace is one step or two, whichever the student counted. Their stride is the distance, in meters, that one such pace covers.
- The columns of the student's form are headed "Bearing" and "Paces".
- A loop has 3 to 60 legs, a leg has 1 to 9,999 whole paces, and a stride is 0.30 to 3.00 m.
- A tolerance is 0.1 to 99.9, in meters or in percent of the loop's length, as the instructor chooses for each exercise. Students aren't told it, unless an instructor writes it in the instructions.
- A gap is measured to the nearest centimeter, and one that equals the tolerance is within it. As a percentage it's rounded up, so a gap that's over never looks as if it were within.
- Beside a plot's gap, everyone is given the azimuth from the loop's end back to its start, to the nearest degree. A gap of 0.00 m has none. Lists and the spreadsheet give only the gap's size.
- A student sees their gap as they type, before any version is kept.
- If several legs are suspects, all are named, starting with the one that leaves the smallest gap.
- Suspects follow the tolerance as it is now, on old versions too. Changing it changes no decision.

Sheets:
- A student may correct a sheet that's waiting, by handing in another version. Once it has 20 versions, they can only answer a return.
- A return stays in force until the next decision, so a correction can only change the same legs.
- If a leg was left out or the stride was wrong, the instructor returns every leg, and the student may then change the whole sheet.
- A leg that's walked again may come back with the same figures.
- An instructor may accept a sheet that's over the tolerance, return legs that aren't suspects, and change a decision. The newest decision is the one that counts.
- A version or a decision that's sent from an out-of-date screen is refused, and the person is shown what has changed.
- If a newer version comes while a student is typing, their form starts over from it, and what they had typed is listed for them to copy.
- Every version has a tab, and the tabs wrap onto more rows. With over six on a phone, all but the one on show have just their numbers.
- A newer version also clears the legs that an instructor has ticked. Their comment stays.
- Lateness goes by the exercise's due time as that is now, and a late sheet is still taken. A placeholder that came on time counts as on time, however late it's replaced, and the history shows both times.
- An exercise's results list every student who isn't disabled, and anyone else who handed in a sheet. Their search finds any word that a row shows under Student, Status, Finding or Course, including "Late", in capitals or not.

Courses:
- An instructor may give an exercise a course, change it or remove it at any time. An exercise begins with none, and deleting one deletes its course.
- A course has 3 to 60 legs, each a bearing in either notation and a distance from 1.00 to 9,999.99 m. Leg 1 leaves station 1, and so on. Its form draws it and shows its gap, but it needn't close.
- Its bearing limit is 0.1° to 45.0°, at first 5.0°. Its distance limit is 0.1% to 99.9%, at first 10.0%.
- Saving or removing a course from an out-of-date screen is refused. If someone else changes its legs while an instructor is typing, their form starts over, and what they had typed is listed for them to copy.
- Students start at any station and go either way round. Going backward reverses the legs' order, and turns each course bearing by 180°.
- A version is matched to the start and direction whose bearing differences add up to the least in size, leaving out the one largest. Ties go to forward, and then to the lowest station.
- A version with a different number of legs isn't compared. The review gives both counts, and doesn't draw the course.
- A bearing difference is the student's minus the course's, from −179.9° to +180.0°. A distance difference is the student's minus the course's, as a percentage of the course's, shown rounded away from zero to a tenth. One that equals its limit is within it.
- If every bearing is over the limit with the same sign, the review says to check the declination. If every distance is, it says to check the stride, and gives the course's length divided by the student's total paces, to the nearest centimeter, halves up. That's given even if it's no stride that a student could enter.
- For each version, the review says where the loop started and which way it went, shows each leg's course figures and differences, marks the off legs differently from suspects, and draws the course faintly from the same start.
- On the newest version, one button ticks the off legs and unticks the rest. An instructor may accept a sheet that has off legs.
- The results have a Course column for the newest version: "Matches", "Leg 2 off", "Legs 1 and 3 off", "Legs 1 to 4 off" or "3 legs, not 4". It's blank without a course or a sheet. It's always the spreadsheet's last, but the screen leaves it out without a course.
- Comparisons follow the course as it is now, on old versions too. Changing it changes no decision, but a decision from a screen that showed a different course or limits is refused as out of date.

A version's file:
- "Download", on a student's sheet and on the review, saves the version on show as "Meadow loop - ann - version 1.csv". A sheet with no version has no button.
- Like the results' spreadsheet, it's CSV with a byte-order mark and CR LF. It has a row for each leg, in order, under Leg, Bearing, Paces, Distance (m), East (m), North (m) and Remarks.
- Bearing is the azimuth with one decimal, however it was written. Meters have two decimals, and zero is 0.00. No figure has a unit, a thousands separator or quotes.
- East and North are where the leg ends, from the loop's start, and west and south are negative. Only the total is rounded, to the nearest centimeter, halves away from zero.
- They come from the same sums as the gap, whose sines have six decimals, so that rule 17 holds. Before it's rounded, a figure can therefore differ from exact trigonometry by half a millimeter for each kilometer walked.
- Remarks has whichever of "Suspect", "Off course" and "Returned" apply, in that order, joined by "; ". "Returned" goes by the last decision about that version, and the others follow the tolerance and the course as they are now.
- The file from a student's own sheet never says "Suspect" or "Off course", because of rules 3 and 13.
- The file is made from what the screen shows, so a screen that has lost its connection saves the remarks that it last heard of.
