# Notes

## Open questions
The brief is silent on these. Each says what the app does until the owner decides otherwise.

- **Who is "the instructor" at a camp that has several?** Any of them. One server is one camp, and its instructors share all of its exercises and sheets.
- **May students know the tolerance?** No. With it they could work out the suspects, or trim their figures until they just pass. An instructor who wants it known can write it in the exercise's instructions.
- **Is a tolerance a distance, or a share of the loop's length?** Either, as the instructor chooses for each exercise.
- **Is a pace one step or two?** Whichever the student counted. Their stride is the distance, in meters, that one such pace covers.
- **What if a leg was left out, or the stride was wrong?** The instructor returns every leg, and the student may then change the whole sheet.
- **Should a placeholder count as on time?** It does. Lateness goes by the first version, so a student can hand in any three legs before the due time, replace them days later, and not be marked late. The history shows both times. The alternative is to go by the last version that wasn't asked for by a return, which would make an honest late correction late too.
- **Should anyone who can reach the server be able to join?** They can, with any email address. They then read every exercise's instructions and due time, appear in the results, and can hand in sheets, which are never deleted. The alternative is invitations only, by `anyone_may_join` in share/joining.stet.
- **May an instructor change the tolerance of an exercise that they handed in as a student?** Yes. They can't open their own sheet for review, but they can read its tolerance, or loosen it until their loop closes, and no record of the change is shown. The alternative is to refuse them that exercise's terms.
- **Should a student see the gap before they hand in?** They do, as they type. So they can reverse a bearing or trim their paces until the loop closes, and no version records the figures that they walked. The alternative is to draw it only once it's handed in.

## Rules that always hold
Who may see and do what:
1. A visitor sees nothing of the camp until they sign in.
2. A student sees the exercises and their own sheets, and nobody else's.
3. Only instructors see suspects and tolerances. Nothing that a student is sent depends on either.
4. Only instructors set, change or delete an exercise or its tolerance.
5. Only its student hands in a version of a sheet.
6. Only instructors accept a sheet or return its legs, in their own name, and never on a sheet of their own.

Suspects:

7. A leg is a suspect exactly when the gap is over the tolerance, and reversing that leg's bearing alone brings it within.

Sheets:

8. Every version that's handed in is kept unchanged, and so is every decision.
9. An exercise that has a sheet is never deleted.
10. A decision is about the newest version. A return names at least one leg, and only legs that the version has.
11. After some legs are returned, the student can change those legs and no other figure.
12. A sheet takes no more versions while it's accepted.

## Other rules
- Whoever creates an account is a student. An admin is an instructor who also gives out roles.
- A bearing is an azimuth, such as 047.5, or a quadrant bearing, such as N47.5E, to a tenth of a degree. It's shown in the notation that it was written in, and 360 is 000. Declination turns the whole loop and leaves its gap the same size, so the app doesn't ask for it.
- A loop has 3 to 60 legs, a leg has 1 to 9,999 whole paces, and a stride is 0.30 to 3.00 m.
- A tolerance is 0.1 to 99.9, in percent or in meters.
- A gap is measured to the nearest centimeter, and one that equals the tolerance is within it. As a percentage it's rounded up, so a gap that's over never looks as if it were within.
- If several legs are suspects, all are named, starting with the one that leaves the smallest gap.
- Suspects follow the tolerance as it is now, on old versions too. Changing it changes no decision.
- A student may correct a sheet that's waiting, by handing in another version. Once it has 20 versions, they can only answer a return.
- A return stays in force until the next decision, so a correction can only change the same legs.
- A leg that's walked again may come back with the same figures.
- An instructor may accept a sheet that's over the tolerance, return legs that aren't suspects, and change a decision. The newest decision is the one that counts.
- A version or a decision that's sent from an out-of-date screen is refused, and the person is shown what has changed.
- If a newer version comes while a student is typing, their form starts over from it, and what they had typed is listed for them to copy.
- A newer version also clears the legs that an instructor has ticked. Their comment stays.
- A sheet is late if its first version came after the exercise's due time, as that is now. It's still taken.
- An exercise's results list every student who isn't disabled, and anyone else who handed in a sheet.
- A student who is made an instructor keeps their sheets, which only other instructors can review. They hand in no more.
