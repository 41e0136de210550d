# Notes

## Open questions
None.

## Rules that always hold
Who may see and do what:

| | Visitor | Trainee | Instructor or admin |
|-|-|-|-|
| See a draft | no | no | yes |
| Write, copy, open and reveal a night | no | no | yes |
| See an open night's jobs, forecast, outlooks and chances | no | yes | yes |
| See the actual sky | no | after the reveal | yes |
| Hand in a list, or replace it | no | their own, until the reveal, unless they're barred | no |
| See who has handed in | no | after the reveal | yes |
| See who is barred | no | only whether they are | yes |
| See someone else's list | no | after the reveal | after the reveal |
| Correct a name | no | no | their own, and that of anyone whom they may disable |

1. Each hour goes to the highest-ranked unfinished job whose window and sky needs are met, and otherwise stays idle.
2. No job is done twice, outside its window or under a worse sky than it needs.
3. No trainee can learn anything about the actual sky, or about anyone else's list, until the reveal, nor anything about a draft, though reply times may hint at how many there are. No instructor can learn what's in someone else's list until then. The sample's sky is the same on every server, so it's only a secret from those who haven't met it elsewhere.
4. After the reveal no list is added, changed or removed, and the reveal can't be undone.
5. Only a trainee hands in a list, and nobody else can change it.
6. A list has each of its night's jobs exactly once.
7. Only an instructor writes, copies, opens or reveals a night.
8. A night opens only when it has a job, and its forecast, each outlook and its actual sky have every hour.
9. The jobs, the forecast, the outlooks with their chances, and the actual sky can only change in a draft, and a night that has a list is never a draft again. So nobody can rewrite the weather to suit the lists.
10. A night has at most 50 jobs. Each has an id and a name of its own, and a window that lies within the night.
11. A new night starts with a blank actual sky, so that one night's reveal doesn't give away another's. The exception is the sample, when it's loaded on a server that has no other night.
12. A request that arrives late never undoes a newer list, or a newer opening or taking back of a night.
13. Nobody hands in a list for a night once they've been allowed to see its actual sky. So anyone who has been an instructor or admin at any moment since a night was created is *barred* from it for good, whether or not they looked, and even if it was a draft.
14. No change of role or name adds, changes or removes a list.
15. Nobody new gets an account unless an instructor or admin invited them, or they're the admin named at start-up.
16. Nobody is given a name that someone else has, even someone who is invited or disabled. Repeats that an earlier release saved may stay.
17. A night has at most four outlooks. Each has an id and a name of its own, which isn't "Forecast" or "Actual sky". Each has a chance of at least 1%, and so has the forecast, which gets what's left of 100.
18. A list's *expected points* are exactly its points under the forecast and under each outlook, each weighted by its chance, and added up. They never depend on the actual sky, and are the same after the reveal as in rehearsal.
19. Outlooks never change what a list earns.
20. When a night is copied with its sky, any list would earn under the new outlook exactly what it earns in the original, until the copy is edited.
21. Making a copy, or changing it, never changes the original, its lists or its standings.
22. A screen shows a sealed sky, or an order that was worked out under it, only during a peek that someone began on that screen.
23. A trainee who can hand in never loses a move without being asked or visibly told.

## Other rules
- Instructors share every night. Any of them may see its sealed sky, reveal it, or delete it while it's a draft.
- The sample may be loaded again, but then an instructor has to write its sky.
- A lost chance is a job that wasn't done. It was *outranked* if some hour suited it and went to a job above it, and *weathered out* if no hour in its window had the sky for it.
- A request to join is refused, and sends no mail. The sign-in screen says to ask an instructor for an invitation. Accounts that people created for themselves in an earlier release keep working.
- The sky is overcast, hazy, clear or pristine. A job runs under the sky that it needs or a better one, and nothing runs while it's overcast.
- A night lasts from 1 to 24 whole hours, between one noon and the next. It has no date or deadline, and stays open until it's revealed.
- Shortening a night keeps the weather of the hours that are cut off, in its outlooks too. It isn't played, and comes back if the night is lengthened.
- A window of 22:00–00:00 has the hours that begin at 22:00 and 23:00.
- Two jobs' names, two outlooks' or two people's are the same if they differ only in case, or in the spaces around them.
- An outlook has a name of 1 to 40 characters, which aren't all spaces, and a chance that's a whole percent. One that's added by hand starts with the forecast's skies, and then changes separately. The actual sky needn't match any of them.
- A night's card counts its outlooks. The sample has two, and a night that an earlier release saved has none.
- A job's *chance of running* is the total chance of the skies, among the forecast and the outlooks, under which the list gets it done.
- A rehearsal shows the points under the forecast and each outlook, the expected points and each job's chance of running, which follow each move as it's dropped. "A step worse" and "A step better" shift the forecast alone, and count toward none of those.
- A trainee's list comes before the chart of the forecast and outlooks, which a link at the top of the screen leads to. In a window of 1366 by 768, the sample's first two jobs, the expected points and the button to hand in show without scrolling.
- In a window down to 320 pixels high, each job can be scrolled wholly into view, in a rehearsal or a timeline, and moved in a rehearsal. The sky stays above the jobs, and the points or the playback's controls below them, only while that leaves room for the tallest job. Otherwise they scroll with the page, and under 448 pixels so does the top bar.
- An instructor can rehearse an open night, or a draft that's ready to open. That hands in nothing, and her order isn't kept once she leaves the screen or the night changes stage. She can choose the actual sky only while she peeks. When the peek ends, a rehearsal under it goes back to the forecast. If she moved a job under it, the order goes back to what it was before that move, since it could hint at the sky.
- A corrected name shows everywhere, in revealed nights too.
- An admin who is added at start-up is named "Admin", or if that's taken, the first of "Admin 2", "Admin 3" and so on that's free.
- A job has a value from 1 to 999. A list's points are the values of the jobs that it got done.
- Only the order that was last handed in counts. It can be replaced but not withdrawn. The page asks before an order that hasn't been handed in is left. A trainee who has such an order on screen at the reveal is told that their earlier one was played, or that they had no list, and the page scrolls to that.
- Back may show a night as it last was. Moves that a trainee makes then are kept when the news comes, as if she had never left. A move that she tries while a link is already taking her away isn't made, and she's told so.
- Until a trainee has handed in a list, their browser tab remembers their order, even while the night is taken back. Jobs that are added meanwhile come last.
- A night can be revealed with any number of lists, even none. A trainee with no list isn't in the standings, but can see everything.
- An instructor's screen may be on a projector, so it covers the actual sky until someone there peeks. The peek ends when the screen is left or reloaded, or the night changes stage. Every draft starts covered, even if its sky is blank.
- Trainees with equal points share a place. *Judgment* is the place by expected points, and only exactly equal ones share it.
- *Luck* is the points earned minus the expected points. It has a sign unless it's zero, and is blank until the playback reaches the night's end. Luck and expected points are shown with two decimals.
- After the reveal, any list can be replayed under the forecast or an outlook. That's marked as what might have been, and changes neither the standings nor the list's luck.
- Points are written with no comma, as in "1998 points".
- A rehearsal and a might-have-been are worded as what would happen.
- Only a draft can be deleted. A copy of a night keeps its jobs, forecast and outlooks.
- "Copy with its sky as an outlook" makes the same draft, with one more outlook after the others. That has the original's actual sky, including any hours that were cut off, and from then on is an ordinary outlook. It's named "Last time", or if that's taken, the first of "Last time 2", "Last time 3" and so on that's free. Its chance is 10%, or if the forecast has 10% or less, all but 1% of the forecast's.
- Only a revealed night has that button, and a request to copy any other with its sky is refused. No such copy is made either, and the instructor is told why, if the original has four outlooks or a forecast of only 1%.
- A list that someone handed in before they were barred stays, and is played as usual.
- A barred trainee can still see the night and rehearse. Their screen says why they can't hand in, has no button for it, and doesn't ask before they leave. "Still to come" leaves them out.
- An admin is told of the bar, and confirms, before making a trainee an instructor or admin. That includes inviting them again with such a role.
- A role bars its holder even while they're disabled, or haven't accepted their invitation. Deleting an invitation removes its account, so inviting that address again starts afresh.
- A night that's created after someone became a trainee again is open to them, and a copy is a new night.
