# Notes

## Rules that always hold
Who may see and do what:

| | Visitor | Trainee | Instructor or admin |
|-|-|-|-|
| See a draft | no | no | yes |
| Write, copy, open and reveal a night, or delete a draft | no | no | yes, whoever began it |
| See an open night's jobs, forecast, outlooks and chances | no | yes | yes |
| See the actual sky | no | after the reveal | yes |
| Hand in a list, or replace it | no | their own, until the reveal, unless they're barred | no |
| See who has handed in | no | after the reveal | yes |
| See who is barred | no | only whether they are | yes |
| See someone else's list | no | after the reveal | after the reveal |
| Correct a name | no | no | their own, and that of anyone whom they may disable |

1. **Playing.** Each hour goes to the highest-ranked unfinished job whose window and sky needs are met, and otherwise stays idle. No job is done twice, outside its window or under a worse sky than it needs.
2. **Secrets.** No trainee can learn anything about the actual sky, or about anyone else's list, until the reveal, nor anything about a draft, though reply times may hint at how many there are. No instructor can learn what's in someone else's list until then.
3. **Lists.** A list has each of its night's jobs exactly once. Only its own trainee hands it in or changes it, so no change of role or name adds, changes or removes one.
4. **The reveal.** After it no list is added, changed or removed, and it can't be undone.
5. **Drafts.** The jobs, the forecast, the outlooks with their chances, and the actual sky can only change in a draft, and a night that has a list is never a draft again. So nobody can rewrite the weather to suit the lists. A night opens only when it has a job, and its forecast, each outlook and its actual sky have every hour.
6. **Jobs.** A night has at most 50. Each has an id and a name of its own, and a window that lies within the night.
7. **Outlooks.** A night has at most four. Each has an id and a name of its own, which isn't "Forecast" or "Actual sky". Each has a chance of at least 1%, and so has the forecast, which gets what's left of 100. Outlooks never change what a list earns.
8. **Expected points** are exactly a list's points under the forecast and under each outlook, each weighted by its chance, and added up. They never depend on the actual sky, and are the same after the reveal as in rehearsal.
9. **A new night's sky** starts blank, so that one night's reveal doesn't give away another's. Only the sample comes with one, and only on a server that has no other night. That sky is the same on every server, so it's only a secret from those who haven't met it elsewhere.
10. **Copies.** Making a copy, or changing it, never changes the original, its lists or its standings. Only a revealed night can be copied with its sky. Until that copy is edited, any list would earn under its new outlook exactly what it earns in the original.
11. **Late requests.** One never undoes a newer list, or a newer opening or taking back of a night.
12. **Bars.** Nobody hands in a list for a night once they've been allowed to see its actual sky. So anyone who has been an instructor or admin at any moment since a night was created is *barred* from it for good, whether or not they looked, and even if it was a draft, they were disabled, or they hadn't accepted their invitation. A list that they handed in before that stays, and is played as usual. A bar is on one account and one night, so it doesn't reach a copy or any other night that's created after they became a trainee again. Deleting an invitation removes its account, so inviting that address again starts afresh.
13. **Accounts.** Nobody new gets one unless an instructor or admin invited them, or they're the admin named at start-up. A request to join is refused, and sends no mail.
14. **People's names.** Nobody is given a name that someone else has, even someone who is invited or disabled. Repeats that an earlier release saved may stay.
15. **The peek.** An instructor's screen may be on a projector. So it shows a sealed sky, or an order that was worked out under it, only during a peek that someone began on that screen. Every draft starts covered, even if its sky is blank, and a peek ends when the screen is left or reloaded, or the night changes stage. A rehearsal under the actual sky then goes back to the forecast, and its order goes back to what it was before the first move under that sky.
16. **The unsent order.** A trainee who can hand in never loses a move without being asked or visibly told.
    - The page asks before she leaves an order that isn't handed in. A move that she tries while a link is already taking her away isn't made, and she's told so.
    - Back may show a night as it last was. Moves that she makes then are kept when the news comes, as if she had never left.
    - Until she has handed in a list, her browser tab remembers her order, even while the night is taken back. Jobs that are added meanwhile come last.
    - If she has such an order on screen at the reveal, she's told that her earlier one was played, or that she had no list, and the page scrolls to that.

## Other rules

### Writing a night
- A night lasts from 1 to 24 whole hours, between one noon and the next. It has no date or deadline, and stays open until it's revealed. Only a draft can be deleted.
- Shortening a night keeps the weather of the hours that are cut off, in its outlooks too. It isn't played, and comes back if the night is lengthened.
- The sky is overcast, hazy, clear or pristine. A job runs under the sky that it needs or a better one, and nothing runs while it's overcast.
- A job has a value from 1 to 999. A window of 22:00–00:00 has the hours that begin at 22:00 and 23:00.
- An outlook has a name of 1 to 40 characters, which aren't all spaces, and a chance that's a whole percent. One that's added by hand starts with the forecast's skies, and then changes separately. The actual sky needn't match any of them.
- A night's card counts its outlooks. The sample has two, and a night that was saved before there were outlooks has none.
- The outlook that "Copy with its sky as an outlook" adds has the original's whole sky, including any hours that were cut off, and from then on is an ordinary outlook. It's named "Last time", or if that's taken, the first of "Last time 2", "Last time 3" and so on that's free. Only a revealed night has that button, and an instructor is told why if no copy can be made.

### Ranking and rehearsing
- Only the order that was last handed in counts. It can be replaced but not withdrawn.
- A rehearsal shows the points under the forecast and each outlook, the expected points and each job's chance of running, which follow each move as it's dropped. "A step worse" and "A step better" shift the forecast alone, and count toward none of those.
- An instructor can rehearse an open night, or a draft that's ready to open. That hands in nothing, and her order isn't kept once she leaves the screen or the night changes stage.
- A barred trainee can still see the night and rehearse. Her screen says why she can't hand in, has no button for it, and doesn't ask before she leaves. "Still to come" leaves her out. So an admin is told of the bar, and confirms, before making a trainee an instructor or admin, even by inviting them again.

### After the reveal
- A night can be revealed with any number of lists, even none. A trainee with no list isn't in the standings, but can see everything.
- Trainees with equal points share a place. *Judgment* is the place by expected points, and only exactly equal ones share it.
- *Luck* is the points earned minus the expected points. It has a sign unless it's zero, and is blank until the playback reaches the night's end.
- A list that's replayed under the forecast or an outlook is marked as what might have been. That changes neither the standings nor the list's luck.

### People and names
- The sign-in screen says to ask an instructor for an invitation.
- A corrected name shows everywhere, in revealed nights too.
- An admin who is added at start-up is named "Admin", or if that's taken, the first of "Admin 2", "Admin 3" and so on that's free.

### On the screen
- Points are written with no comma, as in "1998 points". Luck and expected points have two decimals.
- A rehearsal and a might-have-been are worded as what would happen.
- A trainee's list comes before the chart of the forecast and outlooks, which a link at the top of the screen leads to. In a window of 1366 by 768, the sample's first two jobs, the expected points and the button to hand in show without scrolling.
- In a window down to 320 pixels high, each job can be scrolled wholly into view, in a rehearsal or a timeline, and moved in a rehearsal. The sky stays above the jobs, and the points or the playback's controls below them, only while that leaves room for the tallest job. Otherwise they scroll with the page, and under 448 pixels so does the top bar.
