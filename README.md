# A Night on Paper

Trainee telescope operators rank observing jobs before they know the weather, and then watch their priorities play out.

1. **An instructor writes a night:** its jobs, a public forecast, up to four other outlooks with their chances, and a sealed record of the actual sky.
2. **Trainees drag the jobs into order.** Before they hand a list in, they can rehearse it under the forecast, an outlook, or a sky that's a step better or worse, and see its expected points and each job's chance of running. An instructor can rehearse too.
3. **The instructor reveals the night,** and it plays hour by hour on everyone's screen. A timeline shows the work done, why each idle hour was idle, and how each chance was lost. The standings tell judgment from luck, and any list can be replayed as what might have been. There's also the best list in hindsight.
4. **She can run it again,** from a copy with a blank actual sky. Once a night is revealed, "Copy with its sky as an outlook" also gives the copy that night's sky, as an outlook named "Last time".

## Starting it

    ADMIN_EMAIL=you@example.com ADMIN_PASSWORD=… stet run --watch

Open http://127.0.0.1:8081, sign in with those, and press "Load a sample night". It comes with an actual sky if it's the only night, and otherwise you write a fresh one. Everyone else joins by invitation, and `stet run` prints the mail with their link. On the People screen, admins give roles, and can demote or disable each other. Instructors can invite and disable trainees. Both can correct their own name, and that of anyone whom they may disable.

`stet prove --thorough` and `stet test --thorough --scripts` check it. They need Node 22.15 or later, Chromium and Python 3.

## What's proved and what's tested

An admin counts as an instructor here. Someone is *barred* from a night if they've been an instructor at any time since it was created.

The proofs cover the server, and the code that plays a list and works out its odds. That a screen gives that code the right list and sky, and shows its answers, is only tested.

Proved, about playing a night:
- In the timeline of a saved list, each hour goes to the unfinished job that's highest on that list and whose window and sky needs are met, and otherwise stays idle. No job is done twice, outside its window or under a worse sky than it needs. The points are the values of the jobs that were done.
- Each idle hour's reason is true: it was overcast, or else every waiting job needed a better sky, or no job was waiting.
- A job is only lost once its window has closed without its being done. It's *outranked* if some hour suited it, and then every such hour went to a job above it. It's *weathered out* if none did.
- A trainee whose screen is up to date can hand in any order of an open night's jobs, unless they're barred from it, and it's saved as it was sent. A request that arrives late can't replace a newer list.
- After the reveal, anyone who is signed in is sent the saved jobs, the saved sky and every saved list.

Proved, about the odds:
- A list's expected points are exactly its points under the forecast and each outlook, weighted by chances that total 100. They don't depend on the actual sky, and lie between what the harshest and the kindest of those skies would give.
- A job's chance of running is the total chance of those skies under which the list gets it done.
- A night's screen is sent the saved jobs, forecast, outlooks and chances at every stage, so a list expects the same after the reveal as in rehearsal.
- Outlooks never change what a list earns.

Proved, about copies:
- Making either kind of copy adds one draft with a blank actual sky, and leaves every other night, its sky and all lists as they were.
- Nothing changes a revealed night, its sky or its lists, so editing its copy can't.
- An instructor can copy a night with its sky exactly when it's revealed, has fewer than four outlooks and has a forecast of over 1%. So a copy never turns a sealed sky into an outlook.
- That copy has the original's details, jobs, forecast and outlooks, and then one more outlook, with the original's actual sky and a name that no other has. It takes 10% from the forecast, or all but 1% if the forecast has 10% or less. Which name it gets is only tested.
- In the copy as it's made, any list would earn under that outlook exactly what it earns in the original.

Proved, of every request that saves something:
- None changes a list after the reveal, or undoes a reveal. Only its own trainee changes a list, so changing a role or a name doesn't. A saved list has each of its night's jobs exactly once.
- Only an instructor changes a night. Its jobs, weather, outlooks and chances change only in a draft, and it's never a draft again once it has a list.
- A night opens only when it has a job, and its forecast, each outlook and its actual sky have every hour.
- A night has at most 50 jobs, and their windows lie within it. It has at most four outlooks, and they leave the forecast at least 1%.
- A new night starts with a blank actual sky, unless the server has no other night.
- Nobody who is barred from a night hands in or replaces a list for it, and a bar lasts as long as its night. That the right people are barred is only tested.
- Nobody is given a name that someone else has.

Proved, about secrets:
- Until the reveal, the server only reads a night's actual sky for an instructor who is barred from that night. So no account that could read it can hand in a list for it afterward.
- When a trainee asks for a night or the list of nights, the answer or refusal says nothing of any draft, or of who else is barred. Until the reveal, it also says nothing of the actual sky, others' lists or who has handed in.
- When an instructor asks, it says nothing of what's in others' lists until the reveal.
- The compiler checks that queries and mutations can only read, list or count saved data through src/access.stet. The exception is src/people.stet, which looks up who has a name and who has yet to be barred. Only two functions in src/access.stet, and the rules that guard each save, can look inside a sky or a list.
- The compiler also checks that the only calls that add an account are in the invitation and at start-up. That goes by a list of the library's ways to add one, in package.stet.

Checked at each save, and not proved:
- That a job's id and its name are its own. The proofs about playing a night rest on the ids.
- That an outlook's id and its name are its own, and that the name isn't "Forecast" or "Actual sky".
- That only an instructor changes a name.

Only tested:
- That no other route gives a secret away, as by refusing a write or by saving it where trainees can read it. Those tests compare two servers that differ only in a draft, a sky, a list, a bar or an email address. They call every route, but not with every argument.
- That no list beats the best one in hindsight. Every order is tried on 600 random nights of up to 7 jobs. On 1,000 random nights of up to 50 jobs and 24 hours, a search finds no chain of moves that would earn more.
- The counts of jobs done and idle hours, and the lists of lost chances, against a plain model on 300 random nights.
- That the barred are exactly those who have been instructors since the night was created. Random walks of roles, copies, stages and restarts are compared with a plain model.
- That only an instructor can invite, whose names each may correct, and that adding an admin at start-up finds a free name.
- That data from the last release that let anyone join still opens, repeated names and all, and so does data from the last one that had no outlooks.
- That an instructor's valid requests succeed and save what she asked for, and that a late one can't open, take back, reveal or delete a night that has since changed stage.
- That "Make a copy" keeps the original's jobs, forecast and outlooks, and that editing the copy leaves an unrevealed original alone.
- That each revealed list has the right name and is marked as yours only if it is.
- The whole page. That includes the standings with their judgment and luck, what a barred trainee is shown, how much of the sample's list fits on a laptop, and warning an admin before a promotion.
- That each job can be scrolled wholly into view. Thirty windows from 320 by 320 up are tried in Chromium, with the sample and with the longest names.
- That the page keeps an order that isn't handed in yet, and says so in view if it wasn't played. That includes moves made after Back on a dead or slow network. That it's dropped once she agrees to leave was only tried by hand, since a test's tab can't agree.
- That an instructor's screen and her rehearsal cover the actual sky. Random walks compare the screens of two nights that differ only in that sky, including drafts whose sky is being written elsewhere. Others check that moves under the actual sky are undone when the peek ends, even if the draft was edited meanwhile.
- Races, lost replies, crashes and restarts.

Where all of that stops:
- The proofs trust Stet's store and its sign-in, and say nothing of a call that panics. They don't cover how long a reply takes, which can hint at how many drafts there are.
- Data from before the release that brought bars doesn't say who used to be an instructor. So someone who was made a trainee again before that upgrade isn't barred from anything.
- A bar is on one account and one night. Nothing stops an instructor from telling someone the sky, inviting a second address of their own, or writing the same sky twice.
- The sample's actual sky is in src/sample.stet, so it's no secret from someone who has read the source, played it on another server, or seen it in a draft that was deleted before the sample was loaded again.
- Accounts that people created for themselves before joining needed an invitation still work, so look through the People screen and disable any stranger. Names that were repeated then stay so until they're corrected.
- Names are compared without their case or the spaces around them. Two that just look alike are allowed, such as "Ann Lee" with one space and with two.
- A request has the role that its sender had when it began. So one that's under way as an instructor is demoted may still list the drafts, though it can't read the sky of a night that they aren't barred from.
- A late request can undo a newer change to someone's role, or to whether they're disabled.
- A peek is still on when the same instructor signs in again on that screen, after her session has ended.
- Only the server's log says that an invitation wasn't delivered.
- A window shorter than 768 pixels may need scrolling to show two jobs.

## Finding your way

NOTES.md has the rules, and says who is barred from a night.

- share/ has the night's logic, which both sides use. Start at scheduling.stet, and then playing.stet and odds.stet.
- src/ is the server. state.stet has the saved data and its rules, access.stet says who may see what, and privacy.stet proves that the queries keep to that.
- site/ is the page. night_screen.stet picks a night's screen for its stage.

The page uses Stet's look, extra/sortable, extra/data_table, and the dialog, toasts, tabs and tooltips widgets. The night's chart and the sky editor are drawn by hand and not with extra/data_table, since they're pictures along a time axis, and the chart's rows are dragged, which a table's can't be. Choices are plain selects, or the look's segmented buttons for a sky, and not widgets/menus, since their options need no markup.

## Putting it online
Stet's pages are experimental.

For a hosting service, run `stet release --verify --target x86_64-linux-gnu` and then `stet deploy docker`, which adds a Dockerfile and out/backup. Ship everything in out/, and give it these settings. `stet doc DEPLOY BACKUPS` has the rest.
- HOST=0.0.0.0 serves other machines, and PORT is 8080 by default. HOSTS lists the names that people call it by, separated by commas, such as notes.example.com or a router's nas.lan or nas.fritz.box. The server refuses any other, apart from an address or a local name such as localhost.
- STET_BEHIND_PROXY=https says that a proxy in front of it handles TLS. With no proxy, as on a local network, set it to `none`. Passwords and cookies then travel unencrypted.
- DATA is the folder that it saves in, which has to be on a disk that lasts. After the first start, set DATA_THERE=1, so that it won't start empty if that disk is missing. Back it up with `out/backup --from FOLDER --to NEW_FOLDER`, and never with cp.
- ADMIN_EMAIL and ADMIN_PASSWORD add an admin. Use an address that's yours, since its mail can reset the password. If no admin can sign in, a new address adds another.
- SMTP is the mail relay's HOST:PORT, and SMTP_LOGIN is user:password@HOST if it needs a login. MAIL_FROM is the sender's address, and SITE_URL is where a mail's links lead. Nobody can be invited without these.
