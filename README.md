# A Night on Paper

This is a web app for a class of trainee telescope operators. They rank observing jobs before they know the weather, and then watch their priorities play out through a night that their instructor wrote.

1. **An instructor writes a night.** It has one-hour jobs, a public forecast, up to four other *outlooks* with their chances, and a sealed record of the actual sky.
2. **Trainees drag the jobs into order.** Before they hand a list in, they can rehearse it under the forecast, an outlook, or a sky that's a step better or worse. They see the points that it can expect, and each job's chance of running. An instructor can rehearse too.
3. **The instructor reveals the night,** and it plays hour by hour on everyone's screen. A timeline shows the work done, why each idle hour was idle, and how each chance was lost. The standings tell judgment from luck. Any list can be replayed as what might have been, and so can the best list in hindsight.
4. **She can run it again** from a copy, which has a blank actual sky. Once a night is revealed, "Copy with its sky as an outlook" also gives the copy that night's sky, as an outlook named "Last time".

## Play a first night

Run this in the project's folder, and wait until it prints `ready 8080`. It saves what you do in a new folder named data. The steps assume that there isn't one yet, since the sample only comes with its actual sky on a server that has no other night.

    ADMIN_EMAIL=ines@example.com ADMIN_PASSWORD=a-long-password stet run

1. **Load the sample.** Open http://127.0.0.1:8080, and sign in as `ines@example.com` with the password `a-long-password`. Press "Load a sample night".
2. **Invite a trainee.** Go to "People", enter the name `Ann` and the email `ann@example.com`, and press "Invite". No mail is sent. The server prints it in its log instead, with a link that begins `http://127.0.0.1:8080/reset#`.
3. **Open the night.** Go to "Nights", choose "A front from the west", and press "Open to trainees".
4. **Become Ann.** Open the printed link in a private window, so that Ines stays signed in. Enter the password `another-password`, press "Set password" and then "Sign in with it", and sign in as `ann@example.com`.
5. **Hand in a list.** Choose "A front from the west". The jobs' first order can expect 388.25 points. Drag "Supernova spectrum" to the top, which raises that to 409.50, and press "Hand in this list".
6. **Reveal the night.** In Ines's window, press "Reveal the night" and then "Reveal it".
7. **See the points.** The night plays in both windows for about 14 seconds. Ann ends with 385 points, and so with a luck of −24.50.

Ctrl-C stops the server. Choose a password of your own for a real class, and see "Putting it online" below.

Everyone but the first admin joins by invitation. On the People screen, admins give roles, and can demote or disable each other. Instructors can invite and disable trainees. Both can correct their own name, and that of anyone whom they may disable.

## What's proved and what's only tested

A proof holds for every input, while a test only tries some. These are the proofs that matter most:

- **A list is played by the rule.** Each hour goes to its highest unfinished job whose window and sky needs are met, and otherwise stays idle.
- **A trainee who asks for a night isn't told its secrets.** Until the reveal, the answer says nothing of the actual sky or of anyone else's list.
- **Nobody can rewrite a result.** A night's jobs and weather can't change once it has a list, and no list can change after the reveal.
- **The expected points are exact,** and don't depend on the actual sky.

The proofs cover the server, and the code that plays a list and works out its odds. **The whole page is only tested,** including that it gives that code the right list and sky, and shows its answers.

The rest of this section goes through each subject, and then gives the limits. An admin counts as an instructor throughout. Someone is *barred* from a night if they've been an instructor at any time since it was created.

### Playing a list
**Proved.** A saved list's timeline follows the rule above, so no job is done twice, outside its window or under a worse sky than it needs. Its points are the values of the jobs that were done. Each idle hour's reason is true: it was overcast, or else every waiting job needed a better sky, or no job was waiting.

A job is only lost once its window has closed without its being done. It's *outranked* if some hour suited it, and then every such hour went to a job above it. It's *weathered out* if none did.

**Only tested.** The counts of jobs done and idle hours, and the lists of lost chances, are compared with a plain model on 300 random nights. To check that no list beats the best one in hindsight, every order is tried on 600 random nights of up to 7 jobs. On 1,000 random nights of up to 50 jobs and 24 hours, a search finds no chain of moves that would earn more.

### Secrets
**Proved.** When a trainee asks for a night or the list of nights, the answer or refusal says nothing of any draft, or of who else is barred. Until the reveal, it also says nothing of the actual sky, others' lists or who has handed in. When an instructor asks, it says nothing of what's in others' lists until the reveal. Until then, the server only reads a night's actual sky for an instructor who is barred from that night, so no account that could read it can hand in a list for it afterward.

The compiler checks that queries and mutations can only read, list or count saved data through src/access.stet. The exception is src/people.stet, which looks up who has a name and who has yet to be barred. Only two functions in src/access.stet, and the rules that guard each save, can look inside a sky or a list.

**Only tested.** Another route could still give a secret away, as by refusing a write or by saving it where trainees can read it. So tests compare two servers that differ only in a draft, a sky, a list, a bar or an email address. They call every route, but not with every argument.

### Handing in and revealing
**Proved.** A trainee whose screen is up to date can hand in any order of an open night's jobs, unless they're barred from it, and it's saved as it was sent. A saved list has each of its night's jobs exactly once. Only its own trainee changes it, so a change of role or name doesn't, and a request that arrives late can't replace a newer list. Nobody who is barred from a night hands in or replaces a list for it, and a bar lasts as long as its night.

No request changes a list after the reveal, or undoes a reveal. From then on, anyone who is signed in is sent the saved jobs, the saved sky and every saved list.

**Only tested.** Random walks of roles, copies, stages and restarts are compared with a plain model, to check that the right people are barred. Other tests check that each revealed list has the right name, and is marked as yours only if it is.

### The odds
**Proved.** A list's expected points are exactly its points under the forecast and each outlook, weighted by chances that total 100. They lie between what the harshest and the kindest of those skies would give. A job's *chance of running* is the total chance of those skies under which the list gets it done. Outlooks never change what a list earns. A night's screen is sent the saved jobs, forecast, outlooks and chances at every stage, so a list expects the same after the reveal as in rehearsal.

### Writing a night
**Proved.** Only an instructor changes a night. Its jobs, weather, outlooks and chances change only in a draft, and it's never a draft again once it has a list. It opens only when it has a job, and its forecast, each outlook and its actual sky have every hour. It has at most 50 jobs, whose windows lie within it, and at most four outlooks, which leave the forecast at least 1%. A new night starts with a blank actual sky, unless the server has no other night.

**Checked at each save, and not proved.** Each job and each outlook has an id and a name of its own, and no outlook is named "Forecast" or "Actual sky". The proofs about playing a list rest on the jobs' ids.

**Only tested.** An instructor's valid requests succeed, and save what she asked for. A late one can't open, take back, reveal or delete a night that has since changed stage.

### Copying a night
**Proved.** Making either kind of copy adds one draft with a blank actual sky, and leaves every other night, its sky and all lists as they were. Nothing changes a revealed night, its sky or its lists, so editing its copy can't.

An instructor can copy a night with its sky exactly when it's revealed, has fewer than four outlooks and has a forecast of over 1%. So a copy never turns a sealed sky into an outlook. That copy has the original's details, jobs, forecast and outlooks, and then one more outlook, with the original's actual sky and a name that no other has. It takes 10% from the forecast, or all but 1% if the forecast has 10% or less. In the copy as it's made, any list would earn under that outlook exactly what it earns in the original.

**Only tested.** The new outlook gets the name that NOTES.md gives. "Make a copy" keeps the original's jobs, forecast and outlooks, and editing the copy leaves an unrevealed original alone.

### People
**Proved.** No request gives someone a name that someone else has. The compiler also checks that the only calls that add an account are in the invitation and at start-up. That goes by a list of the library's ways to add one, in package.stet.

**Checked at each save, and not proved.** Only an instructor changes a name.

**Only tested.** Only an instructor can invite, each person can correct just the names that they should, and adding an admin at start-up finds a free name.

### The page, failures and old data
**All of this is only tested.** Tests play the first night above. They read back the standings with their judgment and luck, what a barred trainee is shown, and the warning to an admin before a promotion.

The page keeps an order that isn't handed in yet, even one that's made after Back on a dead or slow network, and says so in view if it wasn't played. Dropping it once she agrees to leave was only tried by hand, since a test's tab can't agree.

An instructor's screen and her rehearsal cover the actual sky until she peeks. Random walks compare the screens of two nights that differ only in that sky, including drafts whose sky is being written elsewhere. Others check that moves under the actual sky are undone when the peek ends, even if the draft was edited meanwhile.

Chromium checks how much of the sample's list fits on a laptop, and that each job can be scrolled wholly into view. It tries thirty windows from 320 by 320 up, with the sample and with the longest names.

Simulations try races, lost replies, crashes and restarts. Scripts open data from the last release that let anyone join, repeated names and all, and from the last one that had no outlooks.

### Limits
There are ways to learn a sky that nothing here prevents:
- A bar is on one account and one night. Nothing stops an instructor from telling someone the sky, inviting a second address of their own, or writing the same sky twice.
- The sample's actual sky is in src/sample.stet. So it's no secret from someone who has read the source, played it on another server, or seen it in a draft that was deleted before the sample was loaded again.
- A peek is still on when the same instructor signs in again on that screen, after her session has ended.

The proofs trust Stet's store and its sign-in, and say nothing of a call that panics. They don't cover how long a reply takes, which can hint at how many drafts there are.

Whoever runs a class should also know these:
- Only the server's log says that an invitation wasn't delivered.
- A late request can undo a newer change to someone's role, or to whether they're disabled.
- A request has the role that its sender had when it began. So one that's under way as an instructor is demoted may still list the drafts, though it can't read the sky of a night that they aren't barred from.
- The names of people, jobs and outlooks are compared without their case or the spaces around them. Two that just look alike are allowed, such as "Ann Lee" with one space and with two.
- A window shorter than 768 pixels may need scrolling to show two jobs.

Two more apply to data from an earlier release:
- Data from before the release that brought bars doesn't say who used to be an instructor. So someone who was made a trainee again before that upgrade isn't barred from anything.
- Accounts that people created for themselves before joining needed an invitation still work, so look through the People screen and disable any stranger. Names that were repeated then stay so until they're corrected.

## Working on it

`stet prove --thorough` runs the proofs, and `stet test --thorough --scripts` runs the tests. They need Node 22.15 or later, Chromium and Python 3. NOTES.md has the rules that the app keeps.

- share/ has the night's logic, which both sides use. Start at scheduling.stet, and then read playing.stet and odds.stet.
- src/ is the server. state.stet has the saved data and its rules, access.stet says who may see what, and privacy.stet proves that the queries keep to that. The .tests files there test the page too, with the helpers in src/helpers/.
- site/ is the page. night_screen.stet picks a night's screen for its stage.

The page uses Stet's look, extra/sortable, extra/data_table, and the dialog, toasts, tabs and tooltips widgets. The night's chart and the sky editor are drawn by hand and not with extra/data_table, since they're pictures along a time axis, and the chart's rows are dragged, which a table's can't be. Choices are plain selects, or the look's segmented buttons for a sky, and not widgets/menus, since their options need no markup.

## Putting it online
Stet's pages are experimental.

For a hosting service, run `stet release --verify --target x86_64-linux-gnu` and then `stet deploy docker`, which adds a Dockerfile and out/backup. Ship everything in out/, and give it these settings. `stet doc DEPLOY BACKUPS` has the rest.
- HOST=0.0.0.0 serves other machines, and PORT is 8080 by default. HOSTS lists the names that people call it by, separated by commas, such as notes.example.com or a router's nas.lan or nas.fritz.box. The server refuses any other, apart from an address or a local name such as localhost.
- STET_BEHIND_PROXY=https says that a proxy in front of it handles TLS. With no proxy, as on a local network, set it to `none`. Passwords and cookies then travel unencrypted.
- DATA is the folder that it saves in, which has to be on a disk that lasts. After the first start, set DATA_THERE=1, so that it won't start empty if that disk is missing. Back it up with `out/backup --from FOLDER --to NEW_FOLDER`, and never with cp.
- ADMIN_EMAIL and ADMIN_PASSWORD add an admin. Use an address that's yours, since its mail can reset the password. If no admin can sign in, a new address adds another.
- SMTP is the mail relay's HOST:PORT, and SMTP_LOGIN is user:password@HOST if it needs a login. MAIL_FROM is the sender's address, and SITE_URL is where a mail's links lead. Nobody can be invited without these.
