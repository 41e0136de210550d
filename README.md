# A Night on Paper

Trainee telescope operators rank observing jobs before they know the weather, and then watch their priorities play out.

1. **An instructor writes a night:** its jobs, a public forecast, and a sealed record of the actual sky.
2. **Trainees drag the jobs into order.** They can rehearse a list under the forecast, or under a sky that's a step better or worse, before they hand it in.
3. **The instructor reveals the night,** and it plays hour by hour on everyone's screen. A timeline shows the work done, why each idle hour was idle, and how each chance was lost. There are standings too, and the best list in hindsight.

## Starting it

    ADMIN_EMAIL=you@example.com ADMIN_PASSWORD=… stet run --watch

Open http://127.0.0.1:8081, sign in with those, and press "Load a sample night". Anyone who creates an account is a trainee, and `stet run` prints the mail with their code. On the People screen, admins give roles, and can demote or disable each other. Instructors can invite and disable trainees.

`stet prove --thorough` and `stet test --thorough --scripts` check it. They need Node 22.15 or later, Chromium and Python 3.

## What's proved and what's tested

Proved:
- Given the jobs in ranked order, each hour goes to the highest-ranked unfinished job whose window and sky needs are met, and otherwise stays idle. No job is done twice, outside its window or under a worse sky than it needs. Putting the jobs into a saved list's order is only tested.
- No request changes a list after the reveal, or undoes a reveal. Only its own trainee changes a list, and a saved list has each of its night's jobs exactly once.
- Only an instructor changes a night. Its jobs and weather change only in a draft, it opens only when it's complete, and it's never a draft again once it has a list.
- A sealed sky is given only to an instructor, and a list only to its trainee, until the reveal. That's proved of the two functions that read them. The compiler checks that nothing else can look inside one, apart from the rules that guard each save.

The proofs trust Stet's store and its sign-in. They show that bad requests are refused, and tests show that good ones succeed.

Only tested:
- That a trainee can't infer the sky or another's list from any reply. Those tests compare two servers that differ only in the secret. They couldn't make up a call to set a password, nor, for the sky, one to edit a job.
- The points, the standings, and the reasons for idle hours and lost chances, against a night worked out by hand.
- That no list beats the best one in hindsight, against every order of 300 small random nights.
- The whole page, and races, lost replies, crashes and restarts.

## Finding your way

NOTES.md has the rules and the open questions.

- share/ has the night's logic, which both sides use. Start at scheduling.stet.
- src/ is the server. state.stet has the saved data and its rules, and access.stet says who may see what.
- site/ is the page. night_screen.stet picks a night's screen for its stage.

The page uses Stet's look, extra/sortable, extra/data_table, and the dialog, toasts, tabs and tooltips widgets. The night's chart and the sky editor are drawn by hand and not with extra/data_table, since they're pictures along a time axis, and the chart's rows are dragged, which a table's can't be. Choices are plain selects and not widgets/menus, since their options need no markup.

## Putting it online
Stet's pages are experimental.

For a hosting service, run `stet release --verify --target x86_64-linux-gnu` and then `stet deploy docker`, which adds a Dockerfile and out/backup. Ship everything in out/, and give it these settings. `stet doc DEPLOY BACKUPS` has the rest.
- HOST=0.0.0.0 serves other machines, and PORT is 8080 by default. HOSTS lists the names that people call it by, separated by commas, such as notes.example.com or a router's nas.lan or nas.fritz.box. The server refuses any other, apart from an address or a local name such as localhost.
- STET_BEHIND_PROXY=https says that a proxy in front of it handles TLS. With no proxy, as on a local network, set it to `none`. Passwords and cookies then travel unencrypted.
- DATA is the folder that it saves in, which has to be on a disk that lasts. After the first start, set DATA_THERE=1, so that it won't start empty if that disk is missing. Back it up with `out/backup --from FOLDER --to NEW_FOLDER`, and never with cp.
- ADMIN_EMAIL and ADMIN_PASSWORD add an admin. Use an address that's yours, since its mail can reset the password. If no admin can sign in, a new address adds another.
- SMTP is the mail relay's HOST:PORT, and SMTP_LOGIN is user:password@HOST if it needs a login. MAIL_FROM is the sender's address, and SITE_URL is where a mail's links lead.
