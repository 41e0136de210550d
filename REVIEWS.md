# Reviews

## 2027-01-08, a second review of the same code, at 64ec358

I read the server and the page, and then looked where the review below didn't: the built page in a real Chromium, accounts and mail, the data folder, and a large class. I found two small bugs, both on a trainee's screen, and no wrong figure or leak. That review's two bugs are still open, and I didn't repeat them.

- **In Chromium** I moved jobs by mouse, finger and keyboard, and tried double clicks, nine windows over plain HTTP, dark mode, short windows, odd numbers in the forms, and two instructors editing one job. I ended a session and killed the server under an unsent order, and pressed Back from another site, after a sign-out, and on a dead or slow network.
- **Accounts and mail:** I tried odd addresses, repeated, expired and disabled invitations, an instructor inviting an invited admin again, two admins demoting each other at once, and a demoted admin or an invitee as ADMIN_EMAIL. A relay that refused, deferred or hung on one address held up no other, and mail that was waiting outlasted a kill.
- **The data folder:** a second server, a log that was cut in half, and a missing folder under DATA_THERE were each refused. A linked folder worked, and a request that was repeated after a kill was done once.
- **A class of 200** handed in at once for a night of 50 jobs, 24 hours and four outlooks, on a server with 100 other nights. It played at full speed, and every figure in the standings agreed with my own model.
- **Not tried:** the Dockerfile and out/backup, since the toolchain here lacks the tools that make them.

### Bugs, worst first
Both have since been fixed.

1. **In a short window, no job can be seen or moved.** A trainee opens the sample in a window of 683 by 325, which is about what a laptop of 1366 by 768 has at 200% zoom, or 667 by 331, like a small phone on its side. She should be able to scroll to each job, since ranking them is what she's there for. But the forecast stays at the top and the points stay at the bottom, and together they fill the window. At no scroll position did any of the 12 jobs' names or handles show, though she could still hand the list in unseen. At 740 by 360 the jobs pass through a gap of 10 pixels, and choosing "Haze lingers" closes that too. Upright phones were fine.
2. **Moves that are made after Back can be thrown away without a word.** A trainee hands in the sample on her laptop and goes to "Nights". She hands in another order from her phone. Within five minutes the laptop loses its network, and she presses Back and drags "Lensed quasar" above "Supernova spectrum". The screen says "This isn't the order that you handed in." Her order should stay, as it does if she never left that screen, or she should be asked, as NOTES.md says. When the network came back, the phone's order replaced hers with no notice, and the screen said "Handed in." The same happened when replies took five seconds, and when the phone's list was her first. If the night was revealed while she was on "Nights", her move went too, and she wasn't told that her earlier order was played.

### For the owner to decide
The owner has since settled these, and NOTES.md and README.md have the answers.
- **Should a peek end with the session?** An instructor peeked at an open night, and then changed her password on another device, so the first screen showed only the sign-in form. When she signed in there ten minutes later, the actual sky was on it at once. NOTES.md doesn't list that among the things that end a peek, but nothing on the form warns her, and she may have plugged in the projector meanwhile.
- **Should staff be told that an invitation wasn't delivered?** The relay refused one address, and couldn't take another that had an accent in it. Both invitations succeeded, and only the server's log said that it had given up on them. Those people can't join, and the People screen has no way to tell them from someone who hasn't read their mail.

## 2027-01-08, a review of 690f9c8

I read all of the code and its claims. I found no fault in the points, the odds or the copies, and no way for a trainee to get the server to give away a sky or a list. I found two small bugs in the page.

- **On the built server** I played 128 random nights against a model of my own, with six lists racing each reveal. Each was then copied with its sky until that was refused, which gave 88 copies with the right name, chance and skies. A visitor, a trainee and a sealed night were refused, and a kill changed no revealed night. I also tried odd names, and a trainee's address as ADMIN_EMAIL.
- **In the page** I tried two trainees sharing a tab, late and lost clicks and lists, Back and reload with a dialog open or a sky edited elsewhere, a demotion during a peek, and standings of 60. A trainee's open screen was sent nothing when another handed in or a draft's sky changed. I looked at the sample and the largest night on a laptop and a phone.

### Bugs, worst first
Both have since been fixed.

1. **The warning that another order was played is out of sight.** In a window of 1366 by 768, a trainee opens the sample and hands in her list. She then moves "Gamma-ray burst afterglow" up a place and doesn't hand that in, and the night is revealed. NOTES.md says that she's told that her earlier order was played. But her screen stayed scrolled down, and the warning was 466 pixels above the top of the window. The whole night played with nothing in view to say so, and the warning only shows if she scrolls up or changes tab. Only the sample's first few jobs can be moved without scrolling.
2. **An order that was worked out under the actual sky can outlast the peek.** In the sample's draft, an instructor peeks, rehearses under "Actual sky" and moves "Lensed quasar" to the top. In "Edit details" she changes Dawn to 06:00. She ends the peek, and changes Dawn back to 05:00. NOTES.md and the screen both say that her moves are undone when the peek ends, since they could hint at the sky. The sky was covered, but the quasar was still first. The same happened on another night when she wrote the added hour's skies and then ended the peek.

### For the owner to decide
The owner has since settled these, and NOTES.md and README.md have the answers.
- **Should a blank draft stay uncovered while someone else writes its sky?** An instructor pressed "Copy with its sky as an outlook", as she might on the projector after a reveal, and left that screen open. Another wrote the copy's actual sky on his own device. All nine hours showed on her screen, where nobody had pressed Peek, and were there three hours later. NOTES.md allows this, since a blank draft starts uncovered, but it's the likeliest way that I found for a class to see a sealed sky.
- **Should a late request be able to undo a change to an account?** One admin's "Enable" was held up for 20 seconds. Meanwhile another enabled that trainee and disabled her again. The late request left her enabled. Rule 12 only covers lists and stages.
- **Should names that look the same count as the same?** "Ann Lee" with one space and with two were both accepted, and the standings showed two rows that read "Ann Lee". A no-break space or a soft hyphen gets past the check too. Likewise an outlook can be named "Actual sky" with two spaces, or "As forecast", and trainees then get a button with that label. Only staff can type these.
- **Are the two ways around a bar still acceptable?** README.md names both, and both work. An instructor invited a second address, which handed in a list. And one who had read the sample's sky and deleted that draft was made a trainee, and handed in a list when the sample was loaded again with the same sky.
- **Should the list fit a shorter window?** At 1366 by 768 two jobs show, as the ticket asks. At 1366 by 650, which is about what a browser leaves of such a laptop's screen, only one does.

## 2027-01-08, an independent review of 1d3bd51

I read all of the code and its claims, and found no fault in how a list is played, and no way for a trainee to get the server to give away a sky or a list.

- **On the built server** I tried odd names, hours and values, an invited person joining, and 40 lists racing the reveal of the largest night, followed by a kill. Exactly the accepted lists were played.
- **In the page** I tried lost and late requests, an outage, a second device, Back and reload, changes of stage and role under an open screen or dialog, and a class of 30. I checked a timeline of the sample by hand.

### Bugs, worst first
All four have since been fixed.

1. **The sealed sky uncovers itself.** An open night's screen covers the actual sky, since it may be on a projector, and should keep it covered until someone there peeks. But it showed the whole sky when an instructor peeked, went to "Nights", and pressed Back 20 minutes later, and likewise after a reload. So did a screen where nobody had peeked, as soon as the night was taken back from another device.
2. **A trainee's ranking is lost without a word.** She drags the jobs into order. Before anyone has handed in, an instructor takes the night back and reopens it. She should find her order, or have been asked, as NOTES.md says. The jobs were back in the instructor's order.
3. **A late request undoes a newer decision.** A trainee has handed in list A. Her laptop's request for B is held up, so on her phone she hands in C, and then A again. NOTES.md says that the last one counts, but B arrived and replaced it. In the same way, a late Reveal revealed a night that had since been taken back and reopened, and a late Open reopened one that had been taken back.
4. **A tab goes on showing a list that has been replaced.** A trainee moves a job and hands the list in, and then hands in another from her phone. The first tab has nothing unsent, so it should show the list that counts. It showed the old one as unsent work, and offered to hand it in over the new one.

### For the owner to decide
I changed none of these. The owner has since settled them all, and NOTES.md has the answers.
- **Should the sample bring a sky at all?** It's the same on every server and is in the source, so the first night that a class plays may be no secret. The alternative is that its instructor always writes one.
- **Should someone who has seen a sky be barred from that night?** A trainee who was made an instructor, read the sky and was made a trainee again replaced her list and came first, and the standings gave no sign of it. Barring her would take a record of who was an instructor when.
- **Should strangers be able to join?** Anyone with an email address can, and then reads every revealed night's names and lists. One person can also hand in several lists. Invitations would stop both, and are one line in share/joining.stet.
- **Should every instructor be able to reveal or delete any night?** They can, and neither can be undone.
- **Does it matter that a trainee can guess how many drafts there are?** Her list of nights took 1.2 ms with none, and 3.1 ms with 200 of the largest. That says nothing of a sky or a list.
- **Should names be unique, or changeable?** Forty trainees joined as "Ann". The standings show only names, and nobody can change theirs.
- **Should shortening a night erase the weather of the hours that are cut off?** It's kept, and never played. "Fill the blanks" fills those hours too, and their forecast is in the data that trainees are sent.
