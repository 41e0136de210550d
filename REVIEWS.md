# Reviews

## 2027-01-08, an independent review of 1d3bd51

I read all of the code and its claims, and found no fault in how a list is played, and no way for a trainee to get the server to give away a sky or a list.

- **On the built server** I tried odd names, hours and values, an invited person joining, and 40 lists racing the reveal of the largest night, followed by a kill. Exactly the accepted lists were played.
- **In the page** I tried lost and late requests, an outage, a second device, Back and reload, changes of stage and role under an open screen or dialog, and a class of 30. I checked a timeline of the sample by hand.

### Bugs, worst first
All four have since been fixed.

1. **The sealed sky uncovers itself.** An open night's screen covers the actual sky, since it may be on a projector, and should keep it covered until someone there peeks. But it showed the whole sky when an instructor peeked, went to "Nights", and pressed Back 20 minutes later, and likewise after a reload. So did a screen where nobody had peeked, as soon as the night was taken back from another device.
2. **A trainee's ranking is lost without a word.** She drags the jobs into order. Before anyone has handed in, an instructor takes the night back and reopens it. She should find her order, or have been asked, as NOTES.md says. The jobs were back in the instructor's order.
3. **A late request undoes a newer decision.** A trainee has handed in list A. Her laptop's request for B is held up, so on her phone she hands in C, and then A again. NOTES.md says that the last one counts, but B arrived and replaced it. In the same way, a late Reveal revealed a night that had since been taken back and reopened, and a late Open reopened one that had been taken back.
4. **A tab goes on showing a list that has been replaced.** A trainee moves a job and hands the list in, and then hands in another from her phone. The first tab has nothing unsent, so it should show the list that counts. It showed the old one as unsent work, and offered to hand it in over the new one.

### For the owner to decide
I changed none of these. The owner has since settled them all, and NOTES.md has the answers.
- **Should the sample bring a sky at all?** It's the same on every server and is in the source, so the first night that a class plays may be no secret. The alternative is that its instructor always writes one.
- **Should someone who has seen a sky be barred from that night?** A trainee who was made an instructor, read the sky and was made a trainee again replaced her list and came first, and the standings gave no sign of it. Barring her would take a record of who was an instructor when.
- **Should strangers be able to join?** Anyone with an email address can, and then reads every revealed night's names and lists. One person can also hand in several lists. Invitations would stop both, and are one line in share/joining.stet.
- **Should every instructor be able to reveal or delete any night?** They can, and neither can be undone.
- **Does it matter that a trainee can guess how many drafts there are?** Her list of nights took 1.2 ms with none, and 3.1 ms with 200 of the largest. That says nothing of a sky or a list.
- **Should names be unique, or changeable?** Forty trainees joined as "Ann". The standings show only names, and nobody can change theirs.
- **Should shortening a night erase the weather of the hours that are cut off?** It's kept, and never played. "Fill the blanks" fills those hours too, and their forecast is in the data that trainees are sent.
