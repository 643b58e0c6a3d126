# Your Worst Possible Exam

This is a web app for a radio club's license class. The exam takes one question from each group in a pool, so a student's score depends on the draw. The app shows each student the lowest and highest scores that they could get from the questions that they've mastered, and shows their instructor whose lowest score already passes.

A student masters a question by getting their last two answers to it right. A later recheck confirms that it has stuck, and a mock exam lets them try a whole draw. NOTES.md has the rules.

## Try it
The app is written in Stet, and needs Node 22.15 or later for this command and for its tests.

    ADMIN_EMAIL=you@example.com ADMIN_PASSWORD=a-long-password stet run --watch

1. Open http://127.0.0.1:8081, and sign in with that address and password. You're the admin, who can make others instructors under People.
2. Choose Pool and then Import. Paste this text, and press "Add 3 questions".

   ```
   ORB - Orbits
   ORB01 (A)
   What does LEO stand for?
   A. Low Earth orbit
   B. Lunar escape orbit
   C. Long elliptical orbit
   D. Last eclipse observed

   ANT - Antennas
   ANT01 (B)
   Which antenna is directional?
   A. Whip
   B. Yagi
   C. Ground plane
   D. Discone

   ANT02 (C)
   What is gain measured in?
   A. Ohms
   B. Watts
   C. Decibels
   D. Hertz
   ```

3. Sign out, press "Create an account", and join as ann@example.com with a name and a long password. The code that it asks for is printed in your terminal.
4. Choose Practice, which starts with the group that's nearest completion. Answer "Low Earth orbit" twice, and you've mastered ORB.
5. Answer the next three questions with "Yagi", "Decibels" and "Yagi". That masters ANT01, but not ANT02.
6. Choose Progress. Your unluckiest draw is **1 of 2**, since the exam might ask ANT02, and your luckiest is **2 of 2**. A pass takes 2 of 2, so it says "Passing depends on the draw". The admin sees the same scores under Class.

For a larger pool, the Import screen has a sample of 28 questions. They're our own, and not the official ones.

## Limits
**Scores are only as honest as the student.**
- A question can be mastered seconds after its answer was shown, and a student can practice in the middle of a mock exam. So look for a confirmed pass before you send anyone to the real exam. Even that can't tell that they guessed, or looked an answer up.
- A pick on a mock exam can be changed, but not taken back. To keep a stray one from counting, discard the exam.

**An import can misread a text.**
- A prompt that begins "A.C.", or a choice C that wraps onto "D.C.", gets the import refused. Write "AC" or "DC" instead.
- ORB100 is read as a question of a group ORB1, even if ORB100 is in the pool. Leave it out of the text, and add any new question past 99 on its group's page.
- A note between questions that begins like a label, such as `301(a) of the Act`, is read as one. Put `~~` at the start of its line.
- The preview doesn't show the questions' wording, so it won't warn you of a line such as `Answer: A` that has run into choice D. Put a blank line above it.
- An import knows a question only by its label. So pasting a pool again adds back what you've deleted, moved or given another code, and skips a new question whose label a moved one has taken. Read the preview first, since what's added can take away a sure pass.

**Two instructors can get in each other's way.**
- An Edit form closes unsaved if the group that it was opened from is deleted. It also can't be saved once its question has been both moved and reworded. Either way, make the edit again from the group that the question is in now.

**People can be hard to keep track of.**
- "Find a student" also matches the outlook, and the month of the last answer. Type more of the name, or sort by Student.
- Two students can have one name, and the class screen doesn't tell them apart. Ask one to add a call sign or an initial on their account page.
- A disabled admin's invitations work until they're withdrawn. When you disable one, withdraw any under People that you don't know.

## What's proved
`stet prove` proves these things about what the server saves and replies. A question's *wording* is its prompt, choices, right answer and explanation, and a *pick* is a choice on a mock exam that hasn't been handed in.

- **Every saved change follows the same rules,** even in a call that's added later. Only an instructor changes the pool, the pass mark or how long a confirmation lasts. Nobody saves an answer or an exam for someone else, and answers are erased only with their question. An answer is only saved against the current wording, one at a time, and a new wording leaves nobody with that question mastered. Only a right answer confirms, and only 12 hours or more after the one before.
- **A student's progress is true,** whether they or an instructor asked for it. Each question is given as mastered, confirmed or due just when it is, and the lowest, highest and confirmed scores count the right groups, as they do in the class list. No draw has fewer mastered questions than the lowest score, or more than the highest. A sure pass or a confirmed pass is shown exactly when its score reaches the pass mark.
- **Practice** serves an unmastered question from the chosen group, or else from an unfinished group with the fewest left, and reviews only where all is mastered. **A recheck** serves a due question whenever there is one, and otherwise says truly when the next will be due. Both send the current prompt and choices, as an exam does.
- **An answer** in practice or a recheck is accepted exactly when its question is still in the pool, unchanged, and hasn't been answered since it was served. It's marked by the instructor's right answer.
- **A mock exam** is drawn with one question from each group, and the unluckiest has an unmastered one wherever it can. Updating it restores one from each group, and never drops an answered question for an unanswered one. A pick is accepted only for the current wording.
- **A hand-in** is accepted exactly when the exam has questions, one from each group, and its picks are all for the current wording and are those that the page says it showed. Each pick becomes one answer, which never confirms, and each right one earns a point.
- **Moving a question** gives it the next number in its new group, and changes nobody's mastery, confirmation or due date. **Deleting a group** takes only questions that the page listed in it, and erases no answer to any other.
- **A student's progress, practice, recheck and exam sheet don't depend on any classmate's work.** Their exam sheet, a pick and a refused practice answer don't depend on any right answer or explanation. Only a practice answer, a hand-in or an instructor's call can open a right answer.

The proofs trust Stet's store and sign-in and the server's clock. They say nothing of a call that panics, or of how long one takes. The server only knows which wording a student saw because the page sends back its number.

Three things are checked as the server runs instead: that only an instructor sets someone else's name, that deleting a group leaves none of its questions behind, and that the saved data which a new release starts with is sound.

## What's only tested
`stet test --scripts` plays scenes in the page, compares generated lessons with a plain model, and runs the built server with a full-size class. Nothing is proved about the following.
- The tests check everything on the page, including that it sends back the wording's number, the picks and the group's questions that it showed.
- They check how an import reads a text, that it drops no line unseen, and that it does what its preview showed.
- They check the choices that the proofs leave open, such as ties, the order of questions, shuffling and the luck of a random draw.
- They check that what an instructor types is saved, that deleting a question takes only that one, and that deleting a group is refused just when it has changed.
- They check labels, standings short of mastered, who is in the class, the class screen's other counts, and the wording and lists of past results.
- They check that the other replies, such as the next practice question, give away no right answer and no classmate's work.
- They check accounts and roles, restarts, lost replies, calls that race, and that data from before there were rechecks still opens.

## Reading the code
Start with src/mastery.stet, src/scoring.stet and src/confirming.stet, which are the idea. src/state.stet has the saved data and lists its rules, and src/facts.stet says what the rows mean, for the claims. The files that src/routes.stet lists export what the screens in site/src/ call. If you change a saved type, run `stet accept`.

The page uses Stet's look, data table, dialogs, menus, toasts, tooltips, shortcuts and icons. It leaves out extra/sortable, since the order of groups changes no score, and widgets/tabs, since each screen has its own address. It leaves out widgets/combobox, since even a large pool's 50 groups suit a plain select. A recheck's next time is a date, since widgets/relative_time would round nearly 12 hours down to 11. The score arc is drawn by hand, as there's no part for charts.

## Putting it online
Stet's pages are experimental. Anyone who can reach the site may join as a student, unless share/joining.stet says otherwise.

For a hosting service, run `stet release --verify --target x86_64-linux-gnu` and then `stet deploy docker`, which adds a Dockerfile and out/backup. Ship everything in out/, and give it these settings. `stet doc DEPLOY BACKUPS` has the rest.
- HOST=0.0.0.0 serves other machines, and PORT is 8080 by default. HOSTS lists the names that people call it by, separated by commas, such as notes.example.com or a router's nas.lan or nas.fritz.box. The server refuses any other, apart from an address or a local name such as localhost.
- STET_BEHIND_PROXY=https says that a proxy in front of it handles TLS. With no proxy, as on a local network, set it to `none`. Passwords and cookies then travel unencrypted.
- DATA is the folder that it saves in, which has to be on a disk that lasts. After the first start, set DATA_THERE=1, so that it won't start empty if that disk is missing. Back it up with `out/backup --from FOLDER --to NEW_FOLDER`, and never with cp.
- ADMIN_EMAIL and ADMIN_PASSWORD add an admin, and without them a new server has no instructor. Use an address that's yours, since its mail can reset the password. If no admin can sign in, a new address adds another.
- SMTP is the mail relay's HOST:PORT, and SMTP_LOGIN is user:password@HOST if it needs a login. MAIL_FROM is the sender's address, and SITE_URL is where a mail's links lead.
