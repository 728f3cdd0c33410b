# Reviews

Bugs 1 and 3 of the first review, and bugs 1 to 3 of the second, have since been fixed. The rest are open.

## 2027-01-08, at 34b2698

I found five bugs, all in reading a paste, and saw each in Chromium. I found none in regular times, teams, suggestions or the exports.

**What I tried.** Eight random sessions of 25 steps in Chromium, which set regular times, moved students, took suggestions, changed the meeting length and reloaded. After each step the cards, the message and the CSV file matched times that I worked out separately, and so did the starts on offer. I also tried Undo with a menu or a dialog open and during a drag, two tabs, full storage, a phone's width, about 100 odd surveys and answers, and 270 students with 20 topics and with 810. Pasting and arranging those took under 20 seconds.

### Bugs, worst first

`|` stands for a tab.

**1. A student who skipped the survey gets the hours of someone who gave his email.** Add the class list `Ann ann@x.edu`, `Bo bo@x.edu`, `Cy cy@x.edu`. Then paste this, and put Bo and Cy on a team:

    Name|Free hours|Who would you like to work with? (email)
    Ann|Mon 2-4|bo@x.edu
    Cy|Mon 2-4|

- Right: Ann has Mon 2–4 pm, Bo is unknown, and his team has no times. SPEC.md says that those who skipped the survey are never assumed free, and README.md that an email that looks like someone else's is left out.
- Seen: the preview gives no warning. Bo has Mon 2–4 pm, Ann is unknown, and the message tells Bo and Cy `Best times: Mon 2–4 pm`. If the list and the survey are pasted together, Bo isn't in the class at all, and there are two Anns, one with his address.
- The headings "Group member's email" and "Email of someone you'd like to work with" do the same, and so does a form whose own Email column says "anonymous". "Team member's email" is rightly left out.

**2. Two stray quotation marks in tabbed rows drop the students between them.**

    Name|Free hours|Comments
    Ann|Mon 2-4|"Anything is fine
    Bo|Mon 2-4|
    Cy|Tue 2-4|I own a Mac 13"
    Di|Mon 2-4|

- Right: four students, or else a warning or a refusal. Each line is a whole row, and the marks are in a column that's left out.
- Seen: "2 new", with no warning. Only Ann and Di are added.
- A tabbed cell that just begins with a quoted word, as `"Bees" sounds fun` does, has the whole paste refused, with its line number. I had no spreadsheet here to see which ones copy such cells as they are.

**3. In a grid, days that are ticked under a time aren't read if semicolons separate them.**

    Name,When are you free? [9-11am],When are you free? [2-4pm]
    Ann,Monday;Tuesday,Friday
    Bo,"Monday, Tuesday",Friday

- Right: Ann has the same hours as Bo. README.md says that a form's grid works, and that single days ticked under times always add up. Forms often join ticks with semicolons, and `Morning;Evening;` under a day is read.
- Seen: Ann is unknown, with the note "Give each day a start and an end", which doesn't fit her answer. So is anyone else who ticked two days for one slot, which could be most of a class.

**4. A later answer of "None" doesn't replace a student's skills.** Take a team that needs Coding, which only Ann has. Paste `Name|Skills` and `Ann|None`.

- Right: Ann has no skills, and the team has a gap. README.md says that pasting again replaces skills, and that it's a blank answer that changes nothing.
- Seen: "0 updated", and the team is still Ready. If both of Ann's rows are in one paste, the preview says that "the later row counts", and she keeps Coding.

**5. A ranking with arrows gives a topic with a dash on its end.** Ann and Bo each answer `Bees -> Maps` under Topics.

- Right: their topic is Bees, as it is for `Bees > Maps`.
- Seen: the message says `Team 1: Bees -`. Beside a student who wrote `Bees, Maps`, the class has both "Bees -" and "Bees".

### For the owner to decide

README.md names each of these, and I tried each. The first five can send out a time that someone can't make, or call a team ready when it isn't, with no warning.

- **Busy hours can be read as free ones.** "Non availability", "When do you have class or no availability?" and "Times when it's impossible to be free" are all read unasked.
- **An evening can be read as a morning.** `Mon 8-10` under "Which evenings are you free?" is exported as `Mon 8–10 am`, since that question isn't a grid. A grid titled "When are you free after 5pm?" does the same. `Mon 12:30am-2pm` counts the whole morning as free.
- **Some exceptions are missed.** `Mon, Fri 9-12; Fri 2-4` includes Friday morning.
- **A namesake's answer can replace a student's hours.** The class has Al (a@x.edu). A later paste from another Al, with no email, changes the first Al's hours.
- **Skills that a student lacks can count as theirs.** A lone "Skills you want to learn" or "Skills you don't have" is read as skills, and "Topics you would NOT want" as a ranking.
- **Placing a latecomer can cost a locked team its regular time.** In the ticket's class, give Team 2 Thu 2 pm, lock all teams, add Ed (Tue 2-4, Maps) and arrange. He joins Team 2 and Thursday is no longer listed, though he'd have suited Team 1. The card says so, and the team is still Ready.
- **A regular time passes to students who never chose it.** Give Team 1 Tue 2 pm, and exchange all its members with Team 2's. The message tells Cy and Di `Tue 2–3 pm (regular)`.
- **Arranging can remove a team along with its regular time,** if nobody on it is locked, and doesn't say so. The ticket has it stay until you remove the team. Undo brings it back.

## 2027-01-08, second review, at 4b58991

I found six more bugs, and saw each in Chromium. Four are in reading a paste, and two in typing a skill. The code hasn't changed since the review above, so its five are still open.

**What I tried.** I looked where that review didn't: answers that are spread over several columns, grids of topics, the fields for skills and topics, a student's dialog, and files (with a byte order mark, in other encodings, cut short, and the page's own export). I ran ten random sessions of 30 steps with locks, pairs, dragging, keyboard moves and arranging. After each step, the verdicts and those named as in the way matched ones that I worked out separately, and Undo and Redo were exact. No arrangement or suggestion went against a lock or a pair, though only three suggestions were taken. 600 students were pasted and arranged in 8 seconds.

### Bugs, worst first

`|` stands for a tab.

**1. Hours from one question are put on the days of another.** Paste this, tick both questions when asked, set the smallest team to 2, and arrange:

    Name|When are you free on weekdays?|When are you free on Saturday?
    Ann|Mon 9-11|2-4
    Bo|Mon 2-4|

- Right: Ann's 2-4 is on Saturday, or else she's unknown, since that answer names no day. The team has no time. SPEC.md lists one only if every member is free for all of it.
- Seen: no warning. Ann has `Mon 9–11 am; Mon 2–4 pm`, the team is Ready, and the message says `Best times: Mon 2–4 pm`. Her dialog says that she wrote “Mon 9-11; 2-4”, so checking there doesn't show the mistake.
- `Mon, Wed 9-11` under "Weekday availability" and `1-5` under "Weekend availability" give her Monday and Wednesday afternoons. Under "Free hours 1" and "Free hours 2", it happens without any question being asked.

**2. Other columns that mention a name are added to the student's own, so a private answer can go out to the class.**

    Name|Free hours|Name anyone you'd rather be kept apart from
    Ann Lee|Mon 2-4|Bo Chen
    Bo Chen|Mon 2-4|

- Right: the students are Ann Lee and Bo Chen. README.md says that a name that looks like someone else's is left out.
- Seen: no warning, and the message for the class lists `- Ann Lee Bo Chen`. With a class list of the two names, there's also a second Ann Lee, who's unknown and gets a place on a team.
- "Name someone you'd like to work with", "Instructor name" and "GitHub user name" do the same. "Preferred name" gives `Ann Lee Annie`, and a form with both "Name" and "Your name" gives `Ann Lee Ann Lee`.
- "Last name" before "First name" gives `Lee Ann`, who isn't matched with `Lee, Ann` on the class list, so she too is added twice.

**3. A grid of topics can lose everyone's first choice.**

    Name|Free hours|Topics [1st (favorite)]|Topics [2nd]|Topics [3rd]
    Ann|Mon 2-4|Bees|Maps|Cats
    Bo|Mon 2-4|Bees|Maps|Cats

- Right: their team's topic is Bees, or else the preview says that an answer wasn't read. README.md says that a grid's rows may be the topics or the places.
- Seen: no warning. Bees is dropped from their rankings, and the message says `Team 1: Maps`.
- So it does if the rows are `[Bees]` and `[Maps]`, and the answers "Top choice" and "Second choice". With the rows `[Topic 1]` and `[Topic 2]`, and the answers `3D printing` and `Maps`, both answers are lost and the team's topic is "Topic 1".

**4. Typing a skill's whole name and pressing Enter can add a different skill.** Ann and Bo have Art, on one team. Cy has R and Di has Art, on another. Type `R` under "Skills that every team needs", and press Enter.

- Right: every team needs R, which the class has under just that name, so Ann and Bo's team has a gap.
- Seen: the chip that's added is Art, and both teams are Ready. Likewise `Java` adds JavaScript, if the class has that and not Java.

**5. A team's extra skill is lost if you click outside its menu.** Open a team's topic, type `Writing`, which nobody has, under "Extra skills for this team", and click the page's title.

- Right: the team needs Writing, and has a gap. That's what happens if you leave the field by Tab or by "Lock team". The toolbar's field and a student's also keep what's typed when you click a button, and this menu has no Save or Cancel.
- Seen: the team is still Ready, and the field is empty when it's opened again.

**6. If the survey has only emails, the class list's names are dropped.** Paste this with the class list `Ann Lee ann@x.edu`, `Bo Chen bo@x.edu`:

    Email Address|Free hours
    ann@x.edu|Mon 2-4
    bo@x.edu|Mon 2-4

- Right: they're Ann Lee and Bo Chen, as they are if the class list is added first, by itself.
- Seen: they're named by their addresses, and the message lists `- ann@x.edu <ann@x.edu>`. Pasting the class list again gives "0 updated", so each has to be renamed by hand.

### For the owner to decide

I tried each of these, and none is listed above. The first four follow from rules in README.md, and the first two can send out a time that someone can't make, with no warning.

- **Questions that differ only by a number are added up, unasked.** Ann is free on Monday under "Availability in term 1" and on Tuesday in term 2, and Bo the other way round. Their team is sent both days, though they share no time in either term.
- **Morning and afternoon can be mistaken.** `Mon 02:00-04:00` is exported as `Mon 2–4 am`. In a grid of `[6-8]`, `[8-10am]` and `[10am-12pm]`, the first slot is read as 6–8 pm. The slip `Mon 3-2pm` gives 3 am–2 pm.
- **Some lists aren't split.** `Coding, Design;` is one skill, which looks like two in the preview, and the card then says "Nobody has listed Coding". `1. Bees 2. Maps` on one line is exported as `Team 1: Bees 2. Maps`.
- **One student can be added twice, with no warning,** if the survey has her private address and the class list in the same paste has her school one, or if one has `O’Brien` and the other `O'Brien`. The second is unknown.
- **"No preference" is a topic.** If three students want Bees and the fourth writes that, one of their two teams is sent `Team 1: No preference`.
- **A row of headings that's pasted again becomes a student,** as when two sections' sheets are pasted together. The preview only says "Name is marked unknown".
- **Two students can be said to clash though they share a time.** Ann has Mon and Wed 2-4, Bo Tue and Wed, and Cy and Di Mon and Tue. The card says "The schedules of Ann and Bo clash". It's right that one of them has to move.
