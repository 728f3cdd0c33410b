# Reviews

## 2027-01-08, at 34b2698

I found five bugs, all in reading a paste, and saw each in Chromium. I found none in regular times, teams, suggestions or the exports.

**What I tried.** Eight random sessions of 25 steps in Chromium, which set regular times, moved students, took suggestions, changed the meeting length and reloaded. After each step the cards, the message and the CSV file matched times that I worked out separately, and so did the starts on offer. I also tried Undo with a menu or a dialog open and during a drag, two tabs, full storage, a phone's width, about 100 odd surveys and answers, and 270 students with 20 topics and with 810. Pasting and arranging those took under 20 seconds.

### Bugs, worst first

`|` stands for a tab.

**1. A student who skipped the survey gets the hours of someone who gave his email.** Add the class list `Ann ann@x.edu`, `Bo bo@x.edu`, `Cy cy@x.edu`. Then paste this, and put Bo and Cy on a team:

    Name|Free hours|Who would you like to work with? (email)
    Ann|Mon 2-4|bo@x.edu
    Cy|Mon 2-4|

- Right: Ann has Mon 2–4 pm, Bo is unknown, and his team has no times. SPEC.md says that those who skipped the survey are never assumed free, and README.md that an email that looks like someone else's is left out.
- Seen: the preview gives no warning. Bo has Mon 2–4 pm, Ann is unknown, and the message tells Bo and Cy `Best times: Mon 2–4 pm`. If the list and the survey are pasted together, Bo isn't in the class at all, and there are two Anns, one with his address.
- The headings "Group member's email" and "Email of someone you'd like to work with" do the same, and so does a form whose own Email column says "anonymous". "Team member's email" is rightly left out.

**2. Two stray quotation marks in tabbed rows drop the students between them.**

    Name|Free hours|Comments
    Ann|Mon 2-4|"Anything is fine
    Bo|Mon 2-4|
    Cy|Tue 2-4|I own a Mac 13"
    Di|Mon 2-4|

- Right: four students, or else a warning or a refusal. Each line is a whole row, and the marks are in a column that's left out.
- Seen: "2 new", with no warning. Only Ann and Di are added.
- A tabbed cell that just begins with a quoted word, as `"Bees" sounds fun` does, has the whole paste refused, with its line number. I had no spreadsheet here to see which ones copy such cells as they are.

**3. In a grid, days that are ticked under a time aren't read if semicolons separate them.**

    Name,When are you free? [9-11am],When are you free? [2-4pm]
    Ann,Monday;Tuesday,Friday
    Bo,"Monday, Tuesday",Friday

- Right: Ann has the same hours as Bo. README.md says that a form's grid works, and that single days ticked under times always add up. Forms often join ticks with semicolons, and `Morning;Evening;` under a day is read.
- Seen: Ann is unknown, with the note "Give each day a start and an end", which doesn't fit her answer. So is anyone else who ticked two days for one slot, which could be most of a class.

**4. A later answer of "None" doesn't replace a student's skills.** Take a team that needs Coding, which only Ann has. Paste `Name|Skills` and `Ann|None`.

- Right: Ann has no skills, and the team has a gap. README.md says that pasting again replaces skills, and that it's a blank answer that changes nothing.
- Seen: "0 updated", and the team is still Ready. If both of Ann's rows are in one paste, the preview says that "the later row counts", and she keeps Coding.

**5. A ranking with arrows gives a topic with a dash on its end.** Ann and Bo each answer `Bees -> Maps` under Topics.

- Right: their topic is Bees, as it is for `Bees > Maps`.
- Seen: the message says `Team 1: Bees -`. Beside a student who wrote `Bees, Maps`, the class has both "Bees -" and "Bees".

### For the owner to decide

README.md names each of these, and I tried each. The first five can send out a time that someone can't make, or call a team ready when it isn't, with no warning.

- **Busy hours can be read as free ones.** "Non availability", "When do you have class or no availability?" and "Times when it's impossible to be free" are all read unasked.
- **An evening can be read as a morning.** `Mon 8-10` under "Which evenings are you free?" is exported as `Mon 8–10 am`, since that question isn't a grid. A grid titled "When are you free after 5pm?" does the same. `Mon 12:30am-2pm` counts the whole morning as free.
- **Some exceptions are missed.** `Mon, Fri 9-12; Fri 2-4` includes Friday morning.
- **A namesake's answer can replace a student's hours.** The class has Al (a@x.edu). A later paste from another Al, with no email, changes the first Al's hours.
- **Skills that a student lacks can count as theirs.** A lone "Skills you want to learn" or "Skills you don't have" is read as skills, and "Topics you would NOT want" as a ranking.
- **Placing a latecomer can cost a locked team its regular time.** In the ticket's class, give Team 2 Thu 2 pm, lock all teams, add Ed (Tue 2-4, Maps) and arrange. He joins Team 2 and Thursday is no longer listed, though he'd have suited Team 1. The card says so, and the team is still Ready.
- **A regular time passes to students who never chose it.** Give Team 1 Tue 2 pm, and exchange all its members with Team 2's. The message tells Cy and Di `Tue 2–3 pm (regular)`.
- **Arranging can remove a team along with its regular time,** if nobody on it is locked, and doesn't say so. The ticket has it stay until you remove the team. Undo brings it back.
