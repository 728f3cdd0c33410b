# Common Hour

Common Hour is a web page for an instructor who has to split a class into project teams. You paste your students' survey answers, and it shows whether each team has the skills it needs and an hour in which it can really meet. It names whoever's schedule is in the way, suggests a move or a swap, and writes a message that gives each team its topic and its best times.

There's no server. The class is saved in your browser, and isn't sent anywhere. The page is written in Stet, whose pages are experimental, and has only been tried in Chromium.

To start it, you need Stet and Node 22.15 or later. Run `stet run --watch` in this folder, and open http://127.0.0.1:8080. To publish it, run `stet release`, which proves it, tests it and writes the site to site/dist.

## An example

Start with an empty class, and copy these rows.

```
Name,Free hours,Skills,Topics
Ann,Mon 2-4,Coding,Bees > Maps
Bo,Mon 3-5,Design,Bees
Cy,Tue 9-11,Coding,Maps > Bees
Di,Tue 10-12,Design,Maps
```

1. Press **Paste your survey**, paste the rows under **Survey answers**, and press **Add to class**.
2. Set **Largest team** to 2. Under **Skills that every team needs**, type `Coding,` and then `Design,` with their commas.
3. Press **Add a team** twice. Click Ann, set **Team** to Team 1, and press **Save**. In the same way, put Cy on Team 1, and Bo and Di on Team 2. Both cards say "Can't meet".
4. On Team 1's card, press **Swap Ann with Di**. Both cards now say "Ready".
5. Press **Export**, and you get this message for the class.

```
Team 1: Maps
Best times: Tue 10–11 am
- Cy
- Di

Team 2: Bees
Best times: Mon 3–4 pm
- Ann
- Bo
```

With a real class, press **Arrange teams** for a first draft, and drag students between teams to improve it. To look around first, press **Try a sample class** on the opening screen.

## What's proved, and what's only tested

The proofs hold for every class, unless the page stops with an error. **They cover what the page works out, and not what it reads or shows.** If a survey is misread, they hold of the wrong answers, so check the preview.

These are proved:

- **A meeting time is listed only if every member is free for all of it,** and a team that could meet always gets one.
- **A student whose hours are unknown is never assumed free.** Their team gets no times, and they're never named as in the way.
- **A suggested move or swap leaves both teams within size and with a shared meeting time.** It leaves no pair broken on either, and moves nobody else. That's checked when it's suggested and again when it's made, and the check is proved.
- **Neither arranging nor a suggestion moves a locked student.** Arranging loses nobody, and changes no answer, lock or pair. That it places everyone and keeps every pair is checked on every call, by a proved check, and a draft that failed would be dropped with an error.
- **A paste gives a student only hours that are in a row of theirs,** once the rows have been read. Someone who has no row isn't changed, nobody is removed or changes team, and a paste that's refused changes nothing.
- The page follows the rules below on when a team is ready, who is in the way, when a regular time is listed, when a pair is broken or refused, and when arranging refuses. Given what the columns were guessed to hold, it also asks about the right questions, and takes each student's last answer about hours.

These are only tested:

- Splitting a paste into rows, guessing what a column holds and which are one question, reading an answer's words, comparing names, giving students their skills and topics, and the preview's notes are only tested.
- So are the choice of the three longest times, which safe move is suggested, that a team gets a suggestion whenever one would help, holding and sharing out topics, and that arranging finds teams, and good ones.
- So is all that you see and do: the cards, the controls, dragging, Undo, saving, two tabs at once, and both exports, including that the message says nothing of locks or pairs.

The claims in site/src/rules and site/src/formats say exactly what's proved, and cover some smaller rules too. The largest class tested has 270 students, and took about seven seconds to arrange, with or without hundreds of pairs.

## Known limits

The first six can send out a wrong time or lose a student, **with no warning**.

1. **Two stray quotation marks drop the students between them,** even in a column that's left out, as when one comment begins with `"` and a later one ends with `13"`. Compare the preview's count with your sheet's, and delete the marks. A cell such as `"Bees" sounds fun` has the paste refused until you do.
2. **Busy hours can be read as free ones,** under a heading such as "Non availability" or "Times when it's impossible to be free". Set that column to Leave out.
3. **A time can land in the wrong half of the day.** `Mon 8-10` under "Which evenings are you free?" is the morning, and so is `[8-10]` in a grid titled "When are you free after 5pm?". `[6-8]` before `[8-10am]` is the evening. `02:00-04:00`, `12:30am-2pm` and `3-2pm` all start before dawn. Check the preview, and put in the right am or pm.
4. **Some exceptions are missed,** so `Mon, Fri 9-12; Fri 2-4` includes Friday morning. Correct that student's hours.
5. **Questions that differ only by a number are added up,** even "Availability in term 1" and "Availability in term 2". Leave one out.
6. **One student's answer can go to another,** if it comes from a namesake with no address, or has the other's address under "Email". Have your form collect each student's own address.
7. **A team can be called ready on a skill that it lacks.** A lone "Skills you want to learn" is read as skills, just as "Topics you would NOT want" is read as a ranking, so leave those out. A later answer of "None" doesn't take a student's skills away, so remove them in the student's dialog.
8. **Enter can add a different skill from the one you typed,** such as "Art" for "R". End the name with a comma instead.
9. **A team's extra skill is lost if you type it and click outside the menu.** End it with a comma, or press Tab.
10. **A regular time can be lost, or pass to students who never chose it.** Arranging can add a latecomer who isn't free then, even to a locked team, or silently remove a team that has nobody locked. Lock such teams, place latecomers by hand, and set the time again if a team's members change.
11. **A survey of only emails drops the class list's names,** and calls students by their addresses. Add the class list first, by itself, or rename them afterward.
12. **An extra student can appear,** if the survey and the class list give someone different addresses, or have `O’Brien` and `O'Brien`, or if a row of headings is pasted twice. Remove the extra one, who's marked unknown.
13. **Some lists and rankings are misread.** `Bees -> Maps` gives the topic "Bees -", `Coding, Design;` and `1. Bees 2. Maps` aren't split, and "No preference" is a topic. In a grid, `Apollo 11` under `[Topic 1]` is taken for a place, and so is a topic that's just a number. Edit the rows before you add them, or correct the student afterward.
14. **A card can say that two students clash though they share a time,** since it's the whole team that has none. Move either of them.

## Pasting a survey

Paste the survey's rows with their headings, or open a CSV file. In a CSV file, a cell with a comma needs its quotes. The preview shows how each column and answer was read, or why the rows can't be read and are refused. Notices are hidden while it's open, so that none covers its buttons.

### Which columns are read

- What a column holds is guessed from its heading, and you can set any column by hand. A repeated heading is shown as "Monday (2)". Once the paste is split into rows, what's written in a column that's left out changes nothing.
- Columns are one question if they're one grid (the same words before the brackets), if each is headed by a day, or if their headings or their grids' titles differ only by a number or an ordinal.
- If several questions look like hours, or skills, or topics, the preview asks which to read: one, several or none. Until you've answered, none of them is read and nobody can be added. Setting one of their columns to be read by hand is an answer too, and you're asked afresh if the questions change.
- You're also asked about a lone question that looks like hours only because it speaks of meeting, such as "When can you meet?". One that says "free" or "available" is read unasked, unless it has a word such as "not" or "busy".

### Names and emails

- A column is the student's own name or email only if you set it by hand, or its heading has nothing but these plain words. Case, punctuation and a question's number, as in "1. Name", make no difference. Any other number isn't plain, so "Email 2" is left out.
  - For both, the words are *your, own, student, student's, what, what's, is, please* and *enter*.
  - For a name, they're also *name, full, first, given, last, family, surname* and *and*.
  - For an email, they're also *email, e-mail, address, school, university, college, campus* and *personal*.
- Any other heading that looks like a name or an email is left out with a note, even "Preferred name" or "Middle name". There's no note for one that looks like neither, such as "Username" or "Team name". Nor is there for one that speaks of a partner, a teammate, a team member, a classmate, a friend, an advisor or a parent, unless it reads like "Your email (for teammates)".
- A first and a last name are joined in that order, wherever they stand. "Name" serves as the first if the form asks for a last name and no first one, so a whole name there repeats the last. Otherwise it's a whole name.
- Of several whole names, the leftmost that isn't blank counts, and a first and a last name together are one. Either half alone only counts if there's no whole name. Columns that you set to Name by hand are all joined on where they stand, so a middle name goes between the other two.
- Only an email with an "@" in it is an address, and the leftmost counts. Anything else, such as "anonymous", counts as blank, even if it was typed or saved: it matches nobody, and isn't exported. A row with neither a name nor an address is refused.

### Free hours

Hours are written like `Mon, Wed 2-4; Fri morning`, `MWF 9:30-12`, `weekdays 14:00-17:00` or `none`. They're rounded inward to half hours, stop at midnight, and have no time zone. Morning is 9 to 12, afternoon 12 to 5, evening 5 to 9, and all day 9 to 9. Without am or pm, a start from 1 to 6 is after noon, and one from 8 to 12 is as written. A start takes its cue from an end with pm, so `01:00-03:00 pm` is two hours.

An answer's parts add up. A part is some days and all the times that follow them, and a semicolon ends one. Answers in several columns add up as the parts of one.

An answer is read whole or not at all. In each of these cases, the student is unknown until you enter their hours.

- It has a word that isn't understood, such as "except", or a start that could as well be am or pm, as in `7-9`.
- It has a day with no start (`Mon until evening`), a day left blank (`Mon: , Tue: 2-4` or `Monday;Tuesday 9-11am`), times before their day (`2-4 on Tue`), or a wide word beside a narrower one (`Mon-Thu every day`).
- It has a stretch of more than twelve hours with `12am` or `12:00 am` at either end, since they may mean noon. `8pm-12am` and `9am-midnight` are read, and the page itself writes such a stretch with "midnight".
- One part may be an exception to another, as in `weekdays 9-5; Fri 9-12`, in either order. That's when it names fewer days, and on a day that they share, its hours overlap the other's without covering them. An answer that's only single days ticked under times always adds up.
- One column's answer can't be read by itself. It never takes a day from another column, even if one asks for days and the next for times. Only a grid's row, or a heading that's just a day, supplies a day, so `2-4` under "When are you free on Saturday?" isn't read.
- One question has `none`, and another has hours.

### Grids of days and times

- A cell has to complete its heading, with times under a day, days under a time, or "Free" under both. Anything else, such as `Tue 1-2` under `[9am-9pm]`, makes the student unknown. Under a time, semicolons do just what commas do, so `Monday;Tuesday` is both days.
- A time can be in doubt if it has no am or pm and isn't in 24-hour form. That form takes a leading zero or an hour over 12, so `10:00-12:00` isn't in it. Whoever gave a time that's in doubt is unknown, whatever else they ticked, and the preview asks you to add am or pm.
- Such a time in a heading is in doubt if it would start earlier than a slot to its left in that grid, as `[8-10]` does after `[6-8]`. That holds even if the other slot's column is left out.
- Such a time in a heading or a cell is in doubt if the grid's title names just one of morning, afternoon and evening, and it would start in the other half of the day, as in `Which evenings are you free? [8-10]`. "Night" and "weeknight" count as evening, and "midnight" doesn't. A title that names two, even afternoon and evening, puts nothing in doubt, and nor does a question that isn't a grid.

### Skills and topics

- A pasted list is split at semicolons, line breaks or ">", or else at commas. Nothing between "(" and its ")" separates items or decides the separator. A "(" that's never closed protects nothing, and nor do other brackets.
- In a grid of skills, you tick the answers that give the skill. The preview lists each different one in the grids that are read, ignoring case. "Yes", "y", "x", "true", "✓" and "✔" start ticked in a new class, and you needn't change any. One set of ticks covers every grid. **Add to class** saves it, even if no student changes, and each paste starts from it.
- A question about topics with one column holds a list, and a numbered list goes by its numbers. With several columns, it has a topic in each, from left to right. A grid's rows may be the topics or the places.
- In a grid of topics, a place is written like `2`, `2nd`, `Second choice` or `Choice #2`, with or without a remark in parentheses. If neither a cell nor its row is one, the cell's first number is its place, as in `1 - most preferred`, unless that's inside a word, as in `3D printing` or `COVID-19`. Any other answer is left out, and the preview quotes it, unless it's blank or means nothing, as "None", "No", "n/a" and "-" do.

### The class list

Paste your class list beside the survey, and whoever skipped the survey is added as unknown. It has a student on each line, and no headings. If a line has several addresses, the first is read, and the preview says so. If it repeats a name, the whole paste is refused unless each of those lines has an address. Those lines are one student only if they share it.

### Which student a row goes to

- A row is a student's if it has their address, even under another name. Otherwise it's theirs if it has their name, and one of the two has no address. A row that's nobody's adds a student, and one that fits several equally well is left out, with a note.
- Rows that share an address are one student, and a row with only that student's name joins them. Two survey rows with one name and no address are one student too, with a warning.
- If two addresses share a name, hours that came with that name alone go to neither, and the preview says so. If those hours are in the class already, they stay as a third student until you've sorted it out. Namesakes can't be told apart until both addresses have been pasted.
- When a paste adds a namesake of someone who already has hours, the preview asks you, just once, to check whose hours those are. The hours stay.
- A student's old name isn't remembered. If you rename one who has no address, pasting again adds them afresh.

### Pasting again

- A paste leaves the teams, their needs, the locks and the pairs as they are. A blank answer changes nothing, and leaving a question out doesn't take back the hours that it gave.
- A student's last answer about hours counts, even if that leaves them unknown. But hours that you corrected stay until the answer changes. Any hours that differ from what the saved answer gives count as corrected, and the preview names those students.
- An answer that gives skills or topics replaces the old ones, even if you corrected them. Anyone who answered a grid of skills has theirs replaced, even by none. If none of a student's answers in a grid of topics can be placed, they keep the topics that they had.

## Making teams

Say what a team needs: its size, its skills and how long it meets for. Then drag students between teams. A team's grid shrinks as you hold someone over it, and every other team says what it would have left. With the keyboard, press Space on a student's handle and use the arrows, or tab to a grid to read its exact times. Moving a student changes nobody else, and removing a team leaves its members without one.

Click a student to correct their answers. Click a team's topic to choose another, or to give that team an extra skill to cover. Where you type a skill or a topic, a comma or a semicolon ends it at once, even after a "(", so pick such a name from the list.

### What a card says

- A team is ready just when it can meet, is within size, has every skill that it needs and has no member in a broken pair. A skill is missing just when no member has it.
- Its best times are its three longest shared stretches that could hold a meeting.
- If those who answered have no time, the card names each one without whom the rest of them could meet. If only one has answered, they're named when their own hours are too short.
- A team with someone unknown shows the others' shared hours in dashes, as times to ask about. Those are never listed or exported.
- Topics go by the members' rankings, and repeat only once all are in use, though the sharing may not be the best possible. A topic that you choose, or that a lock holds, stays put.

### Suggestions

- A team that isn't ready is offered a move or a swap onto it or off it, if one would help. If only a skill is missing, it gains a needed skill, and neither team loses one. If it has a broken pair, the offer mends all of its pairs, even at the cost of a skill.
- A student's dialog shows the first four teams that a move or a swap could take them to.
- A suggestion is one move or one swap, so a group is never moved as one. A swap is between two teams, so someone who has no team is only offered moves. Nothing is suggested with a team that has someone unknown.
- If only your locks or pairs rule out every move or swap that would work, the page says so.

### Arranging

- **Arrange teams** deals out afresh everyone who isn't locked, including those who are unknown. So if you lock all teams and arrange, only the latecomers are placed.
- After your locks and pairs, it seeks the fewest students over or under the size limits, then meeting times, and then skills and topics. It's a search, and can miss the best sizes or times, so arranging again may do better.
- It keeps the number of teams unless the pairs need more, or another number leaves fewer students over or under the limits. It then aims for a middling size. It removes only teams with nobody locked, last first, even if their topic is held.
- It never adds a team just for a meeting time, so a latecomer can cost a locked team its time. If there are enough latecomers for a team of their own, add it first, and they'll fill it. Those who are unknown are still spread out, so one may join a team that was ready.
- It refuses just when no teams, of any number or size, could keep both the locks and the pairs. That's when two of a group are locked on different teams, or when locks hold two who are kept apart on one team, themselves or through their groups, or when a class that was saved by hand keeps two of a group apart. It then changes nothing, and names those students.

### Locks

- Lock a student who's on a team by the padlock on their row. You can still move them by hand. They stay locked on their new team, and are unlocked if they're left with none.
- Lock a team from its topic's menu, or all teams from **Locks**. That locks its present members, and holds the topic that it shows, if any. Others may still join, and aren't locked until you lock it again.
- Unlocking a team frees its members, and its topic unless you chose that yourself. Unlocking its members one by one leaves the topic held.
- You can choose another topic for a locked team, and taking that choice back returns to the held one. Once new rankings would have changed a held topic, locking or unlocking another team can change the topics of those that aren't locked.

### Keeping students together or apart

- **Pairs** keeps any two students together or apart. On the board, a green link marks a student who's kept together with someone, and an amber "no" sign one who's kept apart.
- Together chains, so Ann with Bo and Bo with Cy make one group. A pair that would leave two of a group kept apart is refused, with their names. So to turn a pair into its opposite, remove it first.
- Apart is broken when both are on one team, and together when two of a group are on different teams. Having no team breaks nothing, though a chain still runs through someone who has none.
- A card names the students in a broken pair, and says "Pair broken" unless the team can't meet. Its times are listed all the same. While you hold a student, each team on which they'd be in a broken pair says so, even if it's broken already.
- Locks and pairs survive renaming. Removing a student removes their pairs, and any chain through them.

### Regular times

- Once a team has settled on a time, pick its day and start from the topic's menu, or "None" to clear it. You're offered every hour and half hour at which the team could hold a whole meeting, even outside its best times. It lasts for the class's meeting length, and follows that if you change it.
- The card and both exports list it first, as `Tue 2:30–3:30 pm (regular)`, and then the best times. One with the same day, start and end isn't repeated, and no other takes its place.
- It's listed just while the team has members, and every one is free for all of it. A new member, new or unknown hours, or a longer meeting can end that. It's then kept, and listed again as soon as it suits everyone. Meanwhile the card says who is the reason, the export dialog warns you, and the menu still shows it.
- It belongs to the team, and not to its members. It stays until you change it or clear it, or the team is removed.
- It changes nothing else: no other team's times, and no topic, verdict, suggestion or arrangement. So a team whose regular time isn't listed can still be ready, and a suggestion can bring in someone who isn't free then.

## Exporting

**Export** gives the teams, with their topics and times, as a message or as a CSV file. The message is for the class, and says nothing of locks or pairs. The CSV file is for you, since its Notes give each team's broken pairs.

## Saving and Undo

The class is saved with its locks, pairs, regular times and ticks. Each change is one step of Undo, until the page is reloaded or another tab changes the class.

A class that an older version of the page saved opens just as it was, so anything that was misread then is still wrong. Hours that were misread can look like your corrections, so check those that the preview names. Mend by hand any names, addresses or topics that came from the wrong column. Until you do, pasting again adds a misnamed student afresh, unless they have an address.

## The code

In site/src, rules/ has the rules and their claims, formats/ reads and writes text, state.stet has the saved class, and views/ draws it. To follow a paste, start at formats/paste.stet. It has survey.stet read the rows, intake.stet give them to students, and notes.stet write the preview's notes.

The page uses Stet's look, sortable, data_table, undo, uploads, icons, dialog, toasts, tabs, menus, tooltips, shortcuts and MultiSelect. It leaves out extra/panes, whose panes fill a fixed parent, since the board scrolls as one page and stacks on a phone. The pairs are a plain list, with nothing to sort by, so they don't use data_table. A regular time is picked from a plain select, as the topic beside it is. The weekly grid is a picture and not a table, so it's drawn by hand.
