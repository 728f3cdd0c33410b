# Common Hour

A page for building student project teams. It shows whether each team has the skills it needs, and an hour in which it can really meet. There's no server: the class is saved in your browser, and isn't sent anywhere. It's written in Stet, whose pages are experimental, and has only been tried in Chromium.

    stet run --watch    # serves it at http://127.0.0.1:8080, with Node 22.15 or later
    stet release        # proves it, tests it, and writes the site to site/dist

## Using it

1. **Paste the survey's rows,** with their headings, or try the sample class. A preview shows how each column and answer was read, and asks which to read if questions look alike. Paste your class list too, and whoever skipped the survey is added as unknown.
2. **Say what a team needs:** its size, its skills and how long it meets for. **Arrange teams** makes a first draft.
3. **Drag students between teams.** A team's grid shrinks as you hold someone over it, and every other team says what it would have left. With the keyboard, press Space on a student's handle, and use the arrows. Tab to a grid to read its exact times.
4. **Take a suggestion.** A team that can't meet names whoever is in the way, and offers a move or a swap if there is one. Click a student to correct their answers, or to see which teams would suit them. Click a topic to choose another, or to give that team an extra skill to cover.
5. **Keep your decisions.** Lock a student by the padlock on their row, a team from its topic's menu, or all teams from **Locks**. **Pairs** keeps two students together or apart.
6. **Set a team's regular time** from its topic's menu, once it has settled on one.
7. **Export** the teams, with their topics and times, as a message for the class or a CSV file for you.

Changes can be undone until the page is reloaded, or another tab changes the class. Notices are hidden while the dialog for pasting is open, so that none covers its buttons.

## Regular times

- **You pick a day and a start,** on the hour or half hour, from all those at which the team could hold a whole meeting, even outside its best times. It lasts for the class's meeting length, and follows that if you change it. Pick "None" to clear it.
- **The card, the message and the CSV file's "Best times" list it first,** as `Tue 2:30–3:30 pm (regular)`. The best times follow. One with the same day, start and end isn't repeated, and no other takes its place.
- **It's listed only while every member is free for all of it,** like any meeting time. A new member, new or unknown hours, or a longer meeting can end that. It's then kept but not listed, and the team has just its best times. The card says who is the reason, the export dialog warns you, and the topic's menu still shows the time. It's listed again as soon as it suits everyone.
- **It belongs to the team, and not to its members.** It's saved with the class, and stays until you change it or clear it, or the team is removed, whether by you or by arranging. Each change is one step of Undo. A class that was saved earlier opens with none.
- **Verdicts, suggestions and arranging take no account of it.** So a team whose regular time isn't listed can still be ready, and a suggestion or a latecomer can bring in someone who isn't free then.

## Locks and pairs

- **You can lock a student who's on a team.** You can still move them by hand. They stay locked on their new team, and are unlocked if they're left with none.
- **Locking a team** locks its present members, and holds the topic that it shows, if it shows one. Others may still join, and aren't locked until you lock it again. Unlocking it frees its members, and its topic unless you chose that yourself. You can choose another topic for a locked team, and taking that choice back returns to the held one. Unlocking its members one by one leaves the topic held. Once new rankings would have changed a held topic, locking or unlocking another team can change the topics of those that aren't locked.
- **Any two students can be kept together, or apart.** Together chains, so Ann with Bo and Bo with Cy make one group. A pair that would leave two of a group kept apart is refused, with their names. So to turn a pair into its opposite, remove it first.
- **Apart is broken when both are on one team, and together when two of a group are on different teams.** Having no team breaks nothing, though a chain still runs through someone who has none. A team with a member in a broken pair isn't ready. Its card names the students, and says "Pair broken" unless it can't meet. Its times are listed all the same.
- **On the board,** a green link marks a student who's kept together with someone, and an amber "no" sign one who's kept apart.
- **While you hold a student,** each team on which they'd be in a broken pair says so, even if that pair is broken already.
- **Arrange teams** places everyone, leaves locked students where they are, and keeps every pair. Next it seeks the fewest students over or under the size limits, then meeting times, and then skills and topics. So if you lock all teams and arrange, only the latecomers are placed. It's a search, and can miss the best sizes or times, so arranging again may do better.
- **Arranging keeps the number of teams** unless the pairs need more, or another number leaves fewer students over or under the limits. It never adds a team just for a meeting time, so a latecomer can cost a locked team its time. If there are enough latecomers for a team of their own, add it first, and they'll fill it. Those who are unknown are still spread out, so one may join a team that was ready. It removes only teams with nobody locked, last first, even if their topic is held.
- **Arranging refuses just when no teams, of any number or size, could keep both the locks and the pairs.** That's when two of a group are locked on different teams, or when locks hold two who are kept apart on one team, themselves or through their groups. It then changes nothing, and names those students.
- **A suggestion never moves a locked student, and leaves neither of its teams with a broken pair.** It's still one move or one swap, so a group is never moved as one. A team with a broken pair is offered one that mends all of its pairs, if there is one, even at the cost of a skill. If some move or swap would do but for your locks or pairs, and no other would, the page says so.
- **The CSV file's Notes give a team's broken pairs,** so that file is for you, as the export dialog says. The message for the class says nothing of locks or pairs.
- **Locks and pairs are saved with the class,** and survive renaming and pasting again. Each change is one step of Undo. Removing a student removes their pairs, and any chain through them. A class that was saved earlier opens with none.

## The rules, and what's proved

These rules are proved for every class, unless the page stops with an error. Where part of one is only tested, it says so. The claims are in site/src/rules and site/src/formats.

**The proofs cover what the page works out, and not what it reads or shows.** If a survey is misread, they hold of the wrong answers, so check the preview. Drawing the cards, writing the exports, what each control does, dragging, Undo, saving and two tabs at once are only tested.

**Teams.**

- **A meeting time is listed only if every member is free for all of it.** A team's best times are each long enough for a meeting, and a team that could meet always gets at least one. That they're the three longest is only tested.
- **A student whose hours are unknown is never assumed free.** Their team gets no meeting times, and they're never named as in the way.
- **A suggested exchange leaves both teams within size and with a shared meeting time.** It also leaves no pair broken on either team. That's checked when it's suggested, and again when it's made. It's proved that passing the check guarantees all this, and that nobody else moves.
- A team is judged able to meet just when it has a time, and unable just when those who answered have none. Those named as in the way are exactly the ones without whom the rest who answered could meet. If only one has answered, they're named when their own hours are too short.
- A team is ready just when it can meet, is within size, has every skill that it needs and has no member in a broken pair. A needed skill is called missing just when no member has it.
- An exchange that's suggested for a team moves someone onto it or off it. If the team is within size, can meet and has no broken pair, it gains a needed skill, and neither team loses one. That a team gets a suggestion whenever one would help, and that your locks or pairs are blamed just when they're the reason, are only tested, by trying every move and swap.
- An exchange that's suggested for a student moves that student, and one is found for every team that a safe move or swap leads to without going against a lock or a pair. Their order is only tested, and the page shows the first four.
- Moving a student puts them on that team, if it still exists, and changes nobody else. Removing a team leaves just its members without one. Nobody is on a team that doesn't exist.

**Regular times.**

- **A regular time is listed just when the team has members, and every one is free for all of it.** It then comes first and lasts for the meeting length, and the best times follow in their order, without repeating it. A team whose regular time isn't listed, or that has none, has just its best times.
- The starts to pick from are exactly those at which the team could hold a whole meeting. Their order is only tested.
- **Setting or clearing a regular time moves nobody, and changes no other team's times.** It changes no chosen or held topic, and no verdict. That it changes no other topic, no suggestion and no arrangement is only tested.
- When a regular time isn't listed, the reason is put down to exactly those members who aren't known to be free for all of it.
- **That the card, the message and the CSV file give the same times in the same order is only tested.** All three are written from one list. That a regular time outlasts locking, arranging and a reload is only tested too.

**Locks and pairs.**

- **Arranging and suggestions never move a locked student.** Arranging also locks and unlocks nobody, and leaves the pairs as they are.
- **An arrangement places everyone, and leaves no pair broken.** The search isn't proved, so this is checked on every call, and a draft that failed would be dropped with an error. The check is proved.
- Arranging refuses just in the deadlocks that are described above, or if a class that was saved by hand keeps two of a group apart. In any of those, no teams could keep both the locks and the pairs. That it finds teams for every other class, and whom a refusal names, are only tested.
- A team is found to have a broken pair just when a member is in one, through a chain of any length. Whom its card names, and the warning while you hold a student, are only tested.
- A new pair is refused just when it would leave two of a group kept apart. Removing a student removes just their pairs, and no pair has a student who isn't in the class.
- Locking or unlocking teams does so to just their members. A student who's moved by hand keeps their lock unless they're left with no team, and nobody without a team is locked. Holding a topic is only tested.
- **That the message for the class says nothing of locks or pairs is only tested,** by comparing it with and without them in generated classes.

**Pasting.** These start from the rows as they were read. Splitting a paste into rows, guessing what each column holds, reading an answer's words, finding the slots that are in doubt and comparing names are only tested. REVIEWS.md has cases in which a paste is still misread.

Here a row is a student's if it has their address, **even under another name**, or else if it has their name and one of the two has no address. So someone else's address in a column that's read as the student's own, or a namesake with no address, can give a student hours that they never gave.

- **A new student is unknown unless a row of theirs gives hours,** so anyone who's only on the class list is unknown. After a paste, everyone's hours are as they were, or are what one of their rows gives.
- **Every row reaches a student, unless it fits several equally well, and their last answer about hours counts.** If that can't be read, or has a slot in doubt, they're unknown. But if you've corrected that same answer, your correction stays. Any saved hours that differ from what the answer gives today count as a correction.
- **What's written in a column that's left out never changes a row's name, address or answers.** Its heading can still put a later slot of its grid in doubt, and a stray quotation mark in it can spoil the splitting into rows.
- A column is only read as a name or an email if you set it by hand, or its heading passes the test for plain words. That test, the note on a column that fails it, and putting a name together are only tested.
- **That no answer takes a day from another column is only tested,** on generated rows whose answers' hours were worked out by hand. So is that semicolons under a time do just what commas do.
- **Every answer in a grid of topics with two or more columns is ranked, or means nothing, or is set aside to be quoted.** That it gets the right place, and that the preview quotes it, are only tested.
- **That students get the skills and topics in their rows is only tested.** What's proved is that a row gets a skill from a grid just when its answer is ticked, that changing one tick changes no other, and that your changes are saved with the class. Which ticks a paste is read by, and which answers count as the same, are only tested.
- **A student who has no row isn't changed at all.** Nobody is removed or changes team. The teams, their needs, the locks and the pairs stay as they are.
- **Namesakes on a class list become one student only if they share an address.** That nobody is added twice, that you're asked about a namesake's hours, and that a row with no address goes to neither of two namesakes are only tested.
- A paste is refused just when its survey can't be read, or its class list repeats a name and one of those lines has no address. It then changes nothing.
- You're asked which questions to read just when several look like hours, or skills, or topics, or when one looks like hours only because it speaks of meeting. Each of those is read just when you've picked it, and a column that you set by hand is read as you set it. Telling which columns are one question is only tested.

These are only tested too:

- Which of the safe exchanges is suggested.
- Sharing out topics, and the search that arranges teams. Neither is sure to find the best answer. Arranging is compared with every way of placing small classes, for sizes and then for times. It's proved that it loses nobody and changes nobody's answers.

Both exports are read back for generated classes. The largest class tested has 270 students, and took about seven seconds to arrange, with or without hundreds of pairs.

## Where the brief is silent

- **Hours** are written like `Mon, Wed 2-4; Fri morning`, `MWF 9:30-12`, `weekdays 14:00-17:00` or `none`. A form's grid of days and times works too. They're rounded inward to half hours, stop at midnight, and have no time zone.
- **Without am or pm,** a start from 1 to 6 is after noon, and one from 8 to 12 is as written. `7-9` isn't guessed at. Morning is 9 to 12, afternoon 12 to 5, evening 5 to 9, and all day 9 to 9. A start takes its cue from an end with pm, so `01:00-03:00 pm` is two hours.
- **An answer's parts add up, unless one may be an exception.** The student is unknown if one part names fewer days than another, and on a day that they share, its hours overlap the other's without covering them, as in `weekdays 9-5; Fri 9-12`, in either order. A part is some days and all the times that follow them. Any other exception is missed, so `Mon, Fri 9-12; Fri 2-4` includes Friday morning. This goes for what's typed into a grid too, but an answer that's only single days ticked under times always adds up.
- **Each column's answer has to be readable by itself,** under its own heading, or the student is unknown, with a note. So it never takes a day from another column, even if one asks for days and the next for times. Only a grid's row, or a heading that's just a day, supplies a day: `2-4` under "When are you free on Saturday?" isn't read. The answers then add up as parts of one, so the rule about exceptions covers them all, and `none` beside hours in another question makes the student unknown too.
- **A stretch of more than twelve hours with `12am` at either end** makes the student unknown, since they may mean noon. That includes `12:00 am`, but not `12:30am`. `8pm-12am` and `9am-midnight` are read, and the page itself writes such a stretch with "midnight".
- **In a grid whose headings are times,** a slot isn't guessed at if it has no am or pm, isn't in 24-hour form, and as read would start earlier than any slot to its left in that grid, as `8-10` does after `6-8`. Whoever ticked it is unknown, whatever else they ticked, and the preview asks you to add am or pm to that heading. 24-hour form takes a leading zero or an hour over 12, so `10:00-12:00` isn't in it.
- **If a grid's title names just one of morning, afternoon and evening,** a time in its headings or cells isn't guessed at if it has no am or pm, isn't in 24-hour form, and as read would start in the other half of the day, as in `Which evenings are you free? [8-10]`. Whoever gave it is unknown, and the preview asks for am or pm. "Night" and "weeknight" count as evening, and "midnight" doesn't. A title that names two, even afternoon and evening, puts nothing in doubt, and nor does a question that isn't a grid.
- **A grid's cell has to complete its heading:** times under a day, days under a time, or "Free" under both. Anything else, such as `Tue 1-2` under `[9am-9pm]`, makes the student unknown. Under a time, semicolons do just what commas do, so `Monday;Tuesday` is both days. Anywhere else a semicolon ends a part, so `Monday;Tuesday 9-11am` leaves Monday without times, and isn't read.
- **An answer with any word that isn't understood,** such as "except", makes the student unknown until you enter their hours. So does a day with no start (`Mon until evening`), a day left blank (`Mon: , Tue: 2-4`), times before their day (`2-4 on Tue`), or a wide word beside a narrower one (`Mon-Thu every day`).
- **What a lone heading means is a guess,** from its words. If "Skills you want to learn" is the only question about skills, it's read as skills, so check the preview. Any column can be set by hand, and a repeated heading is shown as "Monday (2)".
- **A column is the student's own name or email only if its heading has nothing but plain words,** or you set it by hand. Case, punctuation and a question's number, as in "1. Name", make no difference. Any other number isn't plain, so "Email 2" is left out.
  - For both: *your, own, student, student's, what, what's, is, please, enter*.
  - For a name: *name, full, first, given, last, family, surname, and*.
  - For an email: *email, e-mail, address, school, university, college, campus, personal*.
- **Any other heading that looks like a name or an email is left out, and the preview says so,** even if it's the student's own, as "Preferred name" and "Middle name" are. There's no note for one that doesn't look like either, such as "Username" or "Team name", or that speaks of a partner, a teammate, a team member, a classmate, a friend, an advisor or a parent. Only the heading counts, so someone else's address under "Email" is still taken for the student's.
- **A first and a last name are joined in that order,** wherever they stand. "Name" serves as the first if the form asks for a last name and no first one, so a whole name there repeats the last. Otherwise it's a whole name. Of several whole names, the leftmost that isn't blank counts, and a first and a last name together are one. Either half alone only counts if there's no whole name. Columns that you set to Name by hand are all joined on, from left to right. Of several emails, the leftmost address counts.
- **If several questions look like hours, or skills, or topics,** the preview asks which to read: one, several or none. Until you've answered, none of them is read and nobody can be added. Setting one of their columns to be read by hand is an answer too, and you're asked afresh if the questions change.
- **A lone question that looks like hours only because it speaks of meeting** is asked about in the same way, as "When can you meet?" is. One that says "free" or "available" is read unasked, unless it has a word such as "not" or "busy", so "Times when it's impossible to be free" would still be misread.
- **Columns are one question** if they're one grid (the same words before the brackets), if each is headed by a day, or if their headings, or their grids' titles, differ only by a number or an ordinal. A question about topics with one column holds a list, and with several, a topic in each, from left to right. A grid's rows may be the topics or the places, and a numbered list goes by its numbers.
- **In a grid of topics, a place** is written like `2`, `2nd`, `Second choice` or `Choice #2`, with or without a remark in parentheses. If neither a cell nor its row is one, the cell's first number is its place, as in `1 - most preferred`, unless that's inside a word, as in `3D printing` or `COVID-19`. So `Apollo 11` under `[Topic 1]` is still misread, and so is a topic that's just a number. Any other answer is left out, and the preview quotes it, unless it's blank or means nothing, as "None", "No", "n/a" and "-" do. If none of a student's answers can be placed, they keep any topics that they had.
- **A pasted list of skills or topics** is split at semicolons, line breaks or ">", or else at commas. Nothing between "(" and its ")" separates items or decides the separator. A "(" that's never closed protects nothing, and nor do other brackets. In a CSV file, a cell with a comma still needs its quotes. Where you type a skill or a topic yourself, a comma or a semicolon ends it at once, even after a "(", so pick such a name from the list.
- **In a grid of skills, you tick the answers that give the skill.** The preview lists each different one in the grids that are read, ignoring case. "Yes", "y", "x", "true", "✓" and "✔" start ticked, and you needn't change any. One set of ticks covers every grid. **Add to class** saves it with the class, even if no student changes, and each paste starts from it. Anyone in a paste who answered a grid has their skills replaced, even by none, and nobody else's change. A new class, or one that was saved earlier, starts with the usual ticks.
- **A team with someone unknown** shows the others' shared hours in dashes, as times to ask about. They're never listed or exported, and no exchange is suggested with that team.
- **A swap is between two teams,** so someone who has no team is only offered moves.
- **The best times** are the three longest shared stretches.
- **Topics** go by the members' rankings, and repeat only once all are in use. One that you choose, or that a lock holds, stays put.
- **Only an email with an "@" in it is an address.** Anything else, such as "anonymous", counts as blank, even if it was typed or saved earlier: it matches nobody, and isn't exported. A row with neither a name nor an address is refused.
- **A class list** has a student on each line, and no headings. If a line has several addresses, the first is read, and the preview says so. If it repeats a name, the whole paste is refused unless each of those lines has an address. Two survey rows with one name and no address are still one student, with a warning.
- **Pasting again** updates students by address, or else by name, and keeps their teams. Rows that share an address are one student whatever their names, and a row with only that student's name joins them. A row that fits several students is left out, and the preview says so. A blank answer changes nothing. Hours that you corrected stay corrected unless the student's answer has changed, but skills and topics are replaced. Any hours that differ from their answer count as corrected, even if an older version of the page misread it, so the preview names those students.
- **If two addresses share a name,** hours that came with that name alone go to neither, and the preview says so. If those hours are in the class already, they stay as a third student until you've sorted it out. Namesakes can't be told apart until both addresses have been pasted.
- **When a paste adds a namesake of someone who already has hours,** the preview names them, and asks you to check whose hours those are. The hours stay, and you're only asked that once.
- **A saved class opens with its hours as they were,** even those that the page would no longer guess at. Leaving a question out when you paste again doesn't take back the hours that it gave. Names, addresses and topics stay too, so mend by hand any that an older page took from the wrong column. Until then, pasting again adds a misnamed student afresh, unless they have an address.
- **A student's old name isn't remembered.** If you rename one who has no address, pasting again adds them afresh.
- **Arrange teams** deals out afresh everyone who isn't locked, including those who are unknown. If the number of teams has to change, it aims for a middling size.

## The code

In site/src, rules/ has the rules and their claims, formats/ reads and writes text, state.stet has the saved class, and views/ draws it.

The page uses Stet's look, sortable, data_table, undo, uploads, icons, dialog, toasts, tabs, menus, tooltips, shortcuts and MultiSelect. It leaves out extra/panes, whose panes fill a fixed parent, since the board scrolls as one page and stacks on a phone. The pairs are a plain list, with nothing to sort by, so they don't use data_table. A regular time is picked from a plain select, as the topic beside it is. The weekly grid is a picture and not a table, so it's drawn by hand.
