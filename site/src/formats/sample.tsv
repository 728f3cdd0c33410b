Name	When are you free?	Skills	Topics, favorite first
Amara Okafor	Mon, Wed 1-6; Tue 10-1; Fri 9-3	Coding, Data	Bike share map, Air quality alerts, Library seat finder
Ben Castillo	MWF 11-5; Tue 9-12	Design	Bike share map, Food waste tracker, Tutor matching
Chloe Nguyen	Mon-Thu 10-4:30; Fri 12-4	Writing, Presenting	Air quality alerts, Bike share map, Oral history archive
Dev Patel	weekdays 10-6	Coding	Bike share map, Library seat finder, Rent fairness index
Elena Petrova	Mon-Thu 9-1; Fri 10-3	Coding, Writing	Food waste tracker, Rent fairness index, Bike share map
Farid Haddad	Tue, Thu 9-3; Fri mornings; Mon 10-12	Design, Presenting	Food waste tracker, Oral history archive, Tutor matching
Grace Kim	weekdays 9:30-2	Data, Writing	Rent fairness index, Food waste tracker, Air quality alerts
Hugo Lindqvist	Mon-Thu evenings; Sat 10-4	Coding	Tutor matching, Food waste tracker, Library seat finder
Imani Brooks	Tue, Thu 4-9; Sat all day; Mon 6-8	Design, Writing	Tutor matching, Oral history archive, Food waste tracker
Jonas Weber	weekdays 3-8:30; weekends 11-3	Coding, Data	Tutor matching, Library seat finder, Bike share map
Keiko Tanaka	Tue-Thu 5-9; Sat 9-2; Sun afternoon	Writing	Oral history archive, Tutor matching, Rent fairness index
Luis Ortega	Tue, Thu 9-12 and 4-8; Fri 9-1; Sat 12-5	Coding, Presenting	Food waste tracker, Tutor matching, Air quality alerts
Maya Cohen	Mon, Wed 9-3; Thu 1-6; Sun 1-5	Coding, Data	Air quality alerts, Rent fairness index, Bike share map
Noah Adeyemi	Mon-Thu 11-5; Sun 12-6	Writing	Air quality alerts, Oral history archive, Food waste tracker
Olivia Rossi	MW 10-2:30; Thu 2-7; Sun afternoon	Coding	Rent fairness index, Air quality alerts, Library seat finder
Pablo Reyes	weekdays 12-6; Sun 2-6	Data, Presenting	Library seat finder, Air quality alerts, Tutor matching
Quinn Murphy	Tue, Fri 11-5; Wed 3-8	Writing, Presenting	Oral history archive, Rent fairness index, Tutor matching
Rina Shah	Tue-Fri 1-7	Design, Coding	Oral history archive, Food waste tracker, Bike share map
Sam Whitfield
Tomás Silva	Tue 12-4; Wed 4-9; Fri afternoon	Data	Rent fairness index, Oral history archive, Air quality alerts
Uma Krishnan	Mon, Thu 12-7; Wed 10-2; Fri 2-6	Design, Data	Air quality alerts, Library seat finder, Bike share map
Victor Chen	Mon, Thu, Fri 2-8; Tue 9-12	Coding	Library seat finder, Bike share map, Tutor matching
Wanjiru Kamau	weekdays 1-6	Design, Writing	Library seat finder, Oral history archive, Rent fairness index
Xavier Dubois	Mon 3-9; Thu-Fri 12-5:30; Sat morning	Coding, Presenting	Library seat finder, Tutor matching, Food waste tracker
Yara Mansour	Mon, Wed 2-7; Fri 1-4; Sat 11-2	Design, Data	Bike share map, Rent fairness index, Oral history archive
Zoe Andersen	most afternoons, depends on work	Writing	Rent fairness index, Food waste tracker, Tutor matching
Arjun Mehta	Tue, Thu 10-12 and 6-9; Sun 1-4	Data, Presenting	Tutor matching, Air quality alerts, Food waste tracker
