# Reviews

From the first review, bugs 1 to 4 have since been fixed, a second printing now brings a warning, and the owner has settled that feuds stay off the checklist. The rest of both reviews stands.

## 2027-01-09, of commit 9175a69

I drove the built page in Chromium with real mouse events. I tried two and three tabs, a frozen tab, Back, full storage, backups and other files, double clicks, odd pasted lines and alphabets, and long names on paper. I printed 500 guests' list and cards to PDF on A4 and Letter. With 500 guests, a drag and its repairs took under a second.

I also ran 400 random drags, pins, cancellations, repairs and undos on the sample against a model of my own. Chairs, Unseated, pins, the flags for lonely guests and children, the checklist, the caterer's names and dish totals, and the number of changed cards all agreed, and no feud's note reached the paper. The browser's own Print was a `beforeprint` event that I sent.

### Bugs, worst first

**1. A form that's open in one tab can save onto a different guest, or remove them.**
- Input: start a wedding, and paste `Cy Fox`. In a second tab, open Cy and type the dietary note "Nut allergy". In the first tab, press Undo, and paste `Ann Lee`. In the second, press Save.
- Right: it's refused, since Cy is gone. README.md says that saving changes only what was edited in the form, and that nothing begun in one wedding shows in the next.
- Seen: Ann Lee has the nut allergy, and nothing is said.
- The same happens if the first tab opens another wedding's backup. I started one wedding with `Ann Lee` and `Bo Ray`, backed it up, and started another with `Cy Fox` and `Di Orr`. Once the backup was opened, Save in "Change Cy's details" gave Ann the note, and Remove removed her. A half-entered feud between Cy and Di became one between Ann and Bo.
- It needs neither Undo nor a backup. With Cy as the last household, open "Add a partner for Cy" in the second tab. In the first, remove Cy and paste `Di Orr`. Saving the partner puts them in Di's household.

**2. A file that isn't a backup can erase the wedding.**
- Input: with a wedding entered, choose Open a backup, and give it `{"wedding": {"date": "2027-06-01", "venue": "Barn"}, "guests": [{"name": "Ann"}]}`, as another planner might export.
- Right: "That file isn't a backup from this page. Nothing has changed.", which is what the page has for other files. Nothing in this one is used.
- Seen: the dialog closes as if it had worked. The names, guests and tables are gone, Undo is disabled, and the browser's storage has no copy.

**3. The printed seating list can break a table's name in two, so that it reads as another table.**
- Input: name a table `12`, and seat a guest there whose first name is "María Guadalupe" and last name is "Rodríguez Hernández de la Cruz". Print the seating list on A4 or Letter.
- Right: her name may wrap, but her table reads 12.
- Seen: the dots lead from her name to "1", and "2" is at the end of the next line. It happens once a name and its table are too wide for one line. The baby "Anastasia Montgomery-Fitzgerald", at Juniper, gets "Junipe" and then "r".

**4. A repair can take a baby to another table without saying so.**
- Input: the Lees are Ada, Abe, Ali (child) and Dot (baby, with no lap chosen), and Ada was entered first. Ali is at Oak, which has two empty chairs. Abe is at Elm with Bo and Bea Ray, so Dot is there too. Ada is unseated. Under "Ada Lee needs a chair", accept the third repair, whose only step is "Seat Ada at Oak."
- Right: Dot stays with Abe, or at least the repair says that she moves. SPEC.md says that repairs never split a party, and README.md said that housemates who shared a table still do.
- Seen: the list now has Abe at Elm and Dot at Oak. Seat all does the same.

**5. A feud that was waved away comes back when its note is rewritten.**
- Input: in the sample, wave away "Gunnar Berg and Sven Ek are at adjoining tables". Under Friends & feuds, keep Sven away from Gunnar, in that order, with a new note.
- Right: it stays hidden, as it does if Gunnar is entered first. README.md says that it's hidden for as long as it's true.
- Seen: "Sven Ek and Gunnar Berg are at adjoining tables" is flagged, though nobody has moved.

**6. What was typed for one wedding shows in the next.**
- Input: in the sample, search for "Iris". Type `Old Friend` into Paste a list, and cancel. Start a new wedding.
- Right: both boxes are empty, since README.md said that nothing begun in one wedding shows in the next.
- Seen: both still hold their text.

### For the owner to decide

I saw each of these. They may be meant, but could hurt.

- **A second printing silently takes over an unanswered question.** Print the caterer's sheet, and don't answer yet. Give Tom a shellfish allergy, and then use the browser's Print on the Seating screen. The page can't tell if that's canceled. The question reads as before, but "Yes, handed over" now records the allergy too, so the changes say that nothing has changed. A caterer who got the first sheet never hears of it.
- **A backup from before a change of names forgets what has happened on paper,** as README.md warns, though the page doesn't. Print and record the cards and the caterer's sheet, and back up. Cancel Bo, throw his card away and hand over the changes. Change "Sam & Alex" to "Sam and Alex", and open the backup. Bo is seated again, with no card to print and no change for the caterer.
- **A guest who is removed and entered again needs a new card,** though it reads the same. "Ann Lee, Oak" is both to be printed and to be thrown away.
- **Filling a canceled chair brings back a flag that was waved away.** Wave away "Cancellations left 2 empty chairs at Oak", and seat someone on one. "A cancellation left an empty chair at Oak" is flagged.
- **A dish that's called Children reads as the number of children.** When a child who was already coming chooses it, the caterer's changes say "Children: was 0, now 1".
- **Some ordinary pasted lines give wrong guests, and only the preview shows it.** `Lee, Ann` is two guests. `Ann Lee and family` adds "family Lee". `Ann Lee plus two` is one guest, whose last name is "two". `Cleo (child) Dot (baby) Lee` is one baby. `Ann Lee #Choir, Bob Lee` leaves Bob out, and makes a circle "Choir, Bob Lee".
- **The checklist has no feuds,** so the sample's has one line where Worth a look has two. That's still the open question in README.md.

## 2027-01-09, a second look, of commit 3603875

The code is as it was for the review above, so its bugs stand, and aren't repeated here. I looked where it didn't, in the built page in Chromium:

- **Repairs.** I accepted each of the 3,196 repairs that were offered in 312 random weddings, with every shape of table, pins, babies, feuds and cancellations, and used Seat all in 287. Each repair settled its flag and listed its moves between chairs. None moved a pinned guest, took anyone from a chair at a top table or moved more than two households. Seat all moved nobody, and brought no feud between households. Bug 1 came from this.
- **Other ways in.** I tried touch on a phone's screen, dragging while zoomed in, the arrow keys, Undo's keys inside a form, bad numbers in forms, a filter whose dish is renamed and a save that's cut short. In 2,700 random clicks, drags and keys across two tabs, nothing panicked.
- **Paper.** I had Chromium print to PDF, so `beforeprint` was its own, and looked at the pages: in dark mode, with a dialog open, and with very long names and right-to-left ones.
- **Size.** With 900 guests, 100 tables and 625 feuds, Seat all took four seconds, and a repair one.

### Bugs, worst first

None of these loses data, or breaks a rule that's called proved.

**1. A repair can leave a couple among strangers without saying so.**
- Input: start a wedding with two tables of six. Paste the four lines `Ada & Abe Lee #Choir`, `Cy Fox #Choir #Work`, `Gus & Gwen Hale` and `Di Orr #Work`. Seat Di at Table 2, and the rest at Table 1. Read the second repair under "Di Orr knows nobody at Table 2".
- Right: it adds "But then: Ada and Abe know only each other.", since it takes away their only friend there. README.md says that a couple isn't flagged as lonely, "though a repair says if it would leave them among strangers".
- Seen: it says only "Move Cy from Table 1 to Table 2.", and looks as harmless as the first. Once it's accepted, the page says that there's nothing left to look at. I saw the warning only for a couple whom the repair moves or seats.

**2. Changing the capitals of a table's name reprints cards that haven't changed.**
- Input: in the sample, print all the place cards, and mark them as printed. Rename "Top table" to "Top Table".
- Right: there are no changed cards. A card prints its table in capitals, so each reads TOP TABLE before and after. SPEC.md says that they print only the place cards that changed.
- Seen: "6 cards not yet printed", and the six good ones are under "Throw these old cards away". The old and new cards read exactly alike.

**3. The seating list's first page can have no names on it.**
- Input: paste 43 guests whose last name is Adeyemi, and print the seating list on A4. On Letter, 39 are enough. A large wedding can have that many under its first letter.
- Right: the names begin under "Please find your table", as they do with one guest fewer. They'd all fit on that page, in its two columns.
- Seen: page 1 has only the heading. The names begin on page 2, which has no heading.

### For the owner to decide

I saw each of these. They may be meant, but could hurt.

- **One arrow key takes away a pinned chair.** Under Guests, put the focus on Nora's reply, and press Down and then Up. She's coming, as before, but has lost her chair at the top table and her pin. A toast says "Nora Lindqvist needs a chair", and it takes Undo to put her back.
- **Two events with the same couple's names share one record of what's on paper.** Print and record the cards and the caterer's sheet for one, and back it up. Start another under the same names, do the same, and open the backup. All the first's cards are to be printed again, the second's are to be thrown away, and the caterer's changes turn its guests into the first's. It follows from README.md's rule for backups, but the page gives no warning.
- **Namesakes can't be told apart.** Two divided households of three Lees each give the checklist two lines that both read "The Lee family are at different tables", and the guest's form offers "The Lee family" twice. A feud's picker offers "John Smith" twice, with no household or table, so the wrong one can be kept apart.
- **A name that's typed in full but not picked is left out, and nothing is said.** Change the circle Choir, type `Kit Lowe` and click Save: the form closes, and Kit isn't in it. A second name on one side of a feud is left out too. A circle that's typed in a guest's form is kept.
- **Seat all can leave people out of an empty room that holds them all.** With two tables of eight, two households of three and five couples, it seats 14, and says "The rest don't fit without splitting a party, moving someone or risking a feud." Both threes and one couple would fill a table, and the other couples the second. The repairs then offer only an extra chair.
- **A dish that ends in a number runs into its count.** With the dishes "Menu 1" and "Menu 2", a table on the caterer's sheet reads "Menu 1 1 · Menu 2 1".
- **"Show 2 that you said were fine" does more than show them.** It takes back every one, so each has to be waved away again, unless Undo is used.
- **Escape doesn't stop a table's drag,** though it stops a guest's. The table moves when the button is let go.
- **More pasted lines give wrong guests, and only the preview shows it.** `• Ann Lee` keeps the bullet in her name. `Cleo [child]` is an adult whose last name is "[child]". `Dot（baby）`, with full-width brackets, is an adult too, where README.md calls a name with a round bracket unreadable.
