# Wedding Table Planner

This page helps a couple decide who sits where at their wedding. It keeps households together and feuds apart, notices guests who would know nobody, and offers small repairs when someone cancels or adds a partner. It prints a seating list, a sheet for the caterer, and only the place cards that have changed. It needs no server, and keeps the wedding in your browser.

## Running it

Run `stet run --watch`, which needs Node 22.15 or later, and open http://127.0.0.1:8080. The page is written in Stet, whose pages are experimental, and it has only been tried in Chromium.

## From a list to place cards

1. A first visit shows a sample wedding. Press **Start your own**, ask for 2 round tables with 4 chairs at each, and press **Start**.
2. Press **Paste a list**, paste these three households, and press **Add 5 guests**. Each `#` names a circle of people who know each other.

       Ada & Ben Okafor, Cleo (child) #Choir
       Iris Novak #Choir #Work
       Tom Hill #Work

3. Under **Seating**, drag the Okafors to Table 1. Drag Iris and then Tom to Table 2.
4. Under **Print**, choose **Changed place cards**, and press **Print this**. All five are new. The page asks whether they came out, so press **Yes, mark as printed**.
5. Now Tom cancels. Under **Seating**, click him and choose **Can't come**. **Worth a look** says "Iris Novak knows nobody at Table 2". Click its first repair, "Move Iris from Table 2 to Table 1."
6. Go back to **Print**. The only changed card is Iris's, for Table 1, so print it and say yes. The page lists "Iris Novak, Table 2" and "Tom Hill, Table 2" as the old cards to throw away.

## What is proved, and what is only tested

These hold for every wedding, because they're proved:

- Everyone who is coming has exactly one chair or is listed as unseated, and babies take none.
- No repair splits a household that shares a table, moves a pinned guest or takes anyone from a top table. Every suggestion is checked for that before it's offered, and it's the check that is proved.
- Feuds, lonely guests and children without their adults are flagged exactly when that's true, unless you've waved the flag away.
- No printout depends on who is kept apart, and neither the seating list nor a card depends on a dietary note.
- The seating list, the cards and the caterer's sheet match the plan, and the changed cards are exactly those that differ from what you've marked as printed.

The proofs are about the functions in site/src/rules/, and the one in store.stet that takes in a backup, for calls that don't panic. What a screen draws, how it's laid out on paper, and that a screen passes those functions the right guests are only tested. So are finding good repairs, reading a pasted list, alphabetical order, measuring which tables adjoin, and Undo.

The rest of this page gives the rules by subject, then the [limits](#limits), and then a guide to [the code](#the-code). **A rule is proved only where it says so.** The others rest on tests.

## Guests and circles

Add guests under **Guests**, one at a time or as a list. Under **Friends & feuds**, gather them into circles, and note who is best kept apart.

- A party is a household. Two guests know each other if they share a household or a circle.
- A baby is on the lap of an adult of their household who is coming, if there's one. It's the chosen adult, or failing that one who has a chair, if any has. That's proved. Of several who have chairs, it's the first who was entered.
- It's proved that no feud is lost by entering another, changing a guest, removing someone else or accepting a repair, and that entering one again with no note leaves its old note.
- A guest wears the color of their first circle, and colors go to circles in alphabetical order. Up to sixteen each look different, in light and dark mode. Beyond that they start over.

### Pasting a list

Each line is a household. Commas, semicolons, `&` and the word `and`, in any capitals, go between names. Each `#` begins a circle, whose name runs to the next `#` or the end of the line, and may hold brackets, digits and signs. So `Iris Novak #Choir +1` is one guest, in the circle "Choir +1". `#choir` joins a circle Choir that's already there. A word or a circle that can't be seen, such as a zero-width space, is passed over.

- **Ages.** `(child)` and `(baby)` count in any capitals, with or without a space before them.
- **Plus-ones.** Each `+1`, `+ 1`, `plus one`, `+ guest`, `plus guest`, `& guest` or `and guest`, in any capitals, adds one adult, when it follows a name and no more of a name follows it. They're named for the last person named, so `Ann Lee +1` gives "Guest of Ann" Lee, with the line's circles and reply. They can be renamed like anyone else. Guest is still a good last name.
- **Suffixes.** Jr, Sr, II, III and IV at the end of a name, in any capitals, with or without a period, and with or without a comma before them, end that guest's last name as typed. They aren't lent to a housemate. If the guest has no last name, they end the first name.
- **Last names.** Otherwise the last word is the last name, apart from particles such as "van", which begin one. So "Mary Anne" is listed under A, and titles such as "Mr" aren't understood. A guest with one name takes the next last name on the line, or else the one before. The preview underlines each last name, so that a wrong one can be caught.
- **Unreadable lines.** Nothing else is guessed at. A line is unreadable if a name would still hold a round bracket, a digit or a plus sign. Each line is checked for that as it's read, and the check is proved. It's also unreadable if a plus-one or a suffix has no name before it, or if an age has no name with it, as in `Ada, (child)` or `Ada +1 (child)`. The preview gives each such line's number and what to change, and the text is kept. The form for one guest takes any name.
- **Adding them.** What's added is what the preview showed. Once the lines have been read, it's proved that adding them changes nothing if one is unreadable. Otherwise it adds just the guests on those lines, with their names, ages and replies, and leaves the other guests and every chair as they were. The guests on a line share a household with each other and nobody else. Each is in just the circles that were read for them, give or take capitals, the spaces round a name and how an accent was typed.

### Meals

- **The menu** is under Guests. A blank name is refused. It's proved that any other is refused exactly when it's another dish's, give or take capitals, the spaces round it and how an accent was typed. So is that a new dish goes last, renaming one changes only its name, and removing one takes it from just the guests who chose it. The page says how many those were, whatever they've replied. Whether a dish is for children only is settled when it's added.
- **A guest** has one dish or none, and a dietary note of any length. Neither affects seating, flags, repairs or pasting.
- **In every plan,** it's proved that each guest's dish is on the menu, no baby has one, only a child has a children's dish, and no two dishes share a name.
- **Saving a guest** is proved to keep their note, even if they cancel, and to keep their dish unless it has left the menu or their age rules it out. Then the dish is cleared, and the page says so.

## Seating

Drag a household or one guest to a table or a chair, or click them and then the place. Shift switches between the two kinds of drag. Click a seated guest to pin them, cancel them or add a partner. Drag a table, or use the arrow keys, to move it, and click it to change it. When the plan is zoomed in, it pans to show the chair or table that has the keyboard's focus.

- **Chairs.** It's proved that nobody has two chairs, no chair has two guests, every chair that's taken exists, and only adults and children who are coming have one. So a guest who hasn't replied has none. Each of those who are coming either has a chair or is listed once under Unseated, and never both.
- **Drops.** It's proved that a drop either changes nothing, or brings all of the party who aren't pinned to that table. It takes nobody else's chair, unless one guest is dropped on a chair by themselves, and then just those two trade places. It's never refused if there's room and no pin is in the way. A party that's put back on its first member's chair stays as it was. Which chairs a party gets, who was picked up and where they were dropped are only tested.
- **Pins.** It's proved that dropping guests, unseating them and changing a table leave every pinned guest pinned, on the same chair. A pin goes only when its guest is unpinned, is removed or no longer needs a chair, or when their table is removed. Undo and opening another wedding replace the whole plan, pins and all.
- **A pinned guest's household.** It's proved that moving a seated guest's household never parts it from a pinned member. It's refused unless every pinned member is at that table, and on Unseated if any is pinned. At the pinned members' table, the rest take nobody else's chair, even if they're just one guest. A refusal names a pinned member who's in the way. A pin doesn't hold its guest's housemates when they're moved one at a time, or seated from Unseated.
- **Tables.** It's proved that a table which shrinks sends nobody to another, and unseats nobody elsewhere. That it unseats no more than it must is only tested. A new table has a numbered name that's free, and the shape and chairs of the last one that isn't a top table.

### Flags

**Worth a look** lists the flags. It's proved that each of these is flagged exactly when it's true, unless it has been waved away and hasn't come back:

- a feud whose two guests are at one table or at adjoining tables, on chairs or on laps
- an adult who knows nobody who has a chair at their table, so a couple who sit together aren't lonely
- a child with no adult of their household there
- a baby who is coming, when no adult of their household is
- a household that's at more than one table
- a household with someone still to be seated, though one that's all waiting is shown under Unseated instead

The rest is only tested, including the order of the flags. Two tables adjoin if their chairs are within about a chair and a half of each other. A household that isn't side by side is flagged, and so are chairs left by cancellations. That flag goes when a repair fills one of them, or leaves fewer chairs empty there. A guest who goes to No reply yet before canceling leaves no such flag, since they gave up their chair at the first step.

### Waving a flag away

**It's fine as it is** hides a flag for as long as it stays true. It's proved that only two kinds can come back sooner:

- **A child's** comes back exactly when an adult who had a chair at that table when it was waved away no longer has one there, whatever the reason. That's proved, so arrivals and shifting along don't bring it back.
- **A divided household's** comes back once two of it who then shared a table are at different tables, which is proved. That it also does when it's at more tables than it was then, and for no other reason, is tested against a model. This goes by chairs, and the two have to be of the household both then and now.

A flag that has come back stays until it's settled, it's waved away again or the change is undone. No repair is offered that would bring one back, and Seat all doesn't either. All this lasts through reloads and backups. In an older save, what's waved away counts from the plan as it's loaded.

### Repairs and Seat all

Each flag has up to three repairs. Point at one to see it on the plan, and click to accept it. **Seat all** places whoever is waiting. Both go through one check, and what fails it is dropped. It's proved that the check passes a change exactly when all of these hold:

- Only who sits where, and the numbers of chairs, have changed.
- Nobody loses a chair.
- Pinned guests keep their chairs, and their tables aren't altered.
- Everyone at a top table stays at it, on a chair or on a lap.
- Housemates who shared a table, on chairs or on laps, still share one.
- A waiting party is seated whole or not at all, and a latecomer joins a housemate.

It's also proved that a repair is refused if the plan has changed since it was worked out, and that accepting one leaves the couple's names and the feuds alone. The search never even proposes a change to a guest, the menu, a pin, or a table's name, shape or place. The rest is only tested:

- A repair settles its flag, raises none for a feud or a child alone, moves at most two households between tables, and is described truly. The search tries the likeliest changes, so it can miss one.
- A repair says if a party that it moves or seats would be among strangers. It doesn't say so when it takes away the only friend of a party that stays where it is.
- Only the housemates of those at a top table are suggested for it. A repair may shift guests along there, or add or remove chairs, as at any table.
- A feud with a baby is repaired by moving the adult.
- A latecomer who would take a baby from another table is left waiting by Seat all, and isn't offered that chair by a repair. A drag can still do it.
- Seat all moves nobody who has a chair, and brings no feud between two households within earshot.

## Printing

- **Feuds are never printed.** It's proved that every printout is the same whoever is feuding, whatever their notes say, and whether or not their flag is waved away. Of the wedding, it uses only the couple's names, the guests, the menu and the seating. The checklist also uses the chairs left by cancellations, and which other flags are waved away. The compiler ensures that only the proved code can make a printout, and that the sheet knows nothing else.
- **Dietary notes are only for the caterer.** It's proved that two plans which differ only in those give the same list, the same cards and the same changed cards. That no note is on the checklist is only tested.
- **The chosen sheet is all that's printed,** even by the browser's own Print command, on any screen and with a dialog or a menu open. It's made from the saved wedding, after taking in another tab's save. That's tested in Chromium.

### The seating list

- It's proved that the list has one line for each guest who is coming, and no other. It bears their name, last name first, and the table where they have a chair. A baby's has the table of the adult who holds them. Anyone with no such table is given none.
- It goes by the letters of the last name and then the first, leaving aside accents, spaces and punctuation. Robert Hall Jr. comes after the other Halls, and before Halliday.
- A guest's name may wrap. A table's name that's up to half a column wide stays on one line, and a longer one wraps between words where it can. Nothing is cut off.

### Place cards

- It's proved that there's one card for each seated guest, and no other, with their name, their table and their dish. So a baby has none, and shifting along needs no new card.
- It's proved that the changed cards are exactly those that differ from what's recorded as printed, and that recording them leaves none to print. The cards to throw away are exactly the recorded ones that are no longer right.
- A change of capitals is a change. A guest who is removed and entered again counts as someone new, so their card is replaced even if it reads the same.

### The caterer's sheet

The sheet opens with the totals for those who are coming, and can be printed even if nobody is. The tables follow, each with the dishes that it needs, a drawing, and a line for each chair that's taken.

- It's proved that each guest who is coming, and no other, has one line, with their own name, age, dish, note, table and chair. A baby's has the chair of an adult who holds them, if that adult has one. Each is under the table where they have a chair or a lap, or else under Not yet seated. Every table is there once, even an empty one, in the order added.
- It's proved that there's a total for each dish on the menu, even at zero, for Not chosen and for each age, and that it's the number of such lines. Babies aren't Not chosen. Each table's counts are the sums of its own lines, and the number who haven't replied is right.
- The order of the totals and of the lines is only tested. A baby's line follows their adult's. A drawing faces as on the plan, and is numbered clockwise. A long note is whole and within the page, and a table stays on one page if it fits.

### Changes for the caterer

This gives the old and the new line of each guest who is new, is gone or reads differently, and then each opening total that differs.

- It's proved that the lines and totals last handed over, with the listed changes made, are today's, even when there's nothing to print. A guest or a total is listed once if it reads differently, and not otherwise, with what's on record and what it is today. Their order is only tested.
- The number who haven't replied isn't a total, and nor are a table's counts.
- Totals go by a dish's name, since that's all the caterer knows. So a renamed dish is one that has left the menu and one that has joined it, and a dish that joins or leaves is a change even at zero.
- A guest who is removed and entered again is one who is gone and one who is new. If two devices each add a guest to the same backup, those two can show as one guest's old line and new one.

### Saying what was printed

After cards are printed, the page asks whether they came out. After either of the caterer's printouts, it asks whether that was handed over. Yes records them as they stood at printing, and No records nothing. The cards and the caterer each have their own record, question and warning. Those last through Undo and reloads, go into a backup, and end when a new wedding is started.

- It's proved that either of the caterer's printouts carries all the lines and totals of its plan, and that Yes records just what the page noted as sent to the printer. Only you can say that this is the paper which the caterer has. That each printing is noted, and that Yes records the cards, are only tested.
- A question is about the latest printing, even one that you canceled, which the page can't tell. **An earlier printing can't be recorded.** If that's the one you mean, answer No, and print again.
- It's proved that a printing sets the warning that the printouts differ exactly when its question was unanswered, and was about something different or already had the warning. Either answer ends the question and the warning. A question from an older save starts without it.
- The same cards in another order aren't different, and nor are the caterer's sheet and the changes for one plan. All the cards and just some of them are. A blank page isn't a printing, and leaves the question as it was.

### The checklist

The checklist takes Worth a look away from the screen. It opens with the couple's names, the word Checklist and its number of lines. Each flag follows, in the same words and order, with a number and a box to tick. Repairs aren't printed. A long line wraps, and isn't split across pages.

- It's proved that no flag is listed twice, and none that's listed is waved away or is a feud. A lonely adult, a child without their adults, a baby with no lap, a divided household and one that's partly waiting are each listed exactly when that's true and isn't waved away. A household that's all waiting never is, even while Worth a look has brought it up. The other two kinds of flag are only tested.
- Below the lines, it counts everyone under Unseated, and then the flags that are waved away, apart from feuds. Each sentence is left out at zero.
- It's proved that there's nothing to print exactly when there are no lines, even if guests are unseated. The browser's own Print then gives a blank page.
- It's proved to have nothing that could be recorded as a printed card or as handed to the caterer. That printing it asks no question and changes nothing that's saved is only tested.

## Undo, backups and other tabs

Undo takes back the last hundred changes, until the page is reloaded, another tab saves or another wedding is opened. A save or a backup that breaks the proved rules for chairs or dishes isn't loaded.

### Backups

The ⋮ menu downloads a backup, which does include the private notes. A file is a backup only if it has lists at `wedding.plan.guests` and `wedding.plan.tables`. They may be empty, and older backups have them too. Any other file is refused, and changes nothing.

- If the backup has the same couple's names as the open wedding, whichever record of printed cards was changed last is kept, with its question. So is the caterer's, which is judged separately. Everything else comes from the backup. That's proved for names that are exactly the same. Names that differ in capitals count as the same too, and so do two weddings with no names.
- A record changes when cards are marked as printed or thrown away, or the caterer's printout is marked as handed over, and not when something is only sent to the printer. It goes by the clock of the device that made the change, but it's proved to become newer than it was, whatever the clock says.
- Which of two records is older is only tested. One with nothing ever marked is oldest, and one from an older save is next. In a tie, the page's stays. An older save with no cards on record counts as never marked.
- **With other names, the backup's records are used.** So if you've changed your names since the backup, a card that you've thrown away can count as up to date, and the caterer's changes can start from an earlier sheet. Change them back before you open it, or print all the cards and the caterer's sheet again.

### Changes while a form is open

If another tab changes a guest, a dish, a table or a circle while its form is open, saving changes only what was edited in the form. If two tabs edit the same field, the later save wins. Nothing that's begun for a guest, household, table, dish or circle acts on another, even one with the same name.

- **Once what it was begun for has gone,** it changes nothing, even if Undo or Redo brings that back. A form stays open, so that what was typed can still be read, but its Save and Remove are refused with "The plan has changed, so that can't be done any more." Remove closes it even so. A guest who was picked up is let go, a guest's menu closes, and a feud that's refused is cleared. A circle that's renamed counts as gone.
- **What's chosen in a form counts too:** a household, a lap, a circle's new members, and a guest's circles if they were edited, but not a dish. A new partner is for their guest as well as the household.
- **Once another tab has opened a backup or started a wedding,** every open form that would change the old one is refused, including those for something new, for your names and for a pasted list, whose text is kept. A half-entered feud is cleared. Within one tab, nothing begun in one wedding shows in the next, apart from what Limits gives.

It's proved that the check behind this fails, for good, once a change takes away something that it's for, or in the wedding that's opened or started next, and that no other change makes it fail. It's only tested that the store notes every change, that each form, menu and move makes the check for the right things, even in a frozen tab, and that no id is given out twice in one wedding.

## Limits

These are known, and haven't been fixed. So are the repair's missing warning about strangers and the backup with other names, both above, and the page warns of neither.

**Guests**
- Some pasted lines give wrong guests, and only the preview shows it. `Lee, Ann` is two guests, `Ann Lee and family` adds "family Lee", `Ann Lee plus two` has the last name "two", and `Cleo (child) Dot (baby) Lee` is one baby. `Ann Lee #Choir, Bob Lee` puts Bob in the circle's name, `• Ann Lee` keeps its bullet, and `Cleo [child]` and `Dot（baby）`, with full-width brackets, are adults.
- Namesakes can't be told apart in a guest's form, a feud's picker or the checklist.
- A guest's name that's typed but not picked is left out of a circle or a feud, and nothing is said.
- One arrow key on a guest's reply can take away their chair and their pin, and it takes Undo to put them back.
- The search, and a list that's waiting to be pasted, still show in the next wedding.

**Seating**
- Seat all can leave people out of an empty room that would hold them all.
- A flag that was waved away comes back if its feud is entered again the other way round with a note, or if its number of canceled chairs changes.
- "Show 2 that you said were fine" takes back every one, so each has to be waved away again, unless you use Undo.
- Escape stops a guest's drag, but not a table's.

**Paper**
- A frozen tab can say Yes to a later printing before it has shown the warning.
- A wide one-word table name is kept whole on the list only in a browser that has `calc-size`.
- The list's first page has only its heading if about forty guests are under its first letter.
- Changing the capitals of a table's name reprints its cards, though they print it in capitals.
- On the caterer's printouts, a dish called Children reads as the number of children, and a dish that ends in a number runs into its count, as in "Menu 1 1".
- Two events with the same couple's names share one record of what's on paper when one's backup is opened over the other.

## The code

    stet test           # runs the tests, some of them in Chromium
    stet test --scripts # also measures the circles' colors, and large printouts on A4 and Letter, with Python 3
    stet prove          # proves the claims
    stet release        # writes the site to site/dist

- site/src/rules/ has the rules, with no vars or views. Start with plan.stet. What a repair promises is in promises.stet, and the check is in repair.stet. What's on paper is kept by card_record.stet and handover.stet.
- site/src/store.stet saves the wedding, and every change goes through it. A form or a move gets an errand from `store.begin`, and saves with `store.finish`. `store.change` is only for a single click. The top of rules/errands.stet says why.
- site/src/seating/, guests/, ties/ and print/ are the four screens. The forms for a guest, a dish, a table and a circle share form_dialog.stet.
- The page tests share site/src/helpers.tests, and rules/sketch.tests draws their weddings. The scripts that print share test/pdf_printing.py.
- package.stet lists the modules that may use the store, the screens or the browser. Add a new screen to both halves of that line, but never print/sheet, print/caterer, print/checklist, table_top, wording or rules/.

The page uses Stet's look, data_table, panes, zoomable, undo, uploads, icons, dialog, toasts, tabs, menus, tooltips, shortcuts and MultiSelect. From extra/sortable it uses only `dragging`, since that package's lists put rows in order, and here guests go to places on a drawing. The caterer's printouts leave out data_table, since paper has nothing to sort or filter and the sheet may not use the browser, and diff_view, which marks changed words where the caterer needs whole lines. The checklist is a numbered list on paper, so it needs none of them.
