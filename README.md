# Wedding Table Planner

A seating page that keeps couples together and feuds apart, notices guests who would know nobody, and copes with late replies. It runs in the browser with no server, and keeps the wedding there.

    stet run --watch    # serves it at http://127.0.0.1:8080, and needs Node 22.15 or later
    stet test           # runs the tests, some of them in Chromium
    stet test --scripts # also measures the circles' colors, and needs Python 3
    stet prove          # proves the claims
    stet release        # writes the site to site/dist

It's written in Stet, whose pages are experimental. It has only been tried in Chromium.

## Using it

A first visit shows a sample wedding to play with. **Start your own** replaces it.

- **Guests.** Add them one at a time, or paste a household on each line, as in `Ada & Ben Okafor, Cleo (child), Dot (baby) #Cousins`.
- **Friends & feuds.** Gather guests into circles, and note who is best kept apart.
- **Seating.** Drag a household or one guest to a table or a chair, or click them and then the place. Shift switches between the two kinds of drag. Click a seated guest to pin them, cancel them or add a partner. Drag a table, or use the arrow keys, to move it, and click it to change it. **Seat all** places whoever is waiting.
- **Worth a look** lists feuds, lonely guests, children without their adults and divided households, with up to three repairs for each. Point at a repair to see it on the plan, and click to accept it.
- **Print** an alphabetical list, or only the place cards that changed. Say that the cards came out, and they count as printed.

Undo takes back the last hundred changes, until the page is reloaded, another tab saves or another wedding is opened. The ⋮ menu downloads a backup, which does include the private notes.

## Pasting a list

Each line is a household. Commas, semicolons, `&` and a lowercase `and` go between names, and each `#` begins a circle, whose name may hold brackets and digits.

- **Ages.** `(child)` and `(baby)` count in any capitals, with or without a space before them.
- **Plus-ones.** Each `+1`, `+ 1`, `plus one`, `+ guest`, `plus guest`, `& guest` or `and guest`, in any capitals, adds one adult, when it follows a name and no more of a name follows it. They're named for the last person named, so `Ann Lee +1` gives "Guest of Ann" Lee, with the line's circles and reply. They can be renamed like anyone else. Guest is still a good last name.
- **Suffixes.** Jr, Sr, II, III and IV at the end of a name, in any capitals, with or without a period, and with or without a comma before them, end that guest's last name as typed. They aren't lent to a housemate. If the guest has no last name, they end the first name.
- **Last names.** Otherwise the last word is the last name, apart from particles such as "van", which begin one. So "Mary Anne" is listed under A, and titles such as "Mr" aren't understood. A guest with one name takes the next last name on the line, or else the one before. The preview underlines each last name, so that a wrong one can be caught.
- **Unreadable lines.** Nothing else is guessed at. A line is unreadable if a name would still hold a round bracket, a digit or a plus sign, if a plus-one or a suffix has no name before it, or if an age has no name with it, as in `Ada, (child)` or `Ada +1 (child)`. The preview gives each such line's number and what to change. Nothing can be added until they're all mended or removed, and the text is kept. The form for one guest takes any name.

## The rules, and how they're checked

**Every attending guest has exactly one chair or appears as unseated, and babies on laps take none.**
- Proved: in every plan, nobody has two chairs, no chair has two guests, every chair that's taken exists, and only adults and children who are coming have one. Each of those either has a chair or is on the unseated list, and never both. A saved plan or a backup that breaks this isn't loaded.
- Only tested: that the page draws that plan and that list, and whose lap a baby is on.

**Suggested repairs never split a party or move a pinned guest.**
- This is checked on every suggestion, and on Seat all. The search may propose anything, and what fails the check is dropped.
- Proved: the check passes a change exactly when pinned guests keep their chairs at unaltered tables, the guest list is the same, nobody loses a chair, housemates who shared a table still do, a waiting party is seated whole, and a latecomer joins a housemate. A repair is refused if the plan has changed since it was worked out.
- Only tested: that the search finds repairs, and that they settle the concern, move at most two households between tables, and are described truly. It tries the likeliest changes, so it can miss one.

**Notes about who should be kept apart never appear in print.**
- Proved: the value that the printed sheet is drawn from is the same whoever is feuding, and whatever the notes say.
- Only tested, in Chromium: the sheet is all that's printed, even by the browser's own Print command, on any screen and with a dialog or a menu open.

**Adding a pasted list adds exactly the guests that its preview showed, and nobody while a line is unreadable.**
- Proved: once the lines have been read, adding them changes nothing if one is unreadable. Otherwise it adds just the guests on those lines, with their names, ages and replies, and leaves the other guests and every chair as they were.
- Each line is checked as it's read, and it's proved that the check lets through no name with a round bracket, a digit or a plus sign.
- Only tested: reading the names, ages, plus-ones and suffixes, the households and circles that guests are put in, and that the preview draws the lines that are added.

**The flags.**
- Proved: unless it has been waved away, every feud at one table or at adjoining tables is found, and so is every adult who knows nobody at their table, and every child with no adult of their household there.
- Only tested: measuring which tables adjoin, the other flags, and showing them all.

**The paper.**
- Proved: the list has a line for everyone who is coming, and there's one card for each seated guest. Both name the table where that guest has a chair. The changed cards are exactly those that differ from what's recorded as printed, and a card that's right is never listed to be thrown away.
- Only tested: the names, their alphabetical order, and recording a printing from the page.

## What the brief left open

- A party is a household. Two guests know each other if they share a household or a circle, so a couple isn't flagged as lonely, though a repair says if it would leave them among strangers.
- A guest who hasn't replied has no chair. A baby is on the list, at their adult's table, but has no card.
- Two tables adjoin if their chairs are within about a chair and a half of each other.
- A guest wears the color of their first circle, and colors go to circles in alphabetical order. Up to sixteen each look different, in light and dark mode, which is tested by measuring them in Chromium. Beyond that they start over, so the seventeenth looks like the first.
- A pin holds against drags too. It goes if its guest cancels, or its table is removed.
- One guest who is dropped on a taken chair trades places. A party takes only empty chairs, and isn't seated unless it all fits, leaving aside any who are pinned.
- Only the housemates of those at a top table are suggested for it.
- A card names the table and not the chair, so shifting along needs no new card. Undo can't unprint one.

## The code

- site/src/rules/ has the rules, with no vars or views. Start with plan.stet and repair.stet.
- site/src/store.stet saves the wedding, and every change goes through it.
- site/src/seating/, guests/, ties/ and print/ are the four screens.

It uses Stet's look, data_table, panes, zoomable, undo, uploads, icons, dialog, toasts, tabs, menus, tooltips, shortcuts and MultiSelect. From extra/sortable it uses only `dragging`, since that package's lists put rows in order, and here guests go to places on a drawing.
