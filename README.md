# Dial an Address

This program is for trying out address entry in a car that has only one dial and a back button. It
runs in a terminal, where keys play the dial and the button.

It loads a map of towns, streets and house numbers, and lets you spell your way to a house, a junction
or the middle of a street. It offers only the letters that can continue a real address. At the end it
prints the street segment, the side and the position along it, and how many movements you needed.

## Try it
Build the program, and run it on the sample map.

    stet build
    tmp/main maps/sample.csv

| Key | What it does |
|-|-|
| → or ↓ | Turns the dial clockwise. |
| ← or ↑ | Turns the dial counterclockwise. |
| Enter or Space | Presses the dial. At the result, this finishes. |
| Backspace or Esc | Goes back. |
| q | Quits. At the result, this finishes too. |

These keys take you to 1 Church Street in Ashby.

1. Press Enter four times, for Town first, A, B and Ashby. The S and the H are filled in for you.
2. Press → and then Enter twice, for C and Church Street.
3. Press Enter for the digit 1, and then ← and Enter for OK.
4. Press Enter once more to finish.

The program then prints this result, which you can redirect to a file.

    town: Ashby
    street: Church Street
    number: 1
    segment: S104
    side: left
    position: 2.5%
    movements: 10 dial movements (2 turns, 8 presses), 0 backs

To go to a junction, start again with the first two steps. Then press ← and Enter for No number, → and
Enter for Junction, and Enter for High Street. One more Enter prints this.

    town: Ashby
    street: Church Street
    junction: High Street
    segment: S104
    side: none
    position: 0.0%
    movements: 12 dial movements (3 turns, 9 presses), 0 backs

The middle of a street is printed with `number: none`, `side: none` and a position of 50.0%.

The program exits with 0 after a result, 1 if you quit without one, 2 if it can't start, 101 if the
result can't be written and 130 at Ctrl-C.

## Entering an address
The first screen always asks for Town first or Street first. You can spell a name from any of its
words. Letters that lead nowhere are dimmed and skipped, and forced ones are filled in, until a
name or a number could end. A list takes over when five or fewer names or houses are left.

The middle of the dial is one turn back from its first letter. **List** shows every name that's
left, and **OK** takes a house number as it stands, such as 1 on a street that also has 12.

**No number** is the last choice on the first screen of the house question, where one turn back
reaches it. It leads to **Middle of the street**, or to **Junction** and the name of a street that
meets this one. If the two meet at several points, those are listed. A street with no houses in the
chosen town, such as Ashby's Ring Road, goes on as if you had chosen No number.

You're never asked to choose from a list of one. When just one town, street or house is left, the
picker takes it and goes on, whether you narrowed it down or it was alone from the start. It does the
same with the other street of a junction, with the only point where two streets meet, and with Middle
of the street when there's no Junction. York isn't taken while York Heath is left, and a street's only
house isn't taken, since No number is beside it.

Several choices may be taken in a row, as far as the result, which still waits for the press that
finishes. What's taken is shown and printed as if you had chosen it, and adds no movements. Back
undoes it along with your last choice.

In a small window, everything gives way to the choice that the dial points at, which takes several
rows if it needs them. A spelling that's too wide loses its start behind …, so that its last letters
are shown.

## The map
A map is a UTF-8 CSV file, with a row for each range of numbers on one side of a street segment.

    town,street,segment,side,first,last,start,end
    Ashby,Mill Lane,S105,left,1,27,P3,P6
    Ashby,Mill Lane,S105,right,30,2,,
    Ashby,Ring Road,S168,,,,P1,P18

`first` is the number at the segment's start, and `last` the one at its end. They're both odd or
both even, and the range has every second number between them. So a side that has both odd and even
numbers takes two rows. `side` is left or right. It and the result's position are as seen from the
start, and the position is rounded down to a tenth of a percent.

A row whose `first` and `last` are both blank gives a segment with no houses, and needs no `side`.

`start` and `end` name the points at a segment's ends. The header has both or neither, and so does
each row. A segment's points hold for all of its rows, in any town or street, and a map is refused if
two rows give it different ones. Two streets with different names meet at each point where both have
the end of a segment, even if they're in different towns.

In `start` and `end`, NULL in any case counts as blank. Any other text, such as N/A or 0, names a point.

The middle of a street is halfway along its middle segment. If all of the street's segments in the chosen
town have points, and join into one chain with no fork, gap or loop, they're counted along that chain,
whichever way each runs. Otherwise they're counted in the order of the street's rows. Of two middle
segments, it's the one that those rows give first.

Case and surrounding spaces don't matter in the header. York and YORK are one name, and so are John's
and John’s. A name is shown as it's first written in its column.

A repeated row counts once. A map is refused if two different rows have the same town, street, segment
and side, and hold a number in common.

A map of a million rows loads in about two seconds, and takes 420 MB, or 570 MB with points.

## Limits
These limits are in the map.
- Two towns with one name are one town, and their streets are offered together. Give them different
  labels, such as Newport (Gwent). But St John's Way and St. John's Way are two streets.
- Segments and points are shared by the whole map, so two streets that both have a segment called 1
  meet at its ends, even in different towns. Columns called start and end are always read as points.
- A house number is a whole number from 0 to 999,999,999, so one such as 12A has the map refused. But a
  file that's cut inside its last number may still load, with the wrong houses.
- A row is one line. A cell may be quoted, but a map is refused if any cell has a line break in it, even
  in a column that isn't used. The message gives the line on which that row begins.
- Every range is spread over its whole side, even where two share a side. With 1 to 9 and 11 to 19
  on one side, 1 and 11 are both at 10.0%.
- The map has no lengths. The middle of a street is found by counting its segments, so it may be far
  from halfway along the street.

These are in spelling a name.
- A list may be long. After STREET it has every name that ends that way, since no letter can tell
  them apart.
- Words begin only after a space or punctuation, in any script. So a Thai or Chinese name that has
  neither can only be spelled from its start.
- Most Hindi and Thai vowel signs aren't dialed, so गांधी is spelled गध.
- There's one order of letters for every language, on the dial and in the lists, so Kazakh's І isn't
  where its own alphabet has it. Cyrillic runs АӘБВГҒДЂЕЄЖЗЅИІЈЙКҚЛЉМНҢЊОӨПРСТЋУҰҮФХҺЦЧЏШЩЪЫЬЭЮЯ. In
  Arabic script, peh comes just after beh, tcheh after jeem, jeh after zain and gaf after kaf. Other
  letters go by their character codes, so Tajik's Ҳ comes after Я.
- Case isn't folded by Turkish rules. I is paired with i, so IŞIK and Işık are two names.

These are in the terminal.
- A name that's taken for you may be cut in a narrow window.
- Alt with a letter, or an arrow on a slow link, may act as Back.
- An Enter that the terminal sends as CR LF presses twice.
- Backspace is lost while the map loads, since the terminal takes it to rub out what was typed. Other
  keys are played once the map has loaded.

## What's proved
Stet's compiler proves these rules for every map that has loaded. A destination is a house, a junction
or the middle of a street.

1. **You never come to a dead end.** Everything that's offered leads to a destination on the map.
   Whatever you choose, you come to a result in the end, and it's on a segment of the street and town
   that you chose.
2. **No destination is blocked.** You can enter each one by town or by street first, and from any word
   of each name.
3. **Odd and even are never mixed up.** A range matches a number exactly when the number is between its
   ends and on its odd or even side. The result has such a range's segment and side.
4. **Nothing is decided for you while you have a choice.** What's filled in or taken for you rules out
   no destination.
5. **Back undoes your last choice.** It returns to the very screen on which you made that choice,
   however the dial has been turned since.

The proofs begin once the map's rows have been read and its names turned into letters and words. They
end before anything is drawn or printed. The rest of this section gives the finer rules that are
proved.

### Spelling and choosing
- A dial has every letter or digit that can come next, and OK once a house's full number is typed. A
  list has every name or house that's left, or after OK, every house with that number.
- A choice rules out just the destinations that don't go with it.
- A letter is filled in only if there's no other way to go on, whichever name you mean and whichever
  of its words you began at. Filling in digits drops no house.
- Filling in goes as far as it can. The dial never has a single letter or digit to choose, unless a
  name or a number could also end there.
- No screen has just one choice, even after Back. Only a name, a house, a point or the middle of a
  street is ever taken for you. A name is never taken while another is left.
- No number is the last choice on the first screen of the house question, and is on no other.
- Houses are listed by number, then by segment, and then left before right. Points are listed by
  segment and then by position. Segments go by their character codes, so S10 is before S9.

### Where a destination is
- A range's houses share its side in equal plots, in order, and the position is the middle of the
  house's plot, rounded down.
- A junction is offered just where two streets with different names both have the end of a segment.
  You can get to the same point from the other street, in each town where that street reaches it.
- A junction is on the first of your street's segments, by character codes, that has an end there. It's
  at 0.0% if that segment starts there, or else at 100.0%.
- If a street's segments in a town join into one chain, its middle is on the middle segment of that
  chain, in whatever order its rows come. Any other street's is on its middle segment in the order in
  which its rows first give them. Of two middle segments, it's the one that the rows give first.

### The dial and the counts
- A turn moves to the next or the previous choice, and goes round at the ends. A press takes the
  choice that the dial points at, and then points at the first of the next ones.
- Each turn, press and back adds one to its own count, however much is filled in or taken after it.
  While the result is shown, turns and presses change nothing and aren't counted.
- Working out where a choice leads never panics or hangs, unless memory runs out. The proofs don't
  rule out a panic anywhere else.

### Storing the map
- Once a row has been read, storing it adds its houses and no others, and keeps the street's rows in
  order. Dropping repeated rows loses no house, and sorting the names loses no destination.
- No two different ranges of a town's street hold one number on the same side of a segment. That's
  checked on every load, and the check is proved to find such a pair if, and only if, there is one.

Most of the claims are on `Step.after_choice_and_forced` and on the `Picker` that the program runs, and
src/journeys.stet joins the steps into whole journeys. `stet prove` checks them all.

## What's only tested
No proof covers the jobs below. `stet test --scripts` runs their tests.
- Reading the map is only tested. That covers turning the CSV into ranges, segments and points, which
  labels count as one, and turning a name into letters and words. It also covers that rows which
  disagree on points are refused, that no stray quote joins two lines, that NULL is no point, and the
  lines that a refusal gives.
- The tests check that a name, a house or a point is offered only once, even if it's in several rows.
  The proofs would allow a list with York in it twice. So it's only tested that the last town, street,
  house or point makes a list of one, and is taken.
- They check that the list takes over at five, that letters and names are in order, and that the dial
  and the lists agree on that order.
- They check that Middle of the street comes before Junction and is at 50.0%, that it's taken when
  there's no Junction, and that a street with no houses goes straight to them.
- The keys, the screen and the printed result are only tested. That includes which letters are dimmed,
  that the one that's highlighted is the one that the dial points at, and that what's taken is in the
  headings.
- The tests check that the choice and the result are whole in any window that can hold them, that the
  picture is whole or left out, and that the end of what's being spelled is shown.
- The scripts in test/ check that large maps load, and that the screen keeps up with a key that's held
  down.

src/model.tests works the dial and the back button along every path through generated maps, and
compares each step with a plain model. Its names have accents, apostrophes, digits, mixed case and
shared spellings, and its numbers have up to nine digits. Its streets meet at a few points, and some
have no houses.
