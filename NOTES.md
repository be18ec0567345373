# Notes

## Rules that must always hold
1. Everything that I'm offered leads to a destination.
2. I can reach every house, junction and street on the map, by town or by street first, from any word
   of each name.
3. A letter is filled in, or a choice is taken for me, only if I had no other way to go.
4. My house number is matched only to a range that holds it, on the right odd or even side.
5. Back undoes my last choice and all that was filled in or taken after it, and nothing more.
6. Every movement that I make on the way to the result is counted once, even if I go back afterward.
   The count has only the movements that I really made.
7. However a name's case or apostrophes are written, I find all of its addresses under one entry.
8. No list offers me the same house twice.
9. I can read the choice that my next press will take, if the window can hold it.
10. I'm offered a junction just where two streets meet, and whichever of them I start from, I can get
    to that same point.
11. My result is on a segment of the street that I chose, in the town that I chose.
12. I'm never asked to choose from a list of one.
13. No address in my map is lost to a stray quote without a refusal.
14. If a street's points make one line, its middle is on a middle segment of that line, in whatever
    order its rows come.
15. The dial and the lists put letters in the same order.

## Other rules
- Case and accents aren't dialed, nor are apostrophes and marks like them, as in John´s, ‘t Hof and
  ʿAyn. Other punctuation is a space between words.
- Words begin only after a space or punctuation, in any script.
- What follows an apostrophe is a word too, as in Rue d'O, unless it's a lone S, as in John's.
- A numeral that's one character is dialed as if it were written out, so Ⅲ is III and ½ is 1 2.
  Characters that can't be seen aren't dialed.
- The spelling runs on from the chosen word to the end of the name, and doesn't go round to its start.
- The dial has A to Z if the map uses any of them, and any other letter or digit that the map's names
  use. If they don't fit on the screen they're shown a page at a time, and a very small terminal
  lists the offered ones.
- The choice that's pointed at is shown whole, on several lines if need be. At the result, so are the
  segment, side and position. They're broken inside a word if that's the only way to fit, and end in
  … if the whole window can't hold them. Other lines that are too wide are cut at their ends.
- The exception is the heading that's being spelled, be it a name or a number, which loses the start of
  its spelling. If its label leaves no room for …, the last letter and the _, the label is left out.
- If they don't fit inside the frames, the frames and the key help are left out. The other choices
  give way next, then the movements, and then the headings. The line that's being spelled goes last.
- The result's picture is shown only inside the frames, and only if it fits whole.
- On the dial, letters come first, then digits, then the space, then List or OK, and then No number.
- The dial goes round at both ends. After a press it points at the first choice, and after Back at
  the choice that was undone.
- Filling in stops where a name or a number could end, as at YORK beside YORK HEATH.
- Few is five: the list takes over when five or fewer names or houses are left.
- A list may be long. More than five are listed if no letter can tell them apart, as after STREET.
- A list has a name that was spelled in full first, then those spelled from their first word, and
  then the rest. Each group is alphabetical. Unlike on the dial, a space comes first there, and the
  digits 0 to 9 come before letters.
- Houses are listed by number, then by segment, comparing character codes, and then left before right.
- When just one town, street, other street or house is left, it's taken for the driver, whether it was
  narrowed down or alone from the start. So is Middle of the street when there's no Junction. Several
  may be taken in a row, as far as the result.
- A name that's spelled in full isn't taken while another is left, as with York beside York Heath.
- A street's only house isn't taken, since No number is beside it and the press decides between them.
- What's taken is shown and printed as if the driver had chosen it.
- The first screen always asks for Town first or Street first, and the result always waits for the
  press that finishes.
- No number is the last choice on the first screen of the house question, dial or list, even if digits
  were filled in. It's gone once the driver chooses anything. It doesn't count toward the five, or stop
  digits being filled in.
- No number lists Middle of the street and then Junction if the street meets another, and otherwise
  gives the middle. A street with no houses in the chosen town goes on as if No number were chosen.
- Two streets with different names meet at each point where both have the end of a segment. The other
  street may be in any town, and is spelled and listed by all the rules for names. Streets that share
  a segment meet at both of its ends.
- If two streets meet at one point, choosing the other's name gives the result. Otherwise each point
  is listed once, with its segment, position and name, by segment and then by position.
- A junction is on the first of the street's segments, by character codes, that has an end at the
  point. It's at 0.0% if the segment starts there, even if it ends there too, and otherwise at 100.0%.
- For the middle of a street, only its rows in the chosen town count, and a segment is placed by the
  first of them that has it. Other streets that branch off don't make a fork.
- A middle or a junction has no side. The last heading says which it is, and the picture marks the
  road itself.
- Keys that are pressed while the map loads are played once it has. The exception is Backspace, which
  the terminal takes until then, to rub out what was typed.
- Opening the list is a choice, which Back undoes.
- Back is counted apart from the dial's turns and presses.
- At the result, turns and the finishing press aren't counted. q prints the result there too.
- A number that's on two segments or two sides is offered at each.
- A range is all odd or all even, so a side that has both takes two rows of the map.
- A range's houses share its side in equal plots, and each stands in the middle of its own. The
  position is rounded down to a tenth of a percent.
- House numbers are whole numbers from 0 to 999,999,999, so there's no 12A.
- Labels that differ only in case, or in which mark stands for an apostrophe, are one name. Case is
  ignored by Unicode's full case folding, so ß is ss. It matters in a segment or a point.
- Every mark that's dialed as an apostrophe counts as one, so ʿAyn and ʾAyn are one name. Those are the
  straight, curly, full-width and Armenian ones, a grave or an acute, a prime, a geresh, and loose
  modifiers such as ʿ and ˇ.
- Labels that differ in an accent, in other punctuation or in having an apostrophe at all stay apart.
- A name is shown and printed as it's first written in its column of the map.
- Names that differ only in spacing, or in characters that can't be seen, are one name, and so are
  segments and points. Two towns with one name need different labels, such as Newport (Gwent), or
  their streets are offered together.
- A repeated row counts once, even if its names are written another way. A range that's given in
  both directions isn't a repeat. Points play no part in whether rows repeat or overlap.
- A row whose first and last are both blank gives a segment with no houses, and its side is left, right
  or blank. One blank number is refused. A cell is blank if nothing in it can be seen.
- A row gives both points or neither. A segment's points hold for all of its rows, in any town or
  street. If a row gives it other ones, even just swapped, the map is refused with that row's line and
  the line that first gave them.
- Case and surrounding spaces are ignored in the header, and so are columns that aren't used. A header
  is refused, with its line, if it repeats a column, lacks any of the six, or has only
  one of start and end. All that it lacks are named. Columns called start and end are always read as
  points.
- A line break is an LF or a CR, and is refused in the header's cells too. Other separators in a cell,
  such as U+2028, can't end a row, and are spaces.
- A map with a bad row is refused whole, with that row's line. If two rows overlap, the message has
  the first line on which each is written.
