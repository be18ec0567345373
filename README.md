# Dial an Address

A destination picker for a car with one dial and a back button, played on a terminal. Start with
the town or the street, and spell it from any word of its name. Letters that lead nowhere are
dimmed and skipped, forced ones are filled in, and a list takes over when five or fewer names or
houses are left.

    stet build
    tmp/main maps/sample.csv

| Key | What it plays |
|-|-|
| → or ↓, ← or ↑ | Turning the dial clockwise, or counterclockwise |
| Enter or Space | Pressing the dial. At the result, this finishes |
| Backspace or Esc | The back button |
| q | Quits |

The middle of the dial is one turn back from its first letter. **List** shows every name that's
left, and **OK** takes a house number as it stands, such as 1 on a street that also has 12.

For example, press Enter four times for Ashby, then → and Enter twice for Church Street, then
Enter, ← and Enter for number 1. One more Enter prints this, which can be redirected to a file:

    town: Ashby
    street: Church Street
    number: 1
    segment: S104
    side: left
    position: 2.5%
    movements: 10 dial movements (2 turns, 8 presses), 0 backs

It exits with 0 after a result, 1 if you quit without one, 2 if it can't start and 130 at Ctrl-C.

## The map
A map is a UTF-8 CSV file, with a row for each range of numbers on one side of a street segment.

    town,street,segment,side,first,last
    Ashby,Mill Lane,S105,left,1,27
    Ashby,Mill Lane,S105,right,30,2

`first` is the number at the segment's start, and `last` the one at its end. They're both odd or
both even, and the range has every second number between them. `side` and the result's position
are as seen from the start. A map of a million rows loads in about two seconds, and takes 400 MB.

## What's proved
- A letter is offered only if it continues one of the names that are left. Every such letter is
  offered, unless all those names are listed. Choosing a letter keeps exactly the names that go on
  with it, and filling in letters drops none.
- A digit is offered only if a house number on the street goes on with it.
- A range matches a number exactly when the number is between its ends and on its odd or even side.
  The house has that range's segment and side, and a range's houses are placed in order.
- Back returns to the very screen on which the last choice was made, however the dial has been
  turned since. Until there's a result, each turn, press and back adds one to its own count.

The proofs don't rule out a panic.

## What's only tested
- That these parts add up, so that every path ends at an address and every address has a path. The
  tests take each path through generated maps, and compare each step with a plain model. That also
  covers the filling in of digits, and when the list takes over.
- Loading a map, turning a name into letters and words, and finding the streets of a town or the
  towns of a street.
- The exact position, the screen, the keys and the printed result.
