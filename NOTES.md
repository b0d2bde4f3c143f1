# Notes

## Open questions
- The brief names no winner and no end. The game runs for good, and ranks the villages by all that they've harvested.
- The brief doesn't say which touch counts when the die crosses a field twice. The first does.
- The brief doesn't say how a field changes hands. Only a deserted village's can be taken, so once active villages hold all the land, a newcomer has to wait. Nothing stops one person from running several villages.

## What must always hold
1. The die never cheats: its faces follow from the way that it rolled, and opposite sides add up to seven.
2. Only slope, momentum and barriers steer the die, and it always comes to rest.
3. What the lookout forecasts is what happens, unless someone changes the ground.
4. Each of my fields that the die touches pays me the face pressed into it, once per descent, even if the server crashes.
5. The die crushes the works that it meets, and no others.
6. Nobody else can spend my labor or grain, build on my fields, or take them while I'm playing.
7. An order is carried out whole at its price, or it's refused and costs nothing.
