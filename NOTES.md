# Notes

## Open questions
None.

## What must always hold
1. The die never cheats: its faces follow from the way that it rolled, and opposite sides add up to seven.
2. Only slope, momentum and barriers steer the die. It crushes the works that it meets, and no others, and it always comes to rest.
3. What the lookout forecasts is what happens, however far ahead, unless someone changes the ground. Looking is free, changes nothing, and makes no news.
4. Each of my fields that the die touches pays me the first face pressed into it, once per descent, even if the server crashes.
5. Works, grain and labor change only by an order, a descent or a season's end, apart from a new village's first labor. Nobody else can spend my labor or grain, build on my fields, or take them while I'm playing.
6. An order is carried out whole at its price, or it's refused and costs nothing.
7. I'm never charged for a bank on the plot where the next descent enters, or for a chute that's in the valley or points off the map.
8. A season ends exactly once, with the descent that was announced as its last, even if the server crashes. Nothing else clears the land or the grain.
9. A season's winners are just those who harvested most in it, counting its last descent, and a result never changes afterward.
10. All villages start a new season equal: nothing from an earlier one gives grain, land, labor or a better price.
11. Only my password opens my village, and nothing that another player is sent gives it away.
12. My order counts only for the village that my connection's latest `found` or `login` named, and only if that succeeded. That means any line with one of them as its first word, even one that can't be read or ends in `Error:`.
13. While the server runs, no address founds more than its allowance in any 24 hours, however many connections ask at once.
14. While I'm connected, I get my news and replies in the order of events, or I'm told where some news is missing. I'm told once at each gap, even if it held only my own doings, and a reply in the middle makes two gaps.

## Other rules

### The mountain
- The game's `rules` and `help` (src/manual.stet) give the die's motion, the prices, and when a village is deserted. Logging in isn't an order, so it doesn't put desertion off.
- Every game has the same mountain, of 13 columns and 16 rows.
- Works belong to nobody, and stand until they're crushed or leveled. A claimed plot keeps its work.
- A chute in row 16, or else one that points off the map, is refused as that even on a rival's field or a plot that's built on. Those in an older saved game stand like any other work.
- The maps mark a rival's field with its first letter, but use `V` for v, which is a chute.
- `forecast +N` marks a field as deserted only if it's deserted today, and has no line to say that it has looked past a season's end.

### Descents and seasons
- A descent is settled in an instant and then told, along with the result of any season that it ends. So an order given during the telling is for the next one. Typing a line, or more news, skips to the end.
- News may come between a request and its reply. The lookout speaks of the next descent to be told, and `forecast +N` counts from that one.
- After downtime, an overdue descent happens at once, and in a game from before seasons it's the first of season 1. Others that were missed aren't made up, and don't count toward the season.
- A clock that's set back delays a descent by up to one interval, or up to a minute if that's longer.
- A season's length is announced only once it's saved. Until a game's first save succeeds, replies say `Season 1's length hasn't been set yet.`, and `forecast +N` is refused if there's any field or work.
- `villages` shows the first 20 and your own. Ties go by name there.
- Only the ten results that `seasons` shows are kept.

### Founding and logging in
- A name is 1 to 16 letters. A password is the rest of the line, has at least 8 characters, and isn't one of the commonest, or one that the village's name would match in any mix of capitals. Passwords are compared in Unicode's NFC form, and these rules apply only at a founding. Case matters only in a password.
- There's room for 10,000 villages.
- The hour's limit on tries is checked first, and counts refused ones. Then comes the day's allowance, and then the password and the name. A founding that ends in `Error:` counts toward the day's allowance only if it may have been saved.
- After five wrong passwords for a village from one address, its logins from there are refused for a while, even with the right one. Hundreds from several addresses can do that to every address that hasn't lately logged in to it. A login gets the same refusal if the server is too busy to check its password.
- If a failed `found` or `login` signs a connection out and it stays open, the reply ends with `You're no longer signed in as ash.`

### Connections
- A visitor may look and hear the news, and is dropped after 30 silent minutes. A village may have several connections, and gets no news of its own orders.
- A line of over 512 bytes, two silent minutes partway through a line, or an unknown command that comes before any valid one closes the connection, with a `Goodbye:` line. A client that opens as HTTP or TLS does is closed without a reply.
- One byte-order mark at the very start of a connection is ignored, and isn't part of the first line.
- There's room for two connections for each MB of the server's memory limit (`STET_MEMORY`), if it has the file descriptors. Later ones are told that it's full.
