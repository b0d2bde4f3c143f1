# Notes

## Open questions
None.

## What must always hold
1. The die never cheats: its faces follow from the way that it rolled, and opposite sides add up to seven.
2. Only slope, momentum and barriers steer the die, and it always comes to rest.
3. What the lookout forecasts is what happens, however far ahead, unless someone changes the ground.
4. Each of my fields that the die touches pays me the first face pressed into it, once per descent, even if the server crashes.
5. The die crushes the works that it meets, and no others.
6. Nobody else can spend my labor or grain, build on my fields, or take them while I'm playing. Only a season's end clears them.
7. An order is carried out whole at its price, or it's refused and costs nothing.
8. Only my password opens my village, and nothing that another player is sent gives it away.
9. While the server runs, no address founds more than its allowance in any 24 hours, however many connections ask at once.
10. I'm never charged for a bank on the plot where the next descent enters.
11. Works, grain and labor change only by an order, a descent or a season's end, apart from a new village's first labor.
12. A season ends exactly once, with the descent that was announced as its last, even if the server crashes. Nothing else clears the land or the grain.
13. A season's winners are just those who harvested most in it, counting its last descent, and a result never changes afterward.
14. All villages start a new season equal: nothing from an earlier one gives grain, land, labor or a better price.
15. Looking ahead is free, changes nothing, and makes no news.
16. My order counts only for the village that my connection's latest `found` or `login` named, and only if that succeeded.
17. I'm never charged for a chute that's in the valley or points off the map.
18. While I'm connected, I get all my news in order, or I'm told where some is missing.

## Other rules
- The game's `rules` and `help` (src/manual.stet) give the die's motion, the prices, and when a village is deserted.
- A season's length is announced only once it's saved. If a new or an old game's first save fails, replies say `Season 1's length hasn't been set yet.` until one succeeds. Until then `forecast +N` is refused if there's any field or work, since the lookout can't tell when they'll be cleared.
- Past a season's end, `forecast +N` shows clear land, the path over it and no harvest, with no extra line to say why.
- `forecast +N` marks a field as deserted only if it's deserted today.
- If a descent is overdue when a game from before seasons opens, it's the first of season 1's descents.
- A season's result is part of its last descent's telling, at the same pace. Only the ten results that `seasons` shows are kept.
- Only a deserted village's fields can be taken, so once active villages hold all the land, a newcomer has to wait for the next season.
- Founding needs no invitation, and no village is removed.
- There's no TLS port, so `help` and README.md warn that passwords travel unencrypted.
- Every game has the same mountain, of 13 columns and 16 rows. The die first starts above column F, and five columns further east each time, wrapping around.
- A descent is settled in an instant and then narrated, so an order given during the telling is for the next one. Typing a line, or more news, skips to the end.
- Replies and news come in the order of events, so news may come between a request and its reply. The lookout speaks of the next descent to be told, and `forecast +N` counts from that one.
- After downtime, an overdue descent happens at once. Others that were missed aren't made up, and don't count toward the season.
- A clock that's set back delays a descent by up to one interval, or up to a minute if that's longer.
- Works belong to nobody, and stand until they're crushed or leveled. A claimed plot keeps its work.
- A chute in row 16, or else one that points off the map, is refused as that even on a rival's field or a plot that's built on. Those in an older saved game stand like any other work.
- Logging in isn't an order, so it doesn't keep a village from being deserted.
- `villages` ranks by this season's harvest, and shows the first 20 and your own. Ties go by name there, but share a place in `status`.
- The maps mark a rival's field with its first letter, but use `V` for v, which is a chute.
- A name is 1 to 16 letters. A password is the rest of the line, has at least 8 characters, and isn't one of the commonest, or one that the village's name would match in any mix of capitals. Passwords are compared in Unicode's NFC form, and these rules apply only at a founding. Case matters only in a password.
- There's room for 10,000 villages, and one address may try to found 60 in an hour. Refused tries count. That limit is checked first, then the day's allowance, and then the password and the name. A restart resets both counts.
- A founding that ends in `Error:` counts toward the day's allowance only if it may have been saved.
- After five wrong passwords for a village from one address, its logins from there are refused for a while, even with the right one. Hundreds from several addresses can do that to every address that hasn't lately logged in to it. A login gets the same refusal if the server is too busy to check its password.
- There's room for two connections for each MB of the server's memory limit (`STET_MEMORY`), if it has the file descriptors. Later ones are told that it's full.
- A line whose first word is `found` or `login`, and which doesn't succeed, leaves just that connection a visitor. That includes one that can't be read, or ends in `Error:`. If it was signed in and stays open, the reply ends with `You're no longer signed in as ash.`
- A visitor may look and hear the news, and is dropped after 30 silent minutes. A village may have several connections, and gets no news of its own orders.
- The connection closes after a wrong login, a line of over 512 bytes, two silent minutes partway through a line, or an unknown command that comes before any valid one. Each is announced with a `Goodbye:` line. A client that opens as HTTP or TLS does is closed without a reply.
- One byte-order mark at the very start of a connection is ignored, and isn't part of the first line.
- A client that falls more than 100 events behind misses the oldest, and gets `* You missed some news. Look at the forecast again.` once in their place, even if they were all its own village's doing. If some are missing on each side of a reply, it's told on each side.
