# The Mountain Die

A territory game on a TCP server. Every three minutes, a die the size of a barn tips its way down a mountain, and each field that it touches yields the face pressed into it. Villages dig chutes and raise banks to bring it their way with the six down, and spend the grain on more land.

## Running it

    stet build
    tmp/main --listen 127.0.0.1:7777

`--every 30s` changes the time between descents. The game is saved in `data`, or in the folder that `--data` names. Passwords are stored as hashes, but travel unencrypted.

## Playing

Connect with any line-by-line client, such as `nc 127.0.0.1 7777`. Before a new game's first descent, try this:

    found ash tumbling-barn
    claim H9
    forecast
    try dig F2 east, dig G2 east
    try dig F2 east, dig G5 east
    dig F2 east, dig G5 east

The die was going to miss your field. The first plan would bring it there with a 2 down. The second turns it later, for a 6:

          E    F    G    H    I
     1 |  .   @2    .    .    .
     2 |  .   @1>  @3    .    .
     3 |  .    .   @5    .    .
     4 |  .    .   @4    .    .
     5 |  .    .   @2>  @6    .
     6 |  .    .    .   @3    .
     7 |  .    .    .   @1    .
     8 |  .    .    .   @4    .
     9 |  .    .    .   @6*   .

You have 8 labor for each descent, and it pays to keep some back, since a rival can turn the die above you. `help` lists the commands, and `rules` says exactly how the die rolls and what land costs. Come back later with `login ash tumbling-barn`.

Each reply ends with an empty line. A refusal begins with `No:`, and a fault in the server with `Error:`. Lines that begin with `* ` are news: rivals' orders, and each descent, tip by tip.

## What's proved

- Opposite sides add up to seven, and each face follows from the one before by a tip to a neighboring plot. The next descent starts with the die as the last one left it.
- Whatever is built, the die reaches the valley.
- It crushes the works on the plots that it lands on or strikes, and no others.
- Each field that it touches pays once in a descent, and its village gains exactly the first face pressed into it.
- A descent is just what the lookout would have forecast the moment before.
- A village can spend what it has and no more, and pays the total that its orders report. Nobody else pays.
- An order never takes the field of a rival who's still playing, or changes what stands on it.

The proofs about villages assume that the library's store works. The code that steers the die is given only the works and the starting column, and can't use the clock or chance.

## What's only tested

- Which way the die turns, and which bank it strikes. That's compared with a separate model of the written rules.
- Prices, the return of labor, sign-in, parsing, the maps and the news.
- That the die rolls on time, that refused orders change nothing, and that players who act at once can't get the same name, field or labor.
- That a crash or a bad disk neither loses a confirmed order nor pays a harvest twice.
