# Chork Pops for Table Two

The kitchen has shuffled the first sound of every word on the menu. You and Monsieur Spooner take turns swapping sounds between neighboring tables, and earn a tip and another move for each word that you put right. It plays like the end of a game of dots and boxes: whoever takes the last tip has to open the next loop, so it can pay to give a short loop away. Spooner knows that, and afterward he tells you what he did.

    stet run --watch    # serves it at http://127.0.0.1:8080
    stet test           # needs Node 22.15 or later, and Chromium
    stet prove
    stet release        # writes the site to site/dist

It's written in Stet, whose pages are experimental. This one has only been tried in Chromium.

## Playing

Press a coin to send a sound home, or press two words to swap them. Pointing at a coin, or at the second word, says what the swap would do. Tab, Enter and Escape work too.

There are seven nights, each of which can be won, and Pot luck makes up more. Hint shows a best swap. Press a line of the order pad to see the room as it was. Under Options, a friend can take Spooner's place. The browser remembers the nights that you've won, with a star if you used no hint and took nothing back. It doesn't keep a game that's in progress.

## The rules

- Every opening sound appears exactly once, and every word starts garbled.
- A swap trades the sounds of two garbled words at neighboring tables. Diagonal tables aren't neighbors, and a table isn't its own.
- Each restored word earns a tip and stays fixed. After a swap that earns a tip, that waiter has to move again.
- Each swap uses one from a shared supply. Service ends when they run out or none can be made, and the most tips wins.
- The loop lengths and tips that Spooner quotes match the board, including a loop that he says you could have opened.
- Spooner says that you "had to" open a loop only if no tip was showing before your last swap, and no legal swap would have opened a shorter loop. If one would have, he names the shortest that you could have opened, whether or not it would have scored better. If a tip was showing, he just says what you left him.

The brief left these open:

- **Extra moves don't pile up.** A swap that restores two words earns two tips and one more move. With two moves, whoever finished a loop could open the next and take that too, and there'd be no point in giving one away.
- **Two house rules stop stalling.** The last swap can't be made straight back, and loops can't be joined while a tip is showing. Without them, whoever was ahead could undo every swap until the supply ran out.
- **The shuffle isn't uniform.** Each table's dish is one loop, as in "chork pops," and the kitchen then runs two neighbors' loops together.

## What's proved

These hold for every board and every swap.

- No sound is repeated, lost or made up, and no two words on a menu open with the same letters before their first vowel.
- A service opens with every word garbled.
- A swap that's accepted trades the sounds of two words whose tables the room calls neighbors, and moves no other sound.
- A restored word stays restored. Each has one tip, which goes to the waiter who restored it and stays there. The same waiter moves again just when a word was restored.
- A game has no more swaps than its supply.
- An explanation's figures for what was played come from two turns in a row, yours and then Spooner's. Each loop is a real, open loop on the board at the start of its turn, no open loop is left out, and the tips are the number of words restored in that turn.
- Your last swap is judged to be forced only if no tip was showing, and no swap that the game accepts would have opened a shorter loop. If no tip was showing and it isn't judged forced, the loop that you could have opened is one that such a swap opens. It's shorter than yours, and no swap opens a shorter one.

The proofs don't say that a call ends, or that it doesn't panic.

## What's only tested

- Which tables are neighbors, the house rules, that legal swaps are accepted, and that service ends when none is left.
- That every swap splits one loop or joins two, and that no loop is listed twice.
- Which moves count as sacrifices, and putting their figures and the judgment of your last swap into sentences. On random games, each number in the text, and whether he says "had to," is compared with a separate count.
- That Spooner and the hints play perfectly. The solver is compared with a plain search when few swaps are left.
- That each night can be won, by the solver's reckoning. Pot luck asks the solver about each room before it deals it.
- That openings which are spelled differently also sound different, by a list of allowed spellings.
- All that the page draws and does. Page tests play whole evenings, and read back the scores, loops, arrows, order pad and explanations. No test listens to the chimes.

## The code

It's all in site/src, with each file's tests and styles beside it.

| Part | Files |
|-|-|
| The rules | board, room, service, game |
| Spooner | solver, sacrifice |
| The evenings | menu and dishes.txt, kitchen, week |
| Words and layout | narration, wording, opponent, geometry, floor_plan, arrows |
| State | play, progress, chimes |
| Views | app, dining_room, scenery, scoreboard, prompt, order_pad, calendar, help |

The page uses Stet's look, icons, dialog and menus. It leaves out these parts:

- extra/data_table, since the order pad is a list of buttons in a fixed order, with no columns to sort.
- Tabs, since their arrow keys select at once, and choosing a night ends the game in progress.
- Toasts and tooltips, which would cover the arrows. Previews and refusals go in a line above the room.
- Shortcuts, since the only key of its own is Escape.
