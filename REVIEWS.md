# Reviews

## 2027-01-08, at 061c251

One small bug, in the drawing. I found none in the rules, the scores, Spooner's figures, the review or ordering.

### Bug: in a few pot lucks, a tip that's showing has no coin

- **Input.** On an upright screen, 375 by 667, deal the pot luck of seed 7388. Table One reads "baple mazed soked glalmon," and Table Four "tack smurtle bleans." Choose "Play a friend," and swap "glalmon" and "tack." The page draws its seed at random, so I set it in the message to the worker. In a test, it's `kitchen.pot_luck(7388)`.
- **Right answer.** Four coins, for "glazed," "beans," "smoked" and "turtle," as the same position has on a wide screen. The page tells the player to press a coin for a tip, and README.md said that each tip has one and none is left out.
- **What it did.** It drew three, and none for "turtle." The coin for "smoked" lies against the short arrow from "talmon" to "smurtle," so it looks like that arrow's, but it makes another swap. The tip can still be taken by pressing the two words.
- **Again.** Seed 12457 does the same after the same swap. So does seed 846228 on a wide screen, against a friend, after "nesame stumplings," "doodles numplings," "stesame seamed," "grawns meamy" and "jilled rushroom." None of these needs an order.
- **How often.** About 1 in 30,000 random pot luck positions with a tip showing, counting rooms that Pot luck would throw back. It never happened in 280,000 random positions from the seven nights.

### For the owner to decide

README.md names each of these, so none counts as a bug.

- **An innocent order can put a rude word on a plate.** On Monday, "pitta shawarma" reads "shitta pawarma" before any swap, and "tuck fish" reads "fuck tish." Wednesday takes "crispy duck," though its menu has the f of "fudge." The list of risky endings that keeps the kitchen's dishes clean isn't applied to orders.
- **Most everyday dishes are refused.** Monday refused 18 of the 20 that I tried, including "fish fingers," "roast beef," "tomato soup" and "chocolate cake." It took "cheese pizza" and "rice pudding." Both words have to avoid the other tables' 14 sounds, which the ticket doesn't ask.
- **An order can repeat a sound in another spelling.** Monday takes "kale pie" beside "calamari." It also takes "quail pie," and moves the q without its u, to make "puail qie."
- **Swaps that are made while a pot luck cooks are lost without a question.** Press Pot luck on a fresh Monday, and restore "deep" at once. The pot luck replaces that game. The longest wait in 60 deals was about 2 seconds.

### What I tried

- 125 whole games on the built page in Chromium, by mouse and by touch, on the nights and pot lucks, against both opponents, with and without orders. A separate model of the rules checked the tips, loops, coins, order pad, Spooner's explanations and the review. A plain search agreed with Hint or Spooner in 174 positions of up to 10 garbled words. No hint took over 1.4 seconds, and no review over 3.5.
- Orders with odd spaces, markup, other scripts, 200,000 letters and the widest words. Canceling by each route, with a hint showing and a word picked. The box on screens as small as 320 by 568.
- Double clicks, a held Enter, 25 presses of Pot luck, and Take back, Start over and "Leave this game?" while Spooner serves. Winning one night in two tabs, reloading, and damaged storage.
- Laying out over half a million random positions. None panicked, or put a coin's middle on a word.

I didn't try another browser, a real phone's keyboard, or the chimes.

## 2027-01-08, a second look, at 7cf9d7b

I found no new bug. The code hasn't changed since the review above, so its bug and its questions are still open.

### For the owner to decide

README.md allows each of these, so neither counts as a bug.

- **The kitchen's own dishes can make words that are close to the screened ones.** On Friday against Spooner, swap "spops" and "pesame," and after his turn "prumbo" and "cied." The order pad says "You made “cumbo” and “pried”." In the pot luck of seed 737, swapping "hutter" and "smaddock" makes "smutter." Six of the first 1,000 pot lucks are one swap from one of those two words.
- **Start over is disabled just where it would bring the star back.** On Monday, restore "deep" and press Take back. The room looks new, but Start over is disabled and pressing Monday does nothing. A win from there without help earns a check and no star, and nothing warns of it. Start over is disabled after a hint before the first swap, too. Making any swap and then pressing Start over is a way round.

### What I tried

All in Chromium on the released page, except the last item.

- **A browser that lets the page down.** Storage that's blocked or full, no sound, no workers, and a worker's script that's missing or is the wrong file. Monday could be won each time, and the page said when it couldn't save. If the request for that script never answers, Spooner was still waiting after 30 seconds.
- **Screens.** A whole game and its review at ten sizes from 320 by 568 to 1920 by 1000, including phones on their side and tablets. High contrast, reduced motion, and freezing the tab during Spooner's turn.
- **Input.** Where the focus goes when its button disappears, reaching the disabled order item by keyboard, Escape from the menu and the rules, dragging a selection out of the order box, and ordering while an input method is still composing. Double clicks and double taps on "Play from here" as the page moves under them.
- **4,300 random presses, keys and turns of the screen,** through 88 ends of service. After each, the plates, tips, loops, supply, order pad and quoted words agreed, and nothing panicked.
- **Presses that could go astray.** In about 12,000 positions from the seven nights, half with a very wide order, no coin or other plate took a press on the middle of a letter, and no coin's preview moved the room.
- **The chimes,** by counting their tones. There's one for each tip and one for a swap without a tip, and none when they're off.
- **In tests that I didn't keep.** The kitchen found dishes for 6,000 plans. The costliest of 1,200 pot lucks, seed 688, took 2.5 seconds on the page. In 10,500 random games, laid out both ways, every tip had its coin. In 2,000 sloppy games on Saturday and in pot lucks, Spooner explained each tip that he passed up just once.

I didn't try another browser, a real phone or a screen reader, and I didn't hear the chimes.
