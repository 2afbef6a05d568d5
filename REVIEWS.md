# Reviews

## 2027-01-09, of 16831ed

A reader who "reads to" a sheet gets every letter from that sheet or a bolder one right, and every other letter wrong. Figures run from Billboard down to Agate. The window is 1280 by 900 unless it says otherwise.

**Tried,** on the built page in Chromium: whole sittings and tries, with each letter read off the canvas; about 1,700 random steps in two tabs, with resizes and reloads, checking the saved answers, the keys and what's in view after each; a sitting from before the switch; storage that's full, blocked or cut short; eight readers of a hundred answers; odd names, double presses, low zoom and large fonts. The rules alone were also run on some 25 kinds of sight, at four widths, and on 800 guessers. The random steps found nothing, and no proved rule was seen to break.

### Bugs, worst first

**1. A short-sighted friend loses sizes at which they read further than the player, with no miss.**
- Input: the player reads to 14, 13, 11, 8, 4, none, none, none. A friend who reads to 15, 14, 11, 8, 4, none, none, none tries the poster. They name both Billboard letters (nos. 14 and 15) and both Placard letters (nos. 13 and 14). Every other letter that they're asked is past their edge, and they miss it.
- Right: the player wins neither Billboard nor Placard, and the friend's edge there is near the letters that they named. The friend sees at least as far at every size, and on both lines named a letter beyond the player's own edge. Kept as a reader and taken on to forty, they get 15 and 14, and it's "Too close to call, at every size".
- Seen: "You saw further at 4 sizes". The Friend column has "5 (2–8)" at Billboard and "5 (3–8)" at Placard. On the poster, their green curve runs far to the left of all four of their ticks.
- A friend with just the player's sight also gets "You saw further at 4 sizes". So does one at 390 by 800, when both read to 14, 14, 12, 8, 2, none, none, none.
- It happens with luck and slips too. Of 100 simulated pairs who shared the first player's sight, the player won 46 and the friend 5. The friend's likely range at Billboard held their true edge in 31 of the 93 tries that gave one. With ordinary sight, the player won none and the friend 3.

**2. Two readers can be shown under the same name, so a comparison doesn't say who won.**
- Input: readers 1 and 2 are named "Ann", and reader 3 is named "Ann (2)", as someone might name a second go. With reader 2 open, compare with reader 3.
- Right: the two can be told apart, which is what the numbers are for.
- Seen: the drawer has "Ann (2)" twice. The headline is "Ann (2) saw further at 3 sizes, and Ann (2) at 2", and the table gives all five to "Ann (2)". "A B" with one space and with two also look alike and get no numbers, as do the two Unicode spellings of "Zoë".

### For the owner to decide

- **A size can be called legible though the reader got no letter of it right.** Someone who reads to 14, 14, 14, 14 and nothing smaller misses all eleven Paragon letters, down to no. 2. They're told "The smallest legible type is Paragon, as far as no. 2". Something like it happened to 52 of 100 simulated readers whose edges were 13, 11, 9, 5 and then none. Should that sentence need a right answer?
- **A child who only guesses among four can be told that they read.** That was 24 of 400 simulated guessers, with a last legible carbon of up to no. 9. With ten letters it was 3 of 400, up to no. 5. README.md's sample of forty makes the worst case look milder. The result doesn't warn of it.
- **A saved sitting that can't be read vanishes without a word.** With reader 1's text cut short, the page opens reader 2, and the next new reader gets number 1. The old text is then kept under `sitting.unread`, but the page never says so.
- **Answers that couldn't be saved stay unsaved when there's room again,** until that reader is next changed. Ann finished with storage full, and another reader was removed, which made room. A reload still put her back at "Letter 38 of 40". The notice did stay up.
- **A friend's answers still go without a question that names them,** on "Let another friend try" and on a reload, as README.md says. "Start over" asks, but speaks only of "Your answers", where "Remove" names the friend's too.
- **An answer can be scored for a letter that wasn't looked at.** Enter twice on "Let a friend try", a tenth of a second apart, guesses the first letter. A key also counts while the reader has scrolled the letter out of the window.
- **An answer and a turn of the switch in two tabs, in the same millisecond,** kept just one of the two, 20 times out of 20. The tabs agreed afterward. One person could hardly do it.
- **A large font can hide a friend's arrow.** At 320 by 480 with scroll bars, and the browser's font at 24 pixels, the page also scrolls sideways, and the keys cover the arrow under the Billboard letter. The letter and keys stay whole.

## 2027-01-09, a second look, of 56b96b2

The code is the same as above, and so are the terms. Nothing that's listed above is repeated.

**Tried,** on the built page in Chromium: storage that fills and then has room, with two tabs; coming back by the Back button; the keyboard's focus after each way out of the drawer; Escape pressed fast; an emulated phone, turned during a try and zoomed; one tap too many after a friend's last letter; Hebrew, emoji and input-method names; changing who is compared; the saved picture, pixel for pixel; printing; and dark themes. To find inputs, a separate model of the estimate compared every pair of some 120 kinds of sight, and ran some 9,000 tries. No friend in those won a size wrongly. Everything below was seen on the page, except the counts that are said to be the model's. No proved rule was seen to break.

### Bugs, worst first

**1. A comparison gives a size to a reader who can't read it at all, over one who can.**
- Input: Ann reads to 16, 16, 16 and nothing smaller. Bob reads to 12, 12, 12, 2 and nothing smaller. Each does a whole sitting, and Bob compares with Ann. Ann misses all six of her Canon letters and all five Paragon ones. Bob names a Canon letter from no. 2.
- Right: Ann wins the three largest sizes and no more. Bob reads further at Canon, and neither can read Paragon. There's no luck or slip in these answers.
- Seen: "Ann saw further at 5 sizes". Canon goes to Ann, with "5 (4–6)" against Bob's 2, and so does Paragon, with "3 (2–4)" against none. She was never shown a Canon letter bolder than no. 6, or a Paragon one bolder than no. 4.
- The sizes do go by README.md's rule, and it's her ranges that are wrong. The first review asked about such edges in a reader's own result, but here they name the wrong winner.
- It's worst where sight falls off steeply. In the model, with luck and slips, 93 of 200 such pairs gave a size to someone who saw no further there. So did 25 of 200 pairs who both read to 14, 14, 13, 11, 8, 4, none, none, and 6 of 200 who shared ordinary sight.

**2. After one failed save, a tab can stop saving for good, and stop following the other tabs.**
- Input: two tabs show Ann at "Letter 18 of 40". Fill the site's storage with another key, and answer a letter in the first tab, which says "not saved". Delete that key. Answer one letter in the second tab, which is saved, and close it. Finish the sitting in the first tab, and reload.
- Right: there's room again, so the first tab catches up and its later answers are saved. Without the second tab's answer, its very next answer is saved and the warning goes.
- Seen: none of its last 22 answers is saved, and sharpening and going back don't help. The reload gives "Letter 19 of 40". The warning does stay up, but nothing says that an early reload would have cured it.
- The tabs also disagree on who is open, which README.md rules out. After such a failure for Cy, who is reader 2, have the second tab remove Cy and add Zed. The first still says "Open: Cy", takes answers for Cy, and has no Zed in its drawer. Removing Cy there and adding Kit gives Kit number 2 as well, and Kit is gone at a reload. Zed's answers were never harmed.

### For the owner to decide

- **A reader who can read no. 18 may never be shown it.** Someone who reads to 18, 18, 18, 16, 14, 12, 10, 6 is told "Your last legible carbon is no. 17", and the likely range at the three largest sizes is just "17". It's the same after sharpening to a hundred letters. By then they've named all sixteen letters at those sizes, fifteen of them from no. 17, and have been asked none from no. 18.
- **Pinching to zoom isn't noticed.** On an emulated phone of 390 by 664, magnified twice, a friend's third letter was cut off, and the arrow and all the keys were out of view. Typed answers still counted, for letters of twice their size, and the page didn't ask for room. README.md says that the letter and keys are always on the screen, and a poster of tiny letters invites a pinch.
- **A browser's forced dark theme spoils the chart.** With Chromium's automatic dark theme, named letters look like hollow dots and missed ones like solid white dots, the reverse of the legend, and the sizes' names can hardly be read. The paper above and below the letter goes dark too, though the letter keeps its colors.
- **The browser's Print cuts the poster up.** It gives six pages, one of them blank. The poster is split over two, and loses its right side, with the letters past the curve. The spec only promises it on the screen, and "Save" gives it whole.
- **The warm-up can be repeated or skipped.** A reload at "Letter 1 of 40" goes back to the welcome, though the warm-up was finished. After "Start over" in a second tab, the tab that did the warm-up goes straight to "Letter 1 of 40".
