# Round 1
484 winner
622 winner
212 winner
812 winner
981 winner
318 winner
185 winner
137 loser
41 loser
902 other    # blank, so it's set aside and another is drawn
823 winner
1126 winner
593 winner
121 winner
455 loser
1066 winner
1100 winner
738 loser
567 winner
354 loser
218 winner

# Round 2
537 loser
440 winner
53 winner
534 loser
557 winner
397 loser
338 winner
635 winner
594 winner
763 missing  # not in its box, so it counts for the loser
178 loser
692 winner
795 winner
1037 winner
510 loser
365 winner
507 winner
970 loser
574 winner
183 winner
